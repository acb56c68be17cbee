// Compares two traces of one program, for `diff`.
import ./align { Totals }
import ./flow { Flow }
import ./jobs { Job, Planner }
import ./merge { Gap, Merge, Piece }
import ./ops { Code }
import ./phrases { Phrases }
import ./program { Program }
import ./report { Limits, Report }
import ./run { Ending }
import ./spread
import ./trace { Source, Steps }

// About how many steps a job has, and how much of its report is held before it's printed.
pub data Sizes { job_steps: Size = 1 << 17, piece_bytes: Size = 1 << 20 }

// Prints the report, and returns whether the runs were the same.
pub fn print(
  loaded: Program,
  take good: Source,
  take bad: Source,
  limits: Limits,
  depth: Size,
  sizes: Sizes = Sizes {},
) -> Bool {
  paths = Flow.of(loaded)
  code = Code.of(loaded, paths)
  words = Phrases(loaded, paths, depth)
  match take (good, bad) {
    (:new(one), :new(other)) => {
      print_by_jobs(code, words, Planner(one, other, sizes.job_steps), limits, sizes)
    }
    (one, other) => print_by_steps(code, words, Steps.of(one), Steps.of(other), Report(limits))
  }
}

fn print_by_jobs(
  code: Code,
  words: Phrases,
  take planner: Planner,
  limits: Limits,
  sizes: Sizes,
) -> Bool {
  (joiner, _) = spread.in_order(
    planner,
    (edit rest) => rest.next(code.paths),
    job => job.good.is_heavy() or job.bad.is_heavy(),
    job => attempt(code, words, job, limits.guess(), sizes),
    Joiner { report: Report(limits) },
    (edit joiner, job, take attempted) => joiner.add_job(code, words, job, attempted, sizes),
  )

  joiner.finish(words)
}

// A job's first piece, which is usually all of it.
data Attempt { piece: Piece, rest: Box<Merge>? }

fn attempt(code: Code, words: Phrases, job: Job, limits: Limits, sizes: Sizes) -> Attempt {
  var merge = Merge(code, job)
  piece = merge.next_piece(code, words, job, limits, sizes.piece_bytes)
  Attempt { piece, rest: if merge.is_done { none } else { Box.of(merge) } }
}

// Prints the pieces of an alignment in order, and the stretches that cross from one to the next.
type Joiner { report: Report, totals: Totals = Totals {}, endings: (Ending, Ending)? = none }

fn Joiner.add_job(
  edit self,
  code: Code,
  words: Phrases,
  job: Job,
  take attempted: Attempt?,
  sizes: Sizes,
) {
  if take attempted is some(done) and not @report.would_show_more_of(done.piece.report) {
    @add(words, done.piece)
    if done.rest is some(merge) { @complete(code, words, job, merge, sizes) }
  } else {
    @complete(code, words, job, Merge(code, job), sizes)
  }
}

fn Joiner.complete(
  edit self,
  code: Code,
  words: Phrases,
  job: Job,
  take merge: Merge,
  sizes: Sizes,
) {
  while not merge.is_done {
    @add(words, merge.next_piece(code, words, job, @report.limits_left(), sizes.piece_bytes))
  }
}

fn Joiner.add(edit self, words: Phrases, piece: Piece) {
  @add_gap(piece.opening)
  if piece.first_pair is some((pair, position)) {
    if @totals.are_apart() {
      @list_unique(words)
      @report.add(words, :rejoined(pair), position.around())
    }

    @report.print_with(piece.report)
    @totals.good.add_aligned(piece.paired, piece.good_listed)
    @totals.bad.add_aligned(piece.paired, piece.bad_listed)
  }

  @add_gap(piece.closing)
  @endings = piece.endings
}

fn Joiner.add_gap(edit self, gap: Gap) {
  if gap.good is some(stretch) { @totals.good.add_stretch(stretch) }
  if gap.bad is some(stretch) { @totals.bad.add_stretch(stretch) }
}

fn Joiner.list_unique(edit self, words: Phrases) {
  @totals.list_unique((event, _) => @report.add(words, event, []))
}

fn Joiner.finish(take self, words: Phrases) -> Bool {
  @list_unique(words)
  (good, bad) = @endings else panic("the last job reads both traces to their ends")
  are_same = @report.finish(words.loaded, @totals, good, bad)
  @report.print()
  are_same
}

// A trace in the old format has no checkpoints, so it's aligned a step at a time.
fn print_by_steps(
  code: Code,
  words: Phrases,
  take good: Steps,
  take bad: Steps,
  take report: Report,
) -> Bool {
  totals = align.align(
    code.paths,
    () => good.next(code),
    () => bad.next(code),
    (event, position) => {
      report.add(words, event, position.around())
      if not report.text.is_empty() { report.print() }
    },
  )

  (some(good_ending), some(bad_ending)) =
    (good.ending, bad.ending) else panic("align reads both traces to their ends")
  are_same = report.finish(words.loaded, totals, good_ending, bad_ending)
  report.print()
  are_same
}
