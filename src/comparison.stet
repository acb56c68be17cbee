// Compares two traces of one program, for `diff`.
import ./flow { Flow }
import ./jobs { Job, Planner }
import ./merge { Merge }
import ./ops { Code }
import ./phrases { Phrases }
import ./piece { Gap, Piece }
import ./printer { Printer }
import ./report { Limits, Report }
import ./run { Ending, Outcome }
import ./spread
import ./stepwise
import ./tally { Counts }
import ./trace { Source, Traces }

// About how many steps a job has, and how much of its report is held before it's printed.
pub data Sizes { job_steps: Size = 1 << 17, piece_bytes: Size = 1 << 20 }

// The report's last lines, which are for the caller to print.
pub data Summary { text: List<u8>, are_same: Bool }

// Prints the report up to its summary.
pub fn print(
  take traces: Traces,
  limits: Limits,
  depth: Size,
  take printer: Printer,
  sizes: Sizes = Sizes {},
) -> Summary {
  proved require traces.are_unread()

  Traces { loaded, good, bad } = take traces
  paths = Flow.of(loaded)
  code = Code.of(loaded, paths)
  words = Phrases(loaded, paths, depth)
  match take (good, bad) {
    (:new(one), :new(other)) => {
      print_by_jobs(code, words, Planner(one, other, sizes.job_steps), limits, sizes, printer)
    }
    (one, other) => print_by_steps(code, words, one, other, Report(limits), printer)
  }
}

fn print_by_jobs(
  code: Code,
  words: Phrases,
  take planner: Planner,
  limits: Limits,
  sizes: Sizes,
  take printer: Printer,
) -> Summary {
  (joiner, _) = spread.in_order(
    planner,
    (edit rest) => rest.next(code.paths),
    job => job.good.is_heavy() or job.bad.is_heavy(),
    job => attempt(code, words, job, limits.guess(), sizes),
    Joiner { report: Report(limits), printer },
    (edit joiner, job, take attempted) => joiner.add_job(code, words, job, attempted, sizes),
  )

  joiner.finish(code, words)
}

// A job's first piece, which is usually all of it.
data Attempt { piece: Piece, rest: Box<Unfinished>? }

// It has its own copy of the job, since a proof can't follow the two from one core to another.
type Unfinished { job: Job, merge: Merge }
  claim @merge.is_in(@job)

fn attempt(code: Code, words: Phrases, job: Job, limits: Limits, sizes: Sizes) -> Attempt {
  var merge = Merge(code, job)
  piece = merge.next_piece(code, words, job, limits, sizes.piece_bytes)
  Attempt { piece, rest: if merge.is_done { none } else { Box.of(Unfinished { job, merge }) } }
}

// Prints the pieces of an alignment in order, and the stretches that cross from one to the next.
// `open` has the unique steps since the last pair, up to `steps`.
type Joiner {
  report: Report,
  printer: Printer,
  open: Gap = Gap {},
  steps: Counts = Counts {},
  endings: (Ending, Ending)? = none,
}
  claim @report.tally.start == Counts {} and @report.tally.stage is :paired
  claim @open.spans(@report.tally.good_steps(), @report.tally.bad_steps(), @steps)

fn Joiner.add_job(
  edit self,
  code: Code,
  words: Phrases,
  job: Job,
  take attempted: Attempt?,
  sizes: Sizes,
) {
  if take attempted is some(done) and @report.agrees_with(done.piece.draft.report) {
    @add(code, words, done.piece)
    if done.rest is some(rest) {
      rest.merge.expect_code(code, rest.job)
      @complete(code, words, rest.job, rest.merge, sizes)
    }
  } else {
    @complete(code, words, job, Merge(code, job), sizes)
  }
}

fn Joiner.complete(
  edit self,
  code: Code,
  words: Phrases,
  job: Job,
  take merge: Merge,
  sizes: Sizes,
) {
  proved require merge.is_ready(code, job)

  while not merge.is_done {
    @add(code, words, merge.next_piece(code, words, job, @report.limits_left(), sizes.piece_bytes))
  }
}

// Each job finds its own start by comparing labels. That it's where the last job ended depends on
// their rising, which isn't proved, so it's checked here.
fn Joiner.add(edit self, code: Code, words: Phrases, piece: Piece) {
  require piece.before == @steps
  proved require @report.agrees_with(piece.draft.report)
  claim @steps == piece.after and @endings == piece.endings

  (@steps, @endings) = (piece.after, piece.endings)
  draft = piece.draft
  gap = draft.opening.joined_to(@open)
  if draft.first_pair is some((pair, position)) {
    if gap != Gap {} {
      gap.add_to(edit @report, words)
      @report.add(words, :rejoined(pair), position.around())
    }

    @open = draft.closing
    @report.add_counts(draft.report)
    @printer.drain(code, words, edit @report)
    @printer.print(code, words, draft.report)
  } else {
    @open = draft.closing.joined_to(gap)
  }
}

fn Joiner.finish(take self, code: Code, words: Phrases) -> Summary {
  (good, bad) = @endings else panic("the last job reads both traces to their ends")
  var report = take @report, printer = take @printer
  @open.add_to(edit report, words)
  printer.drain(code, words, edit report)
  are_same = report.finish(
    words.loaded,
    Outcome { steps: @steps.good, ending: good },
    Outcome { steps: @steps.bad, ending: bad },
  )

  Summary { text: report.text, are_same }
}

// A trace in the old format has no checkpoints, so it's aligned a step at a time.
fn print_by_steps(
  code: Code,
  words: Phrases,
  take good: Source,
  take bad: Source,
  take report: Report,
  take printer: Printer,
) -> Summary {
  runs = stepwise.align_traces(code, good, bad, (event, position) => {
    // Most pairs only need counting.
    if event is :paired(pair) and pair.good == pair.bad and report.tally.admits_pairs() {
      return report.count_pairs(1, differing: 0)
    }

    if not report.tally.admits(event) { panic("align proves that of each event") }
    report.add(words, event, position.around())
    if not report.text.is_empty() { printer.drain(code, words, edit report) }
  })

  if report.tally != runs.told { panic("the report got each of align's events") }
  are_same = report.finish(words.loaded, runs.good, runs.bad)
  Summary { text: report.text, are_same }
}
