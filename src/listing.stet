// Prints some of a run's steps, for `show`.
import ./cursor { OldWalk }
import ./flow { Flow }
import ./label { Part }
import ./new_trace
import ./ops { Code }
import ./phrases { Phrases }
import ./program { Program }
import ./replay { Portion, Replay }
import ./run { Outcome, Step }
import ./spread
import ./trace { Source }

// The numbers of the steps to print.
pub data Range { first: Size, last: Size? }

// Returns how the run ended, if it had to read past the last step.
pub fn print(
  loaded: Program,
  take source: Source,
  wanted: Range,
  depth: Size,
  job_steps: Size = 1 << 17,
) -> Outcome? {
  paths = Flow.of(loaded)
  words = Phrases(loaded, paths, depth)
  match take source {
    :old(reader) => print_old(paths, words, OldWalk(reader), wanted)
    :new(reader) => print_new(Code.of(loaded, paths), words, reader, wanted, job_steps)
  }
}

fn print_old(paths: Flow, words: Phrases, take walk: OldWalk, wanted: Range) -> Outcome? {
  var row = List<u8>()
  while walk.steps != wanted.last and walk.next(paths) is some(step) {
    if walk.steps < wanted.first { continue }
    print_row(words, edit row, walk.steps, walk.position.around(), step)
  }

  Outcome { steps: walk.steps, ending: try walk.reader.ending }
}

fn print_new(
  code: Code,
  words: Phrases,
  take reader: new_trace.Reader,
  wanted: Range,
  job_steps: Size,
) -> Outcome? {
  start = reader.start()
  not_ended: Outcome? = none
  (outcome, _) = spread.in_order(
    Walker { reader, upcoming: start },
    (edit walker) => walker.next(wanted, job_steps),
    portion => portion.is_heavy(),
    portion => outcome_of(code, portion),
    not_ended,
    (edit outcome, portion, take checked) => {
      outcome = checked else outcome_of(code, portion)
      if portion.steps_after() >= wanted.first { print_rows(code, words, portion, wanted) }
    },
  )

  steps = (try outcome).steps
  if wanted.last is some(last) and last <= steps and steps > 0 { none } else { outcome }
}

// Every step up to the last one that's wanted is replayed, since only that shows that the
// checkpoints are true.
fn outcome_of(code: Code, portion: Portion) -> Outcome? {
  Outcome { steps: portion.steps_after(), ending: try replay.check(code, portion) }
}

type Walker { reader: new_trace.Reader, upcoming: Portion? }

// A portion ends at the first chunk that has a wanted step, so what's before any damage is printed.
fn Walker.next(edit self, wanted: Range, job_steps: Size) -> Portion? {
  var portion = try @upcoming.take()
  loop {
    portion.chunks.push(@reader.next())
    steps = portion.steps_after()
    if portion.end_point() is none or steps >= (wanted.last else Int.max_value()) { return portion }
    if steps >= min(wanted.first, portion.steps_before + job_steps) {
      @upcoming = portion.following()
      return portion
    }
  }
}

fn print_rows(code: Code, words: Phrases, portion: Portion, wanted: Range) {
  first = max(wanted.first, portion.steps_before + 1)
  last = min(wanted.last else Int.max_value(), portion.steps_after())
  var playing = Replay(code, portion), row = List<u8>()
  for number in first..=last {
    step = playing.go_to(code, portion, number)
    print_row(words, edit row, number, playing.place.around, step)
  }
}

// `row` is only passed in so that its memory is used again.
inline fn print_row(words: Phrases, edit row: List<u8>, number: Int, around: [Part], step: Step) {
  row.clear()
  words.put_row(edit row, number, around, step)
  Stdout.write(row)
}
