// Prints some of a run's steps, for `show`.
import ./flow { Flow }
import ./label { Label }
import ./new_trace
import ./old_trace
import ./ops { Code }
import ./phrases { Phrases }
import ./program { Program }
import ./replay { Portion, Replay }
import ./run { Outcome }
import ./spread
import ./trace { Source }

// The numbers of the steps to print.
pub data Range { first: Size, last: Size? }

// Returns how the run ended, if it had to read past the last step.
pub fn print(
  loaded: Program,
  take source: Source,
  wanted: Range,
  depth: Size,
  job_steps: Size = 1 << 17,
) -> Outcome? {
  paths = Flow.of(loaded)
  words = Phrases(loaded, paths, depth)
  match take source {
    :old(reader) => print_old(paths, words, reader, wanted)
    :new(reader) => print_new(Code.of(loaded, paths), words, reader, wanted, job_steps)
  }
}

fn print_old(
  paths: Flow,
  words: Phrases,
  take reader: old_trace.Reader,
  wanted: Range,
) -> Outcome? {
  var position = Label {}, number = 0, row = List<u8>()
  while number != wanted.last and reader.next(paths.code) is some(step) {
    number += 1
    _ = position.move_to(paths, step.address)
    if number < wanted.first { continue }
    row.clear()
    words.put_row(edit row, number, position.around(), step)
    Stdout.write(row)
  }

  Outcome { steps: number, ending: try reader.ending }
}

fn print_new(
  code: Code,
  words: Phrases,
  take reader: new_trace.Reader,
  wanted: Range,
  job_steps: Size,
) -> Outcome? {
  start = reader.start()
  not_ended: Outcome? = none
  (outcome, _) = spread.in_order(
    Walker { reader, upcoming: start },
    (edit walker) => walker.next(wanted, job_steps),
    portion => portion.is_heavy(),
    portion => outcome_of(code, portion),
    not_ended,
    (edit outcome, portion, take checked) => {
      outcome = checked else outcome_of(code, portion)
      if portion.steps_after() >= wanted.first { print_rows(code, words, portion, wanted) }
    },
  )

  steps = (try outcome).steps
  if wanted.last is some(last) and last <= steps and steps > 0 { none } else { outcome }
}

// Every step up to the last one that's wanted is replayed, since only that shows that the
// checkpoints are true.
fn outcome_of(code: Code, portion: Portion) -> Outcome? {
  Outcome { steps: portion.steps_after(), ending: try replay.check(code, portion) }
}

type Walker { reader: new_trace.Reader, upcoming: Portion? }

// A portion ends at the first chunk that has a wanted step, so what's before any damage is printed.
fn Walker.next(edit self, wanted: Range, job_steps: Size) -> Portion? {
  var portion = try @upcoming.take()
  loop {
    portion.chunks.push(@reader.next())
    steps = portion.steps_after()
    if portion.end_point() is none or steps >= (wanted.last else Int.max_value()) { return portion }
    if steps >= min(wanted.first, portion.steps_before + job_steps) {
      @upcoming = portion.following()
      return portion
    }
  }
}

fn print_rows(code: Code, words: Phrases, portion: Portion, wanted: Range) {
  var playing = Replay(code, portion), row = List<u8>()
  while playing.left > 0 and playing.steps < (wanted.last else Int.max_value()) {
    unwanted = wanted.first - 1 - playing.steps
    if unwanted <= 0 {
      row.clear()
      words.put_row(edit row, playing.steps + 1, playing.place.around, playing.peek(code, portion))
      Stdout.write(row)
    }

    playing.advance(code, portion, unwanted.clamp(1, playing.left))
  }
}
