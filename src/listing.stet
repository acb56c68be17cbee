// Prints some of a run's steps, for `show`.
import ./flow { Flow }
import ./label { Label }
import ./old_trace
import ./ops { Code }
import ./phrases { Phrases }
import ./program { Program }
import ./replay { Portion, Replay }
import ./run { Outcome }
import ./trace { Source }

// The numbers of the steps to print.
pub data Range { first: Size, last: Size? }

// Returns how the run ended, if it had to read past the last step.
pub fn print(loaded: Program, take source: Source, wanted: Range, depth: Size) -> Outcome? {
  paths = Flow.of(loaded)
  words = Phrases(loaded, paths, depth)
  match take source {
    :old(reader) => print_old(paths, words, reader, wanted)
    :new(reader) => print_new(Code.of(loaded, paths), words, reader, wanted)
  }
}

fn print_old(
  paths: Flow,
  words: Phrases,
  take reader: old_trace.Reader,
  wanted: Range,
) -> Outcome? {
  var position = Label {}, number = 0, row = List<u8>()
  while number != wanted.last and reader.next(paths.code) is some(step) {
    number += 1
    _ = position.move_to(paths, step.address)
    if number < wanted.first { continue }
    row.clear()
    words.put_row(edit row, number, position.around(), step)
    Stdout.write(row)
  }

  Outcome { steps: number, ending: try reader.ending }
}

fn print_new(code: Code, words: Phrases, take reader: trace.Reader, wanted: Range) -> Outcome? {
  var portion = reader.start()
  loop {
    portion.chunks.push(reader.next())
    ending = replay.check(code, portion)
    steps = portion.steps_before + portion.steps()
    if steps >= wanted.first { print_rows(code, words, portion, wanted) }
    if wanted.last is some(last) and last <= steps and steps > 0 { return none }
    portion = portion.following() else return Outcome { steps, ending: try ending }
  }
}

fn print_rows(code: Code, words: Phrases, portion: Portion, wanted: Range) {
  var playing = Replay(code, portion), row = List<u8>()
  while playing.left > 0 and playing.steps < (wanted.last else Int.max_value()) {
    unwanted = wanted.first - 1 - playing.steps
    if unwanted <= 0 {
      row.clear()
      words.put_row(edit row, playing.steps + 1, playing.place.around, playing.peek(code, portion))
      Stdout.write(row)
    }

    playing.advance(code, portion, unwanted.clamp(1, playing.left))
  }
}
