// Finds a few of a run's steps by their numbers. It skips the chunks that have none of them, so
// it's only for a trace that has been checked already.
import ./label { Label }
import ./old_trace
import ./ops { Code }
import ./phrases { Phrases }
import ./replay { Replay }
import ./run { Step }
import ./trace { Source }

// `label` has just the parts that are shown. `bytes_read` counts the input before the step.
pub data Found { step: Step, label: Label, bytes_read: Size }

// `numbers` have to rise. The result stops short if the run does.
pub fn find(code: Code, words: Phrases, take source: Source, numbers: [Int]) -> List<Found> {
  match take source {
    :old(reader) => find_in_old(code, words, reader, numbers)
    :new(reader) => find_in_new(code, words, reader, numbers)
  }
}

fn find_in_old(
  code: Code,
  words: Phrases,
  take reader: old_trace.Reader,
  numbers: [Int],
) -> List<Found> {
  var found = List<Found>(), position = Label {}, steps = 0, bytes_read = 0
  while numbers.get(found.size) is some(number) and reader.next(code.paths.code) is some(step) {
    steps += 1
    _ = position.move_to(code.paths, step.address)
    if steps == number {
      found.push(Found {
        step,
        label: words.visible_label(position.around(), step.address),
        bytes_read,
      })
    }

    if code.paths.code[step.address] is :input(_) and step.first != -1 { bytes_read += 1 }
  }

  found
}

fn find_in_new(
  code: Code,
  words: Phrases,
  take reader: trace.Reader,
  numbers: [Int],
) -> List<Found> {
  var found = List<Found>(), portion = reader.start(), earlier_bytes = 0
  while found.size < numbers.size {
    portion.chunks.push(reader.next())
    if numbers[found.size] <= portion.steps_after() {
      var playing = Replay(code, portion)
      while numbers.get(found.size) is some(number) and number <= portion.steps_after() {
        if playing.steps < number - 1 { playing.advance(code, portion, number - 1 - playing.steps) }
        step = playing.peek(code, portion)
        label = words.visible_label(playing.place.around, step.address)
        found.push(Found { step, label, bytes_read: earlier_bytes + playing.bytes_read() })
      }
    }

    earlier_bytes += portion.chunks[0].input.size
    portion = portion.following() else break
  }

  found
}
