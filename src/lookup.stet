// Reads a trace a second time, for some of its steps. The first reading has checked all of them.
import io
import ./cursor { Cursor }
import ./label { Label, Part }
import ./ops { Code }
import ./phrases { Phrases }
import ./program { Program }
import ./run { Step }
import ./trace { Opening }

// The files of two traces that are read a second time.
pub data Files { good: read io.File, bad: read io.File }

// `changed` is the failure for a run that ends sooner than it did the first time.
pub type Reread { pub readonly cursor: Cursor, changed: io.Error }

// `loaded` is the program that the first reading found, so it isn't assembled again. The file has
// to stay open for as long as this is used.
pub fn Reread.new(loaded: Program, file: io.File) -> Reread {
  opening = Opening.of(file.reader())
  if opening.source != loaded.source.bytes { fail file.error(:changed) }
  Reread { cursor: Cursor.of(opening.into_source(loaded)), changed: file.error(:changed) }
}

// `number` has to be higher than it was the last time.
pub inline fn Reread.go_to(edit self, code: Code, number: Int) -> Step {
  @cursor.go_to(code, number) else fail @changed
}

// `label` has just the parts that are shown. `bytes_read` counts the input before the step.
pub data Found { step: Step, label: Label, bytes_read: Size }

// `numbers` have to rise.
pub fn find(code: Code, words: Phrases, file: io.File, numbers: [Int]) -> List<Found> {
  var run = Reread(words.loaded, file), found = List<Found>()
  for number in numbers {
    step = run.go_to(code, number)
    label = words.visible_label(run.cursor.around(), step.address)
    found.push(Found { step, label, bytes_read: run.cursor.bytes_read() })
  }

  found
}
