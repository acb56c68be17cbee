// Prints `diff`'s report, with or without the steps of its stretches.
//
// Nothing else knows whether a report expands. So its text is the same either way, and one that's
// cut off by damage stops at the same place.
import ./expansion { Expander }
import ./ops { Code }
import ./phrases { Phrases }
import ./report { Report }

pub type Printer = brief | expanding(Expander)

pub fn Printer.print(edit self, code: Code, words: Phrases, report: Report) {
  var written = 0
  if edit self is :expanding(expander) {
    for passage in report.passages {
      Stdout.write(report.text[written..passage.start])
      expander.print(code, words, passage.side, passage.first, passage.last)
      written = passage.end
    }
  }

  Stdout.write(report.text[written..])
}

// Prints what a report has so far, so that it can go on.
pub fn Printer.drain(edit self, code: Code, words: Phrases, edit report: Report) {
  @print(code, words, report)
  report.clear_text()
}
