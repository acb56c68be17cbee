// Compares two traces of one program, for `diff`.
import ./align
import ./flow { Flow }
import ./ops { Code }
import ./phrases { Phrases }
import ./program { Program }
import ./report { Limits, Report }
import ./trace { Source, Steps }

// Prints the report, and returns whether the runs were the same.
pub fn print(
  loaded: Program,
  take good: Source,
  take bad: Source,
  limits: Limits,
  depth: Size,
) -> Bool {
  paths = Flow.of(loaded)
  code = Code.of(loaded, paths)
  words = Phrases(loaded, paths, depth)
  print_by_steps(code, words, Steps.of(good), Steps.of(bad), Report(limits))
}

fn print_by_steps(
  code: Code,
  words: Phrases,
  take good: Steps,
  take bad: Steps,
  take report: Report,
) -> Bool {
  totals = align.align(
    code.paths,
    () => good.next(code),
    () => bad.next(code),
    (event, position) => {
      report.add(words, event, position.around())
      if not report.text.is_empty() { report.print() }
    },
  )

  (some(good_ending), some(bad_ending)) =
    (good.ending, bad.ending) else panic("align reads both traces to their ends")
  are_same = report.finish(words.loaded, totals, good_ending, bad_ending)
  report.print()
  are_same
}
