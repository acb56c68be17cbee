// Leads from the input to what went wrong, for `why`.
//
// Each trace is read twice. The first pass checks all of it, and finds the numbers of the chain's
// steps. The second fetches the values and labels of just the links that are shown.
import ./align { Pair }
import ./causes { Causes }
import ./flow { Flow }
import ./links { Link }
import ./lookup { Files, Found }
import ./ops { Code }
import ./phrases { Phrases }
import ./stepwise
import ./trace { Traces }
import ./wording

const spare_links = 1 << 13  // Few enough to stay in the processor's cache.

// `step` is the step of the bad run that's to be explained.
pub data Question { step: Size?, depth: Size }

pub type Unexplained = no_such_step(bad_steps: Int) | forged

// Returns the report, or none if there's nothing to explain.
pub fn report(take traces: Traces, files: Files, question: Question) -> List<u8>? {
  Traces { loaded, good, bad } = take traces
  paths = Flow.of(loaded)
  code = Code.of(loaded, paths)
  var causes = Causes(code, question.step, spare_links)
  runs = stepwise.align_traces(code, good, bad, (event, _) => causes.add(event))
  chain = causes.chain(runs.good.ending, runs.bad.ending)
  if question.step is some(step) and not 1 <= step <= runs.bad.steps {
    fail Unexplained.no_such_step(runs.bad.steps)
  }

  last = try chain.last()
  if loaded.code[chain[0].address] is not :input(_) { fail Unexplained.forged }

  words = Phrases(loaded, paths, question.depth)
  in_good = lookup.find(code, words, files.good, chain.map(link => link.good_number))
  in_bad = lookup.find(code, words, files.bad, chain.map(link => link.bad_number))
  var text = List<u8>()
  for index, link in chain {
    pair = Pair {
      good_number: link.good_number,
      bad_number: link.bad_number,
      good: in_good[index].step,
      bad: in_bad[index].step,
    }

    text.extend("Link {link.number} at")
    words.put_pair(edit text, pair, in_good[index].label.around())
  }

  text.extend("The good run {wording.ending_text(loaded, runs.good.steps, runs.good.ending)}.\n")
  text.extend("The bad run {wording.ending_text(loaded, runs.bad.steps, runs.bad.ending)}.\n")
  text.extend("The chain has {wording.shown_text(last.number, "link", chain.size)}, and starts at ")
  text.extend("{byte_text(in_good[0])} of the good input and {byte_text(in_bad[0])} of the bad.\n")
  text
}

// Where in the input an `in` read.
fn byte_text(read: Found) -> Text {
  if read.step.first == -1 { "the end" } else { "byte {read.bytes_read + 1}" }
}
