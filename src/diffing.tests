// Finds out which steps `diff` pairs in new traces, from nothing but the report that it prints.
import sim
import system { FakeDisk, FakeStdout }
import ./chunking { chunks_of, file_of }
import ./comparison { Sizes }
import ./program { Program }
import ./report { Limits }
import ./saving { any_chunking, saved_traces }
import ./tangles { input_for }

// Returns the numbers of each two steps that were paired. Those are the steps that no stretch
// names, in order.
pub fn pairs(
  loaded: Program,
  good: [Bool],
  bad: [Bool],
  max_steps: Size? = none,
) -> List<(Int, Int)> {
  report = report_on(loaded, good, bad, max_steps)
  (good_paired, bad_paired) = (steps_not_listed(report, "good"), steps_not_listed(report, "bad"))
  expect good_paired.size == bad_paired.size
  List.filled_by(good_paired.size, index => (good_paired[index], bad_paired[index]))
}

// Its jobs and pieces are small enough to end anywhere.
pub fn any_sizes() -> Sizes {
  Sizes { job_steps: Sim.below(80), piece_bytes: sim.one_of([0, 500, 1 << 20]) }
}

fn report_on(loaded: Program, good: [Bool], bad: [Bool], max_steps: Size?) -> Text {
  var disk = FakeDisk.new(), output = FakeStdout.new()
  settings = any_chunking(max_steps)
  for (name, choices) in [("good", good), ("bad", bad)] {
    disk.files[name] = file_of(loaded, chunks_of(loaded, input_for(choices), settings))
  }

  with Fs, Disk, FileInfo, FileControl = edit disk, Stdout, Console = edit output {
    limits = Limits { values: sim.one_of([0, 3]), partings: none }
    summary = comparison.print(saved_traces(), limits, 16, :brief, any_sizes())
    Stdout.write(summary.text)
  }

  output.out.utf8_lossy()
}

// It expects the stretches to be in order and not to touch, and the summary to count the same.
fn steps_not_listed(report: Str, run: Str) -> List<Int> {
  var found = List<Int>(), next = 1
  for line in report.lines() {
    if line.strip_prefix("Only in the {run} run: ") is some(rest) {
      numbers = numbers_in(rest.cut('(').0)
      (first, last) = (numbers[0], numbers[numbers.size - 1])
      expect first <= last and (first > next or (first, next) == (1, 1))
      for step in next..first { found.push(step) }
      next = last + 1
    } else if line.starts_with("The {run} run ") {
      [steps, paired, unique] =
        numbers_in(line.cut_text(" after ").1 else "") else panic("a summary has three counts")
      for step in next..=steps { found.push(step) }
      expect next <= steps + 1 and (paired, unique) == (found.size, steps - found.size)
      return found
    }
  }

  panic("the report has no summary")
}

fn numbers_in(text: Str) -> List<Int> {
  text.replace(",", "").words().filter_map(word => word.to_int())
}
