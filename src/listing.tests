import sim
import system { FakeDisk, FakeStdout }
import ./assembler { assemble }
import ./chunking { chunks_of, file_of }
import ./frames { Refused }
import ./old_writer
import ./plain_report
import ./recorder { Settings }
import ./recording { record }
import ./samples { any_input, any_program }

with Fs, Disk, FileInfo, FileControl = FakeDisk.new(), Stdout, Console = FakeStdout.new()

fn listed(file: [u8], wanted: Range) -> (Text, Outcome?) {
  Fs.files["t"] = file
  (loaded, source) = trace.open("t")
  before = Stdout.out.size
  outcome = print(loaded, source, wanted, depth: 16, job_steps: Sim.below(50))
  (Stdout.out[before..].utf8_lossy(), outcome)
}

test "any range of steps is listed as the plain version does, from either format" (max_steps: u8) {
  (loaded, input) = (any_program(), any_input())
  ran = record(loaded, input, max_steps)
  count = ran.steps.size
  wanted = Range {
    first: Sim.below(count + 3),
    last: Size.of(Sim.below(2 * count + 3) - count / 2 - 1),
  }

  end = min(wanted.last else count, count)
  rows = plain_report.rows(loaded, ran.steps, 16)[(wanted.first - 1).clamp(0, end)..end].join("")
  reads_end = count == 0 or count < (wanted.last else count + 1)
  outcome: Outcome? = if reads_end { Outcome { steps: count, ending: ran.ending } } else { none }

  chunks = chunks_of(loaded, input, Settings { max_steps, chunk_steps: 1 + Sim.below(20) })
  expect listed(file_of(loaded, chunks), wanted) == (rows, outcome)
  expect listed(old_writer.written(loaded, ran), wanted) == (rows, outcome)
}

test "a false checkpoint is refused if it's before the last step that's wanted" (_: u8) {
  loaded = assemble("fn main\nagain:\nadd r1, r1, 1\njmp again")
  var chunks = chunks_of(loaded, "", Settings { max_steps: 200, chunk_steps: 9 })

  // The first chunk has 18 steps, and the rest 10. This leaves out a later one, and all the others
  // are as they were.
  index = 1 + Sim.below(17)
  chunks.remove(index)
  file = file_of(loaded, chunks)
  expect listed(file, Range { first: 185, last: 190 }) fails Refused { problem: :damaged, .. }
  expect listed(file, Range { first: 1, last: 10 * index }).0.lines().size == 10 * index
}
