import system { FakeDisk }
import ./assembler { assemble }
import ./chunking { chunks_of }
import ./new_trace
import ./program { Program }
import ./recorder { Settings }
import ./saving { save }

with Fs, Disk, FileInfo, FileControl = FakeDisk.new()

fn reader_of(name: Str) -> new_trace.Reader {
  :new(reader) = take trace.open("./{name}").1 else panic("it's in the new format")
  reader
}

// A job takes each step of a portion, and reads each byte of its checkpoints.
fn work_in(portion: Portion) -> Int {
  (portion.start?.size else 0) + portion.chunks.sum(next => {
    next.steps + (if next.finish is :checkpoint(bytes) { Int(bytes.size) } else { 0 })
  })
}

// It spins for a number of passes before its calls, at the bottom of them and after them. The input
// gives the first, the depth, the second and the third, each in units of 10,000.
const spinner = """
  fn main
    call spin
    in r2
    mul r2, r2, 10000
    call down
    call spin
    ret
  fn down
    sub r2, r2, 1
    ble r2, 0, bottom
    call down
    ret
  bottom:
    call spin
    ret
  fn spin
    in r1
    mul r1, r1, 10000
  again:
    sub r1, r1, 1
    bgt r1, 0, again
    ret
  """

fn expect_little_extra_work(loaded: Program, good: [Chunk], bad: [Chunk]) {
  save("good", loaded, good)
  save("bad", loaded, bad)
  paths = Flow.of(loaded)
  var planner = Planner(reader_of("good"), reader_of("bad"), 1 << 14), planned = 0
  while planner.next(paths) is some(job) { planned += work_in(job.good) + work_in(job.bad) }
  expect planned <= 4 * work_in(Portion { file: "both", chunks: good + bad })
}

test "the jobs' work is in proportion to the traces, wherever a run is deep, long or cut off" {
  set_time_limit(120s)
  loaded = assemble(spinner)
  (input, long_input) = (
    each([u8(1), 0, 5, 1], [1, 2, 5, 1], [1, 10, 30, 1]),
    each([u8(200), 0, 0, 0], [0, 0, 200, 0], [0, 10, 200, 0], [0, 0, 0, 200]),
  )

  long = chunks_of(loaded, long_input, Settings {})
  var steps = 0
  for next in chunks_of(loaded, input, Settings {}) {
    // The other run stops just after each of its checkpoints, and halfway to the next.
    for extra in [1, next.steps / 2 + 1] {
      cut = chunks_of(loaded, input, Settings { max_steps: steps + extra })
      expect_little_extra_work(loaded, cut, long)
      expect_little_extra_work(loaded, long, cut)
    }

    steps += next.steps
  }
}
