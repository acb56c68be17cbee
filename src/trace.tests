import system { FakeDisk }
import ./assembler { assemble }
import ./chunking { chunks_of, file_of }
import ./flow { Flow }
import ./recorder { Settings }
import ./recording { record }
import ./samples { any_input, any_program }

with Fs, Disk, FileInfo, FileControl = FakeDisk.new()

fn written(loaded: Program, input: [u8], settings: Settings) -> List<u8> {
  file_of(loaded, chunks_of(loaded, input, settings))
}

fn read_back(file: [u8]) -> (Text, List<Step>, Ending?) {
  Fs.files["t"] = file
  (loaded, source) = open("t")
  paths = Flow.of(loaded)
  code = Code.of(loaded, paths)
  var reader = Steps.of(source), steps = List<Step>()
  while reader.next(code) is some(step) { steps.push(step) }
  (loaded.source, steps, reader.ending)
}

fn expect_round_trip(loaded: Program, input: [u8], settings: Settings) {
  ran = record(loaded, input, settings.max_steps)
  expect read_back(written(loaded, input, settings)) == (loaded.source, ran.steps, ran.ending)
}

// Makes a file with correct checksums out of any frames.
fn framed(source: [u8], rest: [(frames.Kind, List<u8>)]) -> List<u8> {
  var file = List<u8>()
  var writer = frames.Writer.start(:chunks, bytes => file.extend(bytes))
  writer.write(:source, source, bytes => file.extend(bytes))
  for (kind, payload) in rest { writer.write(kind, payload, bytes => file.extend(bytes)) }
  file
}

test "a run reads back as it was recorded" (max_steps: u8, chunk_steps: u8) {
  expect_round_trip(any_program(), any_input(), Settings {
    max_steps,
    chunk_steps: 1 + Int(chunk_steps),
  })
}

const tiny = "fn main\nagain:\nin r1\nload r2, r1\nbgt r1, 0, again\nret"

test "a program that takes several frames" {
  expect_round_trip(assemble("; {"é".repeat(frames.max_payload)}\n{tiny}"), "ab", Settings {
    max_steps: 6,
  })
}

test "calls so deep that their checkpoints take several frames, and their chunks are longer" {
  expect_round_trip(assemble("fn main\ncall main\nret"), "", Settings { max_steps: 250_000 })
}

// The label is pass 2 of the loop at 0, and then the instruction at 0. r1 is 7.
const after_a_pass: List<u8> = concat([[3, 1, 7, 1, 0, 0, 2, 0, 2, 0, 0, 0, 14], [u8(0); 14]])
const to_the_end: List<u8> = [4, 1, 0, 1, 0, 1]

test "the format, worked by hand" {
  expect written(assemble(tiny), [7, 0], Settings { chunk_steps: 2, max_steps: 5 })
    == framed(tiny, [(:chunk, after_a_pass), (:chunk, [2, 1, 0, 1, 0, 2, 0])])
}

fn is_damaged(source: [u8], rest: [(frames.Kind, List<u8>)]) -> Bool {
  _ = read_back(framed(source, rest)) catch frames.Refused(e) { return e.problem is :damaged }
  false
}

test "frames that make no sense are refused, though their checksums are right" {
  expect not is_damaged(tiny, [(:chunk, after_a_pass), (:chunk, to_the_end)])
  expect not is_damaged(tiny, [(:chunk, [0, 0, 0, 2, 0])])
  expect is_damaged(tiny, [(:chunk, [0, 0, 0, 2, 4])])  // There's no such stop.
  expect is_damaged(tiny, [(:chunk, [0, 9, 0, 2, 0])])  // The input isn't there.
  expect is_damaged(tiny, [(:chunk, after_a_pass), (:chunk, [0, 0, 0, 2, 0])])  // No step follows.
  expect is_damaged(tiny, [(:chunk, to_the_end), (:chunk, to_the_end)])
  expect is_damaged(tiny, [(:steps, to_the_end)])
  expect is_damaged("fn main", [(:chunk, to_the_end)])

  endless = "fn main\nagain:\njmp again"
  expect not is_damaged(endless, [(:chunk, [0x80, 0x80, 4, 0, 0, 2, 0])])
  expect is_damaged(endless, [(:chunk, [0x81, 0x80, 4, 0, 0, 2, 0])])  // It has too many steps.
}

test "a trace that ends at a checkpoint is cut short" {
  expect read_back(framed(tiny, [(:chunk, after_a_pass)])) fails frames.Refused {
    problem: :cut_short,
    ..,
  }
}

test "any chunk is read or refused" (steps: u8, rest: List<u8>) {
  _ = is_damaged(tiny, [(:chunk, concat([[steps], rest.map(byte => byte % 4)]))])
}
