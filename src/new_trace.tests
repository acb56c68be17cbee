import system { FakeDisk }
import ./assembler { assemble }
import ./chunking { chunks_of, file_of }
import ./recorder { Settings }
import ./recording { record }
import ./samples { any_input, any_program }
import ./saving { framed, is_damaged, read_back }

with Fs, Disk, FileInfo, FileControl = FakeDisk.new()

const version = frames.Version.chunks

fn written(loaded: Program, input: [u8], settings: Settings) -> List<u8> {
  file_of(loaded, chunks_of(loaded, input, settings))
}

fn expect_round_trip(loaded: Program, input: [u8], settings: Settings) {
  ran = record(loaded, input, settings.max_steps)
  expect read_back(written(loaded, input, settings)) == (loaded.source, ran.steps, ran.ending)
}

test "a run reads back as it was recorded" (max_steps: u8, chunk_steps: u8) {
  expect_round_trip(any_program(), any_input(), Settings {
    max_steps,
    chunk_steps: 1 + Int(chunk_steps),
  })
}

const tiny = "fn main\nagain:\nin r1\nload r2, r1\nbgt r1, 0, again\nret"

test "a program that takes several frames" {
  expect_round_trip(assemble("; {"é".repeat(frames.max_payload)}\n{tiny}"), "ab", Settings {
    max_steps: 6,
  })
}

test "calls so deep that their checkpoints take several frames, and their chunks are longer" {
  expect_round_trip(assemble("fn main\ncall main\nret"), "", Settings { max_steps: 250_000 })
}

// The label is pass 2 of the loop at 0, and then the instruction at 0. r1 is 7.
const after_a_pass: List<u8> = concat([[3, 1, 7, 1, 0, 0, 2, 0, 2, 0, 0, 0, 14], [u8(0); 14]])
const to_the_end: List<u8> = [4, 1, 0, 1, 0, 1]

test "the format, worked by hand" {
  expect written(assemble(tiny), [7, 0], Settings { chunk_steps: 2, max_steps: 5 })
    == framed(version, tiny, [(:chunk, after_a_pass), (:chunk, [2, 1, 0, 1, 0, 2, 0])])
}

test "frames that make no sense are refused, though their checksums are right" {
  expect not is_damaged(version, tiny, [(:chunk, after_a_pass), (:chunk, to_the_end)])
  expect not is_damaged(version, tiny, [(:chunk, [0, 0, 0, 2, 0])])
  expect is_damaged(version, tiny, [(:chunk, [0, 0, 0, 2, 4])])  // There's no such stop.
  expect is_damaged(version, tiny, [(:chunk, [0, 9, 0, 2, 0])])  // The input isn't there.
  expect is_damaged(version, tiny, [(:chunk, to_the_end), (:chunk, to_the_end)])
  expect is_damaged(version, tiny, [(:steps, to_the_end)])
  expect is_damaged(version, "fn main", [(:chunk, to_the_end)])

  // No step follows the checkpoint.
  expect is_damaged(version, tiny, [(:chunk, after_a_pass), (:chunk, [0, 0, 0, 2, 0])])

  // The second of these has too many steps.
  endless = "fn main\nagain:\njmp again"
  expect not is_damaged(version, endless, [(:chunk, [0x80, 0x80, 4, 0, 0, 2, 0])])
  expect is_damaged(version, endless, [(:chunk, [0x81, 0x80, 4, 0, 0, 2, 0])])
}

test "a trace that ends at a checkpoint is cut short" {
  expect read_back(framed(version, tiny, [(:chunk, after_a_pass)])) fails frames.Refused {
    problem: :cut_short,
    ..,
  }
}

test "any chunk is read or refused" (steps: u8, rest: List<u8>) {
  _ = is_damaged(version, tiny, [(:chunk, concat([[steps], rest.map(byte => byte % 4)]))])
}
