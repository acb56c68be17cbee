import system { FakeDisk }
import ./assembler { assemble }
import ./old_writer { steps_per_frame, written }
import ./recording { record }
import ./saving { framed, is_damaged, read_back }

with Fs, Disk, FileInfo, FileControl = FakeDisk.new()

const version = frames.Version.steps

// Uses every kind of instruction. A 0 in the input is a fault, and a 1 halts it.
const sample = """
  fn main
  next:
    in r1
    blt r1, 0, done
    call work
    jmp next
  done:
    ret
  fn work
    div r2, -9223372036854775808, r1
    store r1, r2
    load r3, r1
    set r4, r3
    out r4
    nop
    bne r1, 1, back
    halt 5
  back:
    ret
  """

fn expect_round_trip(source: Str, input: [u8], max_steps: Size?) {
  loaded = assemble(source)
  ran = record(loaded, input, max_steps)
  expect read_back(written(loaded, ran)) == (source, ran.steps, ran.ending)
}

test "a run reads back as it was recorded" (input: List<u8>, max_steps: u8?) {
  expect_round_trip(sample, input, max_steps.map(limit => Size(limit)))
}

test "runs of the largest steps, which end at the edges of a frame" {
  source = "fn main\nagain:\nblt -9223372036854775808, 9223372036854775807, again\nret"
  expect_round_trip(source, "", each(1, 2, 3) * steps_per_frame + each(-1..=1))
}

test "a program that takes several frames" {
  expect_round_trip("; {"é".repeat(frames.max_payload)}\n{sample}", "ab", none)
}

const tiny = "fn main\nstore 1, -2\nhalt 70"

test "the format, worked by hand" {
  loaded = assemble(tiny)
  expect written(loaded, record(loaded, ""))
    == framed(version, tiny, [(:steps, [2, 0, 2, 3, 0x8c, 1]), (:end, [])])
}

test "frames that make no sense are refused, though their checksums are right" {
  expect not is_damaged(version, tiny, [(:steps, [1, 0, 2, 3]), (:end, [0])])
  expect is_damaged(version, tiny, [(:steps, [1, 0, 2, 3]), (:end, [])])  // It hasn't exited.
  expect is_damaged(version, tiny, [(:steps, [1, 0, 2, 3]), (:end, [4])])  // There's no such stop.
  expect is_damaged(version, tiny, [(:steps, [2, 0, 2, 3, 0]), (:end, [0])])  // It has exited.
  expect is_damaged(version, tiny, [(:steps, [1, 0, 2]), (:end, [0])])  // A value is missing.
  expect is_damaged(version, tiny, [(:steps, [1, 0, 2, 3, 0]), (:end, [0])])  // One is left over.
  expect is_damaged(version, tiny, [(:steps, [0, 0]), (:source, []), (:end, [0])])
  expect is_damaged(version, tiny, [(:more, [0]), (:end, [])])
  expect is_damaged(version, tiny, [(:chunk, [0, 0, 0, 1])])
  expect is_damaged(version, tiny, [(:end, [0]), (:end, [0])])
  expect is_damaged(version, "fn main", [(:end, [0])])
  expect is_damaged(version, [0xff], [(:end, [0])])

  // A step follows the exit.
  expect is_damaged(version, tiny, [(:steps, [3, 0, 2, 3, 0, 0]), (:end, [])])
}

test "any steps frame is read or refused" (count: u8, values: List<u8>, last: List<u8>) {
  _ = is_damaged(version, sample, [(:steps, concat([[count, 0], values])), (:end, last)])
}

test "calls may go as deep as the machine's stack, and no deeper" {
  source = "fn main\ncall main\nret"
  expect_round_trip(source, "", none)

  // Each of these frames has 0x8000 calls.
  calls: List<(frames.Kind, List<u8>)> = List.filled(max_call_depth / 0x8000, (:steps, [0, 0x80]))
  expect not is_damaged(version, source, calls + [(:end, [0])])
  expect is_damaged(version, source, calls + [(:steps, [1, 0]), (:end, [0])])
}
