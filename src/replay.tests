import sim
import ./chunk { Finish }
import ./chunking { chunked, steps_of }
import ./flow { Flow }
import ./program { Program, max_call_depth }
import ./recorder { Settings }
import ./recording { record }
import ./run { Outcome }
import ./samples { any_input, any_program }
import ./sketches { main_of }

// Each chunk is replayed by itself, from the checkpoint before it.
fn expect_plain_replay(loaded: Program, input: [u8], settings: Settings) {
  expected = record(loaded, input, settings.max_steps)
  paths = Flow.of(loaded)
  code = Code.of(loaded, paths)
  ran = chunked(code, input, settings)
  expect ran.outcome == Outcome { steps: expected.steps.size, ending: expected.ending }
  expect ran.printed.utf8() == expected.output.map(number => "{number}\n").join("")
  expect check(code, Portion { file: "t", chunks: ran.chunks }) == expected.ending

  var portion = Portion { file: "t" }, steps = List<Step>()
  for next in ran.chunks {
    expect next.steps > 0 or ran.chunks.size == 1
    portion.chunks = [next]
    steps += steps_of(code, portion).0
    if next.finish is :checkpoint(bytes) { portion.start = bytes }
  }

  expect steps == expected.steps
}

test "a replay has the plain machine's steps" (chunk_steps: u8, max_steps: u8) {
  loaded = any_program()
  trace(loaded.source)
  expect_plain_replay(loaded, any_input(), Settings {
    max_steps,
    chunk_steps: 1 + chunk_steps % 40,
  })
}

test "a run that ends just after a checkpoint, in each way" {
  last = each("ret", "halt 3", "div r1, 1, 0 / ret", "load r1, -1 / ret", "store 1048576, 0 / ret")
  settings = Settings { max_steps: each(0, 1, 2, 3, 4), chunk_steps: each(1, 2, 3) }
  expect_plain_replay(main_of("nop / nop / {last}"), "", settings)
}

test "words that were pushed out of the cache, or stored in an earlier chunk" {
  body = "store 1, 5 / store 257, 6 / load r1, 1 / load r2, 257 / load r3, 257 / load r4, 2 / ret"
  expect_plain_replay(main_of(body), "", Settings { chunk_steps: each(1..8) })
}

fn is_refused(loaded: Program, portion: Portion) -> Bool {
  paths = Flow.of(loaded)
  _ = check(Code.of(loaded, paths), portion) catch _ { return true }
  false
}

fn refuses(body: Str, steps: Size, input: [u8], loads: [u8], finish: Finish) -> Bool {
  is_refused(main_of(body), Portion { file: "t", chunks: [Chunk { steps, input, loads, finish }] })
}

test "chunks that make no sense are refused" {
  tiny = "in r1 / load r2, r1 / div r3, 1, r2 / halt 0"
  expect not refuses(tiny, 4, [7], [2], :exit)
    and not refuses(tiny, 3, [7], [2], :stop(:step_limit))
  expect refuses(tiny, 3, [7], [2], :exit)               // It hasn't exited.
  expect refuses(tiny, 4, [7], [2], :stop(:step_limit))  // It has exited.
  expect refuses(tiny, 5, [7], [2], :exit)               // A step follows the exit.
  expect refuses(tiny, 4, [7], [], :exit)                // A word is missing.
  expect refuses(tiny, 4, [7], [2, 2], :exit)            // One is left over.
  expect refuses(tiny, 4, [7, 7], [2], :exit)            // A byte is left over.
  expect refuses(tiny, 4, [], [2], :exit)                // It loads from address -1.
  expect refuses(tiny, 4, [7], [0], :exit)               // It divides by zero.
  expect refuses(tiny, 3, [7], [2], :checkpoint([]))
}

test "calls may go as deep as the machine's stack, and no deeper" {
  expect not refuses("call main / ret", max_call_depth, [], [], :stop(:stack_overflow))
  expect refuses("call main / ret", max_call_depth + 1, [], [], :stop(:stack_overflow))
}

test "a changed checkpoint is refused by the chunk before it, and can't crash the one after" (
  _: u8,
) {
  loaded = any_program()
  paths = Flow.of(loaded)
  chunks =
    chunked(Code.of(loaded, paths), any_input(), Settings { max_steps: 99, chunk_steps: 20 }).chunks
  :checkpoint(bytes) = chunks[0].finish else return
  for _ in 0..20 {
    var forged = copy bytes
    forged[Sim.below(2 * Int(bytes[0]) + 2)] ^= u8(1 + Sim.below(15))
    _ = is_refused(loaded, Portion { file: "t", start: forged, chunks: [chunks[1]] })
    expect is_refused(loaded, Portion {
      file: "t",
      chunks: [Chunk { ..chunks[0], finish: :checkpoint(forged) }],
    })
  }
}

test "two replays advance together until they'd take a branch different ways" {
  loaded = main_of("again: / in r1 / store 1, r1 / load r2, 2 / bgt r1, 0, again / ret")
  paths = Flow.of(loaded)
  code = Code.of(loaded, paths)
  good = Portion { file: "good", chunks: chunked(code, [1, 2, 3, 0], Settings {}).chunks }
  bad = Portion { file: "bad", chunks: chunked(code, [1, 5, 0], Settings {}).chunks }
  var one = Replay(code, good), other = Replay(code, bad)
  progress = advance_both(code, edit one, good, edit other, bad)
  expect (progress.steps, progress.halt, progress.differing) == (11, :split, 5)
  expect one.place == other.place and one.place.address(code) == 3

  broken = Portion { file: "bad", chunks: [Chunk { ..bad.chunks[0], loads: [] }] }
  (one, other) = (Replay(code, good), Replay(code, broken))
  expect advance_both(code, edit one, good, edit other, broken) fails Refused { file: "bad", .. }
}

test "a watch pauses a run at a rank or a new pass, and not inside the calls and loops below it" {
  loaded = main_of("a: / call f / nop / nop / in r1 / bgt r1, 0, a / ret / fn f / nop / nop / ret")
  paths = Flow.of(loaded)
  code = Code.of(loaded, paths)
  portion = Portion { file: "t", chunks: chunked(code, [1, 1, 0], Settings {}).chunks }
  var playing = Replay(code, portion)
  expect playing.advance_until(code, portion, 99, Watch { depth: 0, rank: 99 }).steps == 8
  expect playing.advance_until(code, portion, 99, Watch {
    depth: 1,
    rank: paths.nodes[2].rank,
  }).steps == 5

  expect playing.advance_until(code, portion, 99, Watch { depth: 1, rank: 99 }).steps == 3
  expect playing.advance_until(code, portion, 99, Watch {
    depth: 0,
    rank: paths.nodes[5].rank,
  }).steps == 8
}

test "a chunk goes on to the outer loop's next move, unless that doubles its length" {
  loaded = main_of("a: / set r1, 4 / b: / sub r1, r1, 1 / bgt r1, 0, b / jmp a")
  paths = Flow.of(loaded)
  (chunk_steps, lengths) = each((12, [24, 16, 13]), (10, [20, 13, 17]), (4, [8, 8, 7]))
  ran = chunked(Code.of(loaded, paths), "", Settings { max_steps: 70, chunk_steps })
  expect ran.chunks[..3].map(next => Int(next.steps)) == lengths[..]
}
