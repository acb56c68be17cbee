import system { FakeDisk }
import ./assembler { assemble }
import ./chunking { chunks_of }
import ./flow { Flow }
import ./frames { Refused }
import ./recorder { Settings }
import ./saving { save }

with Fs, Disk, FileInfo, FileControl = FakeDisk.new()

test "a cursor reads nothing after the chunk that has its step" {
  loaded = assemble("fn main\nagain:\nadd r1, r1, 1\njmp again")
  chunks = chunks_of(loaded, "", Settings { max_steps: 200, chunk_steps: 9 })
  save("cut", loaded, chunks[..3])  // They have 18, 10 and 10 steps.

  paths = Flow.of(loaded)
  code = Code.of(loaded, paths)
  var cursor = Cursor.of(trace.open("cut").1)
  expect cursor.go_to(code, 37) == Step { address: 0, first: 19 }
  expect cursor.go_to(code, 38) == Step { address: 1 }
  expect cursor.around() == [Part { address: 0, pass: 19 }]
  expect cursor.go_to(code, 39) fails Refused { file: "cut", problem: :cut_short }
}
