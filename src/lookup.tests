import sim
import system { FakeDisk }
import ./assembler { assemble }
import ./chunking { chunks_of }
import ./flow { Flow }
import ./frames { Refused }
import ./old_writer
import ./recorder { Settings }
import ./recording { record }
import ./samples { any_input, any_program }
import ./saving { any_chunking, save }

with Fs, Disk, FileInfo, FileControl = FakeDisk.new()

test "it finds the steps that were asked for, in either format, as far as the run goes" (_: u8) {
  (loaded, input, max_steps) = (any_program(), any_input(), Sim.below(200))
  ran = record(loaded, input, max_steps)
  save("new", loaded, chunks_of(loaded, input, any_chunking(max_steps)))
  Fs.files["old"] = old_writer.written(loaded, ran)

  paths = Flow.of(loaded)
  (code, words) = (Code.of(loaded, paths), Phrases(loaded, paths, sim.one_of([0, 1, 16])))
  rarity = sim.one_of([1, 3, 40])
  numbers = List.filled_by(210, index => index + 1).filter(_ => Sim.below(rarity) == 0)

  var expected = List<Found>(), position = Label {}
  for index, step in ran.steps {
    _ = position.move_to(paths, step.address)
    if not numbers.has(index + 1) { continue }
    reads = ran.steps[..index].count(earlier => loaded.code[earlier.address] is :input(_))
    label = words.visible_label(position.around(), step.address)
    expected.push(Found { step, label, bytes_read: min(reads, input.size) })
  }

  expect find(code, words, trace.open("new").1, numbers) == expected
  expect find(code, words, trace.open("old").1, numbers) == expected
}

test "a cursor reads nothing after the chunk that has its step" {
  loaded = assemble("fn main\nagain:\nadd r1, r1, 1\njmp again")
  chunks = chunks_of(loaded, "", Settings { max_steps: 200, chunk_steps: 9 })
  save("cut", loaded, chunks[..3])  // They have 18, 10 and 10 steps.

  paths = Flow.of(loaded)
  code = Code.of(loaded, paths)
  var cursor = Cursor.of(trace.open("cut").1)
  expect cursor.go_to(code, 37) == Step { address: 0, first: 19 }
  expect cursor.go_to(code, 38) == Step { address: 1 }
  expect cursor.around() == [Part { address: 0, pass: 19 }]
  expect cursor.go_to(code, 39) fails Refused { file: "cut", problem: :cut_short }
}
