import sim
import system { FakeDisk }
import ./chunking { chunks_of }
import ./flow { Flow }
import ./old_writer
import ./recording { record }
import ./samples { any_input, any_program }
import ./saving { any_chunking, save }

with Fs, Disk, FileInfo, FileControl = FakeDisk.new()

test "it finds the steps that were asked for, in either format, unless the run ends first" (_: u8) {
  (loaded, input, max_steps) = (any_program(), any_input(), Sim.below(200))
  ran = record(loaded, input, max_steps)
  save("new", loaded, chunks_of(loaded, input, any_chunking(max_steps)))
  Fs.files["old"] = old_writer.written(loaded, ran)

  paths = Flow.of(loaded)
  (code, words) = (Code.of(loaded, paths), Phrases(loaded, paths, sim.one_of([0, 1, 16])))
  rarity = sim.one_of([1, 3, 40])
  numbers = List.filled_by(210, index => index + 1).filter(_ => Sim.below(rarity) == 0)

  var expected = List<Found>(), position = Label {}
  for index, step in ran.steps {
    _ = position.move_to(paths, step.address)
    if not numbers.has(index + 1) { continue }
    reads = ran.steps[..index].count(earlier => loaded.code[earlier.address] is :input(_))
    label = words.visible_label(position.around(), step.address)
    expected.push(Found { step, label, bytes_read: min(reads, input.size) })
  }

  for file in [io.open("new"), io.open("old")] {
    expect find(code, words, file, numbers[..expected.size]) == expected
    if expected.size < numbers.size {
      expect find(code, words, file, numbers[..expected.size + 1]) fails io.Error {
        reason: :changed,
        ..,
      }
    }
  }
}
