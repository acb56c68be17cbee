// Saves traces on the fake disk, and reads them back, for other modules' tests.
import sim
import system { FakeDisk }
import ./chunk { Chunk }
import ./chunking { chunks_of, file_of }
import ./flow { Flow }
import ./frames { Kind, Refused, Version }
import ./old_writer
import ./ops { Code }
import ./program { Program }
import ./recorder { Settings }
import ./recording { Recording, record }
import ./run { Ending, Step }
import ./stepwise { Steps }
import ./trace { Traces }

with Fs, Disk, FileInfo, FileControl = FakeDisk.new()

pub fn save(name: Str, loaded: Program, chunks: [Chunk]) {
  Fs.files[name] = file_of(loaded, chunks)
}

// Its chunks are small enough to end anywhere.
pub fn any_chunking(max_steps: Size?) -> Settings {
  Settings { max_steps, chunk_steps: 1 + Sim.below(30) }
}

// Returns the run that was saved.
pub fn save_in_any_format(name: Str, loaded: Program, input: [u8], max_steps: Size) -> Recording {
  ran = record(loaded, input, max_steps)
  if Sim.below(4) == 0 {
    Fs.files[name] = old_writer.written(loaded, ran)
  } else {
    save(name, loaded, chunks_of(loaded, input, any_chunking(max_steps)))
  }

  ran
}

// Opens the traces `good` and `bad`, which have to be of one program.
pub fn saved_traces() -> Traces {
  ((loaded, good), (_, bad)) = (trace.open("good"), trace.open("bad"))
  Traces { loaded, good, bad }
}

// Returns the program's text, and the run.
pub fn read_back(file: [u8]) -> (Text, List<Step>, Ending?) {
  Fs.files["t"] = file
  (loaded, source) = trace.open("t")
  paths = Flow.of(loaded)
  code = Code.of(loaded, paths)
  var reader = Steps.of(source), steps = List<Step>()
  while reader.next(code) is some(step) { steps.push(step) }
  (loaded.source, steps, reader.ending)
}

// Makes a file with correct checksums out of any frames.
pub fn framed(version: Version, source: [u8], rest: [(Kind, List<u8>)]) -> List<u8> {
  var file = List<u8>()
  var writer = frames.Writer.start(version, bytes => file.extend(bytes))
  writer.write(:source, source, bytes => file.extend(bytes))
  for (kind, payload) in rest { writer.write(kind, payload, bytes => file.extend(bytes)) }
  file
}

// Whether a file of these frames is refused as damaged.
pub fn is_damaged(version: Version, source: [u8], rest: [(Kind, List<u8>)]) -> Bool {
  _ = read_back(framed(version, source, rest)) catch Refused(e) { return e.problem is :damaged }
  false
}
