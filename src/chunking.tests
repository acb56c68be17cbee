// A whole run's chunks in memory, for other modules' tests.
import ./chunk { Chunk }
import ./flow { Flow }
import ./new_trace
import ./ops { Code }
import ./program { Program }
import ./recorder { Settings }
import ./replay { Portion, Replay }
import ./run { Ending, Outcome, Step }

pub data Chunked { chunks: List<Chunk>, printed: List<u8>, outcome: Outcome }

// The input arrives three bytes at a time.
pub fn chunked(code: Code, input: [u8], settings: Settings) -> Chunked {
  var pieces = input.chunks(3).map(piece => copy piece).reversed()
  var chunks = List<Chunk>(), printed = List<u8>()
  outcome = recorder.record(
    code,
    settings,
    () => pieces.pop(),
    bytes => printed.extend(bytes),
    next => chunks.push(next),
  )

  Chunked { chunks, printed, outcome }
}

pub fn chunks_of(loaded: Program, input: [u8], settings: Settings) -> List<Chunk> {
  paths = Flow.of(loaded)
  chunked(Code.of(loaded, paths), input, settings).chunks
}

// Replays a portion a step at a time.
pub fn steps_of(code: Code, portion: Portion) -> (List<Step>, Ending?) {
  var playing = Replay(code, portion), steps = List<Step>()
  while playing.left > 0 {
    steps.push(playing.peek(code, portion))
    playing.advance(code, portion, 1)
  }

  (steps, playing.ending)
}

pub fn file_of(loaded: Program, chunks: [Chunk]) -> List<u8> {
  var file = List<u8>()
  var writer = new_trace.Writer.start(loaded, bytes => file.extend(bytes))
  for next in chunks { writer.write(next, bytes => file.extend(bytes)) }
  file
}
