// A whole run's chunks in memory, for other modules' tests.
import ./chunk { Chunk }
import ./ops { Code }
import ./recorder { Settings }
import ./run { Outcome }

pub data Chunked { chunks: List<Chunk>, printed: List<u8>, outcome: Outcome }

// The input arrives three bytes at a time.
pub fn chunked(code: Code, input: [u8], settings: Settings) -> Chunked {
  var pieces = input.chunks(3).map(piece => copy piece).reversed()
  var chunks = List<Chunk>(), printed = List<u8>()
  outcome = recorder.record(
    code,
    settings,
    () => pieces.pop(),
    bytes => printed.extend(bytes),
    next => chunks.push(next),
  )

  Chunked { chunks, printed, outcome }
}
