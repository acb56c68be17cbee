// Writes traces as the first version of the tool did.
import leb128
import ./frames
import ./program { Instruction, Program }
import ./recording { Recording }
import ./run { Ending, Step, value_count }

pub fn written(loaded: Program, ran: Recording) -> List<u8> {
  var file = List<u8>()
  var writer = Writer.start(loaded, bytes => file.extend(bytes))
  for step in ran.steps { writer.write(step, bytes => file.extend(bytes)) }
  writer.finish(ran.ending, bytes => file.extend(bytes))
  file
}

const count_size = 2
pub const steps_per_frame = 2048  // This many of the largest steps fit in a frame.

type Writer { frames: frames.Writer, code: [Instruction], payload: List<u8>, count: u16 }

fn Writer.start<E>(loaded: Program, add: fn([u8]) fails E) -> Writer fails E {
  from loaded

  var output = frames.Writer.start(:steps, add)
  for piece in loaded.source.bytes.chunks(frames.max_payload) { output.write(:source, piece, add) }
  Writer { frames: output, code: loaded.code, payload: List.filled(count_size, u8(0)), count: 0 }
}

fn Writer.write<E>(edit self, step: Step, add: fn([u8]) fails E) fails E {
  values = value_count(@code[step.address])
  if values >= 1 { leb128.put_zigzag(edit @payload, step.first) }
  if values == 2 { leb128.put_zigzag(edit @payload, step.second) }
  @count += 1
  if @count == steps_per_frame { @flush(add) }
}

fn Writer.finish<E>(edit self, ending: Ending, add: fn([u8]) fails E) fails E {
  if @count > 0 { @flush(add) }
  match ending {
    :exited(_) => @frames.write(:end, [], add)
    :stopped(stop, _) => @frames.write(:end, [u8(Int(stop))], add)
  }
}

fn Writer.flush<E>(edit self, add: fn([u8]) fails E) fails E {
  @payload.store_le16(0, @count)
  @frames.write(:steps, @payload, add)
  @payload.truncate(count_size)
  @count = 0
}
