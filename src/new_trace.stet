// Writes and reads the current trace format. First come the `source` frames, which have the
// program's text. Each later payload is a `chunk`, and has:
//
//   varint  the number of steps
//   varint  the size of the input, and then those bytes
//   varint  the size of the loads, and then those bytes
//   1 byte  0 if a checkpoint fills the rest, 1 if the program exited, or 2 and a byte for its stop
import leb128
import ./chunk { Chunk, Finish, max_steps_after }
import ./frames
import ./program { Program }
import ./replay { Portion }
import ./run { Stop }

pub type Writer { frames: frames.Writer, payload: List<u8> = [] }

pub fn Writer.start<E>(loaded: Program, add: fn([u8]) fails E) -> Writer fails E {
  var output = frames.Writer.start(:chunks, add)
  output.write(:source, loaded.source, add)
  Writer { frames: output }
}

pub fn Writer.write<E>(edit self, next: Chunk, add: fn([u8]) fails E) fails E {
  @payload.clear()
  leb128.put(edit @payload, u64(next.steps))
  put_bytes(edit @payload, next.input)
  put_bytes(edit @payload, next.loads)
  match next.finish {
    :checkpoint(bytes) => {
      @payload.push(0)
      @payload.extend(bytes)
    }
    :exit => @payload.push(1)
    :stop(stop) => @payload.extend([2, u8(Int(stop))])
  }

  @frames.write(:chunk, @payload, add)
}

fn put_bytes(edit payload: List<u8>, bytes: [u8]) {
  leb128.put(edit payload, u64(bytes.size))
  payload.extend(bytes)
}

fn decode(payload: [u8]) -> Chunk? {
  var offset = 0
  steps = try Size.of(try leb128.read(payload, edit offset))
  input = try read_bytes(payload, edit offset)
  loads = try read_bytes(payload, edit offset)
  finish: Finish = match payload[offset..] {
    [0, ..] => :checkpoint(payload[offset + 1..])
    [1] => :exit
    [2, stop] => :stop(try Stop.all.get(stop))
    else => return none
  }

  Chunk { steps, input, loads, finish }
}

fn read_bytes(payload: [u8], edit offset: Int) -> List<u8>? {
  size = try Size.of(try leb128.read(payload, edit offset))
  bytes = try payload.slice(offset, offset + size)
  offset += size
  bytes
}

// Reads chunks, whose checksums it checks. Only a replay shows whether they make sense.
pub type Reader {
  frames: frames.Reader,
  payload: List<u8>,
  first: Chunk? = none,
  max_steps: Int = max_steps_after([]),                         // For the next chunk.
  pub readonly given: ProofOnly<List<Chunk>> = proof_only([]),  // All that `next` has returned.
}

// `kind` and `payload` are those of the frame after the source.
pub fn Reader.new(take input: frames.Reader, kind: frames.Kind, take payload: List<u8>) -> Reader {
  var reader = Reader { frames: input, payload }
  reader.first = reader.accept(kind, is_first: true)
  reader
}

// An empty portion, at the start of the run.
pub fn Reader.start(self) -> Portion { Portion { file: @frames.name() } }

// Call it only until a chunk ends the run.
pub fn Reader.next(edit self) -> Chunk {
  claim @given == if succeeds { old @given + [result] } else { old @given }

  found = @first.take() else @accept(@frames.read(edit @payload), is_first: false)
  @given = proof_only(@given + [found])
  found
}

fn Reader.accept(edit self, kind: frames.Kind, is_first: Bool) -> Chunk {
  found = decode(@payload) else fail @frames.refusal(:damaged)
  is_whole_run = is_first and found.finish is not :checkpoint(_)
  if kind is not :chunk or found.steps > @max_steps or (found.steps == 0 and not is_whole_run) {
    fail @frames.refusal(:damaged)
  }

  if found.finish is :checkpoint(bytes) {
    @max_steps = max_steps_after(bytes)
  } else {
    @frames.expect_end_of_file()
  }

  found
}
