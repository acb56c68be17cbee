// A run in a file. First come the `source` frames, which have the program's text. Each later
// payload is a `chunk`, and has:
//
//   varint  the number of steps
//   varint  the size of the input, and then those bytes
//   varint  the size of the loads, and then those bytes
//   1 byte  0 if a checkpoint fills the rest, 1 if the program exited, or 2 and a byte for its stop
import io
import leb128
import ./assembler
import ./chunk { Chunk, Finish, max_steps_after }
import ./frames
import ./old_trace
import ./ops { Code }
import ./program { Program }
import ./replay { Portion, Replay }
import ./run { Ending, Step, Stop }

pub type Writer { frames: frames.Writer, payload: List<u8> = [] }

pub fn Writer.start<E>(loaded: Program, add: fn([u8]) fails E) -> Writer fails E {
  var output = frames.Writer.start(:chunks, add)
  output.write(:source, loaded.source, add)
  Writer { frames: output }
}

pub fn Writer.write<E>(edit self, next: Chunk, add: fn([u8]) fails E) fails E {
  @payload.clear()
  leb128.put(edit @payload, u64(next.steps))
  put_bytes(edit @payload, next.input)
  put_bytes(edit @payload, next.loads)
  match next.finish {
    :checkpoint(bytes) => {
      @payload.push(0)
      @payload.extend(bytes)
    }
    :exit => @payload.push(1)
    :stop(stop) => @payload.extend([2, u8(Int(stop))])
  }

  @frames.write(:chunk, @payload, add)
}

fn put_bytes(edit payload: List<u8>, bytes: [u8]) {
  leb128.put(edit payload, u64(bytes.size))
  payload.extend(bytes)
}

fn decode(payload: [u8]) -> Chunk? {
  var offset = 0
  steps = try Size.of(try leb128.read(payload, edit offset))
  input = try read_bytes(payload, edit offset)
  loads = try read_bytes(payload, edit offset)
  finish: Finish = match payload[offset..] {
    [0, ..] => :checkpoint(payload[offset + 1..])
    [1] => :exit
    [2, stop] => :stop(try Stop.all.get(stop))
    else => return none
  }

  Chunk { steps, input, loads, finish }
}

fn read_bytes(payload: [u8], edit offset: Int) -> List<u8>? {
  size = try Size.of(try leb128.read(payload, edit offset))
  bytes = try payload.slice(offset, offset + size)
  offset += size
  bytes
}

pub type Source = old(old_trace.Reader) | new(Reader)

pub spec fn Source.is_unread(self) -> Bool {
  if self is :new(reader) { reader.given.is_empty() }
}

pub fn open(path: Path) -> (Program, Source) {
  claim if succeeds { result.1.is_unread() }

  read(io.reader(path))
}

pub fn read(take file: io.Reader) -> (Program, Source) {
  claim if succeeds { result.1.is_unread() }

  opening = Opening.of(file)
  text = opening.source.utf8() else fail opening.input.refusal(:damaged)
  loaded = assembler.assemble(text) catch _ { fail opening.input.refusal(:damaged) }
  steps = opening.into_source(loaded)
  (loaded, steps)
}

// A trace that's been read as far as the frame after its program's text.
type Opening { input: frames.Reader, source: List<u8>, kind: frames.Kind, payload: List<u8> }

fn Opening.of(take file: io.Reader) -> Opening {
  var input = frames.Reader.start(file), payload = List<u8>(), source = List<u8>()
  var kind = input.read(edit payload)
  while kind is :source {
    source.extend(payload)
    kind = input.read(edit payload)
  }

  Opening { input, source, kind, payload }
}

fn Opening.into_source(take self, loaded: Program) -> Source {
  match @input.version {
    :steps => :old(old_trace.Reader(loaded, take @input, @kind, take @payload))
    :chunks => :new(Reader(take @input, @kind, take @payload))
  }
}

// Two traces of one program.
pub data Traces { loaded: Program, good: Source, bad: Source }

pub spec fn Traces.are_unread(self) -> Bool { @good.is_unread() and @bad.is_unread() }

// The files of two traces that are read a second time.
pub data Files { good: read io.File, bad: read io.File }

// `loaded` is the program that the first pass found there, so it isn't assembled again.
pub fn read_again(file: io.File, loaded: Program) -> Source {
  opening = Opening.of(file.reader())
  if opening.source != loaded.source.bytes { fail file.error(:changed) }
  opening.into_source(loaded)
}

// Reads chunks, whose checksums it checks. Only a replay shows whether they make sense.
pub type Reader {
  frames: frames.Reader,
  payload: List<u8>,
  first: Chunk? = none,
  max_steps: Int = max_steps_after([]),                         // For the next chunk.
  pub readonly given: ProofOnly<List<Chunk>> = proof_only([]),  // All that `next` has returned.
}

fn Reader.new(take input: frames.Reader, kind: frames.Kind, take payload: List<u8>) -> Reader {
  var reader = Reader { frames: input, payload }
  reader.first = reader.accept(kind, is_first: true)
  reader
}

// An empty portion, at the start of the run.
pub fn Reader.start(self) -> Portion { Portion { file: @frames.name() } }

// Call it only until a chunk ends the run.
pub fn Reader.next(edit self) -> Chunk {
  claim @given == if succeeds { old @given + [result] } else { old @given }

  found = @first.take() else @accept(@frames.read(edit @payload), is_first: false)
  @given = proof_only(@given + [found])
  found
}

fn Reader.accept(edit self, kind: frames.Kind, is_first: Bool) -> Chunk {
  found = decode(@payload) else fail @frames.refusal(:damaged)
  is_whole_run = is_first and found.finish is not :checkpoint(_)
  if kind is not :chunk or found.steps > @max_steps or (found.steps == 0 and not is_whole_run) {
    fail @frames.refusal(:damaged)
  }

  if found.finish is :checkpoint(bytes) {
    @max_steps = max_steps_after(bytes)
  } else {
    @frames.expect_end_of_file()
  }

  found
}

// Gives the steps of a trace in either format, one at a time.
pub type Steps {
  source: Source,
  current: (Portion, Replay)? = none,
  pub readonly ending: Ending? = none,  // This is set by the time `next` returns none.
}

pub fn Steps.of(take source: Source) -> Steps { Steps { source } }

pub inline fn Steps.next(edit self, code: Code) -> Step? {
  match edit @source {
    :old(reader) => {
      step = reader.next(code.paths.code)
      if step is none { @ending = reader.ending }
      step
    }
    :new(reader) => next_replayed(code, edit reader, edit @current, edit @ending)
  }
}

fn next_replayed(
  code: Code,
  edit reader: Reader,
  edit current: (Portion, Replay)?,
  edit ending: Ending?,
) -> Step? {
  loop {
    if edit current is some((portion, playing)) and playing.left > 0 {
      step = playing.peek(code, portion)
      playing.advance(code, portion, 1)
      return step
    }

    var next = if current is some((done, _)) { try done.following() } else { reader.start() }
    next.chunks.push(reader.next())
    ending = replay.check(code, next)
    playing = Replay(code, next)
    current = (next, playing)
  }
}
