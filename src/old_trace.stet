// Reads the first version of the trace format, which is no longer written. It has these frames:
//
//   source  the program's text, in as many frames as it takes
//   steps   a count in 2 bytes, and then each step's values as zigzag varints, in many frames
//   end     nothing if the program exited, or else one byte for what stopped it
//
// A step's address isn't stored, since it follows from the step before. So a trace
// can't describe a jump that its program couldn't have made.
import leb128
import ./frames
import ./program { Address, Instruction, Program, max_call_depth }
import ./run { Ending, Step, Stop, value_count }

const count_size = 2

// Follows a run through its program. `status` is set once the program has exited.
type Decoder { next: Address, returns: List<Address> = [], status: Int? = none }

// Adds the steps of one frame to `steps`, or returns false if the payload is malformed.
fn Decoder.decode(edit self, code: [Instruction], payload: [u8], edit steps: List<Step>) -> Bool {
  count = payload.le16(0) else return false
  var offset = count_size, next = @next
  for _ in 0..count {
    if @status is not none { return false }
    instruction = code[next]
    values = value_count(instruction)
    var step = Step { address: next }
    if values >= 1 {
      step.first = read_value(payload, edit offset) else return false
    }

    if values == 2 {
      step.second = read_value(payload, edit offset) else return false
    }

    steps.push(step)

    next += 1
    match instruction {
      :jump(target) => next = target
      :branch(condition, _, _, target) => {
        if condition.holds(step.first, step.second) { next = target }
      }
      :call(target) => {
        if @returns.size == max_call_depth { return false }
        @returns.push(next)
        next = target
      }
      :ret => if @returns.pop() is some(caller) { next = caller } else { @status = 0 }
      :halt(_) => @status = step.first
      :set(_, _) | :compute(_, _, _, _) | :load(_, _) | :store(_, _) => {}
      :input(_) | :output(_) | :nop => {}
    }
  }

  @next = next
  offset == payload.size
}

inline fn read_value(payload: [u8], edit offset: Int) -> Int? {
  leb128.from_zigzag(try leb128.read(payload, edit offset))
}

// Returns none if the last frame's payload doesn't agree with the steps before it.
fn Decoder.ending(self, payload: [u8]) -> Ending? {
  match (@status, payload) {
    (some(status), []) => :exited(status)
    (none, [stop]) => :stopped(try Stop.all.get(stop), @next)
    else => none
  }
}

// Holds only one frame's steps at a time.
pub type Reader {
  pub readonly ending: Ending? = none,  // This is set by the time `next` returns none.
  frames: frames.Reader,
  payload: List<u8>,
  decoder: Decoder,
  steps: List<Step> = [],
  taken: Size = 0,
}

// `kind` and `payload` are those of the frame after the source.
pub fn Reader.new(
  loaded: Program,
  take input: frames.Reader,
  kind: frames.Kind,
  take payload: List<u8>,
) -> Reader {
  var reader = Reader { frames: input, payload, decoder: Decoder { next: loaded.entry } }
  reader.decode_frame(loaded.code, kind)
  reader
}

pub inline fn Reader.next(edit self, code: [Instruction]) -> Step? {
  while @taken == @steps.size {
    if @ending is not none { return none }
    @decode_frame(code, @frames.read(edit @payload))
  }

  @taken += 1
  @steps[@taken - 1]
}

fn Reader.decode_frame(edit self, code: [Instruction], kind: frames.Kind) {
  @steps.clear()
  @taken = 0
  match kind {
    :source | :chunk | :more => fail @frames.refusal(:damaged)
    :steps => {
      if not @decoder.decode(code, @payload, edit @steps) { fail @frames.refusal(:damaged) }
    }
    :end => {
      ending = @decoder.ending(@payload) else fail @frames.refusal(:damaged)
      @frames.expect_end_of_file()
      @ending = ending
    }
  }
}
