// Runs a program on the whole machine, and cuts the run into chunks.
import leb128
import ./checkpoint
import ./chunk { Chunk, Finish, Tags, empty_tags, line_of }
import ./engine { Core, Place, Progress, Watch }
import ./machine { memory_words }
import ./model { Outside }
import ./ops { Code, Slots }
import ./run { Outcome }

// A chunk has from `chunk_steps` steps to twice that, or more if its label is long.
pub data Settings { max_steps: Size? = none, chunk_steps: Size = 1 << 13 }
  where 1 <= chunk_steps <= 1 << 15

// `next_input` gives the input a piece at a time, and `print` gets the program's output.
pub fn record<E>(
  code: Code,
  settings: Settings,
  next_input: fn() -> List<u8>? fails E,
  print: fn([u8]) fails E,
  on_chunk: fn(Chunk) fails E,
) -> Outcome fails E {
  var core = Recorder { slots: code.layout.slots, memory: List.filled(memory_words, 0) }
  var place = Place.start(code), steps = 0

  // A chunk is held back until it's known whether another step follows it.
  var held: Unfinished? = none
  proof engine.get_ready(code, place, core)
  loop {
    // So the engine's claims hold for every chunk.
    invariant place.is_ready(code, core)

    var start = List<u8>()
    enclosing = checkpoint.encode(code, place, core.slots, edit start)
    length = max(settings.chunk_steps, 2 * enclosing)
    most = if settings.max_steps is some(limit) {
      min(2 * length, limit - steps)
    } else {
      2 * length
    }

    core.start_chunk(most, next_input)
    progress = core.run_chunk(code, edit place, min(length, most), most)
    steps += progress.steps
    if not core.printed.is_empty() { print(core.printed) }

    if progress.steps > 0 or held is none {
      if take held is some(earlier) { on_chunk(earlier.finished(:checkpoint(start))) }
      held = core.unfinished(progress.steps)
    }

    var ending = place.ending(code, core, progress.halt)
    if ending is none and steps == settings.max_steps {
      ending = :stopped(:step_limit, place.address(code))
    }

    if ending is some(found) and held is some(last) {
      on_chunk(last.finished(if found is :stopped(stop, _) { :stop(stop) } else { :exit }))
      return Outcome { steps, ending: found }
    }
  }
}

// The chunk has read `input[first_byte..next_byte]`. The tags are those of a replay's cache.
type Recorder {
  slots: Slots,
  tags: Tags = empty_tags,
  memory: List<Int>,
  input: List<u8> = [],
  first_byte: Size = 0,
  next_byte: Size = 0,
  has_all_input: Bool = false,
  loads: List<u8> = [],
  printed: List<u8> = [],
}
  claim @memory.size == memory_words and @next_byte <= @input.size

// Fetches enough input for each of its steps to read a byte.
fn Recorder.start_chunk<E>(edit self, length: Size, next_input: fn() -> List<u8>? fails E) fails E {
  while not @has_all_input and @input.size - @next_byte < length {
    @input.remove_range(0, @next_byte)
    @next_byte = 0
    if next_input() is some(piece) { @input.extend(piece) } else { @has_all_input = true }
  }

  @first_byte = @next_byte
  @tags = empty_tags
  @loads.clear()
  @printed.clear()
}

// After `least` steps, a chunk goes on to the next move in the outermost loop that it has reached,
// such as a new pass. So runs that part and rejoin soon have chunks that end at equal labels again.
fn Recorder.run_chunk(
  edit self,
  code: Code,
  edit place: Place,
  least: Size,
  most: Size,
) -> Progress {
  proved require place.is_ready(code, self)
  claim if result.halt is :paused | :exited {
    place.is_ready(code, self)
      and place.state(code, self) == (old place).state(code, old self).after(code, result.steps)
  }

  _ = place.mark()
  start = place.run(code, edit self, least)
  if start.halt is not :paused { return start }
  rest = place.run_until(code, edit self, most - least, Watch.for_moves(place.floor))
  proof model.after_adds_up(code, (old place).state(code, old self), start.steps, rest.steps)
  Progress { ..rest, steps: start.steps + rest.steps }
}

// A chunk's steps, before it's known how it finishes.
data Unfinished { steps: Size, input: List<u8>, loads: List<u8> }

fn Recorder.unfinished(self, steps: Size) -> Unfinished {
  Unfinished { steps, input: @input[@first_byte..@next_byte], loads: @loads }
}

fn Unfinished.finished(take self, take finish: Finish) -> Chunk {
  Chunk { steps: @steps, input: take @input, loads: take @loads, finish }
}

Recorder is Core {
  spec fn all_slots(self) -> [Int] { @slots }

  spec fn outside(self) -> Outside {
    Outside { memory: :whole(@memory), unread: @input[@next_byte..] }
  }

  inline fn get(self, slot: u8) -> Int { @slots[slot] }
  inline fn set(edit self, slot: u8, value: Int) { @slots[slot] = value }

  inline fn load(edit self, address: Int) -> Int? {
    word = try @memory.get(address)
    if @tags[line_of(address)] != address {
      @tags[line_of(address)] = address
      leb128.put_zigzag(edit @loads, word)
    }

    word
  }

  inline fn store(edit self, address: Int, word: Int) -> Bool {
    if not 0 <= address < @memory.size { return false }
    @memory[address] = word
    @tags[line_of(address)] = address
    true
  }

  inline fn input(edit self) -> Int {
    byte = @input.get(@next_byte) else return -1
    @next_byte += 1
    byte
  }

  inline fn output(edit self, number: Int) {
    @printed.extend_number(number, 10)
    @printed.push('\n')
  }
}
