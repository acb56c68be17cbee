// Takes a recorded run's steps again, and checks that each chunk ends as it says that it does.
import leb128
import ./checkpoint
import ./chunk { Chunk, Tags, cache_lines, empty_tags, line_of }
import ./engine { Core, Place, Progress, Watch }
import ./frames { Refused }
import ./machine { memory_words }
import ./midway
import ./model { Outside, State }
import ./ops { Code, Slots, first_constant }
import ./program { Operand, register_count }
import ./run { Ending, Step }

const heavy_checkpoint = 1 << 14
const empty_words = [0; cache_lines]

// Some chunks in a row, from the trace in `file`. They follow the checkpoint `start`, or begin the
// run if that's none.
pub data Portion {
  file: Text,
  start: List<u8>? = none,
  steps_before: Size = 0,
  chunks: List<Chunk> = [],
}

pub fn Portion.steps(self) -> Int { @chunks.sum(each_chunk => each_chunk.steps) }

pub fn Portion.steps_after(self) -> Int { @steps_before + @steps() }

pub spec fn Portion.steps_through(self, chunks: Int) -> Int {
  require 0 <= chunks <= @chunks.size

  @steps_before + @chunks[..chunks].sum(each_chunk => each_chunk.steps)
}

// The number of its last step.
pub spec fn Portion.last_step(self) -> Int { @steps_through(@chunks.size) }

pub spec fn Portion.ends_run(self) -> Bool { @chunks.last() is some(last) and last.ends_run() }

// No chunk follows the end of the run.
pub spec fn Portion.is_in_order(self) -> Bool {
  every index in 0..@chunks.size - 1 { not @chunks[index].ends_run() }
}

// Whether it's so deep in calls that it shouldn't be in memory on several cores at once.
pub fn Portion.is_heavy(self) -> Bool {
  (@start?.size else 0) > heavy_checkpoint
    or @chunks.any(next => next.finish is :checkpoint(bytes) and bytes.size > heavy_checkpoint)
}

// The checkpoint that it ends with, unless the run ends there.
pub fn Portion.end_point(self) -> [u8]? {
  if (try @chunks.last()).finish is :checkpoint(bytes) { bytes[..] } else { none }
}

// The same portion without the chunks before `index`.
pub fn Portion.from_chunk(self, index: Size) -> Portion {
  if index == 0 { return self }
  :checkpoint(start) = @chunks[index - 1].finish else panic("only a checkpoint has steps after it")
  steps_before = @steps_before + @chunks[..index].sum(earlier => earlier.steps)
  Portion { file: @file, start, steps_before, chunks: @chunks[index..] }
}

// An empty portion that starts where this one ends, unless the run ends there.
pub fn Portion.following(self) -> Portion? {
  if @end_point() is none { none } else { @from_chunk(@chunks.size) }
}

pub fn Portion.refusal(self) -> Refused { Refused { file: @file, problem: :damaged } }

// `steps` counts from the start of the run. `left` is what remains of the current chunk, so it's
// only 0 at the portion's end, where `ending` is set if the run has ended too.
pub type Replay {
  pub place: Place,
  pub readonly steps: Size,
  pub readonly left: Size = 0,
  pub readonly chunks_done: Size = 0,
  pub readonly ending: Ending? = none,
  is_in_last_chunk: Bool = false,
  core: Playback,
  scratch: List<u8> = [],
}

// Whether its counts are right for this portion. So it only ends after the portion's last step.
pub spec fn Replay.is_in(self, portion: Portion) -> Bool {
  if @chunks_done < portion.chunks.size {
    current = portion.chunks[@chunks_done]
    @steps + @left == portion.steps_through(@chunks_done + 1)
      and @ending is none
      and @left <= current.steps
      and if @left == current.steps { @core.outside() == outside_at_start(current) }
  } else {
    @chunks_done == portion.chunks.size
      and @steps == portion.last_step()
      and @left == 0
      and (@ending is not none) == portion.ends_run()
  }
}

spec fn outside_at_start(next: Chunk) -> Outside {
  Outside { memory: :cached(empty_tags, empty_words, next.loads), unread: next.input }
}

// The model's machine, before its next step.
pub spec fn Replay.state(self, code: Code) -> State { @place.state(code, @core) }

pub proof fn label_is_right(code: Code, playing: Replay, portion: Portion) {
  require playing.left > 0 and playing.is_ready(code, portion)
  claim playing.state(code).address == model.address_of(code, playing.place.op)
  claim playing.state(code).around == playing.place.around

  engine.state_is_here(code, playing.place, playing.core)
}

pub spec fn Replay.is_ready(self, code: Code, portion: Portion) -> Bool {
  portion.is_in_order() and @is_in(portion) and (@left == 0 or @place.is_ready(code, @core))
}

// Whether it's between two instructions, as it is except just after a split.
pub spec fn Replay.is_at_rest(self, code: Code) -> Bool { @left == 0 or @place.is_at_start(code) }

// Whether it has taken the model's steps since it was `earlier`, in one chunk. If they finished
// that, the next chunk brings its own input and words.
pub spec fn Replay.follows(self, earlier: Replay, code: Code, portion: Portion) -> Bool {
  taken = @steps - earlier.steps
  state = earlier.state(code).after(code, taken)
  @is_ready(code, portion)
    and 0 <= taken <= earlier.left
    and if taken < earlier.left {
      @left == earlier.left - taken and @state(code) == state
    } else {
      @left == 0
        or (portion.chunks.get(earlier.chunks_done + 1) is some(next)
          and @state(code) == State { ..state, outside: outside_at_start(next) })
    }
}

// Whether it has gone on from `earlier` in the same portion.
spec fn Replay.is_still_in(self, portion: Portion, earlier: Replay) -> Bool {
  if portion.is_in_order() and earlier.is_in(portion) { @is_in(portion) }
}

pub fn Replay.new(code: Code, portion: Portion) -> Replay fails Refused {
  require portion.chunks.size > 0
  claim if succeeds and portion.is_in_order() {
    result.is_ready(code, portion) and result.is_at_rest(code)
  }

  var core = Playback { slots: code.layout.slots }
  place = if portion.start is some(start) {
    checkpoint.decode(code, start, edit core.slots) else fail portion.refusal()
  } else {
    Place.start(code)
  }

  proof engine.get_ready(code, place, core)
  var replay = Replay { place, steps: portion.steps_before, core }
  replay.start_chunk(portion.chunks[0])
  if replay.left == 0 { replay.finish_chunk(code, portion, none) }
  replay
}

// Panics unless it's at rest in this code, with its constants.
pub fn Replay.expect_code(self, code: Code, _portion: Portion) {
  proved require _portion.is_in_order() and @is_in(_portion)
  claim @is_ready(code, _portion) and @is_at_rest(code)

  if @left == 0 { return }
  address = @place.address(code)
  has_constants = @core.slots[first_constant..] == code.layout.slots[first_constant..]
  if @place.op != code.layout.spans[address].start or not has_constants {
    panic("it was made for this code")
  }
}

fn Replay.start_chunk(edit self, next: Chunk) {
  @left = next.steps
  @is_in_last_chunk = next.finish is not :checkpoint(_)
  @core.start_chunk(next)
}

// `exit` is the run's ending, if the last step exited.
fn Replay.finish_chunk(edit self, code: Code, portion: Portion, exit: Ending?) fails Refused {
  if @left > 0 or not @core.has_used_all() { fail portion.refusal() }
  match (portion.chunks[@chunks_done].finish, exit) {
    (:checkpoint(expected), none) => {
      _ = checkpoint.encode(code, @place, @core.slots, edit @scratch)
      if @scratch != expected { fail portion.refusal() }
    }
    (:exit, some(ending)) => @ending = ending
    (:stop(stop), none) => @ending = :stopped(stop, @place.address(code))
    else => fail portion.refusal()
  }

  @go_to_next_chunk(portion)
}

fn Replay.go_to_next_chunk(edit self, portion: Portion) {
  @chunks_done += 1
  if portion.chunks.get(@chunks_done) is some(next) { @start_chunk(next) }
}

// Counts the steps that the engine has taken, and goes on to the next chunk if they end this one.
inline fn Replay.account(edit self, code: Code, portion: Portion, progress: Progress)
    fails Refused {
  if progress.halt is :faulted { fail portion.refusal() }
  @steps += progress.steps
  @left -= progress.steps
  if @left == 0 or progress.halt is :exited {
    @finish_chunk(code, portion, @place.ending(code, @core, progress.halt))
  }
}

pub fn Replay.advance(edit self, code: Code, portion: Portion, steps: Size) fails Refused {
  require 0 < steps <= @left
  claim if succeeds {
    @steps == old @steps + steps and @is_still_in(portion, old self)
  }

  claim if succeeds and (old self).is_ready(code, portion) {
    @follows(old self, code, portion)
      and @is_at_rest(code)
      and (@ending is not none or @place.is_at_start(code))
  }

  claim @place.has_kept(old @place)

  @account(code, portion, @core.run(code, edit @place, steps))
}

// Takes at most `limit` steps, and doesn't go past the end of the chunk.
pub fn Replay.advance_until(
  edit self,
  code: Code,
  portion: Portion,
  limit: Size,
  watch: Watch,
) -> Progress fails Refused {
  claim if succeeds {
    @steps == old @steps + result.steps and @is_still_in(portion, old self)
  }

  claim if succeeds
      and old @left > 0
      and (old self).is_ready(code, portion)
      and (old self).is_at_rest(code) {
    @follows(old self, code, portion) and @is_at_rest(code)
  }

  spec start = (old self).state(code)
  spec is_set = old @left > 0 and (old self).is_ready(code, portion)
  claim if succeeds and is_set and watch.depth <= old @place.around.size {
    every step in 0..result.steps {
      watch.lets_pass(old @place.around, start.after(code, step).label(), code.paths)
    }
  }

  claim if succeeds and is_set and result.steps > 0 {
    model.address_of(code, result.last) == start.after(code, result.steps - 1).address
  }

  claim if succeeds { result.steps <= limit }
  claim @place.has_kept(old @place)

  progress = @place.run_until(code, edit @core, min(limit, @left), watch)
  @account(code, portion, progress)
  progress
}

// How many steps it can take in this chunk, and still have a step to come.
pub fn Replay.steps_before_last(self) -> Int { @left - Int(@is_in_last_chunk) }

// How many bytes of input it has read in this chunk.
pub fn Replay.bytes_read(self) -> Size { @core.next_byte }

// Whether two replays each have a step to take, with the same label.
pub spec fn can_pair(
  code: Code,
  one: Replay,
  portion: Portion,
  other: Replay,
  other_portion: Portion,
) -> Bool {
  one.place.has_label_of(other.place, code)
    and (one.left > 0 and one.is_ready(code, portion) and one.is_at_rest(code))
    and (other.left > 0 and other.is_ready(code, other_portion) and other.is_at_rest(code))
}

proof fn meet(code: Code, one: Replay, other: Replay) {
  require one.place.is_at_start(code) and other.place.is_at_start(code)
  require one.place.has_label_of(other.place, code)
  claim one.place.op == other.place.op
}

// Advances two replays that have the same label, as far as they stay together in their chunks. It
// stops before either run's last step.
pub fn advance_both(
  code: Code,
  edit one: Replay,
  portion: Portion,
  edit other: Replay,
  other_portion: Portion,
) -> Progress fails Refused {
  proved require can_pair(code, one, portion, other, other_portion)
  claim if succeeds { one.place.has_label_of(other.place, code) }
  claim if succeeds {
    one.follows(old one, code, portion)
      and one.steps == old one.steps + result.steps
      and other.follows(old other, code, other_portion)
      and other.steps == old other.steps + result.steps
  }

  claim if succeeds {
    (old one).state(code).keeps_with((old other).state(code), code, result.steps)
      and result.differing
        == (old one).state(code).differences((old other).state(code), code, result.steps)
  }

  claim if succeeds and result.halt is not :split {
    one.is_at_rest(code) and other.is_at_rest(code)
  }

  claim if succeeds and result.halt is :split { result.steps < min(old one.left, old other.left) }

  proof meet(code, one, other)
  limit = min(one.steps_before_last(), other.steps_before_last())
  progress = one.place.run_both(code, edit one.core, edit other.core, limit)
  if progress.halt is :partner_faulted { fail other_portion.refusal() }
  if progress.halt is :exited { fail portion.refusal() }  // Only a last step may exit.
  kept = one.place.mark()
  other.place.follow(one.place, kept)
  one.account(code, portion, progress)
  other.account(code, other_portion, progress)
  progress
}

// Whether two replays that have the same label are about to start equal chunks, from equal
// registers.
pub inline fn are_twins(
  one: Replay,
  portion: Portion,
  other: Replay,
  other_portion: Portion,
) -> Bool {
  one.left == other.left
    and one.left == portion.chunks[one.chunks_done].steps
    and portion.chunks[one.chunks_done] == other_portion.chunks[other.chunks_done]
    and one.core.slots[..register_count] == other.core.slots[..register_count]
}

pub proof fn twins_are_alike(
  code: Code,
  one: Replay,
  portion: Portion,
  other: Replay,
  other_portion: Portion,
) {
  require can_pair(code, one, portion, other, other_portion)
    and are_twins(one, portion, other, other_portion)
  claim one.state(code) == other.state(code)
}

// Twins would take the same steps and pass the same checks, so one replay does for both. Returns
// the number of steps.
pub fn advance_twins(
  code: Code,
  edit one: Replay,
  portion: Portion,
  edit other: Replay,
  other_portion: Portion,
) -> Size fails Refused {
  proved require can_pair(code, one, portion, other, other_portion)
  proved require are_twins(one, portion, other, other_portion)
  claim if succeeds { one.place.has_label_of(other.place, code) }
  claim if succeeds {
    one.follows(old one, code, portion)
      and one.steps == old one.steps + result
      and one.is_at_rest(code)
      and other.follows(old other, code, other_portion)
      and other.steps == old other.steps + result
      and other.is_at_rest(code)
  }

  proof meet(code, one, other)
  proof twins_are_alike(code, one, portion, other, other_portion)
  steps = one.left
  one.advance(code, portion, steps)
  prove if other.chunks_done + 1 < other_portion.chunks.size { one.ending is none }
  kept = one.place.mark()
  other.place.follow(one.place, kept)
  other.core.slots[..register_count].copy_from(one.core.slots[..register_count])
  (other.steps, other.left, other.ending) = (other.steps + steps, 0, one.ending)
  other.go_to_next_chunk(other_portion)
  steps
}

// Replays a whole portion, and returns how the run ended, if it did.
pub fn check(code: Code, portion: Portion) -> Ending? fails Refused {
  var replay = Replay(code, portion)
  while replay.left > 0 { replay.advance(code, portion, replay.left) }
  replay.ending
}

// Takes the steps before step `number`, which has to be in the portion, and returns that one.
pub inline fn Replay.go_to(edit self, code: Code, portion: Portion, number: Int) -> Step
    fails Refused {
  require number > @steps
  claim if succeeds { @steps == number - 1 }

  while @steps < number - 1 { @advance(code, portion, min(number - 1 - @steps, @left)) }
  @peek(code, portion)
}

// Returns the next step, without taking it.
pub fn Replay.peek(self, code: Code, portion: Portion) -> Step fails Refused {
  require @left > 0
  claim if @place.is_ready(code, @core) {
    if succeeds { @state(code).gives(code, result) } else { @state(code).step(code) is none }
  }

  address = @place.address(code)
  (first, second) = match code.paths.code[address] {
    :nop | :jump(_) | :call(_) | :ret => (0, 0)
    :set(_, value) | :output(value) | :halt(value) => (@value_of(value), 0)
    :store(place, _) if not 0 <= @value_of(place) < memory_words => fail portion.refusal()
    :store(a, b) | :branch(_, a, b, _) => (@value_of(a), @value_of(b))
    :compute(operator, _, a, b) => {
      (machine.compute(operator, @value_of(a), @value_of(b)) else fail portion.refusal(), 0)
    }
    :load(_, place) =>
      (@value_of(place), @core.peek_word(@value_of(place)) else fail portion.refusal())
    :input(_) => (@core.peek_byte(), 0)
  }

  Step { address, first, second }
}

inline fn Replay.value_of(self, operand: Operand) -> Int {
  match operand {
    :register(register) => @core.slots[register]
    :number(number) => number
  }
}

// The machine as a replay has it, with a cache in place of its memory.
type Playback {
  slots: Slots,
  tags: Tags = empty_tags,
  words: [Int; cache_lines] = empty_words,
  input: List<u8> = [],
  next_byte: Size = 0,
  loads: List<u8> = [],
  next_load: Int = 0,
}
  claim @next_byte <= @input.size and 0 <= @next_load <= @loads.size

fn Playback.start_chunk(edit self, next: Chunk) {
  claim @outside() == outside_at_start(next) and @slots == old @slots

  (@tags, @words) = (empty_tags, empty_words)
  @input.clear()
  @input.extend(next.input)
  @loads.clear()
  @loads.extend(next.loads)
  (@next_byte, @next_load) = (0, 0)
}

fn Playback.has_used_all(self) -> Bool { @next_byte == @input.size and @next_load == @loads.size }

fn Playback.run(edit self, code: Code, edit place: Place, limit: Size) -> Progress {
  place.run(code, edit self, limit)
}

fn Playback.peek_byte(self) -> Int {
  if @input.get(@next_byte) is some(byte) { byte } else { -1 }
}

fn Playback.peek_word(self, address: Int) -> Int? {
  claim result == @outside().word(address)

  prove line_of(address) == address.floor_mod(cache_lines)
  if @tags[line_of(address)] == address { return @words[line_of(address)] }
  if not 0 <= address < memory_words { return none }
  var offset = @next_load
  leb128.from_zigzag(try leb128.read(@loads, edit offset))
}

Playback is Core {
  spec fn all_slots(self) -> [Int] { @slots }

  spec fn outside(self) -> Outside {
    Outside { memory: :cached(@tags, @words, @loads[@next_load..]), unread: @input[@next_byte..] }
  }

  inline fn get(self, slot: u8) -> Int { @slots[slot] }
  inline fn set(edit self, slot: u8, value: Int) { @slots[slot] = value }

  inline fn load(edit self, address: Int) -> Int? {
    claim result == old @outside().word(address) and @slots == old @slots
    claim if result is not none { @outside() == old @outside().after_load(address) }

    prove line_of(address) == address.floor_mod(cache_lines)
    if @tags[line_of(address)] != address {
      word = leb128.from_zigzag(try leb128.read(@loads, edit @next_load))
      if not @store(address, word) { return none }
    }

    @words[line_of(address)]
  }

  inline fn store(edit self, address: Int, word: Int) -> Bool {
    if not 0 <= address < memory_words { return false }
    @tags[line_of(address)] = address
    @words[line_of(address)] = word
    true
  }

  inline fn input(edit self) -> Int {
    byte = @input.get(@next_byte) else return -1
    @next_byte += 1
    byte
  }

  inline fn output(edit self, _number: Int) {}
}
