// Runs ops, and keeps the run's label as it goes. Recording, replaying and comparing all use this
// one loop, and differ in the Core that holds their values.
import ./flow { Flow }
import ./label { Part }
import ./machine
import ./midway { Midway, is_start, is_step }
import ./model { Outside, State }
import ./ops { Code, Kind, Op }
import ./program { Address, Condition, Operator, max_call_depth, register_count }
import ./run { Ending }

// A machine's slots, and all that's outside them. A load or a store is refused for a bad address.
pub trait Core {
  spec all_slots(self) -> [Int]
  spec outside(self) -> Outside
  spec is_nobody(self) -> Bool { false }

  get(self, slot: u8) -> Int
  set(edit self, slot: u8, value: Int)
  load(edit self, address: Int) -> Int?
  store(edit self, address: Int, word: Int) -> Bool
  input(edit self) -> Int
  output(edit self, number: Int)
}

// Where a run is. `around` has the calls and passes in its next step's label. `floor` is the
// smallest size that `around` has had since the last `mark`.
pub type Place {
  pub readonly op: Size,
  pub readonly around: List<Part>,
  pub readonly calls: Size,
  pub readonly floor: Size = 0,
}
  claim @floor <= @around.size

// How many leading parts have been left alone since the last `mark`.
pub spec fn Place.kept(self) -> Int { max(@floor - 1, 0) }

// Whether that's true of all that has happened since it was at `earlier`.
pub spec fn Place.has_kept(self, earlier: Place) -> Bool {
  @floor <= earlier.floor and every i in 0..@kept() { @around.get(i) == earlier.around.get(i) }
}

pub spec fn Place.label(self, code: Code) -> [Part] {
  @around + [Part { address: model.address_of(code, @op) }]
}

// Whether their next steps are the same instruction, in the same calls and loop passes.
pub spec fn Place.has_label_of(self, other: Place, code: Code) -> Bool {
  @around == other.around and code.layout.addresses.get(@op) == code.layout.addresses.get(other.op)
}

spec fn midway_at<C: Core>(at: Int, around: [Part], core: C) -> Midway {
  Midway { at, around, slots: core.all_slots(), outside: core.outside() }
}

// The model's machine, for a core that's at this place.
pub spec fn Place.state<C: Core>(self, code: Code, core: C) -> State {
  midway_at(@op, @around, core).state(code)
}

pub spec fn Place.is_ready<C: Core>(self, code: Code, core: C) -> Bool {
  midway.is_ready(code, @op, core.all_slots()) and model.landing(code, @op) == @op
}

// Whether it's at the first op of an instruction.
pub spec fn Place.is_at_start(self, code: Code) -> Bool {
  is_start(code, @op) and model.landing(code, @op) == @op
}

pub proof fn get_ready<C: Core>(code: Code, place: Place, core: C) {
  require place.is_at_start(code) and midway.has_constants(code, core.all_slots())
  claim place.is_ready(code, core)

  midway.start_is_ready(code, midway_at(place.op, place.around, core))
}

// The model's label is the place's.
pub proof fn state_is_here<C: Core>(code: Code, place: Place, core: C) {
  require place.is_ready(code, core)
  claim place.state(code, core) == State {
    address: model.address_of(code, place.op),
    around: place.around,
    registers: core.all_slots()[..min(register_count, core.all_slots().size)],
    outside: core.outside(),
  }

  midway.landing_is_right(code, midway_at(place.op, place.around, core))
}

pub fn Place.new(code: Code, address: Address, take around: List<Part>, calls: Size) -> Place {
  claim result.is_at_start(code)
  claim model.address_of(code, result.op) == address and result.around == around

  Place { op: code.layout.spans[address].start, around, calls }
}

pub fn Place.start(code: Code) -> Place { Place(code, code.entry, [], calls: 0) }

pub inline fn Place.address(self, code: Code) -> Address { code.layout.addresses[@op] }

// A part of its next step's label, which ends with the step's own instruction.
pub inline fn Place.part(self, code: Code, index: Size) -> Part {
  if index == @around.size { Part { address: @address(code) } } else { @around[index] }
}

// Returns how many leading parts have been left alone since it was last called.
pub inline fn Place.mark(edit self) -> Size {
  kept = max(@floor - 1, 0)  // The part at the floor may be in another pass.
  @floor = @around.size
  kept
}

// Moves to the same place as `leader`, whose first `kept` parts it already has.
pub inline fn Place.follow(edit self, leader: Place, kept: Size) {
  proved require kept <= leader.around.size
    and every i in 0..kept { @around.get(i) == leader.around[i] }
  claim @op == leader.op and @around == leader.around

  @around.truncate(kept)
  for part in leader.around[kept..] { @around.push(part) }
  (@op, @calls, @floor) = (leader.op, leader.calls, @around.size)
}

// Why a run came back. An instruction that faults isn't a step. It's `split` before a branch that
// it and its partner would take different ways.
pub type Halt = paused | split | exited | faulted | partner_faulted

// `differing` counts the steps whose values weren't the partner's. `last` is the op of a watched
// run's last step.
pub data Progress { steps: Size, halt: Halt, differing: Size = 0, last: Size = 0 }

// A run pauses before a step with at most `depth` parts around it and at least this rank. It also
// pauses after any move that changes one of the first `depth` parts, or adds a pass just inside.
pub data Watch { depth: Size, rank: Size }

// No step has this rank. It's not an optional, since the engine compares it before every step.
const above_every_rank = Size.largest()

// A watch that no rank pauses.
pub inline fn Watch.for_moves(depth: Size) -> Watch { Watch { depth, rank: above_every_rank } }

// Whether a run that set out inside `start` may take a step with this label, and not pause first.
pub spec fn Watch.lets_pass(self, start: [Part], label: [Part], paths: Flow) -> Bool {
  @depth < label.size and @is_within(start, label, paths)
}

spec fn Watch.is_within(self, start: [Part], parts: [Part], paths: Flow) -> Bool {
  @depth <= min(start.size, parts.size)
    and (every i in 0..@depth { parts[i] == start[i] })
    and if parts.get(@depth) is some(part) {
      part.any_rank(paths) < @rank or (start.get(@depth) is some(first) and first.is_like(part))
    }
}

// How the run ended, if it did.
pub fn Place.ending<C: Core>(self, code: Code, core: C, halt: Halt) -> Ending? {
  op = code.layout.ops[@op]
  match halt {
    :paused | :split | :partner_faulted => none
    :exited => :exited(if op.kind is :halt { core.get(op.a) } else { 0 })
    :faulted => :stopped(
      if op.kind is :call {
        :stack_overflow
      } else if op.kind is :div | :rem {
        :division_by_zero
      } else {
        :bad_address
      },
      @address(code),
    )
  }
}

// Each of these takes at most `limit` steps.
pub inline fn Place.run<C: Core>(edit self, code: Code, edit core: C, limit: Size) -> Progress {
  var nobody = Nobody {}
  @execute(:alone, code, edit core, edit nobody, limit, Watch.for_moves(0))
}

pub inline fn Place.run_until<C: Core>(
  edit self,
  code: Code,
  edit core: C,
  limit: Size,
  watch: Watch,
) -> Progress {
  var nobody = Nobody {}
  @execute(:watched, code, edit core, edit nobody, limit, watch)
}

// Runs two machines that are at the same place, for the cost of not much more than one.
pub inline fn Place.run_both<C: Core>(
  edit self,
  code: Code,
  edit core: C,
  edit partner: C,
  limit: Size,
) -> Progress {
  @execute(:paired, code, edit core, edit partner, limit, Watch.for_moves(0))
}

type Mode = alone | watched | paired

// `mode` is always a literal, so each caller's copy has only the parts that it needs. `watch` is
// only read if that's `watched`, and `partner` only matters if it's `paired`.
inline fn Place.execute<C: Core, P: Core>(
  edit self,
  mode: Mode,
  code: Code,
  edit core: C,
  edit partner: P,
  limit: Size,
  watch: Watch,
) -> Progress {
  proved require partner.is_nobody() == (mode is not :paired)
  claim result.steps <= limit
  claim if mode is not :watched and result.halt is :paused { result.steps == limit }
  claim if mode is not :paired { result.halt is not :split | :partner_faulted }
  claim @has_kept(old self)

  // It takes the steps that the model does.
  spec is_set = (old self).is_ready(code, old core)
  spec start = (old self).state(code, old core)
  claim if is_set and result.halt is :paused | :split | :exited {
    @is_ready(code, core) and @state(code, core) == start.after(code, result.steps)
  }

  // So does its partner, with the same labels, and it counts just the steps whose values differ.
  spec is_pair_set = is_set and mode is :paired and (old self).is_ready(code, old partner)
  spec partner_start = (old self).state(code, old partner)
  claim if is_pair_set and result.halt is :paused | :split {
    @is_ready(code, partner)
      and @state(code, partner) == partner_start.after(code, result.steps)
      and start.keeps_with(partner_start, code, result.steps)
      and result.differing == start.differences(partner_start, code, result.steps)
  }

  // It pauses between two instructions, and splits before its limit.
  spec starts_well = is_set and (is_start(code, old @op) or (limit > 0 and mode is not :watched))
  claim if starts_well and result.halt is :paused { is_start(code, @op) }
  claim if result.halt is :split { result.steps < limit }

  // A watched run takes no step that its watch wouldn't let pass.
  spec is_watched = is_set and mode is :watched and watch.depth <= old @around.size
  claim if is_watched {
    every step in 0..result.steps {
      watch.lets_pass(old @around, start.after(code, step).label(), code.paths)
    }
  }

  claim if is_set and mode is :watched and result.steps > 0 {
    model.address_of(code, result.last) == start.after(code, result.steps - 1).address
  }

  // It only exits where the model does.
  claim if is_set and result.halt is :exited {
    result.steps > 0 and start.after(code, result.steps - 1).exits(code)
  }

  // It only faults where the model does, or at a call that's too deep.
  claim if is_set and result.halt is :faulted {
    at_fault = start.after(code, result.steps)
    at_fault.step(code) is none
      or (code.paths.code.get(at_fault.address) is some(:call(_)) and @calls == max_call_depth)
  }

  ops = code.layout.ops[..]
  var at: Size = @op, last: Size = @op, left: Size = limit, differing = 0, halt = Halt.faulted
  loop {
    invariant 0 <= differing <= limit - left and halt is :faulted
    invariant @floor <= @around.size and @has_kept(old self)
    invariant if is_set and at < ops.size {
      midway_at(at, @around, core).is_ready(code)
        and midway_at(at, @around, core).state(code) == start.after(code, limit - left)
    }

    invariant if is_pair_set and at < ops.size {
      midway_at(at, @around, partner).is_ready(code)
        and midway_at(at, @around, partner).state(code) == partner_start.after(code, limit - left)
    }

    invariant if is_pair_set { start.keeps_with(partner_start, code, limit - left) }
    invariant if is_pair_set {
      differing == start.differences(partner_start, code, limit - left)
    }

    invariant if starts_well and at < ops.size and not is_start(code, at) {
      left > 0
        and not (mode is :watched and @around.size <= watch.depth and ops[at].rank >= watch.rank)
    }

    invariant if is_watched { watch.is_within(old @around, @around, code.paths) }
    invariant if is_watched {
      every step in 0..limit - left {
        watch.lets_pass(old @around, start.after(code, step).label(), code.paths)
      }
    }

    invariant if is_set and left < limit {
      model.address_of(code, last) == start.after(code, limit - left - 1).address
    }

    if left == 0 {
      halt = :paused
      break
    }

    op = ops[at]
    if mode is :watched and @around.size <= watch.depth and op.rank >= watch.rank {
      halt = :paused
      break
    }

    spec now = midway_at(at, @around, core)
    proof if is_set { midway.op_is_right(code, now, op) }
    proof if is_pair_set {
      midway.op_is_right(code, midway_at(at, @around, partner), op)
      midway.values_are_right(code, now, midway_at(at, @around, partner), op)
    }

    prove if is_watched and is_step(op) {
      watch.lets_pass(old @around, start.after(code, limit - left).label(), code.paths)
    }

    // Each operator and condition is passed as a literal, so that it's compiled in, and an op takes
    // only one dispatch.
    match op.kind {
      :add => differing += compute(mode, :add, op, edit core, edit partner, edit halt) else break
      :sub => differing += compute(mode, :sub, op, edit core, edit partner, edit halt) else break
      :mul => differing += compute(mode, :mul, op, edit core, edit partner, edit halt) else break
      :div => differing += compute(mode, :div, op, edit core, edit partner, edit halt) else break
      :rem => differing += compute(mode, :rem, op, edit core, edit partner, edit halt) else break
      :band => differing += compute(mode, :band, op, edit core, edit partner, edit halt) else break
      :bor => differing += compute(mode, :bor, op, edit core, edit partner, edit halt) else break
      :bxor => differing += compute(mode, :bxor, op, edit core, edit partner, edit halt) else break
      :shl => differing += compute(mode, :shl, op, edit core, edit partner, edit halt) else break
      :shr => differing += compute(mode, :shr, op, edit core, edit partner, edit halt) else break
      :load => differing += load(mode, op, edit core, edit partner, edit halt) else break
      :store => differing += store(mode, op, edit core, edit partner, edit halt) else break
      :set => differing += put(mode, op, core.get(op.a), partner.get(op.a), edit core, edit partner)
      :input => {
        (byte, other) = (core.input(), partner.input())
        differing += put(mode, op, byte, other, edit core, edit partner)
      }
      :output => {
        core.output(core.get(op.a))
        differing += count(mode, core.get(op.a) != partner.get(op.a))
      }
      :nop => {}
      :beq | :bne | :blt | :ble => {
        is_taken = match op.kind {
          :beq => decide(mode, :beq, op, core, partner, edit differing, edit halt) else break
          :bne => decide(mode, :bne, op, core, partner, edit differing, edit halt) else break
          :blt => decide(mode, :blt, op, core, partner, edit differing, edit halt) else break
          else => decide(mode, :ble, op, core, partner, edit differing, edit halt) else break
        }

        if is_taken {
          (last, at, left) = (at, op.next, left - 1)
          if op.is_branch_back() and @start_next_pass(op, mode, watch, edit halt) { break }
          continue
        }
      }
      :jump => {
        (last, at, left) = (at, op.next, left - 1)
        continue
      }
      :jump_back => {
        (last, at, left) = (at, op.next, left - 1)
        if @start_next_pass(op, mode, watch, edit halt) { break }
        continue
      }
      :call => {
        if @calls == max_call_depth { break }
        @calls += 1
        @around.push(Part { address: op.value })
        (last, at, left) = (at, op.next, left - 1)
        continue
      }
      :ret => {
        (last, left) = (at, left - 1)
        caller = @around.last() else {
          halt = :exited
          break
        }

        @calls -= 1
        at = code.layout.spans[caller.address].end
        if @leave(@around.size - 1, mode, watch, edit halt) { break }
        continue
      }
      :halt => {
        (last, halt, left) = (at, :exited, left - 1)
        break
      }
      :constant => {
        number = code.layout.far_constants[op.value]
        _ = put(mode, op, number, number, edit core, edit partner)
        at += 1
        continue
      }
      :leave => {
        at = op.next
        if @leave(parts_outside(@around, op.value), mode, watch, edit halt) { break }
        continue
      }
      :leave_several => {
        at = op.next
        if @leave(label.parts_kept(code.paths, @around, op.value), mode, watch, edit halt) { break }
        continue
      }
      :next_pass => {
        at = op.next
        if @start_next_pass(op, mode, watch, edit halt) { break }
        continue
      }
    }

    (last, at, left) = (at, at + 1, left - 1)
  }

  prove if starts_well and halt is :paused and at < ops.size { is_start(code, at) }
  @op = at
  proof if is_set { midway.landing_is_right(code, midway_at(at, @around, core)) }
  proof if is_pair_set {
    midway.landing_is_right(code, midway_at(at, @around, partner))
  }

  if ops[at].is_move() { @finish_move(code) }
  Progress { steps: limit - left, halt, differing, last: if mode is :watched { last } else { 0 } }
}

// A run has no label in the middle of a move, so it never rests there.
fn Place.finish_move(edit self, code: Code) {
  spec end = model.landing(code, old @op)
  spec lands =
    model.past_move(code, end) == end and code.layout.ops.get(end) is some(op) and not op.is_move()
  claim @has_kept(old self) and @calls == old @calls
  claim if lands {
    @op == end and @around == model.around_at_landing(code, old @op, old @around)
  }

  loop {
    invariant if lands {
      model.landing(code, @op) == end
        and model.around_at_landing(code, @op, @around)
          == model.around_at_landing(code, old @op, old @around)
    }

    op = code.layout.ops[@op]
    match op.kind {
      :leave => @around.truncate(parts_outside(@around, op.value))
      :leave_several => @around.truncate(label.parts_kept(code.paths, @around, op.value))
      :next_pass => label.start_next_pass(edit @around, op.value)
      else => return
    }

    (@op, @floor) = (op.next, min(@floor, @around.size))
  }
}

// How many parts are left once a run has left its innermost loop, whose head is at `head`.
inline fn parts_outside(around: [Part], head: Address) -> Size {
  around.size - Int(around.last() is some(part) and part.is_pass_of(head))
}

// These three return whether the watch pauses the run.
inline fn Place.start_next_pass(
  edit self,
  op: Op,
  mode: Mode,
  watch: Watch,
  edit halt: Halt,
) -> Bool {
  is_watched = @around.size <= watch.depth
  label.start_next_pass(edit @around, op.value)
  pauses(mode, is_watched, edit halt)
}

inline fn Place.leave(edit self, kept: Size, mode: Mode, watch: Watch, edit halt: Halt) -> Bool {
  @around.truncate(kept)
  @floor = min(@floor, @around.size)
  pauses(mode, @around.size < watch.depth, edit halt)
}

inline fn pauses(mode: Mode, is_watched: Bool, edit halt: Halt) -> Bool {
  if mode is not :watched or not is_watched { return false }
  halt = :paused
  true
}

// The rest give 1 for a step whose values differ from the partner's, and none for a fault.
inline fn count(mode: Mode, differs: Bool) -> Size {
  if mode is :paired { Int(differs) } else { 0 }
}

// This takes no branch.
inline fn either_differs(a: Int, other_a: Int, b: Int, other_b: Int) -> Bool {
  claim result == (a != other_a or b != other_b)

  ((a ^ other_a) | (b ^ other_b)) != 0
}

inline fn put<C: Core, P: Core>(
  mode: Mode,
  op: Op,
  value: Int,
  other: Int,
  edit core: C,
  edit partner: P,
) -> Size {
  target = op.target
  core.set(target, value)
  partner.set(target, other)
  count(mode, value != other)
}

inline fn compute<C: Core, P: Core>(
  mode: Mode,
  operator: Operator,
  op: Op,
  edit core: C,
  edit partner: P,
  edit halt: Halt,
) -> Size? {
  value = try machine.compute(operator, core.get(op.a), core.get(op.b))
  other = machine.compute(operator, partner.get(op.a), partner.get(op.b))
    else return partner_fault(edit halt)
  put(mode, op, value, other, edit core, edit partner)
}

inline fn load<C: Core, P: Core>(
  mode: Mode,
  op: Op,
  edit core: C,
  edit partner: P,
  edit halt: Halt,
) -> Size? {
  (address, other_address) = (core.get(op.a), partner.get(op.a))
  word = try core.load(address)
  other = partner.load(other_address) else return partner_fault(edit halt)
  _ = put(mode, op, word, other, edit core, edit partner)
  count(mode, either_differs(address, other_address, word, other))
}

inline fn store<C: Core, P: Core>(
  mode: Mode,
  op: Op,
  edit core: C,
  edit partner: P,
  edit halt: Halt,
) -> Size? {
  (address, other_address) = (core.get(op.a), partner.get(op.a))
  (word, other) = (core.get(op.b), partner.get(op.b))
  if not core.store(address, word) { return none }
  if not partner.store(other_address, other) { return partner_fault(edit halt) }
  count(mode, either_differs(address, other_address, word, other))
}

inline fn partner_fault(edit halt: Halt) -> Size? {
  halt = :partner_faulted
  none
}

// Returns whether a branch is taken, or none if the partner would go the other way.
inline fn decide<C: Core, P: Core>(
  mode: Mode,
  condition: Condition,
  op: Op,
  core: C,
  partner: P,
  edit differing: Int,
  edit halt: Halt,
) -> Bool? {
  (a, b, other_a, other_b) = (core.get(op.a), core.get(op.b), partner.get(op.a), partner.get(op.b))
  if condition.holds(a, b) {
    if mode is not :paired or condition.holds(other_a, other_b) {
      differing += count(mode, either_differs(a, other_a, b, other_b))
      return true
    }
  } else if mode is not :paired or not condition.holds(other_a, other_b) {
    differing += count(mode, either_differs(a, other_a, b, other_b))
    return false
  }

  halt = :split
  none
}

// The partner of a run that has none. It never faults, and compiles to nothing.
type Nobody {}

Nobody is Core {
  spec fn all_slots(self) -> [Int] { [] }
  spec fn outside(self) -> Outside { Outside { memory: :whole([]), unread: [] } }
  spec fn is_nobody(self) -> Bool { true }

  inline fn get(self, _slot: u8) -> Int { 1 }  // So it never divides by zero.
  inline fn set(edit self, _slot: u8, _value: Int) {}
  inline fn load(edit self, _address: Int) -> Int? { 0 }
  inline fn store(edit self, _address: Int, _word: Int) -> Bool { true }
  inline fn input(edit self) -> Int { 0 }
  inline fn output(edit self, _number: Int) {}
}
