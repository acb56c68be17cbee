// The engine's machine between any two ops, and the proof that each op does what the model says.
import ./faithful
import ./label { Part }
import ./machine { memory_words }
import ./model { Outside, State, Values, address_of, after_move, landing, next_pass }
import ./ops { Code, Op, first_constant }
import ./program { Instruction, Operand, register_count }

// `at` is the next op.
pub spec data Midway { at: Int, around: List<Part>, slots: List<Int>, outside: Outside }

pub spec fn Midway.slot(self, slot: u8) -> Int { @slots.get(slot) else 0 }

// The model's machine, before the step that this is on its way to.
pub spec fn Midway.state(self, code: Code) -> State {
  opaque

  registers = @slots[..min(register_count, @slots.size)]
  State { address: 0, around: @around, registers, outside: @outside }.moved_from(code, @at)
}

// Whether the slots have their constants, and the far ones that this instruction has fetched so
// far.
pub spec fn is_ready(code: Code, op: Int, slots: [Int]) -> Bool {
  opaque

  at = landing(code, op)
  span = code.layout.spans.get(address_of(code, at)) else return false
  has_constants(code, slots)
    and span.start <= at < span.end
    and (at == op or at == span.start)
    and every earlier in Int(span.start)..at {
      code.layout.ops.get(earlier) is some(fetch)
        and code.layout.far_constants.get(fetch.value) == slots[fetch.target]
    }
}

pub spec fn Midway.is_ready(self, code: Code) -> Bool { is_ready(code, @at, @slots) }

pub spec fn has_constants(code: Code, slots: [Int]) -> Bool {
  slots.size == 256 and slots[first_constant..] == code.layout.slots[first_constant..]
}

// Whether this op is an instruction's first, or a move on the way to one.
pub spec fn is_start(code: Code, at: Int) -> Bool {
  opaque

  code.layout.spans.get(address_of(code, landing(code, at)))?.start == landing(code, at)
}

pub spec fn is_step(op: Op) -> Bool { not op.is_move() and op.kind is not :constant }

// What `Place.execute` does with an op, or none if that faults.
pub spec fn Midway.after(self, code: Code, op: Op) -> Midway? {
  (a, b, next) = (@slot(op.a), @slot(op.b), Midway { ..self, at: @at + 1 })
  if faithful.operator_of(op.kind) is some(operator) {
    return next.put(op, try model.compute(operator, a, b))
  }

  if faithful.condition_of(op.kind) is some(condition) {
    if not model.holds(condition, a, b) { return next }
    return Midway {
      ..self,
      at: op.next,
      around: if model.repeats_loop(op) { next_pass(@around, op.value) } else { @around },
    }
  }

  match op.kind {
    :load => Midway { ..next.put(op, try @outside.word(a)), outside: @outside.after_load(a) }
    :store if not 0 <= a < memory_words => none
    :store => Midway { ..next, outside: @outside.after_store(a, b) }
    :set => next.put(op, a)
    :input => Midway { ..next.put(op, @outside.byte()), outside: @outside.after_input() }
    :output | :nop => next
    :jump => Midway { ..self, at: op.next }
    :jump_back => Midway { ..self, at: op.next, around: next_pass(@around, op.value) }
    :call => Midway { ..self, at: op.next, around: @around + [Part { address: op.value }] }
    :ret => if @around.last() is some(caller) {
      Midway {
        ..self,
        at: (try code.layout.spans.get(caller.address)).end,
        around: @around[..@around.size - 1],
      }
    } else {
      self
    }
    :halt => self
    :constant => next.put(op, try code.layout.far_constants.get(op.value))
    else => Midway { ..self, at: op.next, around: after_move(code, @at, @around) }
  }
}

// The values that `Place.execute` compares with its partner's. A branch's may be in either order.
pub spec fn Midway.values(self, op: Op) -> (Int?, Int?) {
  (a, b) = (@slot(op.a), @slot(op.b))
  if faithful.operator_of(op.kind) is some(operator) {
    return (model.compute(operator, a, b), none)
  }

  match op.kind {
    :load => (a, @outside.word(a))
    :store | :beq | :bne | :blt | :ble => (a, b)
    :set | :output | :halt => (a, none)
    :input => (@outside.byte(), none)
    else => (none, none)
  }
}

pub spec fn Midway.put(self, op: Op, value: Int) -> Midway {
  Midway { ..self, slots: model.replaced(@slots, op.target, value) }
}

proof fn is_faithful_here(code: Code, now: Midway) {
  require now.is_ready(code)
  claim faithful.is_faithful_at(code.layout, code.paths, address_of(code, landing(code, now.at)))
}

proof fn slots_have_operands(code: Code, now: Midway, op: Op, instruction: Instruction) {
  require now.is_ready(code) and code.layout.ops.get(now.at) == op and is_step(op)
  require code.paths.code.get(address_of(code, now.at)) == instruction

  spec state = now.state(code)
  claim match instruction {
    :set(_, a) | :load(_, a) | :output(a) | :halt(a) => state.value(a) == now.slot(op.a)
    :branch(:bgt | :bge, a, b, _) =>
      state.value(a) == now.slot(op.b) and state.value(b) == now.slot(op.a)
    :compute(_, _, a, b) | :store(a, b) | :branch(_, a, b, _) =>
      state.value(a) == now.slot(op.a) and state.value(b) == now.slot(op.b)
    else => true
  }
}

// An op that isn't a step leaves the model's machine as it is.
proof fn other_op_is_right(code: Code, now: Midway, op: Op) {
  require now.is_ready(code) and code.layout.ops.get(now.at) == op and not is_step(op)
  claim now.after(code, op) is some(next)
    and next.is_ready(code)
    and next.state(code) == now.state(code)
  claim if op.is_move() { is_start(code, op.next) }

  is_faithful_here(code, now)
}

// The model's values are the op's.
proof fn step_has_values(code: Code, now: Midway, op: Op, instruction: Instruction) {
  require now.is_ready(code) and code.layout.ops.get(now.at) == op and is_step(op)
  require code.paths.code.get(address_of(code, now.at)) == instruction

  (a, b) = (now.values(op).0, now.values(op).1)
  claim if now.state(code).step(code) is some(step) {
    if instruction is :branch(:bgt | :bge, _, _, _) {
      step == Values { first: b else 0, second: a else 0 }
    } else {
      step == Values { first: a else 0, second: b else 0 }
    }
  }

  slots_have_operands(code, now, op, instruction)
}

pub proof fn values_are_right(code: Code, now: Midway, partner: Midway, op: Op) {
  require now.is_ready(code) and partner.is_ready(code) and code.layout.ops.get(now.at) == op
  require partner.at == now.at and partner.around == now.around
  claim if is_step(op) and now.after(code, op) is not none and partner.after(code, op) is not none {
    (now.state(code).step(code) == partner.state(code).step(code))
      == (now.values(op) == partner.values(op))
  }

  is_faithful_here(code, now)
  if is_step(op) and code.paths.code.get(address_of(code, now.at)) is some(instruction) {
    step_is_right(code, now, op)
    step_is_right(code, partner, op)
    step_has_values(code, now, op, instruction)
    step_has_values(code, partner, op, instruction)
  }
}

proof fn step_is_right(code: Code, now: Midway, op: Op) {
  require now.is_ready(code) and code.layout.ops.get(now.at) == op and is_step(op)
  claim if op.kind is not :ret {
    (now.after(code, op) is none) == (now.state(code).step(code) is none)
  }

  claim if now.after(code, op) is some(next) { next.state(code) == now.state(code).next(code) }

  is_faithful_here(code, now)
  unfold now.state(code).step(code)
  unfold now.state(code).next(code)
  if code.paths.code.get(address_of(code, now.at)) is some(instruction) {
    slots_have_operands(code, now, op, instruction)
  }
}

pub proof fn start_is_ready(code: Code, now: Midway) {
  require is_start(code, now.at) and has_constants(code, now.slots)
  claim now.is_ready(code)

  prove faithful.is_faithful_at(code.layout, code.paths, address_of(code, landing(code, now.at)))
}

pub proof fn span_starts(code: Code, address: Size) {
  require address < code.layout.spans.size

  spec at = code.layout.spans[address].start
  claim is_start(code, at) and landing(code, at) == at and address_of(code, at) == address
}

proof fn arrival_is_start(code: Code, at: u32) {
  claim if faithful.arrival(code.layout, at) is some(address) {
    is_start(code, at) and address_of(code, landing(code, at)) == address
  }
}

proof fn step_gets_ready(code: Code, now: Midway, op: Op) {
  require now.is_ready(code) and code.layout.ops.get(now.at) == op and is_step(op)
  require op.kind is not :halt and not (op.kind is :ret and now.around.is_empty())
  claim if now.after(code, op) is some(next) and next.at < code.layout.ops.size {
    next.is_ready(code) and is_start(code, next.at)
  }

  is_faithful_here(code, now)
  unfold is_ready(code, now.at, now.slots)
  arrival_is_start(code, op.next)

  if now.around.last() is some(caller) and code.layout.spans.get(caller.address) is some(span) {
    prove faithful.is_faithful_at(code.layout, code.paths, caller.address)
  }

  if now.after(code, op) is some(next) and next.at < code.layout.ops.size {
    prove is_start(code, next.at)
    prove has_constants(code, next.slots)
    start_is_ready(code, next)
  }
}

pub proof fn op_is_right(code: Code, now: Midway, op: Op) {
  require now.is_ready(code) and code.layout.ops.get(now.at) == op
  claim if now.after(code, op) is some(next) and next.at < code.layout.ops.size {
    next.is_ready(code)
      and next.state(code) == if is_step(op) { now.state(code).next(code) } else { now.state(code) }
  }

  claim if now.after(code, op) is none and op.kind is not :ret {
    now.state(code).step(code) is none
  }

  claim if is_step(op) {
    now.state(code).address == address_of(code, now.at) and now.state(code).around == now.around
  }

  claim if now.after(code, op) is some(next) and next.at < code.layout.ops.size {
    is_start(code, next.at)
      or op.kind is :halt | :constant
      or (op.kind is :ret and now.around.is_empty())
  }

  claim if op.kind is :constant {
    code.layout.ops.get(now.at + 1) is some(next) and not next.is_move() and next.rank == op.rank
  }

  claim if not op.is_move() { op.rank == code.paths.rank(address_of(code, now.at)) }
  claim if op.kind is :call { op.value == address_of(code, now.at) }
  claim if op.kind is :call {
    code.paths.code.get(now.state(code).address) is some(:call(_))
  }

  claim if op.kind is :halt or (op.kind is :ret and now.around.is_empty()) {
    now.state(code).exits(code)
  }

  is_faithful_here(code, now)
  if is_step(op) {
    step_is_right(code, now, op)
    if op.kind is not :halt and not (op.kind is :ret and now.around.is_empty()) {
      step_gets_ready(code, now, op)
    }
  } else {
    other_op_is_right(code, now, op)
  }
}

// Finishing a move changes nothing for the model.
pub proof fn landing_is_right(code: Code, now: Midway) {
  spec at = landing(code, now.at)
  spec landed = Midway { ..now, at, around: model.around_at_landing(code, now.at, now.around) }
  claim if now.is_ready(code) {
    code.layout.ops.get(at) is some(op)
      and not op.is_move()
      and landed.is_ready(code)
      and landed.state(code) == now.state(code)
      and is_start(code, at) == is_start(code, now.at)
  }

  if now.is_ready(code) { is_faithful_here(code, now) }
}

// The model follows the ops to its next instruction. That's always the one that the program names.
pub proof fn model_goes_where_the_program_says(
  code: Code,
  now: State,
  step: Values,
  instruction: Instruction,
) {
  require now.step(code) == step and code.paths.code.get(now.address) == instruction

  spec next = now.next(code).address
  claim match instruction {
    :jump(to) | :call(to) => next == to
    :branch(condition, _, _, to) => next
      == if model.holds(condition, step.first, step.second) { to } else { now.address + 1 }
    :ret => if now.around.last() is some(caller)
        and code.paths.code.get(caller.address) is some(:call(_)) {
      next == caller.address + 1
    }
    :halt(_) => next == now.address
    else => next == now.address + 1
  }

  if code.layout.spans.get(now.address) is some(span)
      and code.layout.ops.get(span.end - 1) is some(op) {
    arrival_is_start(code, span.end)
  }
}
