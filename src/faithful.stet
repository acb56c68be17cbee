// Checks that a program's ops say what its instructions do: the same operation on the same
// operands, and then the same next instruction. It doesn't judge what the moves in between do to
// the label.
import ./flow { Flow }
import ./ops { Kind, Layout, Op, Span, first_constant, first_spare }
import ./program { Address, Condition, Instruction, Operand, Operator }

pub spec fn is_faithful(layout: Layout, paths: Flow) -> Bool {
  opaque

  layout.spans.size == paths.code.size
    and paths.nodes.size == paths.code.size
    and every address in 0..paths.code.size { is_faithful_at(layout, paths, address) }
}

pub fn check(layout: Layout, paths: Flow) -> Bool {
  claim result == is_faithful(layout, paths)

  layout.spans.size == paths.code.size
    and paths.nodes.size == paths.code.size
    and every address in 0..paths.code.size { is_faithful_at(layout, paths, address) }
}

// An instruction has its own op, after at most two that fetch its far constants.
pub fn is_faithful_at(layout: Layout, paths: Flow, address: Address) -> Bool {
  span = layout.spans.get(address) else return false
  instruction = paths.code.get(address) else return false
  rank = paths.nodes.get(address)?.rank else return false
  (start, end) = (Int(span.start), Int(span.end))
  if not 1 <= end - start <= 3 or end > layout.ops.size { return false }
  own = layout.ops[end - 1]
  (every at in start..end {
    layout.addresses.get(at) == address and layout.ops[at].rank == rank
  })
    and (every at in start..end - 1 { fetches_constant(layout, layout.ops[at]) })
    and (end - start < 3 or layout.ops[start].target != layout.ops[start + 1].target)
    and computes(layout, span, own, instruction)
    and goes_on(layout, address, span, own, instruction)
}

fn fetches_constant(layout: Layout, op: Op) -> Bool {
  op.kind is :constant
    and first_spare <= op.target < first_constant
    and op.value < layout.far_constants.size
}

fn computes(layout: Layout, span: Span, op: Op, instruction: Instruction) -> Bool {
  match instruction {
    :set(target, a) => op.kind is :set and op.target == target and holds(layout, span, op.a, a)
    :compute(operator, target, a, b) => {
      operator_of(op.kind) == operator and op.target == target and reads(layout, span, op, a, b)
    }
    :load(target, a) => op.kind is :load and op.target == target and holds(layout, span, op.a, a)
    :store(a, b) => op.kind is :store and reads(layout, span, op, a, b)
    :input(target) => op.kind is :input and op.target == target
    :output(a) => op.kind is :output and holds(layout, span, op.a, a)
    :nop => op.kind is :nop
    :jump(_) => op.kind is :jump | :jump_back
    :branch(:bgt, a, b, _) => op.kind is :blt and reads(layout, span, op, b, a)
    :branch(:bge, a, b, _) => op.kind is :ble and reads(layout, span, op, b, a)
    :branch(condition, a, b, _) =>
      condition_of(op.kind) == condition and reads(layout, span, op, a, b)
    :call(_) => op.kind is :call
    :ret => op.kind is :ret
    :halt(a) => op.kind is :halt and holds(layout, span, op.a, a)
  }
}

fn reads(layout: Layout, span: Span, op: Op, a: Operand, b: Operand) -> Bool {
  holds(layout, span, op.a, a) and holds(layout, span, op.b, b)
}

// Whether a slot has an operand's value, by the time that the span's last op runs.
pub fn holds(layout: Layout, span: Span, slot: u8, operand: Operand) -> Bool {
  match operand {
    :register(register) => slot == register
    :number(number) if slot >= first_constant => layout.slots[slot] == number
    :number(number) => any at in Int(span.start)..Int(span.end) - 1 {
      layout.ops.get(at) is some(op)
        and op.target == slot
        and layout.far_constants.get(op.value) == number
    }
  }
}

// A return goes to what follows its call's op, so that has to lead to an instruction in any case.
fn goes_on(layout: Layout, address: Address, span: Span, op: Op, instruction: Instruction) -> Bool {
  (after, target) = (arrival(layout, span.end), arrival(layout, op.next))
  (after is not none or span.end == layout.ops.size) and match instruction {
    :jump(to) => target == to
    :branch(_, _, _, to) => target == to and after == address + 1
    :call(to) => target == to and after == address + 1 and op.value == address
    :ret | :halt(_) => true
    else => after == address + 1
  }
}

// The instruction that starts at this op, or after at most two moves from it.
pub fn arrival(layout: Layout, from_op: u32) -> Int? {
  at = past_move(layout, past_move(layout, from_op))
  address = try layout.addresses.get(at)
  if layout.spans.get(address)?.start == at { Int(address) } else { none }
}

pub fn past_move(layout: Layout, at: u32) -> u32 {
  if layout.ops.get(at) is some(op) and op.is_move() { op.next } else { at }
}

pub table operator_of(kind: Kind) -> Operator? {
  :add  => :add
  :sub  => :sub
  :mul  => :mul
  :div  => :div
  :rem  => :rem
  :band => :band
  :bor  => :bor
  :bxor => :bxor
  :shl  => :shl
  :shr  => :shr
  else  => none
}

pub table condition_of(kind: Kind) -> Condition? {
  :beq => :beq
  :bne => :bne
  :blt => :blt
  :ble => :ble
  else => none
}
