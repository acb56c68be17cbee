// A program in the form that runs fastest. Each instruction becomes one op, whose operands are all
// slots. What a jump does to the label is worked out here, once, and becomes extra ops on its way.
import ./faithful
import ./flow { Flow, Move }
import ./program { Address, Condition, Instruction, Operand, Operator, Program, register_count }

// The slots hold the registers, then two spares, and then as many of the constants as fit.
pub type Slots = [Int; 256]
pub const first_spare = register_count
pub const first_constant = first_spare + 2

pub type Kind =
  | add
  | sub
  | mul
  | div
  | rem
  | band
  | bor
  | bxor
  | shl
  | shr
  | set
  | load
  | store
  | input
  | output
  | nop
  | call
  | ret
  | halt
  | jump
  | jump_back  // Jumps, and starts another pass of the loop whose head is at `value`.
  | beq
  | bne
  | blt
  | ble
  | constant       // Puts a constant that has no slot in a spare, for the instruction that follows.
  | leave          // Leaves the loop whose head is at `value`.
  | leave_several  // Leaves the loops that the instruction at `value` isn't in.
  | next_pass      // Starts another pass of the loop whose head is at `value`.

// `target` is the slot that it writes, and `a` and `b` are those that it reads. `next` is the op
// that it jumps to. `value` is a call's address, the instruction that a jump or a branch names, or
// a constant's position in `far_constants`. `rank` is its instruction's.
pub data Op {
  kind: Kind,
  target: u8 = 0,
  a: u8 = 0,
  b: u8 = 0,
  next: u32 = 0,
  value: u32 = 0,
  rank: u32 = 0,
}

// A branch writes no slot, so it has this as its `target` if taking it starts another pass. A field
// for that would take an op past 16 bytes, and made runs about 5% slower. A jump says the same by
// its kind, which saves it the test, but branches would need four more kinds for that.
const branches_back: u8 = 1

// For a branch, whether taking it starts another pass of the loop whose head is at `value`.
pub inline fn Op.is_branch_back(self) -> Bool { @target == branches_back }

// Whether it's part of a move between two steps, where a run has no label.
pub inline fn Op.is_move(self) -> Bool { @kind is :leave | :leave_several | :next_pass }

// The positions of an instruction's first op, and of the op that follows its own.
pub data Span { start: u32, end: u32 }

pub data Layout {
  ops: List<Op> = [],
  addresses: List<u32> = [],  // For each op, its instruction, or the one that it's moving from.
  spans: List<Span> = [],
  slots: Slots = [0; 256],  // As they are when a run starts.
  far_constants: List<Int> = [],
}

pub type Code {
  pub readonly paths: read Flow,
  pub readonly layout: Layout,
  pub readonly entry: Address,
}
  claim faithful.is_faithful(@layout, @paths)

// The translation isn't proved. It's checked, and the engine's proofs rest on that.
pub fn Code.of(loaded: Program, paths: Flow) -> Code {
  from paths

  layout = Layout.of(paths)
  if not faithful.check(layout, paths) { panic("each instruction's ops do what it does") }
  Code { paths, layout, entry: loaded.entry }
}

fn Layout.of(paths: Flow) -> Layout {
  var layout = Layout {}, slot_of = Map<Int, u8>()
  for address, instruction in paths.code {
    start = layout.ops.size
    layout.push(layout.translate(instruction, address, edit slot_of), address)
    layout.spans.push(Span { start: u32(start), end: u32(layout.ops.size) })

    // This keeps a place for the move's first op, until it's known where that leads.
    if falls_through(instruction) and not paths.move(address, address + 1).keeps_passes() {
      layout.push(Op { kind: :nop }, address)
    }
  }

  for address in 0..paths.code.size { layout.link(paths, address) }
  for at, edit op in layout.ops { op.rank = u32(paths.nodes[layout.addresses[at]].rank) }
  layout
}

fn falls_through(instruction: Instruction) -> Bool { instruction is not :jump(_) | :ret | :halt(_) }

fn Layout.push(edit self, op: Op, address: Address) {
  @ops.push(op)
  @addresses.push(u32(address))
}

// Returns an instruction's op, after pushing those that fetch its far constants.
fn Layout.translate(
  edit self,
  instruction: Instruction,
  address: Address,
  edit slot_of: Map<Int, u8>,
) -> Op {
  unused = Operand.register(0)
  (kind, target, a, b): (Kind, u8, Operand, Operand) = match instruction {
    :set(register, value) => (:set, register, value, unused)
    :compute(operator, register, left, right) => (kind_for(operator), register, left, right)
    :load(register, place) => (:load, register, place, unused)
    :store(place, value) => (:store, 0, place, value)
    :input(register) => (:input, register, unused, unused)
    :output(value) => (:output, 0, value, unused)
    :nop => (:nop, 0, unused, unused)
    :jump(_) => (:jump, 0, unused, unused)
    :branch(condition, left, right, _) => match condition {
      :beq => (:beq, 0, left, right)
      :bne => (:bne, 0, left, right)
      :blt => (:blt, 0, left, right)
      :ble => (:ble, 0, left, right)
      :bgt => (:blt, 0, right, left)
      :bge => (:ble, 0, right, left)
    }
    :call(_) => (:call, 0, unused, unused)
    :ret => (:ret, 0, unused, unused)
    :halt(status) => (:halt, 0, status, unused)
  }

  a_slot = @slot_for(a, first_spare, address, edit slot_of)
  b_slot = @slot_for(b, first_spare + 1, address, edit slot_of)
  Op { kind, target, a: a_slot, b: b_slot, value: u32(address) }
}

fn kind_for(operator: Operator) -> Kind {
  Kind.from_name(operator.name) else panic("each operator has an op of the same name")
}

fn Layout.slot_for(
  edit self,
  operand: Operand,
  spare: u8,
  address: Address,
  edit slot_of: Map<Int, u8>,
) -> u8 {
  number = match operand {
    :register(register) => return register
    :number(number) => number
  }

  if slot_of.get(number) is some(slot) { return slot }
  if u8.of(first_constant + slot_of.size) is some(slot) {
    slot_of[number] = slot
    @slots[slot] = number
    return slot
  }

  @push(Op { kind: :constant, target: spare, value: u32(@far_constants.size) }, address)
  @far_constants.push(number)
  spare
}

// Points an instruction's ops at those that follow them.
fn Layout.link(edit self, paths: Flow, address: Address) {
  instruction = paths.code[address]
  own = Int(@spans[address].end) - 1
  if falls_through(instruction) {
    move = paths.move(address, address + 1)
    if not move.keeps_passes() { @ops[own + 1] = @first_op(paths, move, address) }
  }

  if instruction is :call(to) {
    @ops[own].next = @spans[to].start
  } else if instruction is :jump(to) | :branch(_, _, _, to) {
    var move = paths.move(address, to)

    // Most loops end like this, so it takes no extra op.
    if move.is_next_pass and not move.leaves {
      move.is_next_pass = false
      if instruction is :jump(_) {
        @ops[own].kind = :jump_back
      } else {
        @ops[own].target = branches_back
      }
    }

    next = @start_of(paths, move, address)
    (@ops[own].next, @ops[own].value) = (next, u32(to))
  }
}

// Returns where to jump to make a move, after pushing any ops that it takes.
fn Layout.start_of(edit self, paths: Flow, move: Move, source: Address) -> u32 {
  if move.keeps_passes() { return @spans[move.to].start }
  @push(@first_op(paths, move, source), source)
  u32(@ops.size - 1)
}

fn Layout.first_op(edit self, paths: Flow, move: Move, source: Address) -> Op {
  if not move.leaves {
    return Op { kind: :next_pass, next: @spans[move.to].start, value: u32(move.to) }
  }

  next = @start_of(paths, Move { ..move, leaves: false }, source)
  head = paths.innermost_loop(source) else panic("the move leaves a loop")
  if paths.nodes[head].parent is some(outer) and not paths.is_in_loop(move.to, outer) {
    return Op { kind: :leave_several, next, value: u32(move.to) }
  }

  Op { kind: :leave, next, value: u32(head) }
}
