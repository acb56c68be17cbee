// Generates programs that use every kind of instruction, and whose values depend on their input.
import sim
import ./assembler { assemble }
import ./program { Condition, Operator, Program }

// Half of them begin with a function that takes all the slots for constants.
pub fn any_program() -> Program {
  var hoard = ""
  if Sim.below(2) == 0 {
    hoard = "fn hoard\n" + List.filled_by(240, i => "out {1000 + i}\n").join("") + "ret\n"
  }

  assemble(hoard + any_function("main", "jmp p0") + any_function("helper", "ret"))
}

pub fn any_input() -> List<u8> { List.filled_by(Sim.below(80), _ => u8(Sim.below(4))) }

// Usually it's nearly the same, as in real use.
pub fn changed(input: [u8]) -> List<u8> {
  var other = copy input
  for _ in 0..Sim.below(3) {
    at = Sim.below(other.size + 1)
    if at < other.size and Sim.below(2) == 0 { other.remove(at) }
    if Sim.below(4) > 0 { other.insert(at, u8(Sim.below(4))) }
  }

  other
}

fn any_function(name: Str, last: Str) -> Text {
  size = 1 + Sim.below(14)
  lines = List.filled_by(size, i => "p{i}:\n{any_instruction(i, size)}\n")
  "fn {name}\n{lines.join("")}p{size}:\nin r0\nblt r0, 0, end\n{last}\nend:\nret\n"
}

fn any_instruction(index: Int, size: Int) -> Text {
  ahead = index + 1 + Sim.below(size - index)
  label = "p{if Sim.below(3) == 0 { Sim.below(size + 1) } else { ahead }}"
  register = "r{Sim.below(3)}"
  match Sim.below(16) {
    0 | 1 => "{sim.one_of(Operator.all).name} {register}, {any_operand()}, {any_operand()}"
    2 => "set {register}, {any_operand()}"
    3 | 4 => "load {register}, {any_address()}"
    5 | 6 => "store {any_address()}, {any_operand()}"
    7 => "in {register}"
    8 => sim.one_of(["out {any_operand()}", "nop"])
    9 => "{sim.one_of(Condition.all).name} {any_operand()}, {any_operand()}, {label}"
    10 => sim.one_of(["jmp {label}", "jmp p{ahead}", "ret", "halt {any_operand()}"])
    11 => sim.one_of(["call helper", "call helper", "call main"])
    else => "in {register}\n{sim.one_of(["bgt", "beq"])} {register}, 1, {label}"
  }
}

fn any_operand() -> Text {
  if Sim.below(3) > 0 { return "r{Sim.below(3)}" }
  "{sim.one_of([0, 1, 2, 3, -1, 64, 1000, Int.min_value(), Int.max_value()])}"
}

// Many of these share a line of the cache.
fn any_address() -> Text {
  if Sim.below(4) == 0 { return "r{Sim.below(3)}" }
  "{sim.one_of([0, 1, 2, 256, 257, 512, (1 << 20) - 1])}"
}
