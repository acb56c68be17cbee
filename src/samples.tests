// Generates programs that use every kind of instruction, and whose values depend on their input.
import sim
import ./assembler { assemble }
import ./program { Condition, Operator, Program }

// Half of them begin with a function that takes all the slots for constants.
pub fn any_program() -> Program {
  var hoard = ""
  if Sim.below(2) == 0 {
    hoard = "fn hoard\n" + List.filled_by(240, i => "out {1000 + i}\n").join("") + "ret\n"
  }

  assemble(hoard + any_function("main", "jmp p0") + any_function("helper", "ret"))
}

pub fn any_input() -> List<u8> { List.filled_by(Sim.below(80), _ => u8(Sim.below(4))) }

// Usually it's nearly the same, as in real use.
pub fn changed(input: [u8]) -> List<u8> {
  var other = copy input
  for _ in 0..Sim.below(3) {
    at = Sim.below(other.size + 1)
    if at < other.size and Sim.below(2) == 0 { other.remove(at) }
    if Sim.below(4) > 0 { other.insert(at, u8(Sim.below(4))) }
  }

  other
}

fn any_function(name: Str, last: Str) -> Text {
  size = 1 + Sim.below(14)
  lines = List.filled_by(size, i => "p{i}:\n{any_instruction(i, size)}\n")
  "fn {name}\n{lines.join("")}p{size}:\nin r0\nblt r0, 0, end\n{last}\nend:\nret\n"
}

fn any_instruction(index: Int, size: Int) -> Text {
  ahead = index + 1 + Sim.below(size - index)
  label = "p{if Sim.below(3) == 0 { Sim.below(size + 1) } else { ahead }}"
  register = "r{Sim.below(3)}"
  match Sim.below(16) {
    0 | 1 => "{sim.one_of(Operator.all).name} {register}, {any_operand()}, {any_operand()}"
    2 => "set {register}, {any_operand()}"
    3 | 4 => "load {register}, {any_address()}"
    5 | 6 => "store {any_address()}, {any_operand()}"
    7 => "in {register}"
    8 => sim.one_of(["out {any_operand()}", "nop"])
    9 => "{sim.one_of(Condition.all).name} {any_operand()}, {any_operand()}, {label}"
    10 => sim.one_of(["jmp {label}", "jmp p{ahead}", "ret", "halt {any_operand()}"])
    11 => sim.one_of(["call helper", "call helper", "call main"])
    else => "in {register}\n{sim.one_of(["bgt", "beq"])} {register}, 1, {label}"
  }
}

fn any_operand() -> Text {
  if Sim.below(3) > 0 { return "r{Sim.below(3)}" }
  "{sim.one_of([0, 1, 2, 3, -1, 64, 1000, Int.min_value(), Int.max_value()])}"
}

// Many of these share a line of the cache.
fn any_address() -> Text {
  if Sim.below(4) == 0 { return "r{Sim.below(3)}" }
  "{sim.one_of([0, 1, 2, 256, 257, 512, (1 << 20) - 1])}"
}

// A loop whose values go from the input through a few registers and words. Its runs seldom end
// early, so their differences have long chains of causes.
pub fn any_calculation() -> Program {
  size = 2 + Sim.below(12)
  lines = List.filled_by(size, i => "p{i}:\n{any_calculation_step(i + 1 + Sim.below(size - i))}\n")
  last = sim.one_of(["ret", "out r1\nret", "halt r1", "beq r1, r2, p0\nhalt 1"])
  assemble("fn main\nin r1\nin r2\n{lines.join("")}p{size}:\nin r0\nbge r0, 0, p0\n{last}\n")
}

fn any_calculation_step(ahead: Int) -> Text {
  (target, a, b) = ("r{1 + Sim.below(2)}", "r{Sim.below(3)}", "r{Sim.below(3)}")
  match Sim.below(12) {
    0..=3 => "{sim.one_of(["add", "add", "sub", "bxor", "band"])} {target}, {a}, {b}"
    4 => "set {target}, {sim.one_of([a, "1"])}"
    5 => "band r3, {a}, 3\nload {target}, r3"
    6 => "band r3, {a}, 3\nstore r3, {b}"
    7 => sim.one_of(["load {target}, 1", "store 1, {a}", "in {target}"])
    8 => sim.one_of(["out {a}", "sub r3, {a}, 3\nrem {target}, {b}, r3", "store {a}, {b}"])
    else => "{sim.one_of(Condition.all).name} {a}, {sim.one_of([b, "1"])}, p{ahead}"
  }
}
