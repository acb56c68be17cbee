// The invented machine's instructions, and a program that's made of them.

pub const register_count = 16
pub const max_call_depth = 1 << 20

pub type Register = u8 where it < register_count
pub type Operand = register(Register) | number(Int)

// An instruction's position in its program.
pub type Address = Size

pub type Operator = add | sub | mul | div | rem | band | bor | bxor | shl | shr

pub table Condition | symbol: Str {
  beq               | "=="
  bne               | "!="
  blt               | "<"
  ble               | "<="
  bgt               | ">"
  bge               | ">="
}

pub fn Condition.holds(self, left: Int, right: Int) -> Bool {
  match self {
    :beq => left == right
    :bne => left != right
    :blt => left < right
    :ble => left <= right
    :bgt => left > right
    :bge => left >= right
  }
}

pub type Instruction =
  | set(Register, Operand)
  | compute(Operator, Register, Operand, Operand)
  | load(Register, address: Operand)
  | store(address: Operand, value: Operand)
  | input(Register)
  | output(Operand)
  | nop
  | jump(Address)
  | branch(Condition, Operand, Operand, Address)
  | call(Address)
  | ret
  | halt(Operand)

// Where an instruction came from. `label` is empty if it has none.
pub data Origin { line: Size, text: Text, function: Text, label: Text }

// A jump never leaves its function, and no function runs off its end. The assembler sees to that.
pub data Program { source: Text, code: List<Instruction>, origins: List<Origin>, entry: Address }
  where origins.size == code.size, entry < code.size
