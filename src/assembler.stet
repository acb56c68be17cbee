// Turns a program's text into instructions. README.md describes the language.
import ./program { Address, Condition, Instruction, Operand, Operator, Origin, Program, Register }

// `line` is none for a mistake in the program as a whole.
pub data Mistake { line: Size?, message: Text }

Mistake is Shown {
  fn text(self) -> Text {
    if @line is some(line) { "line {line}: {@message}" } else { @message }
  }
}

// What the first pass finds: the text of each instruction, and the address of each name.
type Outline {
  origins: List<Origin> = [],
  functions: Map<Text, Address> = Map(),
  labels: Map<(Text, Text), Address> = Map(),  // The key is a function's name, and the label's.
}

pub fn assemble(source: Str) -> Program fails Mistake {
  outline = outline_of(source)
  code = outline.origins.map(origin => parse_instruction(origin, outline))
  for address, origin in outline.origins {
    is_last = outline.origins.get(address + 1)?.function != origin.function
    if is_last and code[address] is not :ret | :halt(_) | :jump(_) {
      fail mistake(origin.line, "{origin.function} has to end with ret, halt or jmp")
    }
  }

  entry = outline.functions.get("main")
    else fail Mistake { line: none, message: "there's no function named main" }
  Program { source, code, origins: outline.origins, entry }
}

fn mistake(line: Size, message: Str) -> Mistake { Mistake { line, message } }

fn outline_of(source: Str) -> Outline fails Mistake {
  var outline = Outline {}, function = ""
  statements = statements_of(source)
  for index, (line, text) in statements {
    following = statements.get(index + 1).map(((_, next)) => next)
    if function_name(text) is some(name) {
      check_name(line, name)
      if outline.functions.has(name) { fail mistake(line, "{name} is defined twice") }
      if ends_function(following) { fail mistake(line, "{name} has no instructions") }
      function = name
      outline.functions[name] = outline.origins.size
    } else if function.is_empty() {
      fail mistake(line, "expected a function, such as `fn main`")
    } else if text.strip_suffix(":") is some(label) {
      check_name(line, label)
      if outline.labels.has((function, label)) { fail mistake(line, "{label} is defined twice") }
      if ends_function(following) { fail mistake(line, "no instruction follows {label}") }
      outline.labels[(function, label)] = outline.origins.size

      // Two loops that began at one instruction would look like one loop, and an extra pass of the
      // inner one would be counted against the outer. So each label gets its own instruction.
      if following is some(next) and next.ends_with(":") {
        outline.origins.push(Origin { line, text: "nop", function, label })
      }
    } else {
      label = statements.get(index - 1)?.1.strip_suffix(":") else ""
      outline.origins.push(Origin { line, text, function, label })
    }
  }

  outline
}

// Returns the number and the text of each line that has more than a comment.
fn statements_of(source: Str) -> List<(Size, Text)> {
  var statements = List<(Size, Text)>()
  for index, line in source.lines() {
    text = line.cut(';').0.words().list().join(" ")
    if not text.is_empty() { statements.push((index + 1, text)) }
  }

  statements
}

fn function_name(statement: Str) -> Str? { statement.strip_prefix("fn ") }

fn ends_function(following: Str?) -> Bool {
  statement = following else return true
  function_name(statement) is not none
}

fn check_name(line: Size, name: Str) fails Mistake {
  if name.is_empty() or not name.bytes.all(c => c.is_letter() or c.is_digit() or c == '_') {
    fail mistake(line, "`{name}` isn't a name: use letters, digits and _")
  }
}

fn parse_instruction(origin: Origin, outline: Outline) -> Instruction fails Mistake {
  (mnemonic, rest) = origin.text.cut(' ')
  words: List<Str> = if rest is some(list) { list.split(',').map(word => word.trim()) } else { [] }
  line = origin.line
  if Operator.from_name(mnemonic) is some(operator) {
    [target, a, b] = words else fail mistake(line, "{mnemonic} takes a register and two values")
    return :compute(operator, register(line, target), operand(line, a), operand(line, b))
  }

  if Condition.from_name(mnemonic) is some(condition) {
    [a, b, label] = words else fail mistake(line, "{mnemonic} takes two values and a label")
    return :branch(condition, operand(line, a), operand(line, b), outline.label(origin, label))
  }

  match (mnemonic, words[..]) {
    ("set", [target, value]) => :set(register(line, target), operand(line, value))
    ("load", [target, address]) => :load(register(line, target), operand(line, address))
    ("store", [address, value]) => :store(operand(line, address), operand(line, value))
    ("in", [target]) => :input(register(line, target))
    ("out", [value]) => :output(operand(line, value))
    ("nop", []) => :nop
    ("jmp", [label]) => :jump(outline.label(origin, label))
    ("call", [name]) => :call(outline.function(line, name))
    ("ret", []) => :ret
    ("halt", [status]) => :halt(operand(line, status))
    else => fail mistake(line, "{mnemonic} {usage(mnemonic)}")
  }
}

table usage(mnemonic: Str) -> Str {
  "set"           => "takes a register and a value"
  "load"          => "takes a register and an address"
  "store"         => "takes an address and a value"
  "in"            => "takes a register"
  "out" or "halt" => "takes a value"
  "jmp"           => "takes a label"
  "call"          => "takes a function"
  "nop" or "ret"  => "takes nothing"
  else            => "isn't an instruction"
}

fn Outline.label(self, origin: Origin, name: Str) -> Address fails Mistake {
  @labels.get((origin.function, name))
    else fail mistake(origin.line, "{origin.function} has no label named {name}")
}

fn Outline.function(self, line: Size, name: Str) -> Address fails Mistake {
  @functions.get(name) else fail mistake(line, "there's no function named {name}")
}

fn register_named(word: Str) -> Register? {
  number = try (try word.strip_prefix("r")).parse_digits(10)
  Register.of(number)
}

fn register(line: Size, word: Str) -> Register fails Mistake {
  register_named(word) else fail mistake(line, "`{word}` isn't a register from r0 to r15")
}

fn operand(line: Size, word: Str) -> Operand fails Mistake {
  if register_named(word) is some(named) { return :register(named) }
  :number(word.to_int() else fail mistake(line, "`{word}` isn't a register or a 64-bit number"))
}
