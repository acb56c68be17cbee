// A slow and obvious version of the machine, which uses nothing of the engine.
import ./machine { memory_words }
import ./program { Address, Operand, Operator, Program, max_call_depth, register_count }
import ./run { Ending, Step }

type Registers = [Int; register_count]

// Calls `on_step` after each instruction, and `on_output` with each number that's printed.
pub fn execute<E>(
  loaded: Program,
  input: [u8],
  max_steps: Size?,
  on_step: fn(Step) fails E,
  on_output: fn(Int) fails E,
) -> Ending fails E {
  var registers: Registers = [0; register_count]
  var memory = List.filled(memory_words, 0), returns = List<Address>()
  var address = loaded.entry, steps = 0, bytes_read = 0
  loop {
    if steps == max_steps { return :stopped(:step_limit, address) }
    var step = Step { address }, next: Address = address + 1, status: Int? = none
    match loaded.code[address] {
      :set(target, value) => {
        step.first = value_of(value, registers)
        registers[target] = step.first
      }
      :compute(operator, target, a, b) => {
        step.first = compute(operator, value_of(a, registers), value_of(b, registers))
          else return :stopped(:division_by_zero, address)
        registers[target] = step.first
      }
      :load(target, place) => {
        step.first = value_of(place, registers)
        step.second = memory.get(step.first) else return :stopped(:bad_address, address)
        registers[target] = step.second
      }
      :store(place, value) => {
        step.first = value_of(place, registers)
        step.second = value_of(value, registers)
        if not 0 <= step.first < memory.size { return :stopped(:bad_address, address) }
        memory[step.first] = step.second
      }
      :input(target) => {
        step.first = if bytes_read < input.size { Int(input[bytes_read]) } else { -1 }
        registers[target] = step.first
        bytes_read += 1
      }
      :output(value) => {
        step.first = value_of(value, registers)
        on_output(step.first)
      }
      :nop => {}
      :jump(target) => next = target
      :branch(condition, a, b, target) => {
        step.first = value_of(a, registers)
        step.second = value_of(b, registers)
        if condition.holds(step.first, step.second) { next = target }
      }
      :call(target) => {
        if returns.size == max_call_depth { return :stopped(:stack_overflow, address) }
        returns.push(next)
        next = target
      }
      :ret => if returns.pop() is some(caller) { next = caller } else { status = 0 }
      :halt(value) => {
        step.first = value_of(value, registers)
        status = step.first
      }
    }

    on_step(step)
    if status is some(number) { return :exited(number) }
    address = next
    steps += 1
  }
}

fn value_of(operand: Operand, registers: Registers) -> Int {
  match operand {
    :register(register) => registers[register]
    :number(number) => number
  }
}

// The machine's arithmetic wraps, and a shift uses the low six bits of its count.
fn compute(operator: Operator, a: Int, b: Int) -> Int? {
  match operator {
    :add => a +% b
    :sub => a -% b
    :mul => a *% b
    :div | :rem if b == 0 => none
    :div => if b == -1 { 0 -% a } else { a / b }
    :rem => if b == -1 { 0 } else { a % b }
    :band => a & b
    :bor => a | b
    :bxor => a ^ b
    :shl => a <<% (b & 63)
    :shr => a >> (b & 63)
  }
}
