// What a run consists of: its steps, and how it ended.
import ./program { Address, Instruction }

// One executed instruction. `value_count` says what its values are, and the unused ones are 0.
pub data Step { address: Address, first: Int = 0, second: Int = 0 }

pub fn value_count(instruction: Instruction) -> Int {
  match instruction {
    :nop | :jump(_) | :call(_) | :ret => 0
    :set(_, _) | :compute(_, _, _, _) | :input(_) => 1  // What it put in the register.
    :output(_) | :halt(_) => 1                          // Its operand.
    :load(_, _) | :store(_, _) => 2                     // The address, and the word.
    :branch(_, _, _, _) => 2                            // The two values that it compared.
  }
}

// A trace holds a case's position in this table, so add new ones at the end.
pub table Stop     | message: Str {
  step_limit       | "reached the step limit"
  division_by_zero | "divided by zero"
  bad_address      | "used an address outside memory"
  stack_overflow   | "overflowed the stack"
}

// A run that was stopped has the address of the instruction that it didn't get through, which
// isn't one of its steps.
pub type Ending = exited(status: Int) | stopped(Stop, Address)

pub data Outcome { steps: Int, ending: Ending }
