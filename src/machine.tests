import ./chunking { chunked, steps_of }
import ./flow { Flow }
import ./ops { Code }
import ./program { max_call_depth }
import ./recorder { Settings }
import ./recording { Recording, record }
import ./replay { Portion }
import ./sketches { main_of }

// Records and replays a main function. The plain machine has to agree.
fn run_main(body: Str, input: Str = "", max_steps: Size? = none) -> Recording {
  loaded = main_of(body)
  paths = Flow.of(loaded)
  code = Code.of(loaded, paths)
  ran = chunked(code, input, Settings { max_steps })
  (steps, ending) = steps_of(code, Portion { file: "t", chunks: ran.chunks })
  output = ran.printed.words().filter_map(word => word.to_int())
  found = Recording { steps, output, ending: ran.outcome.ending }
  expect found == record(loaded, input, max_steps) and ending == found.ending
  found
}

test "each step has the values that it worked with" {
  ran = run_main("in r1 / add r2, r1, 1 / store 7, r2 / load r3, 7 / out r3 / in r1 / halt r1", "A")
  expect ran.output == [66] and ran.ending == :exited(-1)
  expect ran.steps.map(step => (step.address, step.first, step.second))
    == [(0, 65, 0), (1, 66, 0), (2, 7, 66), (3, 7, 66), (4, 66, 0), (5, -1, 0), (6, -1, 0)]
}

test "calls return to their callers, and main's return exits with 0" {
  ran = run_main("call f / out 3 / ret / fn f / out 1 / call g / ret / fn g / out 2 / ret")
  expect ran.output == [1, 2, 3] and ran.ending == :exited(0)
}

table Comparison | taken: Str {
  beq            | "010"
  bne            | "101"
  blt            | "100"
  ble            | "110"
  bgt            | "001"
  bge            | "011"
}

test "each branch, on a value that's less, equal and greater" {
  comparison = each(Comparison.all)
  value = each(-1..=1)
  ran = run_main("{comparison.name} {value}, 0, yes / halt 0 / yes: / halt 1")
  expect ran.ending == :exited(Int(comparison.taken[value + 1] - '0'))
}

const lowest = Int.min_value()

expect compute(:add, Int.max_value(), 1) == lowest and compute(:sub, 2, 5) == -3
expect compute(:mul, -3, 4) == -12 and compute(:mul, 1 << 62, 4) == 0
expect compute(:div, -7, 2) == -3 and compute(:rem, -7, 2) == -1
expect compute(:div, lowest, -1) == lowest and compute(:rem, lowest, -1) == 0
expect compute(:band, 6, 3) == 2 and compute(:bor, 6, 3) == 7 and compute(:bxor, 6, 3) == 5
expect compute(:shl, 3, 63) == lowest and compute(:shl, 3, 65) == 6 and compute(:shr, -8, 1) == -4

test "a fault stops the run before the step that caused it" {
  ran = run_main("nop / div r1, 1, r0 / ret")
  expect ran.ending == :stopped(:division_by_zero, 1) and ran.steps.size == 1

  place = each(-1, memory_words)
  expect run_main("load r1, {place} / ret").ending == :stopped(:bad_address, 0)
  expect run_main("store {place}, 1 / ret").ending == :stopped(:bad_address, 0)
  expect run_main("store {memory_words - 1}, 1 / ret").ending == :exited(0)
}

test "endless recursion overflows the stack" {
  ran = run_main("call main / ret")
  expect ran.ending == :stopped(:stack_overflow, 0) and ran.steps.size == max_call_depth
}

test "the step limit stops a run only if it has more to do" {
  expect run_main("nop / ret", max_steps: 2).ending == :exited(0)
  expect run_main("nop / ret", max_steps: 1).ending == :stopped(:step_limit, 1)
  expect run_main("again: / jmp again", max_steps: 50).steps.size == 50
}
