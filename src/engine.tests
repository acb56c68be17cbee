import sim
import ./assembler { assemble }
import ./label { Label }
import ./ops { Slots }
import ./program { Program }
import ./recording { record }
import ./samples { any_input, any_program }
import ./tangles { Tangle, input_for }

type SimpleCore {
  slots: Slots,
  unread: List<u8>,
  memory: Map<Int, Int> = Map(),
  printed: List<Int> = [],
}

SimpleCore is Core {
  spec fn all_slots(self) -> [Int] { @slots }
  spec fn outside(self) -> Outside { Outside { memory: :whole([]), unread: @unread } }

  fn get(self, slot: u8) -> Int { @slots[slot] }
  fn set(edit self, slot: u8, value: Int) { @slots[slot] = value }

  fn input(edit self) -> Int {
    if @unread.is_empty() { -1 } else { @unread.remove(0) }
  }

  fn output(edit self, number: Int) { @printed.push(number) }

  fn load(edit self, address: Int) -> Int? {
    if 0 <= address < machine.memory_words { @memory.get(address) else 0 } else { none }
  }

  fn store(edit self, address: Int, word: Int) -> Bool {
    @memory[address] = word
    0 <= address < machine.memory_words
  }
}

// Runs a few steps at a time, and compares each pause with the plain machine, and with the label
// that `Label.move_to` gives.
fn expect_plain_run(loaded: Program, input: [u8], stride: Size) {
  max_steps = 120
  expected = record(loaded, input, max_steps)
  paths = Flow.of(loaded)
  code = Code.of(loaded, paths)
  var core = SimpleCore { slots: code.layout.slots, unread: input }, place = Place.start(code)
  var position = Label {}, steps = 0, halt = Halt.paused
  for index, step in expected.steps {
    _ = position.move_to(paths, step.address)
    if index < steps { continue }
    expect place.address(code) == step.address and place.around == position.around()
    size = place.around.size
    progress = place.run(code, edit core, min(stride, max_steps - steps))
    expect place.around.size <= size + progress.steps  // Or a step could take any time.
    (steps, halt) = (steps + progress.steps, progress.halt)
    if stride == 1 and loaded.code[step.address] is :set(target, _) | :compute(_, target, _, _) {
      expect core.slots[target] == step.first
    }
  }

  if halt is :paused and steps < max_steps { halt = place.run(code, edit core, 1).halt }
  ending = place.ending(code, core, halt) else :stopped(:step_limit, place.address(code))
  expect (steps, core.printed, ending) == (expected.steps.size, expected.output, expected.ending)
}

test "any instructions run as on the plain machine" (stride: u8) {
  loaded = any_program()
  trace(loaded.source)
  expect_plain_run(loaded, any_input(), sim.one_of([1, 1 + Int(stride)]))
}

test "any jumps give the stepwise aligner's labels" (
  tangle: Tangle,
  choices: List<Bool>,
  stride: u8,
) {
  expect_plain_run(tangle.assembled(), input_for(choices), 1 + stride % 4)
}

test "jumps that enter and leave several loops at once" {
  loaded = assemble("""
    fn main
    outer:
      in r1
      beq r1, 1, inside
    a:
      nop
    b:
      nop
    inside:
      in r1
      beq r1, 1, outer
      beq r1, 2, a
      beq r1, 3, b
      ret
    """)
  expect_plain_run(loaded, [1, 3, 2, 1, 0, 3, 1, 1], each(1, 2, 3, 100))
}
