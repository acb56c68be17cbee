// A slow and obvious version of the method, which uses nothing of the real one.
import ./program { Instruction, Program }
import ./run { Step }

pub fn exits(code: [Instruction], address: Int) -> List<Int> {
  var found = List<Int>()
  if code[address] is not :ret | :halt(_) | :jump(_) { found.push(address + 1) }
  if code[address] is :jump(target) | :branch(_, _, _, target) { found.push(target) }
  found
}

// Adds all that can be reached from `address` through `allowed`, in the order that it's found.
fn visit(code: [Instruction], address: Int, allowed: Set<Int>, edit seen: Set<Int>) {
  for next in exits(code, address) {
    if allowed.has(next) and not seen.has(next) {
      seen.add(next)
      visit(code, next, allowed, edit seen)
    }
  }
}

fn reachable(code: [Instruction], address: Int, allowed: Set<Int>) -> Set<Int> {
  var seen = Set<Int>()
  visit(code, address, allowed, edit seen)
  seen
}

// Returns the heads of the loops around each instruction of the function at `entry`, outermost
// first. A loop is a largest set of instructions that can all reach each other. Its head is the
// first to be found, and its inner loops are those that remain without the head.
pub fn loops_in(loaded: Program, entry: Int) -> Map<Int, List<Int>> {
  var found = Set.of([entry])
  visit(loaded.code, entry, Set.of(List.filled_by(loaded.code.size, i => i)), edit found)

  var loops = Map.of(found.keys(), address => (address, List<Int>()))
  var remaining = copy found
  for head in found {
    for member in reachable(loaded.code, head, remaining) {
      if reachable(loaded.code, member, remaining).has(head) { loops[member].push(head) }
    }

    _ = remaining.swap_remove(head)
  }

  loops
}

// Each loop around a step with its pass, and each call and the step's own address with a 0.
pub type Index = List<(Int, Int)>

type Activation { loops: Map<Int, List<Int>>, address: Int? = none, passes: Map<Int, Int> = Map() }

pub fn indexes(loaded: Program, steps: [Step]) -> List<Index> {
  var known = Map<Int, Map<Int, List<Int>>>(), stack = List<Activation>(), found = List<Index>()
  var is_entering = true
  for step in steps {
    address = Int(step.address)
    if is_entering {
      loops = known.get_or_insert_by(address, () => loops_in(loaded, address))
      stack.push(Activation { loops })
    }

    edit top = stack[stack.size - 1]
    for head in top.loops[address] {
      was_inside = top.address is some(before) and top.loops[before].has(head)
      if not was_inside { top.passes[head] = 1 } else if address == head { top.passes[head] += 1 }
    }

    top.address = address
    found.push(stack.flat_map(activation => activation.index()))
    is_entering = loaded.code[address] is :call(_)
    if loaded.code[address] is :ret { _ = stack.pop() }
  }

  found
}

fn Activation.index(self) -> Index {
  address = @address else panic("each activation has taken a step")
  @loops[address].map(head => (head, @passes[head])) + [(address, 0)]
}

// Returns the numbers of every good step and bad step that have the same index.
pub fn pairs(good: [Index], bad: [Index]) -> List<(Int, Int)> {
  var found = List<(Int, Int)>()
  for i, good_index in good {
    for j, bad_index in bad {
      if good_index == bad_index { found.push((i + 1, j + 1)) }
    }
  }

  found
}
