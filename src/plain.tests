// A slow and obvious version of the method, which uses nothing of the real one.
import ./program { Instruction, Program }

pub fn exits(code: [Instruction], address: Int) -> List<Int> {
  var found = List<Int>()
  if code[address] is not :ret | :halt(_) | :jump(_) { found.push(address + 1) }
  if code[address] is :jump(target) | :branch(_, _, _, target) { found.push(target) }
  found
}

// Adds all that can be reached from `address` through `allowed`, in the order that it's found.
fn visit(code: [Instruction], address: Int, allowed: Set<Int>, edit seen: Set<Int>) {
  for next in exits(code, address) {
    if allowed.has(next) and not seen.has(next) {
      seen.add(next)
      visit(code, next, allowed, edit seen)
    }
  }
}

fn reachable(code: [Instruction], address: Int, allowed: Set<Int>) -> Set<Int> {
  var seen = Set<Int>()
  visit(code, address, allowed, edit seen)
  seen
}

// Returns the heads of the loops around each instruction of the function at `entry`, outermost
// first. A loop is a largest set of instructions that can all reach each other. Its head is the
// first to be found, and its inner loops are those that remain without the head.
pub fn loops_in(loaded: Program, entry: Int) -> Map<Int, List<Int>> {
  var found = Set.of([entry])
  visit(loaded.code, entry, Set.of(List.filled_by(loaded.code.size, i => i)), edit found)

  var loops = Map.of(found.keys(), address => (address, List<Int>()))
  var remaining = copy found
  for head in found {
    for member in reachable(loaded.code, head, remaining) {
      if reachable(loaded.code, member, remaining).has(head) { loops[member].push(head) }
    }

    _ = remaining.swap_remove(head)
  }

  loops
}
