// Finds the branches that enclose each instruction. An arm of a branch encloses an instruction if
// every path to it takes that arm, and it's still inside the branch's loop.
import graph { Dominators, Graph }
import ./flow { Flow }
import ./program { Address, Program }

pub data Arm { branch: Address, is_taken: Bool }

// For each address, the innermost arm that encloses it and is in the same parent loop.
pub type Arms { innermost: List<Arm?> }

pub fn Arms.of(loaded: Program, paths: Flow) -> Arms {
  dominators = dominators_with_arms(loaded)
  var arms = Arms { innermost: List.filled(loaded.code.size, none) }
  var members = Map<Address?, List<Address>>()
  for address in paths.order {
    edit siblings = members.get_or_insert(paths.nodes[address].parent, [])
    arms.innermost[address] = arms.find(address, siblings, paths, dominators)
    siblings.push(address)
  }

  arms
}

// The graph has a node for each instruction, then two for each one's arms, and last a root above
// all the functions.
fn dominators_with_arms(loaded: Program) -> Dominators {
  size = loaded.code.size
  var targets = List.filled(3 * size, List<Int>())
  for address, instruction in loaded.code {
    if instruction is :branch(_, _, _, target) {
      arm = size + 2 * address
      targets[address] = [arm, arm + 1]
      targets[arm] = [address + 1]
      targets[arm + 1] = [target]
    } else {
      targets[address] = flow.successors(loaded.code, address)
    }
  }

  targets.push(flow.entries(loaded))
  Graph.of_lists(targets).dominators(3 * size)
}

// Looks up the dominator tree, whose instructions come earlier and so are already done. `siblings`
// has the earlier instructions and heads that have the same parent, by rank.
fn Arms.find(
  self,
  address: Address,
  siblings: [Address],
  paths: Flow,
  dominators: Dominators,
) -> Arm? {
  size = paths.code.size
  parent = paths.nodes[address].parent
  var node = try dominators.immediate_dominator(address)
  if node == 3 * size { return none }
  if node >= size {
    arm = Arm { branch: (node - size) / 2, is_taken: (node - size) % 2 == 1 }
    if paths.innermost_loop(arm.branch) == parent { return arm }
    node = arm.branch
  }

  // The arms in an inner loop don't count, and those around it are the same as its head's.
  rank = paths.nodes[node].rank
  reached = siblings.partition_point(sibling => paths.nodes[sibling].rank <= rank)
  @innermost[try siblings[..reached].last()]
}

// The innermost arm around the loop whose head is at `head`, within that loop's parent.
pub fn Arms.around_loop(self, head: Address) -> Arm? { @innermost[head] }

// The innermost arm around an instruction, within its innermost loop. A head has none, as it comes
// before every branch in its loop. Ask again with the arm's branch to get the next one out.
pub fn Arms.around(self, address: Address, paths: Flow) -> Arm? {
  if paths.nodes[address].is_head { none } else { @innermost[address] }
}
