// Finds a program's loops, and the order in which one pass can reach its instructions.
//
// A depth-first search of each function ranks the instructions in reverse postorder. Control then
// only moves to a higher rank, except when it goes back to a loop's head to start another pass. A
// loop is its head, and all that can get back to the head without going below the head's rank.
// This also holds if a jump enters a loop in the middle.
import graph { Graph }
import ./program { Address, Instruction, Program }

// A loop is known by the address of its head. The fields of code that can't run mean nothing.
pub data Node {
  rank: Size = 0,
  is_head: Bool = false,
  parent: Address? = none,      // The innermost loop around it. For a head, that's around its loop.
  stays_in_pass: Bool = false,  // Whether the next step is always in the same call and loop pass.
}

// `order` has the addresses of the code that can run, by rank.
pub data Flow { code: [Instruction], nodes: List<Node>, order: List<u32> }

// Where control can go next in the same function. Falling through comes first, so a loop with
// several ways in gets the head that's reached by not taking branches.
pub fn successors(code: [Instruction], address: Address) -> List<Int> {
  match code[address] {
    :ret | :halt(_) => []
    :jump(target) => [target]
    :branch(_, _, _, target) => [address + 1, target]
    else => [address + 1]
  }
}

// The first instructions of main and of each function that's called.
pub fn entries(loaded: Program) -> List<Int> {
  var found: List<Int> = [loaded.entry]
  for instruction in loaded.code {
    if instruction is :call(target) { found.push(target) }
  }

  found
}

pub fn Flow.of(loaded: Program) -> Flow {
  size = loaded.code.size
  edges = Graph.of_lists(List.filled_by(size, address => successors(loaded.code, address)))

  // allow(slow-guard): the entries are checked once for each program.
  order = edges.postorder(entries(loaded)).reversed()

  var nodes = List.filled(size, Node {}), predecessors = List.filled(size, List<Address>())
  for rank, address in order {
    nodes[address].rank = rank
    for next in edges.successors(address) { predecessors[next].push(address) }
  }

  // Outer loops have lower ranks, so they come first, and the inner ones overwrite their marks.
  for head in order { mark_loop(head, predecessors, edit nodes) }

  var paths = Flow { code: loaded.code, nodes, order }
  for address in order {
    paths.nodes[address].stays_in_pass = paths.stays_in_pass(address)
  }

  paths
}

fn Flow.stays_in_pass(self, address: Address) -> Bool {
  if @code[address] is :call(_) | :ret { return false }
  around = @innermost_loop(address)
  successors(@code, address).all(next => not @nodes[next].is_head and @nodes[next].parent == around)
}

// Searches backward from `head`, and makes it the parent of all that's in its loop, if it has one.
fn mark_loop(head: Address, predecessors: [List<Address>], edit nodes: [Node]) {
  var pending: List<Address> = [head]
  while pending.pop() is some(member) {
    for address in predecessors[member] {
      if nodes[address].rank < nodes[head].rank { continue }
      nodes[head].is_head = true
      if address != head and nodes[address].parent != head {
        nodes[address].parent = head
        pending.push(address)
      }
    }
  }
}

pub fn Flow.innermost_loop(self, address: Address) -> Address? {
  if @nodes[address].is_head { address } else { @nodes[address].parent }
}

pub fn Flow.is_in_loop(self, address: Address, head: Address) -> Bool {
  var inner = address
  while @nodes[inner].rank > @nodes[head].rank { inner = @nodes[inner].parent else return false }
  inner == head and @nodes[head].is_head
}
