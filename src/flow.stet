// Finds a program's loops, and the order in which one pass can reach its instructions.
//
// A depth-first search of each function ranks the instructions in reverse postorder. Control then
// only moves to a higher rank, except when it goes back to a loop's head to start another pass. A
// loop is its head, and all that can get back to the head without going below the head's rank.
// This also holds if a jump enters a loop in the middle.
import graph { Graph }
import ./program { Address, Instruction, Program }

// A loop is known by the address of its head. The fields of code that can't run mean nothing.
pub data Node {
  rank: Size = 0,
  is_head: Bool = false,
  parent: Address? = none,      // The innermost loop around it. For a head, that's around its loop.
  stays_in_pass: Bool = false,  // Whether the next step is always in the same call and loop pass.
}

// `order` has the addresses of the code that can run, by rank.
pub data Flow { code: [Instruction], nodes: List<Node>, order: List<u32> }

// Where control can go next in the same function. Falling through comes first, so a loop with
// several ways in gets the head that's reached by not taking branches.
pub fn successors(code: [Instruction], address: Address) -> List<Int> {
  match code[address] {
    :ret | :halt(_) => []
    :jump(target) => [target]
    :branch(_, _, _, target) => [address + 1, target]
    else => [address + 1]
  }
}

// The first instructions of main and of each function that's called.
pub fn entries(loaded: Program) -> List<Int> {
  var found: List<Int> = [loaded.entry]
  for instruction in loaded.code {
    if instruction is :call(target) { found.push(target) }
  }

  found
}

pub fn Flow.of(loaded: Program) -> Flow {
  size = loaded.code.size
  edges = Graph.of_lists(List.filled_by(size, address => successors(loaded.code, address)))

  // allow(slow-guard): the entries are checked once for each program.
  order = edges.postorder(entries(loaded)).reversed()

  var nodes = List.filled(size, Node {}), predecessors = List.filled(size, List<Address>())
  for rank, address in order {
    nodes[address].rank = rank
    for next in edges.successors(address) { predecessors[next].push(address) }
  }

  // Inner loops have higher ranks, so they come first, and each is then searched as one node.
  var regions = Regions { predecessors, leaders: List.filled_by(size, address => address) }
  for head in reverse order { regions.mark_loop(head, edit nodes) }

  var paths = Flow { code: loaded.code, nodes, order }
  for address in order {
    paths.nodes[address].stays_in_pass = paths.stays_in_pass(address)
  }

  paths
}

fn Flow.stays_in_pass(self, address: Address) -> Bool {
  if @code[address] is :call(_) | :ret { return false }
  around = @innermost_loop(address)
  successors(@code, address).all(next => not @nodes[next].is_head and @nodes[next].parent == around)
}

// A region is an instruction, or a whole loop that's known by its head. Following `leaders` from an
// instruction ends at its region, whose `predecessors` include all that lead into it from outside.
type Regions { predecessors: List<List<Address>>, leaders: List<Address> }

fn Regions.region_of(edit self, address: Address) -> Address {
  var found = address
  while @leaders[found] != found {
    @leaders[found] = @leaders[@leaders[found]]  // This shortens the next search.
    found = @leaders[found]
  }

  found
}

// Searches backward from `head`, and makes it the parent of the regions in its loop, if it has one.
fn Regions.mark_loop(edit self, head: Address, edit nodes: [Node]) {
  var pending = @predecessors[head].take()
  while pending.pop() is some(address) {
    if nodes[address].rank < nodes[head].rank {
      @predecessors[head].push(address)
      continue
    }

    nodes[head].is_head = true
    region = @region_of(address)
    if region != head {
      nodes[region].parent = head
      @leaders[region] = head
      pending.append(@predecessors[region].take())
    }
  }
}

pub fn Flow.innermost_loop(self, address: Address) -> Address? {
  if @nodes[address].is_head { address } else { @nodes[address].parent }
}

pub spec fn Flow.rank(self, address: Int) -> Int { @nodes.get(address)?.rank else 0 }

// The loop around the one at `head`. Its own head always comes earlier, so a climb has to end.
pub fn Flow.outer_loop(self, head: Address) -> Address? {
  claim if result is some(parent) { @rank(parent) < @rank(head) }

  node = try @nodes.get(head)
  parent = try node.parent
  if (try @nodes.get(parent)).rank < node.rank { parent } else { none }
}

// For each address, how many loops it's in.
pub fn Flow.loop_depths(self) -> List<Size> {
  var depths = List<Size>.filled(@code.size, 0)
  for address in @order {
    node = @nodes[address]
    depths[address] = Int(node.is_head) + (if node.parent is some(head) { depths[head] } else { 0 })
  }

  depths
}

pub fn Flow.is_in_loop(self, address: Address, head: Address) -> Bool {
  var inner = address
  while @nodes[inner].rank > @nodes[head].rank { inner = @nodes[inner].parent else return false }
  inner == head and @nodes[head].is_head
}
