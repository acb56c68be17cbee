// Finds a program's loops, and the order in which one pass can reach its instructions.
//
// A depth-first search of each function puts the instructions in reverse postorder. Control then
// only moves forward, except when it goes back to a loop's head to start another pass. A loop is
// its head, and all that can get back to the head without going before it. This also holds if a
// jump enters a loop in the middle.
//
// The ranks keep that order among what's directly in one loop, but give each loop a range of its
// own. A state machine's loops nest thousands deep, so nothing may climb them for each jump.
import graph { Graph }
import ./program { Address, Instruction, Program }

// A loop is known by the address of its head. The fields of code that can't run mean nothing.
pub data Node {
  can_run: Bool = false,
  rank: Size = 0,
  end_rank: Size = 0,  // For a head, one more than the highest rank in its loop.
  is_head: Bool = false,
  parent: Address? = none,      // The innermost loop around it. For a head, that's around its loop.
  stays_in_pass: Bool = false,  // Whether the next step is always in the same call and passes.
}

// `order` has the addresses of the code that can run, in reverse postorder.
pub data Flow { code: [Instruction], nodes: List<Node>, order: List<u32> }

// Where control can go next in the same function. Falling through comes first, so a loop with
// several ways in gets the head that's reached by not taking branches.
pub fn successors(code: [Instruction], address: Address) -> List<Int> {
  match code[address] {
    :ret | :halt(_) => []
    :jump(target) => [target]
    :branch(_, _, _, target) => [address + 1, target]
    else => [address + 1]
  }
}

// The first instructions of main and of each function that's called.
pub fn entries(loaded: Program) -> List<Int> {
  var found: List<Int> = [loaded.entry]
  for instruction in loaded.code {
    if instruction is :call(target) { found.push(target) }
  }

  found
}

pub fn Flow.of(loaded: Program) -> Flow {
  size = loaded.code.size
  edges = Graph.of_lists(List.filled_by(size, address => successors(loaded.code, address)))

  // allow(slow-guard): the entries are checked once for each program.
  order = edges.postorder(entries(loaded)).reversed()

  // Inner loops have later heads, so they're found first, and each is then searched as one node.
  var nodes = List.filled(size, Node {}), regions = Regions(size)
  for address in reverse order {
    for next in edges.successors(address) { regions.add_edge(address, next) }
    regions.mark_loop(address, edit nodes)
  }

  give_ranks(order, edit nodes)
  var paths = Flow { code: loaded.code, nodes, order }
  for address in order {
    paths.nodes[address].stays_in_pass = paths.stays_in_pass(address)
  }

  paths
}

// A loop takes a rank for each of its instructions, and one at its end for its later passes.
fn give_ranks(order: [u32], edit nodes: [Node]) {
  var widths = nodes.map(node => 1 + Int(node.is_head))
  for address in reverse order {
    if nodes[address].parent is some(head) { widths[head] += widths[address] }
  }

  // The first rank that's still free in each loop, and outside them all.
  var free_in = List.filled(nodes.size, 0), free_outside = 0
  for address in order {
    edit free = if nodes[address].parent is some(head) { free_in[head] } else { free_outside }
    rank = copy free
    free += widths[address]
    nodes[address] = Node { ..nodes[address], can_run: true, rank, end_rank: free - 1 }
    free_in[address] = rank + 1
  }
}

fn Flow.stays_in_pass(self, address: Address) -> Bool {
  if @code[address] is :call(_) | :ret { return false }
  successors(@code, address).all(next => @move(address, next).keeps_passes())
}

// A region is an instruction, or a whole loop that's known by its head. Following `leaders` from an
// instruction ends at its region, whose `predecessors` are those that lead into it so far.
type Regions { predecessors: List<List<Address>>, leaders: List<Address> }

fn Regions.new(size: Size) -> Regions {
  Regions {
    predecessors: List.filled(size, List<Address>()),
    leaders: List.filled_by(size, address => address),
  }
}

fn Regions.add_edge(edit self, source: Address, to: Address) {
  region = @region_of(to)
  @predecessors[region].push(source)
}

fn Regions.region_of(edit self, address: Address) -> Address {
  var found = address
  while @leaders[found] != found {
    @leaders[found] = @leaders[@leaders[found]]  // This shortens the next search.
    found = @leaders[found]
  }

  found
}

// Searches backward from `head`, and makes it the parent of the regions in its loop, if it has one.
// The edges from before the head haven't been added yet, so each edge is followed only once.
fn Regions.mark_loop(edit self, head: Address, edit nodes: [Node]) {
  var pending = @predecessors[head].take()
  while pending.pop() is some(address) {
    nodes[head].is_head = true
    region = @region_of(address)
    if region != head {
      nodes[region].parent = head
      @leaders[region] = head
      pending.append(@predecessors[region].take())
    }
  }
}

pub fn Flow.innermost_loop(self, address: Address) -> Address? {
  if @nodes[address].is_head { address } else { @nodes[address].parent }
}

pub spec fn Flow.rank(self, address: Int) -> Int { @nodes.get(address)?.rank else 0 }

pub inline fn Flow.is_in_loop(self, address: Address, head: Address) -> Bool {
  @nodes[head].is_head and @nodes[head].rank <= @nodes[address].rank <= @nodes[head].end_rank
}

// What going to an instruction does to the loops that a run is in. It may leave some, and may then
// start another pass of one. Entering a loop takes no work, as label.stet explains.
pub data Move { to: Address, leaves: Bool = false, is_next_pass: Bool = false }

pub inline fn Flow.move(self, source: Address, to: Address) -> Move {
  leaves = @innermost_loop(source) is some(head) and not @is_in_loop(to, head)
  Move { to, leaves, is_next_pass: @is_in_loop(source, to) }
}

pub fn Move.keeps_passes(self) -> Bool { not @leaves and not @is_next_pass }
