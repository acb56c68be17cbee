// Keeps the chains of causes that `why` may yet have to print.
//
// Each pair whose values differ is added as a link, and something holds it for as long as a later
// step could lead back to it. From time to time, the links that no report could show are dropped.
// What's left of a chain is then its last link, and the first link at each instruction.
import ./align { Pair }
import ./program { Address, Register, register_count }

// A pair of steps, and its number in its chain.
pub data Link { number: Size, address: Address, good_number: Int, bad_number: Int }

// A link's position in `Links`. It's only good until the next `tidy`.
pub type Id = u32 where it < 0xffff_ffff  // So an optional one takes no more room.

// What a step reads or writes.
pub type Cell = register(Register) | word(Int)

// The links that may turn out to be the last. causes.stet says what each is.
pub type Role = parting | first_output | asked_for

pub type Holder = cell(Cell) | role(Role)

const held_count = register_count + Role.all.size

// `earlier` is its cause, or once that's dropped, the nearest link before it that's shown.
// There may be millions, so this is kept to 32 bytes.
data Node { number: Size, good_number: Int, bad_number: Int, address: u32, earlier: Id? }

fn Node.link(self) -> Link {
  Link { number: @number, address: @address, good_number: @good_number, bad_number: @bad_number }
}

// `held` has the registers' links, and then the roles'. At least `spare` links are added between
// two prunings.
pub type Links {
  instructions: Size,
  spare: Size,
  prune_at: Size,
  nodes: List<Node> = [],
  held: [Id?; held_count] = [none; held_count],
  words: Map<Int, Id> = Map(),
}

pub fn Links.new(instructions: Size, spare: Size) -> Links {
  Links { instructions, spare, prune_at: spare }
}

pub spec fn Links.link(self, id: Id?) -> Link? { @nodes.get(try id)?.link() }

pub inline fn Links.add(edit self, pair: Pair, cause: Id?) -> Id {
  // It has the pair's steps, and the number after its cause's.
  claim @link(result) is some(added)
    and (added.good_number, added.bad_number) == (pair.good_number, pair.bad_number)
    and added.number == 1 + (old @link(cause)?.number else 0)

  @nodes.push(Node {
    number: if cause is some(id) { @nodes[id].number + 1 } else { 1 },
    good_number: pair.good_number,
    bad_number: pair.bad_number,
    address: u32(pair.good.address),
    earlier: cause,
  })

  Id(@nodes.size - 1)
}

pub inline fn Links.get(self, holder: Holder) -> Id? {
  match holder {
    :cell(:register(register)) => @held[register]
    :cell(:word(address)) => @words.get(address)
    :role(role) => @held[register_count + Int(role)]
  }
}

pub inline fn Links.set(edit self, holder: Holder, link: Id?) {
  match holder {
    :cell(:register(register)) => @held[register] = link
    :cell(:word(address)) => if link is some(id) {
      @words[address] = id
    } else {
      @words.swap_remove(address)
    }
    :role(role) => @held[register_count + Int(role)] = link
  }
}

// Pruning takes time in proportion to what's kept, so it waits for a quarter as many new links.
pub inline fn Links.tidy(edit self) {
  // Each register, word and role still holds the same link.
  claim every holder: Holder {
    @link(@get(holder)) == (old self).link((old self).get(holder))
  }

  if @nodes.size < @prune_at { return }
  moved_to = prune(edit @nodes, @marks_for_held(), @instructions)
  renumber(edit @held, edit @words, moved_to)
  @prune_at = @nodes.size + max(@spare, (@nodes.size + @words.size) / 4)
}

fn Links.marks_for_held(self) -> List<Bool> {
  claim result.size == @nodes.size
  claim every link in @held {
    if link is some(id) { result.get(id) == true }
  }

  claim every _, id in @words { result.get(id) == true }

  var marks = List.filled(@nodes.size, false)
  for link in @held {
    if link is some(id) { marks[id] = true }
  }

  for _, id in @words { marks[id] = true }
  marks
}

fn renumber(edit held: [Id?], edit words: Map<Int, Id>, moved_to: [Id]) {
  claim every index, link in old held {
    held[index] == if link is some(id) { moved_to.get(id) } else { none }
  }

  claim every address: Int {
    words.get(address) == if (old words).get(address) is some(id) { moved_to.get(id) } else { none }
  }

  for edit link in held { link = link.map(id => moved_to[id]) }
  for _, edit id in words { id = moved_to[id] }
}

// The links that are shown of the chain that ends with `last`, from first to last.
pub fn Links.chain(take self, last: Id) -> List<Link> {
  claim if (old self).link(last) is some(link) { result.has(link) }
  claim every link in result {
    any node in old @nodes { node.link() == link }
  }

  var nodes = take @nodes
  is_kept = List.filled_by(nodes.size, id => id == last)
  _ = prune(edit nodes, is_kept, @instructions)
  nodes.map(node => node.link())
}

// Leaves just the links that are marked, and those that are shown before them. Returns their new
// ids.
fn prune(edit nodes: List<Node>, take is_kept: List<Bool>, instructions: Size) -> List<Id> {
  require is_kept.size == nodes.size

  // No marked link is lost or changed, and no link is made up.
  claim result.size == (old nodes).size and every id, is_marked in old is_kept {
    if is_marked { nodes.get(result[id])?.link() == (old nodes)[id].link() }
  }

  claim every node in nodes {
    any earlier in old nodes { earlier.link() == node.link() }
  }

  mark_shown(edit nodes, edit is_kept, instructions)
  var moved_to = List<Id>.filled(nodes.size, 0), kept = 0
  for id in 0..nodes.size {
    invariant kept <= id and nodes.size == (old nodes).size and moved_to.size == nodes.size
    invariant every later in id..nodes.size { nodes[later].link() == (old nodes)[later].link() }
    invariant every done in 0..id {
      if is_kept[done] {
        moved_to[done] < kept and nodes[moved_to[done]].link() == (old nodes)[done].link()
      }
    }

    if not is_kept[id] { continue }
    nodes[kept] = Node { ..nodes[id], earlier: nodes[id].earlier.map(earlier => moved_to[earlier]) }
    moved_to[id] = Id(kept)
    kept += 1
  }

  nodes.truncate(kept)
  moved_to
}

// Marks the links that are shown before a marked one, and points each at the one that's shown
// before it.
//
// Chains share their beginnings, so they form trees. A depth-first walk knows at each link which
// instructions its chain has had, in a time that doesn't depend on the program's size.
fn mark_shown(edit nodes: [Node], edit is_kept: [Bool], instructions: Size) {
  claim every id, node in nodes { node.link() == (old nodes)[id].link() }
  claim every id, is_marked in old is_kept {
    if is_marked { is_kept[id] }
  }

  forest = Forest.of(nodes, is_kept)
  var is_in_chain = List.filled(instructions, false)

  // `shown` is the last link that's shown of the chain so far.
  var pending = List<(Id, Id?)>(), shown: Id? = none, next = forest.first_root
  loop {
    id = next else {
      (sibling, shared) = pending.pop() else break
      while shown != shared and shown is some(left) {
        is_in_chain[nodes[left].address] = false
        shown = nodes[left].earlier
      }

      next = sibling
      continue
    }

    if forest.next_sibling[id] is some(sibling) { pending.push((sibling, shown)) }
    nodes[id].earlier = shown
    if not replace(edit is_in_chain[nodes[id].address], true) { (is_kept[id], shown) = (true, id) }
    next = forest.first_child[id]
  }
}

// The links that lead to a marked one. A link's children are those that it comes just before.
data Forest { first_root: Id? = none, first_child: List<Id?>, next_sibling: List<Id?> }

fn Forest.of(nodes: [Node], is_kept: [Bool]) -> Forest {
  var forest = Forest {
    first_child: List.filled(nodes.size, none),
    next_sibling: List.filled(nodes.size, none),
  }

  for id, node in reverse nodes {
    if not is_kept[id] and forest.first_child[id] is none { continue }
    forest.next_sibling[id] = if node.earlier is some(parent) {
      replace(edit forest.first_child[parent], Id(id))
    } else {
      replace(edit forest.first_root, Id(id))
    }
  }

  forest
}
