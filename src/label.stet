// A step's label, or execution index: the calls and loop passes that enclose it, outermost first,
// and then its own instruction. No two steps of a run have the same label.
//
// The branches that enclose a step follow from those parts, so they aren't stored. Nor are the
// loops that are in their first pass, since one jump can enter thousands. `Outward` puts those
// back.
import ./flow { Flow, Move, Node }
import ./model
import ./program { Address }

// A pass of the loop whose head is at `address`, counted from 1. If `pass` is 0, it's the
// instruction there, which is a call unless it's the last part.
pub data Part { address: Address, pass: Int = 0 }

pub inline fn Part.is_pass_of(self, head: Address) -> Bool { @address == head and @pass > 0 }

// It's empty until the run's first step.
pub data Label { parts: List<Part> = [] }

// The calls and later passes, without the step's own instruction.
pub fn Label.around(self) -> [Part] { @parts[..max(@parts.size - 1, 0)] }

pub spec fn Label.is_of(self, address: Address) -> Bool { @parts.last() == Part { address } }

// Makes this the label of the run's next step, and returns how many leading parts were left alone.
// The work is in proportion to the parts that change, however deep the calls go. The engine's
// labels are tested against these, so keep the two apart.
pub inline fn Label.move_to(edit self, paths: Flow, next: Address) -> Size {
  claim result <= (old @parts).size and result < @parts.size
  claim @parts[..result] == (old @parts)[..result]
  claim @parts.last() == Part { address: next }

  // So over a whole run, the parts that change are a few for each step, wherever its jumps go.
  claim @parts.size - result <= 2

  last = @parts.size - 1
  if last >= 0 and paths.nodes[@parts[last].address].stays_in_pass {
    @parts[last] = Part { address: next }
    return last
  }

  @move_across(paths, next)
}

// Handles any move, including those that call, return, or repeat or leave loops.
fn Label.move_across(edit self, paths: Flow, next: Address) -> Size {
  claim result <= (old @parts).size and result < @parts.size
  claim @parts[..result] == (old @parts)[..result]
  claim @parts.last() == Part { address: next } and @parts.size - result <= 2

  var move = Move { to: next }
  if @parts.last() is some(current) and paths.code[current.address] is not :call(_) {
    // A ret is in no loop, so its call is just above. The run goes on from there.
    source = @parts.size - if paths.code[current.address] is :ret { 2 } else { 1 }
    move = paths.move(@parts[source].address, next)
    @parts.truncate(source)
  }

  if move.leaves { @parts.truncate(parts_kept(paths, @parts, next)) }
  if move.is_next_pass { start_next_pass(edit @parts, next) }
  kept = @parts.size - Int(move.is_next_pass)
  @parts.push(Part { address: next })
  kept
}

// How many parts are left once the innermost call has left the loops that `to` isn't in.
pub inline fn parts_kept(paths: Flow, around: [Part], to: Address) -> Size {
  claim result <= around.size and around[..result] == model.leaving_for(paths, around, to)

  var kept = around.size
  while kept > 0
      and around[kept - 1].pass > 0
      and not paths.is_in_loop(to, around[kept - 1].address) {
    kept -= 1
  }

  kept
}

// The loops inside the one at `head` have to have been left.
pub inline fn start_next_pass(edit around: List<Part>, head: Address) {
  if around.last() is some(part) and part.is_pass_of(head) {
    around[around.size - 1].pass += 1
  } else {
    around.push(Part { address: head, pass: 2 })
  }
}

// All the calls and passes that enclose a step, from the inside out, with the first passes too.
pub type Outward { nodes: [Node], around: [Part], next_loop: Address? }

pub inline fn Outward.new(paths: Flow, around: [Part], address: Address) -> Outward {
  Outward { nodes: paths.nodes, around, next_loop: paths.innermost_loop(address) }
}

pub Outward is Iterator {
  inline fn next(edit self) -> Part? {
    if @next_loop is some(head) {
      @next_loop = @nodes[head].parent
      if not (@around.last() is some(last) and last.is_pass_of(head)) {
        return Part { address: head, pass: 1 }
      }
    } else {
      call = (try @around.last()).address
      @next_loop = if @nodes[call].is_head { call } else { @nodes[call].parent }
    }

    part = @around[@around.size - 1]
    @around = @around[..@around.size - 1]
    part
  }
}

// Labels are ordered as words are in a dictionary, by this order on their parts. Every run goes
// through its labels in rising order, which is what lets two runs be merged in one pass.
pub fn Part.is_before(self, other: Part, paths: Flow) -> Bool {
  if @is_like(other) { @pass < other.pass } else { @rank(paths) < other.rank(paths) }
}

// Whether they're the same instruction, or passes of the same loop.
pub inline fn Part.is_like(self, other: Part) -> Bool {
  @address == other.address and (@pass > 0) == (other.pass > 0)
}

// A pass ranks after all that's in its loop, so it follows the first pass, which has no part.
pub inline fn Part.rank(self, paths: Flow) -> Size {
  node = paths.nodes[@address]
  if @pass > 0 { node.end_rank } else { node.rank }
}

// The same, for a part that may not be in the program.
pub spec fn Part.any_rank(self, paths: Flow) -> Int {
  node = paths.nodes.get(@address) else return 0
  if @pass > 0 { node.end_rank } else { node.rank }
}

// Whether the first label isn't the second, and doesn't come after it. Code that can run has no
// ties in rank, so for a run's labels this means that it's before it.
pub spec fn is_behind(one: [Part], other: [Part], paths: Flow) -> Bool {
  any level in 0..other.size { is_behind_at(one, other, level, paths) }
}

pub spec fn is_behind_at(one: [Part], other: [Part], level: Int, paths: Flow) -> Bool {
  0 <= level <= one.size
    and level < other.size
    and one[..level] == other[..level]
    and (level == one.size or one[level].is_behind(other[level], paths))
}

pub spec fn Part.is_behind(self, other: Part, paths: Flow) -> Bool {
  if @is_like(other) { @pass < other.pass } else { @any_rank(paths) <= other.any_rank(paths) }
}
