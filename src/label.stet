// A step's label, or execution index: the calls and loop passes that enclose it, outermost first,
// and then its own instruction. No two steps of a run have the same label.
//
// The branches that enclose a step follow from those parts, so they aren't stored.
import ./flow { Flow }
import ./program { Address }

// A pass of the loop whose head is at `address`, counted from 1. If `pass` is 0, it's the
// instruction there, which is a call unless it's the last part.
pub data Part { address: Address, pass: Int = 0 }

// It's empty until the run's first step.
pub data Label { parts: List<Part> = [] }

// The calls and passes, without the step's own instruction.
pub fn Label.around(self) -> [Part] { @parts[..max(@parts.size - 1, 0)] }

pub spec fn Label.is_of(self, address: Address) -> Bool { @parts.last() == Part { address } }

// Makes this the label of the run's next step, and returns how many leading parts were left alone.
// The work is in proportion to the parts that change, however deep the calls go.
pub inline fn Label.move_to(edit self, paths: Flow, next: Address) -> Size {
  claim result <= (old @parts).size and result < @parts.size
  claim @parts[..result] == (old @parts)[..result]
  claim @parts.last() == Part { address: next }

  // So over a whole run, the parts that change are a few for each step, wherever its jumps go.
  claim @parts.size - result <= 2

  last = @parts.size - 1
  if last >= 0 and paths.nodes[@parts[last].address].stays_in_pass {
    @parts[last] = Part { address: next }
    return last
  }

  @move_across(paths, next)
}

// Handles any move, including those that call, return, or enter, repeat or leave loops.
fn Label.move_across(edit self, paths: Flow, next: Address) -> Size {
  claim result <= (old @parts).size and result < @parts.size
  claim @parts[..result] == (old @parts)[..result]
  claim @parts.last() == Part { address: next }

  if @parts.last() is some(current) {
    match paths.code[current.address] {
      :call(_) => {}
      :ret => @parts.truncate(@parts.size - 2)  // A ret is in no loop, so its call is just above.
      else => @parts.truncate(@parts.size - 1)
    }
  }

  while @open_loop() is some(head) and not paths.is_in_loop(next, head) { _ = @parts.pop() }

  var kept = @parts.size
  open = @open_loop()
  if open == next {
    kept -= 1
    @parts[kept].pass += 1
  }

  first_new = @parts.size
  var entered = paths.innermost_loop(next)
  while entered != open and entered is some(head) {
    @parts.push(Part { address: head, pass: 1 })
    entered = paths.nodes[head].parent
  }

  @parts[first_new..].reverse()
  @parts.push(Part { address: next })
  kept
}

// The head of the loop that the last part is a pass of, if it is one.
fn Label.open_loop(self) -> Address? {
  part = try @parts.last()
  if part.pass > 0 { part.address } else { none }
}

// Labels are ordered as words are in a dictionary, by this order on their parts. Every run goes
// through its labels in rising order, which is what lets two runs be merged in one pass.
pub fn Part.is_before(self, other: Part, paths: Flow) -> Bool {
  if @address == other.address { return @pass < other.pass }
  paths.nodes[@address].rank < paths.nodes[other.address].rank
}

// Whether the first label isn't the second, and doesn't come after it. Code that can run has no
// ties in rank, so for a run's labels this means that it's before it.
pub spec fn is_behind(one: [Part], other: [Part], paths: Flow) -> Bool {
  any level in 0..other.size { is_behind_at(one, other, level, paths) }
}

pub spec fn is_behind_at(one: [Part], other: [Part], level: Int, paths: Flow) -> Bool {
  0 <= level <= one.size
    and level < other.size
    and one[..level] == other[..level]
    and (level == one.size or one[level].is_behind(other[level], paths))
}

pub spec fn Part.is_behind(self, other: Part, paths: Flow) -> Bool {
  if @address == other.address { return @pass < other.pass }
  paths.rank(@address) <= paths.rank(other.address)
}
