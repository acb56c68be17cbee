// Follows an alignment from its start, and finds the cause of each pair whose values differ.
//
// Each register and word holds the link that its last write stands for, whichever run made that.
// One link does for both runs: where the two values differ, the later write stands for the later
// pair.
import ./align { Event, Pair, Side }
import ./links { Cell, Id, Link, Links }
import ./ops { Code }
import ./program { Instruction, Operand, register_count }
import ./run { Ending, Step }

type Registers = [Int; register_count]

// These roles hold the links that the chain may end with:
//
//   parting       the last pair, if it's a fork, or a `halt` whose values differ
//   first_output  the earliest pair that an `out` stands for
//   asked_for     what step `asked` of the bad run stands for
//
// `survivor` is the run that went on after a pair that's no fork, which means that the other had
// ended.
pub type Causes {
  code: read Code,
  asked: Size?,
  links: Links,
  good: Registers = [0; register_count],
  bad: Registers = [0; register_count],
  bad_steps: Size = 0,
  survivor: Side? = none,
}

pub fn Causes.new(code: Code, asked: Size?, spare_links: Size) -> Causes {
  Causes { code, asked, links: Links(code.paths.code.size, spare_links) }
}

pub inline fn Causes.add(edit self, event: Event) {
  match event {
    :paired(pair) => @add_pair(pair)
    :alone(side, step) => @add_unique(side, step)
    :parted(_) | :unique(_, _) | :rejoined(_) => {}
  }
}

inline fn Causes.add_pair(edit self, pair: Pair) {
  // A pair is made a link just if its values differ, and an `in` has no cause.
  claim Links.add.calls.size == Int(pair.good != pair.bad)
  claim before Links.add(_, added, cause) {
    added == pair and if old @code.paths.code[pair.good.address] is :input(_) { cause is none }
  }

  instruction = @code.paths.code[pair.good.address]
  var link: Id? = none, is_parting = false
  if pair.good != pair.bad {
    @links.tidy()
    cause = if @first_difference(instruction, pair) is some(cell) {
      @links.get(:cell(cell))
    } else {
      none
    }

    link = @links.add(pair, cause)
    is_parting = instruction is :halt(_) or pair.is_fork(@code.paths.code)
  }

  @links.set(:role(:parting), if is_parting { link } else { none })
  @take_step(:good, instruction, pair.good, link)
  @take_step(:bad, instruction, pair.bad, link)
}

inline fn Causes.add_unique(edit self, side: Side, step: Step) {
  if @links.get(:role(:parting)) is some(fork) {
    @take_step(side, @code.paths.code[step.address], step, fork)
  } else {
    // No step from here on stands for anything, and a fault's cause needs the registers as they
    // are.
    @survivor = side
  }
}

// `link` is what the step stands for.
inline fn Causes.take_step(edit self, side: Side, instruction: Instruction, step: Step, link: Id?) {
  edit registers = if side is :good { @good } else { @bad }
  match instruction {
    :set(target, _) | :compute(_, target, _, _) | :input(target) => {
      registers[target] = step.first
      @links.set(:cell(:register(target)), link)
    }
    :load(target, _) => {
      registers[target] = step.second
      @links.set(:cell(:register(target)), link)
    }
    :store(_, _) => @links.set(:cell(:word(step.first)), link)
    :output(_) => if @links.get(:role(:first_output)) is none {
      @links.set(:role(:first_output), link)
    }
    :nop | :jump(_) | :branch(_, _, _, _) | :call(_) | :ret | :halt(_) => {}
  }

  if side is :bad {
    @bad_steps += 1
    if @bad_steps == @asked { @links.set(:role(:asked_for), link) }
  }
}

// The first thing that a pair read whose value differs between the runs.
inline fn Causes.first_difference(self, instruction: Instruction, pair: Pair) -> Cell? {
  match instruction {
    :set(_, a) | :output(a) | :halt(a) => @differing(a)
    :compute(_, _, a, b) | :store(a, b) | :branch(_, a, b, _) => @differing(a) else @differing(b)
    :load(_, address) => @differing(address) else :word(pair.good.first)
    :input(_) | :nop | :jump(_) | :call(_) | :ret => none
  }
}

inline fn Causes.differing(self, operand: Operand) -> Cell? {
  :register(register) = operand else return none
  if @good[register] != @bad[register] { :register(register) } else { none }
}

// The links that are shown, once both runs have ended. There are none if there's nothing to
// explain.
pub fn Causes.chain(take self, good: Ending, bad: Ending) -> List<Link> {
  if @last_link(good, bad) is some(last) { (take @links).chain(last) } else { [] }
}

fn Causes.last_link(self, good: Ending, bad: Ending) -> Id? {
  if @asked is not none { return @links.get(:role(:asked_for)) }
  if good != bad and @links.get(:role(:parting)) is some(parting) { return parting }
  @cause_of_fault(good, bad) else @links.get(:role(:first_output))
}

// For a run that faulted just after the last pair, at an instruction that the other carried out.
fn Causes.cause_of_fault(self, good: Ending, bad: Ending) -> Id? {
  ending = if (try @survivor) is :good { bad } else { good }
  :stopped(:division_by_zero | :bad_address, address) = ending else return none
  operand = match @code.paths.code[address] {
    :compute(:div | :rem, _, _, divisor) => divisor
    :load(_, place) | :store(place, _) => place
    else => return none  // Only a forged trace faults here.
  }

  @links.get(:cell(try @differing(operand)))
}
