// A slow and obvious version of the chain that `why` finds. It searches backward through whole
// runs, in the words of README.md, and uses nothing of the real one.
import ./plain
import ./program { Instruction, Operand, Program }
import ./recording { Recording }
import ./run { Step }

// The numbers of a good step and a bad one.
pub type Numbers = (Int, Int)

type Cell = register(u8) | word(Int)

// The good run is run 0, and the bad one is run 1.
type Runs { code: [Instruction], both: List<Recording>, pairs: List<Numbers> }

// Returns every link, from first to last.
pub fn chain(loaded: Program, good: Recording, bad: Recording, asked: Size?) -> List<Numbers> {
  pairs = plain.pairs(plain.indexes(loaded, good.steps), plain.indexes(loaded, bad.steps))
  runs = Runs { code: loaded.code, both: [good, bad], pairs }
  var found = List<Numbers>(), next = runs.last_link(asked)
  while next is some(link) {
    found.insert(0, link)
    next = runs.cause(link)
  }

  found
}

fn number_in(pair: Numbers, run: Int) -> Int {
  if run == 0 { pair.0 } else { pair.1 }
}

fn Runs.step(self, run: Int, number: Int) -> Step { @both[run].steps[number - 1] }

fn Runs.instruction(self, pair: Numbers) -> Instruction { @code[@step(0, pair.0).address] }

// Where a run went after one of its steps, unless it exited.
fn Runs.next_address(self, run: Int, number: Int) -> Int? {
  if @both[run].steps.get(number) is some(next) { return next.address }
  if @both[run].ending is :stopped(_, address) { address } else { none }
}

fn Runs.is_fork(self, pair: Numbers) -> Bool {
  @instruction(pair) is :branch(_, _, _, _) and @next_address(0, pair.0) != @next_address(1, pair.1)
}

fn Runs.stands_for(self, run: Int, number: Int) -> Numbers? {
  pair = try @pairs.last_where(earlier => number_in(earlier, run) <= number)
  if number_in(pair, run) < number {
    return if @is_fork(pair) { pair } else { none }
  }

  if @step(0, pair.0) != @step(1, pair.1) { pair } else { none }
}

// The number of the last step before `before` that wrote to a cell, and what it wrote.
fn Runs.last_write(self, run: Int, before: Int, cell: Cell) -> (Int, Int)? {
  for number in reverse 1..before {
    step = @step(run, number)
    (written, value): (Cell, Int) = match @code[step.address] {
      :set(target, _) | :compute(_, target, _, _) | :input(target) =>
        (:register(target), step.first)
      :load(target, _) => (:register(target), step.second)
      :store(_, _) => (:word(step.first), step.second)
      else => continue
    }

    if written == cell { return (number, value) }
  }

  none
}

fn Runs.value(self, run: Int, before: Int, cell: Cell) -> Int {
  @last_write(run, before, cell)?.1 else 0
}

fn registers_in(operands: [Operand]) -> List<Cell> {
  operands.filter_map(operand => if operand is :register(r) { Cell.register(r) } else { none })
}

fn Runs.cause(self, link: Numbers) -> Numbers? {
  @cause_among(link, match @instruction(link) {
    :set(_, a) | :output(a) | :halt(a) => registers_in([a])
    :compute(_, _, a, b) | :store(a, b) | :branch(_, a, b, _) => registers_in([a, b])
    :load(_, a) => registers_in([a]) + [Cell.word(@step(0, link.0).first)]
    else => []
  })
}

fn Runs.cause_among(self, at: Numbers, cells: [Cell]) -> Numbers? {
  cell = try cells.first_where(read => @value(0, at.0, read) != @value(1, at.1, read))
  [0, 1]
    .filter_map(run => @stands_for(run, (try @last_write(run, number_in(at, run), cell)).0))
    .max()
}

fn Runs.last_link(self, asked: Size?) -> Numbers? {
  if asked is some(number) { return @stands_for(1, number) }
  last = try @pairs.last()
  if @both[0].ending != @both[1].ending and (@is_fork(last) or @instruction(last) is :halt(_)) {
    return last
  }

  if @next_address(0, last.0) is some(next) and @next_address(1, last.1) == next {
    for run in 0..2 {
      faults = @both[run].steps.size == number_in(last, run)
        and @both[run].ending is not :stopped(:step_limit, _)
      if faults and @both[1 - run].steps.size > number_in(last, 1 - run) {
        :compute(_, _, _, operand) | :load(_, operand) | :store(operand, _) =
          @code[next] else panic("nothing else faults in just one run")
        return @cause_among((last.0 + 1, last.1 + 1), registers_in([operand]))
      }
    }
  }

  var printed = List<Numbers>()
  for run in 0..2 {
    for index, step in @both[run].steps {
      if @code[step.address] is :output(_) and @stands_for(run, index + 1) is some(pair) {
        printed.push(pair)
      }
    }
  }

  printed.min()
}
