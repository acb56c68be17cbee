// Runs ops, and keeps the run's label as it goes. Recording, replaying and comparing all use this
// one loop, and differ in the Core that holds their values.
import ./flow { Flow }
import ./label { Part }
import ./machine
import ./ops { Code, Kind, Op }
import ./program { Address, Operator, max_call_depth }
import ./run { Ending }

// A machine's slots, and all that's outside them. A load or a store is refused for a bad address.
pub trait Core {
  get(self, slot: u8) -> Int
  set(edit self, slot: u8, value: Int)
  load(edit self, address: Int) -> Int?
  store(edit self, address: Int, word: Int) -> Bool
  input(edit self) -> Int
  output(edit self, number: Int)
}

// Where a run is. `around` has the calls and passes that enclose its next step. Its first `kept`
// parts have been left alone since the caller last set that.
pub data Place { op: Size, around: List<Part> = [], calls: Size = 0, kept: Size = 0 }

pub fn Place.start(code: Code) -> Place {
  var place = Place { op: code.spans[code.entry].start }
  if code.paths.innermost_loop(code.entry) is some(head) {
    enter_several(edit place.around, code.paths, head)
  }

  place
}

pub inline fn Place.address(self, code: Code) -> Address { code.addresses[@op] }

fn enter_several(edit around: List<Part>, paths: Flow, innermost: Address) {
  open: Address? = if around.last() is some(part) and part.pass > 0 { part.address } else { none }
  first_new = around.size
  var entered: Address? = innermost
  while entered != open and entered is some(head) {
    around.push(Part { address: head, pass: 1 })
    entered = paths.nodes[head].parent
  }

  around[first_new..].reverse()
}

// Why a run came back. It's `paused` if it can go on. An instruction that faults isn't a step.
pub type Halt = paused | exited | faulted

pub data Progress { steps: Size, halt: Halt }

// How the run ended, if it did.
pub fn Place.ending<C: Core>(self, code: Code, core: C, halt: Halt) -> Ending? {
  op = code.ops[@op]
  match halt {
    :paused => none
    :exited => :exited(if op.kind is :halt { core.get(op.a) } else { 0 })
    :faulted => :stopped(
      if op.kind is :call {
        :stack_overflow
      } else if op.kind is :div | :rem {
        :division_by_zero
      } else {
        :bad_address
      },
      @address(code),
    )
  }
}

// Takes at most `limit` steps.
pub inline fn Place.run<C: Core>(edit self, code: Code, edit core: C, limit: Size) -> Progress {
  ops = code.ops[..]
  var at: Size = @op, left: Size = limit, halt = Halt.faulted
  loop {
    if left == 0 {
      halt = :paused
      break
    }

    op = ops[at]
    match op.kind {
      :add => if not compute(:add, op, edit core) { break }
      :sub => if not compute(:sub, op, edit core) { break }
      :mul => if not compute(:mul, op, edit core) { break }
      :div => if not compute(:div, op, edit core) { break }
      :rem => if not compute(:rem, op, edit core) { break }
      :band => if not compute(:band, op, edit core) { break }
      :bor => if not compute(:bor, op, edit core) { break }
      :bxor => if not compute(:bxor, op, edit core) { break }
      :shl => if not compute(:shl, op, edit core) { break }
      :shr => if not compute(:shr, op, edit core) { break }
      :set => core.set(op.target, core.get(op.a))
      :load => {
        word = core.load(core.get(op.a)) else break
        core.set(op.target, word)
      }
      :store => if not core.store(core.get(op.a), core.get(op.b)) { break }
      :input => {
        byte = core.input()
        core.set(op.target, byte)
      }
      :output => core.output(core.get(op.a))
      :nop => {}
      :beq => if core.get(op.a) == core.get(op.b) {
        if op.target == 1 { @start_next_pass() }
        (at, left) = (op.next, left - 1)
        continue
      }
      :bne => if core.get(op.a) != core.get(op.b) {
        if op.target == 1 { @start_next_pass() }
        (at, left) = (op.next, left - 1)
        continue
      }
      :blt => if core.get(op.a) < core.get(op.b) {
        if op.target == 1 { @start_next_pass() }
        (at, left) = (op.next, left - 1)
        continue
      }
      :ble => if core.get(op.a) <= core.get(op.b) {
        if op.target == 1 { @start_next_pass() }
        (at, left) = (op.next, left - 1)
        continue
      }
      :jump => {
        (at, left) = (op.next, left - 1)
        continue
      }
      :jump_back => {
        @start_next_pass()
        (at, left) = (op.next, left - 1)
        continue
      }
      :call => {
        if @calls == max_call_depth { break }
        @calls += 1
        @around.push(Part { address: op.value })
        (at, left) = (op.next, left - 1)
        continue
      }
      :ret => {
        left -= 1
        caller = @around.pop() else {
          halt = :exited
          break
        }

        @calls -= 1
        at = code.spans[caller.address].end
        continue
      }
      :halt => {
        (halt, left) = (:exited, left - 1)
        break
      }
      :constant => {
        core.set(op.target, code.far_constants[op.value])
        at += 1
        continue
      }
      :leave => {
        @around.truncate(@around.size - op.value)
        at = op.next
        continue
      }
      :next_pass => {
        @start_next_pass()
        at = op.next
        continue
      }
      :enter => {
        @around.push(Part { address: op.value, pass: 1 })
        at = op.next
        continue
      }
      :enter_several => {
        enter_several(edit @around, code.paths, op.value)
        at = op.next
        continue
      }
    }

    (at, left) = (at + 1, left - 1)
  }

  @op = at
  if ops[at].is_move() { @finish_move(code) }
  Progress { steps: limit - left, halt }
}

fn Place.finish_move(edit self, code: Code) {
  loop {
    op = code.ops[@op]
    match op.kind {
      :leave => @around.truncate(@around.size - op.value)
      :next_pass => @start_next_pass()
      :enter | :enter_several => enter_several(edit @around, code.paths, op.value)
      else => return
    }

    @op = op.next
  }
}

inline fn Place.start_next_pass(edit self) { @around[@around.size - 1].pass += 1 }

inline fn compute<C: Core>(operator: Operator, op: Op, edit core: C) -> Bool {
  result = machine.compute(operator, core.get(op.a), core.get(op.b)) else return false
  core.set(op.target, result)
  true
}
