// What a step of the machine is, for claims about the engine. It's defined on instructions and
// registers, and knows of no slots. Only its moves between loops are taken from the ops.
import leb128
import ./chunk
import ./faithful
import ./flow { Flow }
import ./label { Part }
import ./machine { memory_words }
import ./ops { Code, Op }
import ./program { Address, Condition, Operand, Operator }
import ./run { Step }

// A machine before one of its steps, whose label is `around` and then `address`.
pub spec data State { address: Address, around: List<Part>, registers: List<Int>, outside: Outside }

pub spec data Outside { memory: Memory, unread: List<u8> }

// A replay has a cache, and the words that its chunk's loads will miss there.
pub spec type Memory =
  | whole(List<Int>)
  | cached(tags: List<Int>, words: List<Int>, misses: List<u8>)

pub spec fn State.label(self) -> [Part] { @around + [Part { address: @address }] }

// The machine after some more steps. It stays as it is once it exits or faults.
pub spec fn State.after(self, code: Code, steps: Int) -> State {
  if steps <= 0 { self } else { @after(code, steps - 1).next(code) }
}

pub proof fn after_adds_up(code: Code, start: State, first: Int, second: Int) {
  require first >= 0 and second >= 0
  claim start.after(code, first).after(code, second) == start.after(code, first + second)
}

// Whether two machines have the same label at each of their next steps.
pub spec fn State.keeps_with(self, other: State, code: Code, steps: Int) -> Bool {
  if steps <= 0 { return true }
  (one, two) = (@after(code, steps - 1), other.after(code, steps - 1))
  @keeps_with(other, code, steps - 1) and one.address == two.address and one.around == two.around
}

// How many of those steps have different values.
pub spec fn State.differences(self, other: State, code: Code, steps: Int) -> Int {
  if steps <= 0 { return 0 }
  (one, two) = (@after(code, steps - 1), other.after(code, steps - 1))
  @differences(other, code, steps - 1) + Int(one.step(code) != two.step(code))
}

pub proof fn twins_never_differ(code: Code, start: State, steps: Int) {
  claim start.keeps_with(start, code, steps) and start.differences(start, code, steps) == 0
}

// What a report shows of a step. `run.value_count` says what they are.
pub spec data Values { first: Int = 0, second: Int = 0 }

// Its next step's values, or none if that faults.
pub spec fn State.step(self, code: Code) -> Values? {
  opaque

  instruction = try code.paths.code.get(@address)
  match instruction {
    :nop | :jump(_) | :call(_) | :ret => Values {}
    :set(_, a) | :output(a) | :halt(a) => Values { first: @value(a) }
    :store(a, _) if not 0 <= @value(a) < memory_words => none
    :store(a, b) | :branch(_, a, b, _) => Values { first: @value(a), second: @value(b) }
    :compute(operator, _, a, b) => Values { first: try compute(operator, @value(a), @value(b)) }
    :load(_, a) => Values { first: @value(a), second: try @outside.word(@value(a)) }
    :input(_) => Values { first: @outside.byte() }
  }
}

// Whether its next step is a `halt`, or a `ret` that's in no call.
pub spec fn State.exits(self, code: Code) -> Bool {
  instruction = code.paths.code.get(@address) else return false
  instruction is :halt(_) or (instruction is :ret and @around.is_empty())
}

pub spec fn State.gives(self, code: Code, step: Step) -> Bool {
  step.address == @address and @step(code) == Values { first: step.first, second: step.second }
}

// A proof's numbers have no limit, but these are only ever given the machine's.
spec fn is_word(n: Int) -> Bool { Int.min_value() <= n <= Int.max_value() }

pub spec fn compute(operator: Operator, a: Int, b: Int) -> Int? {
  if is_word(a) and is_word(b) { machine.compute(operator, a, b) } else { none }
}

pub spec fn holds(condition: Condition, a: Int, b: Int) -> Bool {
  is_word(a) and is_word(b) and condition.holds(a, b)
}

pub spec fn State.value(self, operand: Operand) -> Int {
  match operand {
    :register(register) => @registers.get(register) else 0
    :number(number) => number
  }
}

pub spec fn State.next(self, code: Code) -> State {
  opaque

  step = @step(code) else return self
  instruction = code.paths.code.get(@address) else return self
  match instruction {
    :set(target, _) | :compute(_, target, _, _) => @with_register(target, step.first).go_on(code)
    :load(target, _) => State {
      ..@with_register(target, step.second),
      outside: @outside.after_load(step.first),
    }.go_on(code)
    :store(_, _) =>
      State { ..self, outside: @outside.after_store(step.first, step.second) }.go_on(code)
    :input(target) =>
      State { ..@with_register(target, step.first), outside: @outside.after_input() }.go_on(code)
    :output(_) | :nop => @go_on(code)
    :jump(_) => @jump(code)
    :branch(condition, _, _, _) => if holds(condition, step.first, step.second) {
      @jump(code)
    } else {
      @go_on(code)
    }
    :call(_) => State { ..self, around: @around + [Part { address: @address }] }.jump(code)
    :ret => if @around.last() is some(caller) {
      State { ..self, address: caller.address, around: @around[..@around.size - 1] }.go_on(code)
    } else {
      self
    }
    :halt(_) => self
  }
}

pub spec fn State.with_register(self, target: u8, value: Int) -> State {
  State { ..self, registers: replaced(@registers, target, value) }
}

pub spec fn replaced(words: [Int], index: Int, word: Int) -> [Int] {
  if 0 <= index < words.size { words.with_item_at(index, word) } else { words }
}

// Goes to the instruction after this one.
pub spec fn State.go_on(self, code: Code) -> State {
  span = code.layout.spans.get(@address) else return self
  @moved_from(code, span.end)
}

// Goes to this instruction's target.
pub spec fn State.jump(self, code: Code) -> State {
  span = code.layout.spans.get(@address) else return self
  op = code.layout.ops.get(span.end - 1) else return self
  is_next_pass =
    op.kind is :jump_back or (faithful.condition_of(op.kind) is not none and repeats_loop(op))
  State {
    ..self,
    around: if is_next_pass { next_pass(@around, op.value) } else { @around },
  }.moved_from(code, op.next)
}

// Whether taking a branch's op starts another pass. The engine has its own test for that, so that a
// slip in one doesn't change both.
pub spec fn repeats_loop(op: Op) -> Bool { op.target == 1 }

// Follows the ops that lead from `at` to an instruction.
pub spec fn State.moved_from(self, code: Code, at: Int) -> State {
  State {
    ..self,
    address: address_of(code, landing(code, at)),
    around: around_at_landing(code, at, @around),
  }
}

pub spec fn address_of(code: Code, at: Int) -> Address { code.layout.addresses.get(at) else 0 }

// The first op from `at` on that isn't a move. No more than two moves come in a row.
pub spec fn landing(code: Code, at: Int) -> Int { past_move(code, past_move(code, at)) }

pub spec fn around_at_landing(code: Code, at: Int, around: [Part]) -> [Part] {
  after_move(code, past_move(code, at), after_move(code, at, around))
}

pub spec fn past_move(code: Code, at: Int) -> Int {
  if code.layout.ops.get(at) is some(op) and op.is_move() { op.next } else { at }
}

pub spec fn after_move(code: Code, at: Int, around: [Part]) -> [Part] {
  op = code.layout.ops.get(at) else return around
  match op.kind {
    :leave => leaving(around, op.value)
    :leave_several => leaving_for(code.paths, around, Size(op.value))
    :next_pass => next_pass(around, op.value)
    else => around
  }
}

// What's left once the run has left its innermost loop, whose head is at `head`.
spec fn leaving(around: [Part], head: u32) -> [Part] {
  if has_pass_of(around, head) { around[..around.size - 1] } else { around }
}

// A loop has no part until its second pass.
spec fn has_pass_of(around: [Part], head: u32) -> Bool {
  around.last() is some(last) and last.address == head and last.pass > 0
}

// What's left once the innermost call has left the loops that `to` isn't in.
pub spec fn leaving_for(paths: Flow, around: [Part], to: Address) -> [Part] {
  decreases around.size

  last = around.last() else return around
  head = paths.nodes.get(last.address) else return around
  if last.pass <= 0 or (head.is_head and head.rank <= paths.rank(to) <= head.end_rank) {
    return around
  }

  leaving_for(paths, around[..around.size - 1], to)
}

pub spec fn next_pass(around: [Part], head: u32) -> [Part] {
  if not has_pass_of(around, head) { return around + [Part { address: head, pass: 2 }] }
  last = around[around.size - 1]
  if last.pass == Int.max_value() { return around }
  around.with_item_at(around.size - 1, Part { ..last, pass: last.pass + 1 })
}

// What a load would give, or none if it would fault.
pub spec fn Outside.word(self, address: Int) -> Int? {
  match @memory {
    :whole(words) => words.get(address)
    :cached(tags, words, misses) => {
      if tags.get(line(address)) == address { return words.get(line(address)) }
      if not 0 <= address < memory_words or leb128.end(misses, 0) == 0 { return none }
      leb128.from_zigzag(leb128.first(misses))
    }
  }
}

pub spec fn Outside.after_load(self, address: Int) -> Outside {
  :cached(tags, words, misses) = @memory else return self
  if tags.get(line(address)) == address { return self }
  rest = Outside { ..self, memory: :cached(tags, words, misses[leb128.end(misses, 0)..]) }
  word = @word(address) else return self
  rest.after_store(address, word)
}

pub spec fn Outside.after_store(self, address: Int, word: Int) -> Outside {
  memory: Memory = match @memory {
    :whole(words) => :whole(replaced(words, address, word))
    :cached(tags, words, misses) => {
      :cached(replaced(tags, line(address), address), replaced(words, line(address), word), misses)
    }
  }

  Outside { ..self, memory }
}

spec fn line(address: Int) -> Int { address.floor_mod(chunk.cache_lines) }

pub spec fn Outside.byte(self) -> Int {
  if @unread.first() is some(byte) { Int(byte) } else { -1 }
}

pub spec fn Outside.after_input(self) -> Outside {
  Outside { ..self, unread: @unread[min(1, @unread.size)..] }
}
