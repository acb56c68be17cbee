// Writes labels, instructions and values quickly, from text that's prepared once for each address.
import ./align { Pair }
import ./digits { put_decimal }
import ./flow { Flow }
import ./label { Label, Outward, Part }
import ./program { Address, Condition, Program }
import ./run { Step }
import ./wording { Namer }

const separator = " > "

// Text for every arm around every instruction could take the square of the program's size. So a
// label that has more arms than this in a row is left to the Namer.
const max_arms = 8

// A short phrase is copied as this many bytes, which is quicker than copying its exact size.
const block = 64

// A label has no more parts than this to show at the default depth.
const near_parts = 16

// Some text in the pool. If it's part of a label, it has this many names, each after a separator.
data Phrase { start: Size = 0, size: Size = 0, names: Size = 0 }

// What an address is called in each of its roles.
data Roles {
  instruction: Phrase,
  step: Phrase? = none,  // The arms around it.
  call: Phrase? = none,  // Those, and the call that it makes.
  // The arms around its loop, and the loop's name up to the pass's number.
  in_loop: Phrase? = none,
}

pub type Phrases {
  pub readonly loaded: read Program,
  paths: read Flow,
  namer: Namer,
  depth: Size,
  pool: List<u8> = [],
  roles: List<Roles> = [],
  symbols: List<Phrase> = [],   // For each condition.
  outcomes: List<Phrase> = [],  // For a branch that isn't taken, and one that is.
}

pub fn Phrases.new(loaded: Program, paths: Flow, depth: Size) -> Phrases {
  var phrases = Phrases { loaded, paths, namer: Namer(loaded, paths, depth), depth }
  for address, origin in loaded.origins {
    var roles = Roles { instruction: phrases.keep(wording.instruction_text(loaded, address), 0) }
    roles.step = phrases.prepare(Part { address }, none)
    if loaded.code[address] is :call(target) {
      roles.call = phrases.prepare(Part { address }, wording.call_text(loaded, address, target))
    }

    if paths.nodes[address].is_head {
      roles.in_loop = phrases.prepare(Part { address, pass: 1 }, "{origin.label} pass ")
    }

    phrases.roles.push(roles)
  }

  symbols = Condition.all.map(condition => phrases.keep(" {condition.symbol} ", 0))
  outcomes = [false, true].map(is_taken => phrases.keep(": {wording.taken_text(is_taken)}", 0))
  (phrases.symbols, phrases.outcomes) = (symbols, outcomes)
  phrases.pool.grow_by(block, 0)
  phrases
}

fn Phrases.prepare(edit self, part: Part, own_name: Str?) -> Phrase? {
  var names = @namer.arm_names(part, max_arms + 1)
  if names.size > max_arms { return none }
  names.reverse()
  if own_name is some(name) { names.push(name) }
  @keep(names.map(name => separator + name).join(""), names.size)
}

fn Phrases.keep(edit self, text: Str, names: Size) -> Phrase {
  @pool.extend(text)
  Phrase { start: @pool.size - text.size, size: text.size, names }
}

inline fn Phrases.put(self, edit out: List<u8>, phrase: Phrase) {
  if phrase.size > block {
    return out.extend(@pool[phrase.start..phrase.start + phrase.size])
  }

  end = out.size + phrase.size
  out.extend(@pool[phrase.start..phrase.start + block])
  out.truncate(end)
}

pub inline fn Phrases.put_instruction(self, edit out: List<u8>, address: Address) {
  @put(edit out, @roles[address].instruction)
}

inline fn Phrases.phrase_for(self, part: Part) -> Phrase? {
  if part.pass > 0 { @roles[part.address].in_loop } else { @roles[part.address].call }
}

// Appends the Namer's `context_text` for the step at `address`, inside the calls and passes
// `around`.
pub fn Phrases.put_context(self, edit out: List<u8>, around: [Part], address: Address) {
  innermost = @roles[address].step else return @put_long_context(edit out, around, address)

  // The parts are found from the inside out. The first few are kept where nothing is allocated.
  var near = [Part { address: 0 }; near_parts], near_count = 0, far = List<Part>()
  var names = innermost.names
  for part in Outward(@paths, around, address) {
    if names >= @depth { break }
    names += (@phrase_for(part) else return @put_long_context(edit out, around, address)).names
    if near_count < near_parts {
      near[near_count] = part
      near_count += 1
    } else {
      far.push(part)
    }
  }

  if names < @depth { out.extend("main") } else { out.extend("...") }
  start = out.size
  for part in reverse far { @put_part(edit out, part) }
  for part in reverse near[..near_count] { @put_part(edit out, part) }
  @put(edit out, innermost)
  if names > @depth { remove_names(edit out, start, names - @depth) }
}

inline fn Phrases.put_part(self, edit out: List<u8>, part: Part) {
  @put(edit out, @phrase_for(part) else panic("it was there when its names were counted"))
  if part.pass > 0 { put_decimal(edit out, part.pass) }
}

// Removes the first `count` names from the label that's in `out[start..]`.
fn remove_names(edit out: List<u8>, start: Size, count: Int) {
  var end = start
  for _ in 0..count {
    end += separator.size
    end = if out[end..].find('>') is some(next) { end + next - 1 } else { out.size }
  }

  out.remove_range(start, end)
}

fn Phrases.put_long_context(self, edit out: List<u8>, around: [Part], address: Address) {
  out.extend(@namer.context_text(@visible_label(around, address)))
}

// The innermost parts of a label, which read the same as all of it at this depth.
pub fn Phrases.visible_label(self, around: [Part], address: Address) -> Label {
  var parts = copy around[max(around.size - @depth, 0)..]
  parts.push(Part { address })
  Label { parts }
}

// Appends nothing for an instruction that has no values.
pub fn Phrases.put_values(self, edit out: List<u8>, step: Step) {
  match @loaded.code[step.address] {
    :set(target, _) | :compute(_, target, _, _) | :input(target) => {
      out.push('r')
      put_decimal(edit out, target)
      out.extend(" = ")
      put_decimal(edit out, step.first)
    }
    :load(target, _) => out.extend("r{target} = {step.second} from address {step.first}")
    :store(_, _) => out.extend("{step.second} to address {step.first}")
    :output(_) => out.extend("prints {step.first}")
    :halt(_) => out.extend("exits with {step.first}")
    :branch(condition, _, _, _) => {
      put_decimal(edit out, step.first)
      @put(edit out, @symbols[Int(condition)])
      put_decimal(edit out, step.second)
      @put(edit out, @outcomes[Int(condition.holds(step.first, step.second))])
    }
    :nop | :jump(_) | :call(_) | :ret => {}
  }
}

// Appends a pair's step numbers, which end a heading, and then its label and its instruction.
pub fn Phrases.put_place(self, edit out: List<u8>, pair: Pair, around: [Part]) {
  out.extend(" good step ")
  put_decimal(edit out, pair.good_number)
  out.extend(", bad step ")
  put_decimal(edit out, pair.bad_number)
  out.extend("\n  in    ")
  @put_context(edit out, around, pair.good.address)
  out.extend("\n  at    ")
  @put_instruction(edit out, pair.good.address)
}

// Appends its place, its values if they differ, and a blank line.
pub fn Phrases.put_pair(self, edit out: List<u8>, pair: Pair, around: [Part]) {
  @put_place(edit out, pair, around)
  if pair.good != pair.bad {
    out.extend("\n  good  ")
    @put_values(edit out, pair.good)
    out.extend("\n  bad   ")
    @put_values(edit out, pair.bad)
  }

  out.extend("\n\n")
}

// Appends one of `show`'s lines.
pub fn Phrases.put_row(self, edit out: List<u8>, number: Int, around: [Part], step: Step) {
  put_decimal(edit out, number)
  out.push('\t')
  @put_context(edit out, around, step.address)
  out.push('\t')
  @put_instruction(edit out, step.address)
  out.push('\t')
  @put_values(edit out, step)
  out.push('\n')
}
