// How the parts of a run are put into words.
import ./arms { Arm, Arms }
import ./flow { Flow }
import ./label { Label, Part }
import ./program { Address, Program }
import ./run { Ending, Step }

pub fn ending_text(loaded: Program, steps: Int, ending: Ending) -> Text {
  length = steps.with_noun("step")
  match ending {
    :exited(status) => "exited with {status} after {length}"
    :stopped(stop, address) => {
      "{stop.message} at line {loaded.origins[address].line} after {length}"
    }
  }
}

pub fn instruction_text(loaded: Program, address: Address) -> Text {
  origin = loaded.origins[address]
  "line {origin.line}: {origin.text}"
}

// This is empty for an instruction that has no values.
pub fn values_text(loaded: Program, step: Step) -> Text {
  match loaded.code[step.address] {
    :set(target, _) | :compute(_, target, _, _) | :input(target) => "r{target} = {step.first}"
    :load(target, _) => "r{target} = {step.second} from address {step.first}"
    :store(_, _) => "{step.second} to address {step.first}"
    :output(_) => "prints {step.first}"
    :halt(_) => "exits with {step.first}"
    :branch(condition, _, _, _) => {
      outcome = taken_text(condition.holds(step.first, step.second))
      "{step.first} {condition.symbol} {step.second}: {outcome}"
    }
    :nop | :jump(_) | :call(_) | :ret => ""
  }
}

fn taken_text(is_taken: Bool) -> Str {
  if is_taken { "taken" } else { "not taken" }
}

// Names what encloses a step. Only the innermost `depth` names are shown, so that a report on a
// deep recursion doesn't grow with the square of its depth.
pub type Namer { loaded: read Program, paths: read Flow, arms: Arms, depth: Size }

pub fn Namer.new(loaded: Program, paths: Flow, depth: Size) -> Namer {
  Namer { loaded, paths, arms: Arms.of(loaded, paths), depth }
}

// Returns a text such as "main > rows pass 2 > line 9 not taken > parse from line 10".
pub fn Namer.context_text(self, position: Label) -> Text {
  var names = List<Text>()  // From the inside out.
  for index, part in reverse position.parts {
    if names.size > @depth { break }
    if index + 1 < position.parts.size { names.push(@part_text(part, position.parts[index + 1])) }

    var around = @arm_around(part)
    while around is some(arm) and names.size <= @depth {
      names.push("line {@loaded.origins[arm.branch].line} {taken_text(arm.is_taken)}")
      around = @arms.around(arm.branch, @paths)
    }
  }

  names.push("main")
  if names.size > @depth {
    names.truncate(@depth)
    names.push("...")
  }

  names.reverse()
  names.join(" > ")
}

fn Namer.part_text(self, part: Part, inner: Part) -> Text {
  origin = @loaded.origins[part.address]
  if part.pass > 0 { return "{origin.label} pass {part.pass}" }
  "{@loaded.origins[inner.address].function} from line {origin.line}"
}

fn Namer.arm_around(self, part: Part) -> Arm? {
  if part.pass > 0 { @arms.around_loop(part.address) } else { @arms.around(part.address, @paths) }
}
