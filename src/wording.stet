// How the parts of a run are put into words.
import ./arms { Arm, Arms }
import ./flow { Flow }
import ./label { Label, Outward, Part }
import ./program { Address, Program }
import ./run { Ending }

pub fn ending_text(loaded: Program, steps: Int, ending: Ending) -> Text {
  length = steps.with_noun("step")
  match ending {
    :exited(status) => "exited with {status} after {length}"
    :stopped(stop, address) => {
      "{stop.message} at line {loaded.origins[address].line} after {length}"
    }
  }
}

pub fn instruction_text(loaded: Program, address: Address) -> Text {
  origin = loaded.origins[address]
  "line {origin.line}: {origin.text}"
}

pub fn call_text(loaded: Program, call: Address, inside: Address) -> Text {
  "{loaded.origins[inside].function} from line {loaded.origins[call].line}"
}

pub fn taken_text(is_taken: Bool) -> Str {
  if is_taken { "taken" } else { "not taken" }
}

pub fn shown_text(count: Int, noun: Str, limit: Size?) -> Text {
  counted = count.with_noun(noun)
  if limit is some(shown) and shown < count {
    "{counted} ({shown.with_commas()} shown)"
  } else {
    counted
  }
}

// Names what encloses a step. Only the innermost `depth` names are shown, so that a report on a
// deep recursion doesn't grow with the square of its depth.
pub type Namer { loaded: read Program, paths: read Flow, arms: Arms, depth: Size }

pub fn Namer.new(loaded: Program, paths: Flow, depth: Size) -> Namer {
  Namer { loaded, paths, arms: Arms.of(loaded, paths), depth }
}

// Returns a text such as "main > rows pass 2 > line 9 not taken > parse from line 10". The quicker
// `Phrases.put_context` is tested against this, so keep the two apart.
pub fn Namer.context_text(self, position: Label) -> Text {
  var inner = position.parts.last() else panic("a step's label ends with its instruction")
  var names = @arm_names(inner, @depth + 1)  // From the inside out.
  for part in Outward(@paths, position.around(), inner.address) {
    if names.size > @depth { break }
    names.push(@part_text(part, inner))
    names.append(@arm_names(part, @depth + 1 - names.size))
    inner = part
  }

  names.push("main")
  if names.size > @depth {
    names.truncate(@depth)
    names.push("...")
  }

  names.reverse()
  names.join(" > ")
}

// The names of at most `limit` of the arms around a part, from the inside out.
pub fn Namer.arm_names(self, part: Part, limit: Int) -> List<Text> {
  var names = List<Text>(), around = @arm_around(part)
  while around is some(arm) and names.size < limit {
    names.push("line {@loaded.origins[arm.branch].line} {taken_text(arm.is_taken)}")
    around = @arms.around(arm.branch, @paths)
  }

  names
}

fn Namer.part_text(self, part: Part, inner: Part) -> Text {
  if part.pass > 0 {
    return "{@loaded.origins[part.address].label} pass {part.pass}"
  }

  call_text(@loaded, part.address, inner.address)
}

fn Namer.arm_around(self, part: Part) -> Arm? {
  if part.pass > 0 { @arms.around_loop(part.address) } else { @arms.around(part.address, @paths) }
}
