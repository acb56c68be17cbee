// All that's needed to resume a run before one of its steps, apart from memory. It's a series of
// varints: how many parts the step's label has, each part's address and pass, and then each
// register in zigzag form. The label is in full, with its first passes. A state has only one
// checkpoint, so two are compared by their bytes.
import leb128
import ./engine { Place }
import ./flow { Flow }
import ./label { Outward, Part }
import ./ops { Code, Slots }
import ./positions { Turn }
import ./program { Address, max_call_depth, register_count }

// Returns how many calls and passes enclose the step.
pub fn encode(code: Code, place: Place, slots: Slots, edit out: List<u8>) -> Size {
  // The label is found from the inside out, so it's written backward and then turned around.
  out.clear()
  put_part_backward(edit out, Part { address: place.address(code) })
  var enclosing = 0
  for part in Outward(code.paths, place.around, place.address(code)) {
    put_part_backward(edit out, part)
    enclosing += 1
  }

  put_backward(edit out, u64(enclosing + 1))
  out.reverse()
  for value in slots[..register_count] { leb128.put_zigzag(edit out, value) }
  enclosing
}

inline fn put_part_backward(edit out: List<u8>, part: Part) {
  put_backward(edit out, u64(part.pass))
  put_backward(edit out, u64(part.address))
}

inline fn put_backward(edit out: List<u8>, number: u64) {
  start = out.size
  leb128.put(edit out, number)
  out[start..].reverse()
}

// Sets the registers, and returns the place. Returns none unless the label fits the program's loops
// and calls. Whether the run really got there is only known by replaying the steps before it.
pub fn decode(code: Code, bytes: [u8], edit slots: Slots) -> Place? {
  claim slots[register_count..] == (old slots)[register_count..]
  claim if result is some(place) { place.is_at_start(code) }

  var offset = 0, around = List<Part>(), calls = 0, open: Address? = none
  for _ in 0..(try read_size(bytes, edit offset)) {
    if around.last() is some(outer) and outer.pass == 0 {
      if code.paths.code[outer.address] is not :call(_) { return none }
      calls += 1
    }

    part = try read_part(code.paths, bytes, edit offset)
    node = code.paths.nodes[part.address]
    if part.pass > 0 {
      if not node.is_head or node.parent != open { return none }
      open = part.address
    } else {
      if code.paths.innermost_loop(part.address) != open { return none }
      open = none
    }

    around.push(part)
  }

  step = try around.pop()
  for register in 0..register_count {
    slots[register] = leb128.from_zigzag(try leb128.read(bytes, edit offset))
  }

  if step.pass > 0 or calls > max_call_depth or offset != bytes.size { return none }
  around.retain(part => part.pass != 1)
  Place(code, step.address, around, calls)
}

fn read_size(bytes: [u8], edit offset: Int) -> Size? {
  Size.of(try leb128.read(bytes, edit offset))
}

// Returns none for an address that no run can reach.
fn read_part(paths: Flow, bytes: [u8], edit offset: Int) -> Part? {
  address = try read_size(bytes, edit offset)
  if not (try paths.nodes.get(address)).can_run { return none }
  Part { address, pass: try read_size(bytes, edit offset) }
}

// Says whose label comes first. One that's malformed may go anywhere, since its replay refuses it.
pub fn turn(paths: Flow, good: [u8], bad: [u8]) -> Turn {
  var good_offset = 0, bad_offset = 0
  good_size = read_size(good, edit good_offset) else return :good
  bad_size = read_size(bad, edit bad_offset) else return :bad
  for _ in 0..min(good_size, bad_size) {
    one = read_part(paths, good, edit good_offset) else return :good
    other = read_part(paths, bad, edit bad_offset) else return :bad
    if one != other {
      return if one.is_before(other, paths) { :good } else { :bad }
    }
  }

  if good_size < bad_size { :good } else if bad_size < good_size { :bad } else { :both }
}
