import ./plain
import ./sketches { main_of }
import ./tangles { Tangle }

// Returns the arms around an instruction in its innermost loop, from the outside in.
fn Arms.all_around(self, address: Address, paths: Flow) -> List<Arm> {
  var found = List<Arm>(), inner = address
  while @around(inner, paths) is some(arm) {
    found.insert(0, arm)
    inner = arm.branch
  }

  found
}

// Writes an arm as its branch's address, with + if it's taken and - if it isn't.
fn arms_of(body: Str) -> List<Text> {
  loaded = main_of(body)
  paths = Flow.of(loaded)
  arms = Arms.of(loaded, paths)
  List.filled_by(loaded.code.size, address => {
    around = arms.all_around(address, paths)
    around.map(arm => "{arm.branch}{if arm.is_taken { "+" } else { "-" }}").join("")
  })
}

test "an if and its else end where they meet" {
  expect arms_of("beq r1, 0, b / nop / jmp end / b: / nop / end: / ret")
    == ["", "0-", "0-", "0+", ""]
}

test "nested ifs" {
  expect arms_of("beq r1, 0, end / beq r2, 0, end / nop / end: / ret") == ["", "0-", "0-1-", ""]
}

test "the body of `if a or b` is in neither arm" {
  expect arms_of("beq r1, 0, yes / bne r2, 0, end / yes: / nop / end: / ret") == ["", "0-", "", ""]
}

test "a loop's branches don't enclose what follows it, but one before it does" {
  expect arms_of("beq r1, 0, end / a: / beq r2, 0, b / jmp a / b: / nop / end: / ret")
    == ["", "", "1-", "0-", ""]
}

fn reached_without(loaded: Program, entry: Int, arm: Arm) -> Set<Int> {
  var seen = Set.of([entry]), pending: List<Int> = [entry]
  while pending.pop() is some(address) {
    for index, next in plain.exits(loaded.code, address) {
      if (address != arm.branch or index != Int(arm.is_taken)) and not seen.has(next) {
        seen.add(next)
        pending.push(next)
      }
    }
  }

  seen
}

test "an arm encloses just what can't be reached without it" (tangle: Tangle) {
  loaded = tangle.assembled()
  paths = Flow.of(loaded)
  arms = Arms.of(loaded, paths)
  loops = plain.loops_in(loaded, loaded.entry)
  for branch, branch_loops in loops {
    if loaded.code[branch] is not :branch(_, _, _, _) { continue }
    for is_taken in [false, true] {
      arm = Arm { branch, is_taken }
      reached = reached_without(loaded, loaded.entry, arm)
      for address, heads in loops {
        expect arms.all_around(address, paths).has(arm)
          == (heads == branch_loops and not reached.has(address))
      }
    }
  }
}
