import sim
import ./aligning { aligned }
import ./flow { Flow }
import ./plain_causes
import ./program { Program }
import ./recording { Recording, record }
import ./samples { any_calculation, any_input, any_program, changed }
import ./sketches { main_of }

// Returns the links that are shown, which have to be the plain version's.
fn checked_chain(
  loaded: Program,
  good: Recording,
  bad: Recording,
  asked: Size?,
  spare_links: Size,
) -> List<Link> {
  paths = Flow.of(loaded)
  code = Code.of(loaded, paths)
  var causes = Causes(code, asked, spare_links)
  for event in aligned(loaded, good.steps, bad.steps).events { causes.add(event) }

  whole = plain_causes.chain(loaded, good, bad, asked)
  var expected = List<Link>()
  for index, (good_number, bad_number) in whole {
    address = good.steps[good_number - 1].address
    expect (index == 0) == (loaded.code[address] is :input(_))
    if index == whole.size - 1 or not expected.any(link => link.address == address) {
      expected.push(Link { number: index + 1, address, good_number, bad_number })
    }
  }

  expect causes.chain(good.ending, bad.ending) == expected
  expected
}

test "any runs have the plain version's chain" (_: u8) {
  set_time_limit(120s)
  for _ in 0..25 {
    loaded = if Sim.below(6) == 0 { any_program() } else { any_calculation() }

    // Unrelated inputs make several things differ at once, so that the order of the rules matters.
    input = any_input().first_items(sim.one_of([4, 12, 80]))
    other = if Sim.below(3) == 0 { changed(input) } else { input.map(_ => u8(Sim.below(4))) }
    good = record(loaded, input, sim.one_of([120, 120, Sim.below(120)]))
    bad = record(loaded, other, sim.one_of([120, 120, Sim.below(120)]))
    _ = checked_chain(loaded, good, bad, none, spare_links: sim.one_of([0, 5, 1000]))
    for _ in 0..min(6, bad.steps.size) {
      _ = checked_chain(loaded, good, bad, 1 + Sim.below(bad.steps.size), spare_links: 0)
    }
  }
}

// Returns the instructions that are shown for a main function. They have to be the same whichever
// run is the good one.
fn chain_of(body: Str, good: Str, bad: Str, bad_limit: Size? = none) -> Text {
  loaded = main_of(body)
  (one, other) = (record(loaded, good), record(loaded, bad, bad_limit))
  shown = checked_chain(loaded, one, other, none, 0).map(link => link.address)
  expect checked_chain(loaded, other, one, none, 0).map(link => link.address) == shown
  shown.map(address => loaded.origins[address].text).join(" / ")
}

test "operands are taken from left to right, and then a load's word" {
  expect chain_of("in r1 / in r2 / add r3, r2, r1 / halt r3", "aa", "bb")
    == "in r2 / add r3, r2, r1 / halt r3"
  expect chain_of("in r1 / in r2 / bgt r1, r2, a / halt 1 / a: / ret", "ab", "ba")
    == "in r1 / bgt r1, r2, a"
  expect chain_of("in r1 / store 97, 5 / load r2, r1 / halt r2", "a", "b")
    == "in r1 / load r2, r1 / halt r2"
  expect chain_of("in r1 / store r1, 5 / load r2, 97 / halt r2", "a", "b")
    == "in r1 / store r1, 5 / load r2, 97 / halt r2"
}

test "the cause is the later of what each run's last write stands for" {
  expect chain_of("in r1 / in r2 / beq r1, 97, a / set r2, 0 / a: / halt r2", "ax", "by")
    == "in r1 / beq r1, 97, a / halt r2"
  expect chain_of("in r1 / in r2 / store r1, 1 / store r2, 2 / load r3, 97 / halt r3", "ab", "ba")
    == "in r2 / store r2, 2 / load r3, 97 / halt r3"
}

test "a fault leads to its divisor or address, whatever else differs" {
  expect chain_of("in r1 / in r2 / out r1 / sub r2, r2, 97 / div r2, r1, r2 / ret", "xb", "ya")
    == "in r2 / sub r2, r2, 97"
  expect chain_of("in r1 / in r2 / store r2, r1 / ret", "xb", "y") == "in r2"
}

test "a fault that the other run doesn't get past leads to the first output" {
  expect chain_of("in r1 / out r1 / sub r1, 0, r1 / load r2, r1 / ret", "a", "b")
    == "in r1 / out r1"
  expect chain_of("in r1 / out r1 / load r2, r1 / ret", "", "b", bad_limit: 2) == "in r1 / out r1"
  expect chain_of("in r1 / load r2, r1 / out r1 / ret", "a", "b", bad_limit: 1) == ""
}

test "a fork is the last link only if the runs end differently" {
  expect chain_of("in r1 / beq r1, 97, a / halt 1 / a: / halt 1", "a", "b") == ""
  expect chain_of("in r1 / out r1 / beq r1, 97, a / out 1 / ret / a: / ret", "a", "b")
    == "in r1 / out r1"
  expect chain_of("in r1 / beq r1, 97, a / div r1, 1, 0 / a: / div r1, 1, 0 / ret", "a", "b")
    == "in r1 / beq r1, 97, a"
}

test "a branch to the next instruction is no fork" {
  expect chain_of("in r1 / beq r1, 97, a / a: / out 1 / ret", "a", "b", bad_limit: 2) == ""
}

test "a unique output stands for its fork" {
  expect chain_of("in r1 / beq r1, 97, a / out 1 / a: / out r1 / ret", "a", "b")
    == "in r1 / beq r1, 97, a"
}
