import ./aligning { aligned }
import ./diffing
import ./plain
import ./sketches { main_of }
import ./tangles { Tangle, run_with }

// Works out all the events from the pairs alone.
fn events_for(pairs: [(Int, Int)], good: [Step], bad: [Step]) -> List<Event> {
  var events = List<Event>(), before = (0, 0)
  for index, (g, b) in pairs {
    pair = Pair { good_number: g, bad_number: b, good: good[g - 1], bad: bad[b - 1] }
    gaps = gap(:good, good, before.0, g) + gap(:bad, bad, before.1, b)
    if not gaps.is_empty() { events += gaps + [Event.rejoined(pair)] }
    events.push(:paired(pair))
    following = pairs.get(index + 1) else (good.size + 1, bad.size + 1)
    if following != (g + 1, b + 1) { events.push(:parted(pair)) }
    before = (g, b)
  }

  events + gap(:good, good, before.0, good.size + 1) + gap(:bad, bad, before.1, bad.size + 1)
}

fn gap(side: Side, steps: [Step], after: Int, before: Int) -> List<Event> {
  if before == after + 1 { return [] }
  stretch = Stretch {
    first: after + 1,
    last: before - 1,
    first_address: steps[after].address,
    last_address: steps[before - 2].address,
  }

  [:unique(side, stretch)]
}

test "just the steps with equal labels are paired, and all the others are listed" (
  tangle: Tangle,
  good_choices: List<Bool>,
  bad_choices: List<Bool>,
  good_limit: u8,
) {
  loaded = tangle.assembled()
  good = run_with(loaded, good_choices, 150 - Int(good_limit) % 151).steps
  bad = run_with(loaded, bad_choices).steps
  pairs = plain.pairs(plain.indexes(loaded, good), plain.indexes(loaded, bad))

  alignment = aligned(loaded, good, bad)
  expect alignment.events.filter(event => event is not :alone(_, _)) == events_for(pairs, good, bad)
  for (ledger, steps) in [(alignment.totals.good, good.size), (alignment.totals.bad, bad.size)] {
    expect (ledger.steps, ledger.paired, ledger.listed) == (steps, pairs.size, steps - pairs.size)
  }
}

test "each run's steps are all given out in order, in pairs or alone" (
  tangle: Tangle,
  good_choices: List<Bool>,
  bad_choices: List<Bool>,
) {
  loaded = tangle.assembled()
  (good, bad) = (run_with(loaded, good_choices).steps, run_with(loaded, bad_choices).steps)
  var good_given = List<Step>(), bad_given = List<Step>()
  for event in aligned(loaded, good, bad).events {
    if event is :paired(Pair { good: step, .. }) | :alone(:good, step) { good_given.push(step) }
    if event is :paired(Pair { bad: step, .. }) | :alone(:bad, step) { bad_given.push(step) }
  }

  expect (good_given, bad_given) == (good, bad)
}

test "the report on new traces leaves just the steps with equal labels paired" (
  tangle: Tangle,
  good: List<Bool>,
  bad: List<Bool>,
) {
  loaded = tangle.assembled()
  good_indexes = plain.indexes(loaded, run_with(loaded, good, 150).steps)
  bad_indexes = plain.indexes(loaded, run_with(loaded, bad, 150).steps)
  expect diffing.pairs(loaded, good, bad, 150) == plain.pairs(good_indexes, bad_indexes)
}

// In the body, "if L" stands for two steps that go to L on a choice of 1. Both aligners have to
// give the same pairs.
fn pairs_of(body: Str, good: Str, bad: Str) -> List<(Int, Int)> {
  loaded = main_of(body.replace("if ", "in r1 / bgt r1, 0, "))
  (good_choices, bad_choices) = (good.bytes.map(c => c == '1'), bad.bytes.map(c => c == '1'))
  (good_run, bad_run) = (run_with(loaded, good_choices), run_with(loaded, bad_choices))
  pairs = aligned(loaded, good_run.steps, bad_run.steps).pairs()
  expect diffing.pairs(loaded, good_choices, bad_choices) == pairs
  pairs
}

test "the runs rejoin after the two arms of a branch" {
  expect pairs_of("if b / nop / jmp end / b: / nop / end: / ret", "0", "1")
    == [(1, 1), (2, 2), (5, 4)]
}

test "a function isn't paired when it's called from two places" {
  expect pairs_of("if b / call f / jmp end / b: / call f / end: / ret / fn f / ret", "0", "1")
    == [(1, 1), (2, 2), (6, 5)]
}

test "a step isn't paired with itself in another pass" {
  // The nop is the good run's third step, in pass 1, and the bad run's seventh, in pass 2.
  expect pairs_of("a: / if b / nop / b: / if a / ret", "0110", "1100")
    == [(1, 1), (2, 2), (4, 3), (5, 4), (6, 5), (7, 6), (8, 8), (9, 9), (10, 10)]
}

test "a deeper recursion rejoins at the same depth" {
  expect pairs_of("if deeper / jmp end / deeper: / call main / end: / ret", "10", "110")
    == [(1, 1), (2, 2), (3, 3), (4, 4), (5, 5), (7, 11), (8, 12)]
}

test "what follows a loop is paired after an extra pass, though the loop could return early" {
  expect pairs_of("a: / if early / if a / nop / ret / early: / ret", "00", "0100")
    == [(1, 1), (2, 2), (3, 3), (4, 4), (5, 9), (6, 10)]
}

test "an extra pass of an inner loop isn't counted against an outer one with the same start" {
  expect pairs_of("outer: / inner: / if inner / if outer / ret", "00", "100")
    == [(1, 1), (2, 2), (3, 3), (4, 6), (5, 7), (6, 8)]
}

test "runs with no steps" { expect aligned(main_of("ret"), [], []).events.is_empty() }
