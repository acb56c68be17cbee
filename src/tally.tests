import ./align { Side }
import ./run { Step }

fn pair(good_number: Int, bad_number: Int, bad_address: Size = 0) -> Pair {
  Pair { good_number, bad_number, good: Step { address: 0 }, bad: Step { address: bad_address } }
}

fn unique(side: Side, first: Int, last: Int) -> Event {
  :unique(side, Stretch { first, last, first_address: 0, last_address: 0 })
}

// The events follow a first pair.
fn admits_all(events: [Event]) -> Bool {
  var tally = Tally()
  for event in [Event.paired(pair(1, 1))] + events {
    if not tally.admits(event) { return false }
    tally.add(event)
  }

  true
}

test "runs that part and rejoin" {
  gap = [Event.parted(pair(1, 1)), unique(:good, 2, 4), unique(:bad, 2, 2)]
  expect admits_all(gap + [:rejoined(pair(5, 3)), :paired(pair(5, 3)), :paired(pair(6, 4))])
}

test "no step is skipped or named twice" {
  number = each(1, 3)
  expect not admits_all([:paired(pair(number, 2))]) and not admits_all([:paired(pair(2, number))])
  expect not admits_all([unique(each(Side.all), number, 5)])
}

test "a stretch is whole and isn't empty, and a rejoining names the pair after it" {
  side = each(Side.all)
  expect not admits_all([unique(side, 2, 1)])
  expect not admits_all([unique(side, 2, 2), unique(side, 3, 3)])
  expect not admits_all([unique(:good, 2, 2), :paired(pair(3, 2))])
  expect not admits_all([unique(:good, 2, 2), :rejoined(pair(2, 2))])
  expect not admits_all([unique(:good, 2, 2), :rejoined(pair(3, 2)), unique(:bad, 2, 2)])
  expect not admits_all([:rejoined(pair(2, 2))])
}

test "a parting names the last pair, and a pair is one instruction" {
  expect not admits_all([:parted(pair(2, 2))])
  expect not admits_all([:paired(pair(2, 2, bad_address: 7))])
}
