// Counts the steps that an alignment's events have named, and says which event may come next. If
// every event is admitted, the pairs and stretches name each step once, in order, with none left
// out.
import ./align { Event, Pair, Stretch }

// A number of steps in each run.
pub data Counts { good: Size = 0, bad: Size = 0 }

// What was named last. Between two pairs comes nothing, or else at most one stretch of each run,
// and then their rejoining.
pub type Stage = paired | listed_good | listed_bad | rejoined

// `start` has the steps that come before its events.
pub type Tally {
  pub readonly start: Counts = Counts {},
  pub readonly paired: Size = 0,
  pub readonly listed: Counts = Counts {},
  pub readonly stage: Stage = :paired,
}

pub fn Tally.new() -> Tally { Tally {} }

// A tally for a later part of the alignment, whose first event has to be a pair.
pub fn Tally.at_pair(start: Counts) -> Tally { Tally { start, stage: :rejoined } }

// The number of the last step that has been named in each run.
pub inline fn Tally.good_steps(self) -> Int { @start.good + @paired + @listed.good }
pub inline fn Tally.bad_steps(self) -> Int { @start.bad + @paired + @listed.bad }

pub spec fn Tally.has_reached(self, steps: Counts) -> Bool {
  @good_steps() == steps.good and @bad_steps() == steps.bad
}

pub inline fn Tally.admits(self, event: Event) -> Bool {
  match event {
    :paired(pair) => @admits_pairs() and @is_pair(pair, 1)
    :parted(pair) => @stage is :paired and @is_pair(pair, 0)
    :alone(_, _) => @stage is :paired
    :unique(:good, stretch) => @stage is :paired and stretch.follows(@good_steps())
    :unique(:bad, stretch) => @stage is :paired | :listed_good and stretch.follows(@bad_steps())
    :rejoined(pair) => not @admits_pairs() and @is_pair(pair, 1)
  }
}

pub inline fn Tally.admits_pairs(self) -> Bool { @stage is :paired | :rejoined }

// Whether it has the steps that are `ahead` of the last ones, and they're the same instruction.
inline fn Tally.is_pair(self, pair: Pair, ahead: u8) -> Bool {
  pair.good_number == @good_steps() + ahead
    and pair.bad_number == @bad_steps() + ahead
    and pair.good.address == pair.bad.address
}

pub inline fn Tally.add(edit self, event: Event) {
  proved require @admits(event)

  // A pair or a stretch moves it on to its last step, and nothing else moves it.
  claim (@good_steps(), @bad_steps()) == match event {
    :paired(pair) => (pair.good_number, pair.bad_number)
    :unique(:good, stretch) => (stretch.last, old @bad_steps())
    :unique(:bad, stretch) => (old @good_steps(), stretch.last)
    :parted(_) | :alone(_, _) | :rejoined(_) => (old @good_steps(), old @bad_steps())
  }

  claim @paired == old @paired + Int(event is :paired(_))

  match event {
    :paired(_) => @add_pairs(1)
    :parted(_) | :alone(_, _) => {}
    :unique(:good, stretch) =>
      (@listed.good, @stage) = (@listed.good + stretch.size(), :listed_good)
    :unique(:bad, stretch) => (@listed.bad, @stage) = (@listed.bad + stretch.size(), :listed_bad)
    :rejoined(_) => @stage = :rejoined
  }
}

// Whether a later part begins where this has got to.
pub spec fn Tally.leads_to(self, later: Tally) -> Bool {
  @admits_pairs() and @has_reached(later.start)
}

pub fn Tally.append(edit self, later: Tally) {
  proved require @leads_to(later)
  claim @good_steps() == later.good_steps() and @bad_steps() == later.bad_steps()
  claim @paired == old @paired + later.paired

  @paired += later.paired
  @listed.good += later.listed.good
  @listed.bad += later.listed.bad
  @stage = later.stage
}

pub inline fn Tally.add_pairs(edit self, count: Size) {
  proved require @admits_pairs()

  @paired += count
  if count > 0 { @stage = :paired }
}
