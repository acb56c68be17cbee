// The stepwise aligner, which lines up two runs of one program a step at a time, in one pass.
//
// Each run's labels rise, so this is the merge of two sorted lists. If the current steps have the
// same label, they're paired. Otherwise the other run is already past the lower label, and can
// never have it, so that step is unique.
import ./flow { Flow }
import ./label { Label }
import ./positions { Positions, Turn }
import ./program { Address, Instruction }
import ./run { Step }
import ./tally { Tally }

pub type Side = good | bad

// Steps are numbered from 1 in each run.
pub data Pair { good_number: Int, bad_number: Int, good: Step, bad: Step }
pub data Stretch { first: Int, last: Int, first_address: Address, last_address: Address }

pub inline fn Stretch.size(self) -> Int { @last - @first + 1 }

// Whether it has a step, and begins just after the first `steps`.
pub inline fn Stretch.follows(self, steps: Int) -> Bool {
  steps < @first <= @last and @first - 1 == steps
}

pub inline fn Stretch.joined_to(self, earlier: Stretch?) -> Stretch {
  if earlier is some(open) {
    Stretch { ..open, last: @last, last_address: @last_address }
  } else {
    self
  }
}

// Whether it's a branch that sends the runs to different instructions.
pub inline fn Pair.is_fork(self, code: [Instruction]) -> Bool {
  :branch(condition, _, _, target) = code[@good.address] else return false
  target != @good.address + 1
    and condition.holds(@good.first, @good.second) != condition.holds(@bad.first, @bad.second)
}

fn Pair.followed_by(self, good: Step, bad: Step) -> Pair {
  Pair { good_number: @good_number + 1, bad_number: @bad_number + 1, good, bad }
}

// Events come in the order of the runs. `rejoined` comes just before its pair's `paired`, and
// `parted` just after. A stretch has no values, so `alone` gives each of its steps ahead of it.
pub type Event =
  | paired(Pair)
  | parted(Pair)
  | alone(Side, Step)
  | unique(Side, Stretch)
  | rejoined(Pair)

// Accounts for each step of one run. `open` has the unique steps since the last pair.
pub type Ledger {
  pub readonly steps: Int = 0,
  pub readonly paired: Int = 0,
  pub readonly listed: Int = 0,
  open: Stretch? = none,
}
  claim @steps
    == @paired
      + @listed
      + (if @open is some(stretch) { stretch.last - stretch.first + 1 } else { 0 })
  claim if @open is some(stretch) { stretch.first <= stretch.last and stretch.last == @steps }

fn Ledger.add_paired(edit self) {
  proved require @open is none

  @steps += 1
  @paired += 1
}

fn Ledger.add_unique(edit self, address: Address) {
  @steps += 1
  @open = if @open is some(stretch) {
    Stretch { ..stretch, last: @steps, last_address: address }
  } else {
    Stretch { first: @steps, last: @steps, first_address: address, last_address: address }
  }
}

fn Ledger.close(edit self) -> Stretch? {
  stretch = try @open.take()
  @listed += stretch.last - stretch.first + 1
  stretch
}

// `told` counts the events that have been given out.
pub data Totals { good: Ledger = Ledger {}, bad: Ledger = Ledger {}, told: Tally = Tally() }

spec fn Totals.agree(self) -> Bool {
  @told.start == tally.Counts {}
    and (@told.paired == @good.paired and @told.listed.good == @good.listed)
    and (@told.paired == @bad.paired and @told.listed.bad == @bad.listed)
}

// `next_good` and `next_bad` give each run's steps, and then none. An event about a pair comes with
// that pair's label.
pub fn align<E>(
  paths: Flow,
  next_good: fn() -> Step? fails E,
  next_bad: fn() -> Step? fails E,
  on_event: fn(Event, Label) fails E,
) -> Totals fails E {
  // Each run is read to its end, and every step that it gave is counted.
  claim if succeeds { last read_good returned none and last read_bad returned none }
  claim if succeeds {
    read_good.calls.size == result.good.steps + 1 and read_bad.calls.size == result.bad.steps + 1
  }

  // Every step that was counted is in one pair or in one listed stretch.
  claim if succeeds {
    result.good.paired == result.bad.paired
      and result.good.steps == result.good.paired + result.good.listed
      and result.bad.steps == result.bad.paired + result.bad.listed
  }

  // Those pairs and stretches are the ones in its events, each of which a Tally admits.
  claim if succeeds { result.agree() }

  var totals = Totals {}, at = Positions.new()
  var good = read_good(next_good), bad = read_bad(next_bad), turn = Turn.both
  loop {
    invariant last read_good returned latest_good and latest_good == good
    invariant last read_bad returned latest_bad and latest_bad == bad
    invariant read_good.calls.size == totals.good.steps + 1
    invariant read_bad.calls.size == totals.bad.steps + 1

    // The events so far have named every step but those in the open stretches.
    invariant totals.agree() and totals.told.stage is :paired
    invariant if turn is :bad and good is some(step) { at.good.is_of(step.address) }
    invariant if turn is :good and bad is some(step) { at.bad.is_of(step.address) }

    // Whichever run has just had its turn is at a new step.
    if turn is not :bad and good is some(step) { at.move_good(paths, step.address) }
    if turn is not :good and bad is some(step) { at.move_bad(paths, step.address) }
    turn = if bad is none { :good } else if good is none { :bad } else { at.turn(paths) }

    match (turn, good, bad) {
      (:good, some(step), _) => {
        totals.good.add_unique(step.address)
        tell(edit totals.told, :alone(:good, step), at.good, on_event)
        good = read_good(next_good)
      }
      (:bad, _, some(step)) => {
        totals.bad.add_unique(step.address)
        tell(edit totals.told, :alone(:bad, step), at.bad, on_event)
        bad = read_bad(next_bad)
      }
      (:both, some(good_step), some(bad_step)) => {
        var pair = Pair {
          good_number: totals.good.steps + 1,
          bad_number: totals.bad.steps + 1,
          good: good_step,
          bad: bad_step,
        }

        if totals.are_apart() {
          totals.list_unique(on_event)
          tell(edit totals.told, :rejoined(pair), at.good, on_event)
        }

        // From equal labels, the same next instruction always leads to equal labels. So until the
        // runs part, there's only one label to keep, and nothing to compare but addresses.
        loop {
          invariant read_good.calls.size == totals.good.steps + 1
          invariant read_bad.calls.size == totals.bad.steps + 1
          invariant totals.agree() and not totals.are_apart() and totals.told.admits(:paired(pair))

          totals.good.add_paired()
          totals.bad.add_paired()
          tell(edit totals.told, :paired(pair), at.good, on_event)
          good = read_good(next_good)
          bad = read_bad(next_bad)
          (some(good_next), some(bad_next)) = (good, bad) else break
          if good_next.address != bad_next.address { break }

          at.move_good(paths, good_next.address)
          pair = pair.followed_by(good_next, bad_next)
        }

        at.bring_bad_to_good()
        if good is not none or bad is not none {
          tell(edit totals.told, :parted(pair), at.good, on_event)
        }
      }
      else => break  // Both runs have ended.
    }
  }

  totals.list_unique(on_event)
  totals
}

fn Totals.are_apart(self) -> Bool { @good.open is not none or @bad.open is not none }

fn Totals.list_unique<E>(edit self, on_event: fn(Event, Label) fails E) fails E {
  proved require @agree() and @told.stage is :paired
  claim if succeeds {
    @agree() and @told.admits_pairs() == not (old self).are_apart()
  }

  claim if succeeds {
    not @are_apart() and @good.steps == old @good.steps and @bad.steps == old @bad.steps
  }

  claim if succeeds and not (old self).are_apart() { @told == old @told }

  if @good.close() is some(stretch) {
    tell(edit @told, :unique(:good, stretch), Label {}, on_event)
  }

  if @bad.close() is some(stretch) { tell(edit @told, :unique(:bad, stretch), Label {}, on_event) }
}

inline fn tell<E>(
  edit told: Tally,
  event: Event,
  position: Label,
  on_event: fn(Event, Label) fails E,
) fails E {
  proved require told.admits(event)

  told.add(event)
  on_event(event, position)
}

// A claim can't count the calls of a parameter, so they go through these.
inline fn read_good<E>(next: fn() -> Step? fails E) -> Step? fails E { next() }
inline fn read_bad<E>(next: fn() -> Step? fails E) -> Step? fails E { next() }
