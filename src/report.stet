// Puts an alignment into words as it's found.
import ./align { Event, Pair, Side, Stretch }
import ./digits { put_decimal }
import ./label { Part }
import ./phrases { Phrases }
import ./program { Program }
import ./run { Outcome }
import ./tally { Counts, Tally }
import ./wording

// How many pairs with differing values, and how many partings, are shown.
pub data Limits { values: Size, partings: Size? }

// A stretch that's shown. It has the steps `first` to `last`, and `text[start..end]` has the lines
// under its heading.
pub data Passage { start: Size, end: Size, side: Side, first: Int, last: Int }

// `text` and `passages` have what's yet to be printed. Every event has to be one that `tally`
// admits, and the summary is made from that.
pub type Report {
  pub readonly limits: Limits,
  pub readonly differing_pairs: Size = 0,
  partings: Size = 0,
  pub readonly tally: Tally = Tally(),
  pub readonly text: List<u8> = [],
  pub readonly passages: List<Passage> = [],
}

pub fn Report.new(limits: Limits) -> Report { Report { limits } }

// Makes this a report on a later part of the alignment, which begins with a pair.
pub fn Report.skip_to(edit self, start: Counts) {
  proved require @tally == Tally()

  @tally = Tally.at_pair(start)
}

// A stretch comes with a parting and a rejoining, so it seldom takes less text than this.
const bytes_per_stretch = 128

pub fn Report.reserve(edit self, bytes: Size) {
  @text.reserve_exact(bytes)
  @passages.reserve_exact(bytes / bytes_per_stretch)
}

// Forgets what has been printed.
pub fn Report.clear_text(edit self) {
  @text.clear()
  @passages.clear()
}

// `around` has the calls and passes that enclose the event's pair, if it has one.
pub inline fn Report.add(edit self, phrases: Phrases, event: Event, around: [Part]) {
  proved require @tally.admits(event)
  claim @differing_pairs
    == old @differing_pairs + Int(event is :paired(pair) and pair.good != pair.bad)
  claim @partings == old @partings + Int(event is :parted(_))

  // A pair is shown just if its values differ, and it's one of the first that do.
  claim if event is :paired(pair) {
    Phrases.put_pair.calls.size == Int(pair.good != pair.bad and (old self).wants_values())
  }

  // Each stretch that's shown gets a passage, and no other does.
  claim if event is :unique(side, stretch) and @shows_parting() {
    @passages.last() is some(added)
      and @passages == old @passages + [added]
      and (added.side, added.first, added.last) == (side, stretch.first, stretch.last)
  } else {
    @passages == old @passages
  }

  @tally.add(event)
  match event {
    :paired(pair) => {
      if pair.good == pair.bad { return }
      @differing_pairs += 1
      if @differing_pairs <= @limits.values {
        @text.extend("Values differ at")
        phrases.put_pair(edit @text, pair, around)
      }
    }
    :parted(pair) => {
      @partings += 1
      if @shows_parting() { @put_parting(phrases, pair, around) }
    }
    :alone(_, _) => {}
    :unique(side, stretch) => if @shows_parting() { @put_stretch(phrases, side, stretch) }
    :rejoined(pair) => if @shows_parting() {
      @text.extend("They rejoin at")
      phrases.put_place(edit @text, pair, around)
      @text.extend("\n\n")
    }
  }
}

// Whether the next pair with differing values would be shown. If not, such pairs may just be
// counted.
pub fn Report.wants_values(self) -> Bool { @differing_pairs < @limits.values }

// Adds pairs that aren't shown.
pub inline fn Report.count_pairs(edit self, pairs: Size, differing: Size) {
  proved require @tally.admits_pairs()
  proved require differing == 0 or not @wants_values()  // So the first to differ are never hidden.

  @tally.add_pairs(pairs)
  @differing_pairs += differing
}

// The limits for a separate report on what comes next.
pub fn Report.limits_left(self) -> Limits {
  Limits {
    values: max(@limits.values - @differing_pairs, 0),
    partings: @limits.partings.map(limit => max(limit - @partings, 0)),
  }
}

// The limits for a report on a later part, before it's known what's left of these. They're right
// unless that part turns out to have something that this report still has room to show.
pub fn Limits.guess(self) -> Limits { Limits { values: 0, partings: @partings.map(_ => Size(0)) } }

// Whether a later report shows as many values and partings as this one has room for.
pub fn Report.agrees_with(self, later: Report) -> Bool {
  room = @limits_left()
  later.values_within(later.limits) == later.values_within(room)
    and later.partings_within(later.limits) == later.partings_within(room)
}

// How many of its differing pairs, and of its partings, some limits would show.
fn Report.values_within(self, limits: Limits) -> Int { min(@differing_pairs, limits.values) }

fn Report.partings_within(self, limits: Limits) -> Int {
  min(@partings, limits.partings else @partings)
}

// Takes over a later report's counts, but not its text.
pub fn Report.add_counts(edit self, later: Report) {
  proved require @tally.leads_to(later.tally) and @agrees_with(later)

  claim @differing_pairs == old @differing_pairs + later.differing_pairs
  claim @partings == old @partings + later.partings

  // Together they show just what one report would have.
  claim @values_within(@limits) == old @values_within(@limits) + later.values_within(later.limits)
  claim @partings_within(@limits)
    == old @partings_within(@limits) + later.partings_within(later.limits)

  @tally.append(later.tally)
  @differing_pairs += later.differing_pairs
  @partings += later.partings
}

// If a run has no steps, they part before any pair, and there's no event for that.
inline fn Report.times_parted(self) -> Size {
  if @partings == 0 and @tally.listed != Counts {} { 1 } else { @partings }
}

fn Report.shows_parting(self) -> Bool { @times_parted() <= (@limits.partings else return true) }

// This is several times quicker than making a Text.
inline fn Report.put_number(edit self, before: Str, number: Int) {
  @text.extend(before)
  put_decimal(edit @text, number)
}

fn Report.put_parting(edit self, phrases: Phrases, pair: Pair, around: [Part]) {
  was_just_shown = pair.good != pair.bad and @differing_pairs <= @limits.values
  if was_just_shown {
    @text.extend("The runs part after that step.\n\n")
  } else {
    @text.extend("The runs part after")
    phrases.put_pair(edit @text, pair, around)
  }
}

fn Report.put_stretch(edit self, phrases: Phrases, side: Side, stretch: Stretch) {
  match side {
    :good => @text.extend("Only in the good run: step")
    :bad => @text.extend("Only in the bad run: step")
  }

  if stretch.first == stretch.last {
    @put_number(" ", stretch.first)
  } else {
    @put_number("s ", stretch.first)
    @put_number(" to ", stretch.last)
    length = stretch.size()
    if length < 1000 { @put_number(" (", length) } else { @text.extend(" ({length.with_commas()}") }
    @text.extend(" steps)")
  }

  start = @text.size + 1  // After the heading's newline.
  if stretch.first == stretch.last {
    @text.extend("\n  at    ")
  } else {
    @text.extend("\n  from  ")
    phrases.put_instruction(edit @text, stretch.first_address)
    @text.extend("\n  to    ")
  }

  phrases.put_instruction(edit @text, stretch.last_address)
  @text.extend("\n\n")
  end = @text.size - 1  // Before the blank line.
  @passages.push(Passage { start, end, side, first: stretch.first, last: stretch.last })
}

// Adds the summary, and returns whether the runs were the same in every way.
pub fn Report.finish(edit self, loaded: Program, good: Outcome, bad: Outcome) -> Bool {
  // Its pairs and stretches have named all of each run's steps.
  proved require @tally.start == Counts {}
  proved require @tally.good_steps() == good.steps and @tally.bad_steps() == bad.steps

  claim result == (@tally.paired == good.steps and good == bad and @differing_pairs == 0)

  @put_run(loaded, :good, good, @tally.listed.good)
  @put_run(loaded, :bad, bad, @tally.listed.bad)
  if @tally.listed == Counts {} and @differing_pairs == 0 and good.ending == bad.ending {
    @text.extend("The runs are the same.\n")
    return true
  }

  partings = wording.shown_text(@times_parted(), "time", @limits.partings)
  pairs = wording.shown_text(@differing_pairs, "pair", @limits.values)
  @text.extend("They part {partings}, and values differ in {pairs}.\n")
  false
}

fn Report.put_run(edit self, loaded: Program, side: Side, ran: Outcome, listed: Size) {
  outcome = wording.ending_text(loaded, ran.steps, ran.ending)
  counts = "{@tally.paired.with_commas()} paired, {listed.with_commas()} unique"
  @text.extend("The {side.name} run {outcome}: {counts}.\n")
}
