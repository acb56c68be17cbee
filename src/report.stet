// Prints an alignment as it's found.
import ./align { Event, Ledger, Pair, Side, Stretch, Totals }
import ./label { Label }
import ./program { Program }
import ./run { Ending }
import ./wording { Namer }

pub type Report {
  loaded: read Program,
  namer: Namer,
  max_values: Size,
  max_partings: Size?,
  differing_pairs: Int = 0,
  partings: Int = 0,
}

pub fn Report.new(
  loaded: Program,
  take namer: Namer,
  max_values: Size,
  max_partings: Size?,
) -> Report {
  Report { loaded, namer, max_values, max_partings }
}

pub inline fn Report.add(edit self, event: Event, position: Label) {
  match event {
    :paired(pair) => {
      if pair.good == pair.bad { return }
      @differing_pairs += 1
      if @differing_pairs <= @max_values { @print_values("Values differ at", pair, position) }
    }
    :parted(pair) => {
      @partings += 1
      if @shows_parting() { @print_parting(pair, position) }
    }
    :unique(side, stretch) => {
      @partings = max(@partings, 1)  // If a run has no steps, they part before any pair.
      if @shows_parting() { @print_stretch(side, stretch) }
    }
    :rejoined(pair) => if @shows_parting() { @print_rejoining(pair, position) }
  }
}

fn Report.shows_parting(self) -> Bool { @partings <= (@max_partings else @partings) }

fn Report.print_place(self, heading: Str, pair: Pair, position: Label) {
  Console.print("{heading} good step {pair.good_number}, bad step {pair.bad_number}")
  Console.print("  in    {@namer.context_text(position)}")
  Console.print("  at    {wording.instruction_text(@loaded, pair.good.address)}")
}

fn Report.print_values(self, heading: Str, pair: Pair, position: Label) {
  @print_place(heading, pair, position)
  if pair.good != pair.bad {
    Console.print("  good  {wording.values_text(@loaded, pair.good)}")
    Console.print("  bad   {wording.values_text(@loaded, pair.bad)}")
  }

  Console.print("")
}

fn Report.print_parting(self, pair: Pair, position: Label) {
  was_just_printed = pair.good != pair.bad and @differing_pairs <= @max_values
  if was_just_printed {
    Console.print("The runs part after that step.\n")
  } else {
    @print_values("The runs part after", pair, position)
  }
}

fn Report.print_rejoining(self, pair: Pair, position: Label) {
  @print_place("They rejoin at", pair, position)
  Console.print("")
}

fn Report.print_stretch(self, side: Side, stretch: Stretch) {
  first = wording.instruction_text(@loaded, stretch.first_address)
  if stretch.first == stretch.last {
    Console.print("Only in the {side.name} run: step {stretch.first}\n  at    {first}\n")
    return
  }

  length = (stretch.last - stretch.first + 1).with_noun("step")
  Console.print("Only in the {side.name} run: steps {stretch.first} to {stretch.last} ({length})")
  Console.print("  from  {first}")
  Console.print("  to    {wording.instruction_text(@loaded, stretch.last_address)}\n")
}

// Prints the summary, and returns whether the runs were the same in every way.
pub fn Report.finish(self, totals: Totals, good: Ending, bad: Ending) -> Bool {
  @print_run(:good, totals.good, good)
  @print_run(:bad, totals.bad, bad)
  if totals.good.listed == 0 and totals.bad.listed == 0 and @differing_pairs == 0 and good == bad {
    Console.print("The runs are the same.")
    return true
  }

  partings = shown_text(@partings, "time", @max_partings)
  pairs = shown_text(@differing_pairs, "pair", @max_values)
  Console.print("They part {partings}, and values differ in {pairs}.")
  false
}

fn Report.print_run(self, side: Side, ledger: Ledger, ending: Ending) {
  outcome = wording.ending_text(@loaded, ledger.steps, ending)
  counts = "{ledger.paired.with_commas()} paired, {ledger.listed.with_commas()} unique"
  Console.print("The {side.name} run {outcome}: {counts}.")
}

fn shown_text(count: Int, noun: Str, limit: Size?) -> Text {
  counted = count.with_noun(noun)
  if limit is some(shown) and shown < count {
    "{counted} ({shown.with_commas()} shown)"
  } else {
    counted
  }
}
