// The plain version of what `diff` and `show` print, from whole runs that are in memory. It takes
// its pairs from the stepwise aligner, which align.tests checks.
import ./align { Event, Ledger, Pair, Side, Stretch, Totals }
import ./flow { Flow }
import ./label { Label }
import ./program { Program }
import ./recording { Recording }
import ./run { Ending, Step }
import ./wording { Namer }

pub data Options {
  values: Size = 3,
  partings: Size? = none,
  depth: Size = 16,
  expands: Bool = false,
}

pub fn diff_text(loaded: Program, good: Recording, bad: Recording, options: Options) -> Text {
  paths = Flow.of(loaded)
  namer = Namer(loaded, paths, options.depth)
  var report = Report { loaded, namer, max_values: options.values, max_partings: options.partings }
  if options.expands {
    report.rows = (rows(loaded, good.steps, options.depth), rows(loaded, bad.steps, options.depth))
  }

  var good_left = good.steps.reversed(), bad_left = bad.steps.reversed()
  totals = align.align(
    paths,
    () => good_left.pop(),
    () => bad_left.pop(),
    (event, position) => report.add(event, position),
  )

  report.finish(totals, good.ending, bad.ending)
  report.text
}

// Returns a line for each step.
pub fn rows(loaded: Program, steps: [Step], depth: Size) -> List<Text> {
  paths = Flow.of(loaded)
  namer = Namer(loaded, paths, depth)
  var position = Label {}, found = List<Text>()
  for index, step in steps {
    _ = position.move_to(paths, step.address)
    context = namer.context_text(position)
    instruction = wording.instruction_text(loaded, step.address)
    found.push("{index + 1}\t{context}\t{instruction}\t{values_text(loaded, step)}\n")
  }

  found
}

// With `--expand`, `rows` has what `show` prints for the good run and for the bad.
type Report {
  loaded: read Program,
  namer: Namer,
  max_values: Size,
  max_partings: Size?,
  rows: (List<Text>, List<Text>)? = none,
  differing_pairs: Int = 0,
  partings: Int = 0,
  text: Text = "",
}

fn Report.print(edit self, line: Str) { @text += "{line}\n" }

fn Report.add(edit self, event: Event, position: Label) {
  match event {
    :paired(pair) => {
      if pair.good == pair.bad { return }
      @differing_pairs += 1
      if @differing_pairs <= @max_values { @print_values("Values differ at", pair, position) }
    }
    :parted(pair) => {
      @partings += 1
      if @shows_parting() { @print_parting(pair, position) }
    }
    :alone(_, _) => {}
    :unique(side, stretch) => {
      @partings = max(@partings, 1)  // If a run has no steps, they part before any pair.
      if @shows_parting() { @print_stretch(side, stretch) }
    }
    :rejoined(pair) => if @shows_parting() { @print_rejoining(pair, position) }
  }
}

fn Report.shows_parting(self) -> Bool { @partings <= (@max_partings else @partings) }

fn Report.print_place(edit self, heading: Str, pair: Pair, position: Label) {
  @print("{heading} good step {pair.good_number}, bad step {pair.bad_number}")
  @print("  in    {@namer.context_text(position)}")
  @print("  at    {wording.instruction_text(@loaded, pair.good.address)}")
}

fn Report.print_values(edit self, heading: Str, pair: Pair, position: Label) {
  @print_place(heading, pair, position)
  if pair.good != pair.bad {
    @print("  good  {values_text(@loaded, pair.good)}")
    @print("  bad   {values_text(@loaded, pair.bad)}")
  }

  @print("")
}

fn Report.print_parting(edit self, pair: Pair, position: Label) {
  was_just_printed = pair.good != pair.bad and @differing_pairs <= @max_values
  if was_just_printed {
    @print("The runs part after that step.\n")
  } else {
    @print_values("The runs part after", pair, position)
  }
}

fn Report.print_rejoining(edit self, pair: Pair, position: Label) {
  @print_place("They rejoin at", pair, position)
  @print("")
}

fn Report.print_stretch(edit self, side: Side, stretch: Stretch) {
  if stretch.first == stretch.last {
    @print("Only in the {side.name} run: step {stretch.first}")
  } else {
    length = (stretch.last - stretch.first + 1).with_noun("step")
    @print("Only in the {side.name} run: steps {stretch.first} to {stretch.last} ({length})")
  }

  first = wording.instruction_text(@loaded, stretch.first_address)
  if @rows is some((good, bad)) {
    shown = if side is :good { good[..] } else { bad[..] }
    for row in shown[stretch.first - 1..stretch.last] { @text += "  {row}" }
  } else if stretch.first == stretch.last {
    @print("  at    {first}")
  } else {
    @print("  from  {first}")
    @print("  to    {wording.instruction_text(@loaded, stretch.last_address)}")
  }

  @print("")
}

fn Report.finish(edit self, totals: Totals, good: Ending, bad: Ending) {
  @print_run(:good, totals.good, good)
  @print_run(:bad, totals.bad, bad)
  if totals.good.listed == 0 and totals.bad.listed == 0 and @differing_pairs == 0 and good == bad {
    @print("The runs are the same.")
    return
  }

  partings = shown_text(@partings, "time", @max_partings)
  pairs = shown_text(@differing_pairs, "pair", @max_values)
  @print("They part {partings}, and values differ in {pairs}.")
}

fn Report.print_run(edit self, side: Side, ledger: Ledger, ending: Ending) {
  outcome = wording.ending_text(@loaded, ledger.steps, ending)
  counts = "{ledger.paired.with_commas()} paired, {ledger.listed.with_commas()} unique"
  @print("The {side.name} run {outcome}: {counts}.")
}

fn shown_text(count: Int, noun: Str, limit: Size?) -> Text {
  counted = count.with_noun(noun)
  if limit is some(shown) and shown < count {
    "{counted} ({shown.with_commas()} shown)"
  } else {
    counted
  }
}

// This is empty for an instruction that has no values.
fn values_text(loaded: Program, step: Step) -> Text {
  match loaded.code[step.address] {
    :set(target, _) | :compute(_, target, _, _) | :input(target) => "r{target} = {step.first}"
    :load(target, _) => "r{target} = {step.second} from address {step.first}"
    :store(_, _) => "{step.second} to address {step.first}"
    :output(_) => "prints {step.first}"
    :halt(_) => "exits with {step.first}"
    :branch(condition, _, _, _) => {
      outcome = if condition.holds(step.first, step.second) { "taken" } else { "not taken" }
      "{step.first} {condition.symbol} {step.second}: {outcome}"
    }
    :nop | :jump(_) | :call(_) | :ret => ""
  }
}
