// Feeds two traces, in either format, to the aligner that takes one step at a time.
import ./align { Event }
import ./label { Label }
import ./new_trace { Reader }
import ./ops { Code }
import ./replay { Portion, Replay }
import ./run { Ending, Outcome, Step }
import ./tally { Counts, Tally }
import ./trace { Source }

// `told` counts the events that were given out.
pub data Aligned { good: Outcome, bad: Outcome, told: Tally }

// Reads both traces to their ends.
pub fn align_traces<E>(
  code: Code,
  take good_source: Source,
  take bad_source: Source,
  on_event: fn(Event, Label) fails E,
) -> Aligned {
  // The events name all of each run's steps.
  claim if succeeds {
    result.told.start == Counts {}
      and result.told.good_steps() == result.good.steps
      and result.told.bad_steps() == result.bad.steps
  }

  var good = Steps.of(good_source), bad = Steps.of(bad_source)
  totals = align.align(code.paths, () => good.next(code), () => bad.next(code), on_event)
  (some(good_ending), some(bad_ending)) =
    (good.ending, bad.ending) else panic("align reads both traces to their ends")
  Aligned {
    good: Outcome { steps: totals.good.steps, ending: good_ending },
    bad: Outcome { steps: totals.bad.steps, ending: bad_ending },
    told: totals.told,
  }
}

// Gives the steps of a trace one at a time.
pub type Steps {
  source: Source,
  current: (Portion, Replay)? = none,
  pub readonly ending: Ending? = none,  // This is set by the time `next` returns none.
}

pub fn Steps.of(take source: Source) -> Steps { Steps { source } }

pub inline fn Steps.next(edit self, code: Code) -> Step? {
  match edit @source {
    :old(reader) => {
      step = reader.next(code.paths.code)
      if step is none { @ending = reader.ending }
      step
    }
    :new(reader) => next_replayed(code, edit reader, edit @current, edit @ending)
  }
}

fn next_replayed(
  code: Code,
  edit reader: Reader,
  edit current: (Portion, Replay)?,
  edit ending: Ending?,
) -> Step? {
  loop {
    if edit current is some((portion, playing)) and playing.left > 0 {
      step = playing.peek(code, portion)
      playing.advance(code, portion, 1)
      return step
    }

    var next = if current is some((done, _)) { try done.following() } else { reader.start() }
    next.chunks.push(reader.next())
    ending = replay.check(code, next)
    playing = Replay(code, next)
    current = (next, playing)
  }
}
