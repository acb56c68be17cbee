// Feeds two traces, in either format, to the aligner that takes one step at a time.
import ./align { Event }
import ./cursor { NewCursor }
import ./label { Label }
import ./old_trace
import ./ops { Code }
import ./replay
import ./run { Ending, Outcome, Step }
import ./tally { Counts, Tally }
import ./trace { Source }

// `told` counts the events that were given out.
pub data Aligned { good: Outcome, bad: Outcome, told: Tally }

// Reads both traces to their ends.
pub fn align_traces<E>(
  code: Code,
  take good_source: Source,
  take bad_source: Source,
  on_event: fn(Event, Label) fails E,
) -> Aligned {
  // The events name all of each run's steps.
  claim if succeeds {
    result.told.start == Counts {}
      and result.told.good_steps() == result.good.steps
      and result.told.bad_steps() == result.bad.steps
  }

  var good = Steps.of(good_source), bad = Steps.of(bad_source)
  totals = align.align(code.paths, () => good.next(code), () => bad.next(code), on_event)
  (some(good_ending), some(bad_ending)) =
    (good.ending, bad.ending) else panic("align reads both traces to their ends")
  Aligned {
    good: Outcome { steps: totals.good.steps, ending: good_ending },
    bad: Outcome { steps: totals.bad.steps, ending: bad_ending },
    told: totals.told,
  }
}

// Gives the steps of a trace one at a time.
pub type Steps {
  walk: Walk,
  pub readonly ending: Ending? = none,  // This is set by the time `next` returns none.
}

// The aligner keeps its own labels, so an old trace needs no cursor.
type Walk = old(old_trace.Reader) | new(NewCursor, taken: Int)

pub fn Steps.of(take source: Source) -> Steps {
  match take source {
    :old(reader) => Steps { walk: :old(reader) }
    :new(reader) => Steps { walk: :new(NewCursor(reader), 0) }
  }
}

pub inline fn Steps.next(edit self, code: Code) -> Step? {
  match edit @walk {
    :old(reader) => {
      step = reader.next(code.paths.code)
      if step is none { @ending = reader.ending }
      step
    }
    :new(cursor, taken) => {
      // A chunk is checked in full before any of its steps is given out.
      while taken == cursor.last_step {
        if not cursor.read_chunk() { return none }
        @ending = replay.check(code, cursor.portion)
      }

      taken += 1
      cursor.go_to(code, taken)
    }
  }
}
