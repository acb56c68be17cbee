// Aligns runs that are in memory, for the tests of the aligner.
import ./align { Event, Totals, align }
import ./flow { Flow }
import ./program { Program }
import ./run { Step }

pub data Alignment { events: List<Event>, totals: Totals }

pub fn aligned(loaded: Program, good: [Step], bad: [Step]) -> Alignment {
  var good_left = good.reversed(), bad_left = bad.reversed(), events = List<Event>()
  totals = align(
    Flow.of(loaded),
    () => good_left.pop(),
    () => bad_left.pop(),
    (event, _) => events.push(event),
  )

  Alignment { events, totals }
}

// The numbers of each two steps that were paired.
pub fn Alignment.pairs(self) -> List<(Int, Int)> {
  @events.filter_map(event => {
    if event is :paired(pair) { (pair.good_number, pair.bad_number) } else { none }
  })
}
