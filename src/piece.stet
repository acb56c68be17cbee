// A part of an alignment, which can be made without knowing the others.
import ./align { Pair, Stretch }
import ./label { Label }
import ./phrases { Phrases }
import ./report { Report }
import ./run { Ending }
import ./tally { Counts, Tally }

// The unique steps between two pairs.
pub data Gap { good: Stretch? = none, bad: Stretch? = none }

// Whether it has just the steps after the first `good` and `bad`, up to `end`.
pub spec fn Gap.spans(self, good: Int, bad: Int, end: Counts) -> Bool {
  has_just(@good, good, end.good) and has_just(@bad, bad, end.bad)
}

spec fn has_just(steps: Stretch?, after: Int, last: Int) -> Bool {
  if steps is some(stretch) {
    stretch.first == after + 1 and stretch.last == last and after < last
  } else {
    after == last
  }
}

pub fn Gap.joined_to(self, earlier: Gap) -> Gap {
  Gap {
    good: @good?.joined_to(earlier.good) else earlier.good,
    bad: @bad?.joined_to(earlier.bad) else earlier.bad,
  }
}

pub inline fn Gap.add_to(self, edit report: Report, words: Phrases) {
  proved require report.tally.stage is :paired
  proved require @good is none
    or (@good is some(stretch) and stretch.follows(report.tally.good_steps()))
  proved require @bad is none
    or (@bad is some(stretch) and stretch.follows(report.tally.bad_steps()))

  if @good is some(stretch) { report.add(words, :unique(:good, stretch), []) }
  if @bad is some(stretch) { report.add(words, :unique(:bad, stretch), []) }
}

// Its report goes from its first pair to its last. The gaps on either side may go on in other
// pieces, so they're left out of that. With no pair, all of its steps are in `closing`.
pub data Draft {
  opening: Gap = Gap {},
  first_pair: (Pair, Label)? = none,
  report: Report,
  closing: Gap = Gap {},
}

// Whether its gaps and its report name each step after `before` and up to `after`, once.
pub spec fn Draft.covers(self, before: Counts, after: Counts) -> Bool {
  told = @report.tally
  (pair, _) = @first_pair else return @opening == Gap {}
    and told == Tally()
    and @closing.spans(before.good, before.bad, after)

  @opening.spans(before.good, before.bad, told.start)
    and pair.good_number == told.start.good + 1
    and pair.bad_number == told.start.bad + 1
    and pair.good.address == pair.bad.address
    and told.stage is :paired
    and @closing.spans(told.good_steps(), told.bad_steps(), after)
}

// `endings` is set in the piece that reaches the end of both runs.
pub type Piece {
  pub readonly draft: Draft,
  pub readonly before: Counts,
  pub readonly after: Counts,
  pub readonly endings: (Ending, Ending)?,
}
  claim @draft.covers(@before, @after)

pub fn Piece.new(
  take draft: Draft,
  before: Counts,
  after: Counts,
  endings: (Ending, Ending)?,
) -> Piece {
  proved require draft.covers(before, after)

  Piece { draft, before, after, endings }
}
