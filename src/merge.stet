// The fast aligner. It gives the events that align.stet would for one job, many steps at a time.
//
// While the runs are together, the engine runs both at once. While they're apart, it runs the one
// that's behind until it may have caught up, and only then are the labels compared.
import ./align { Pair, Stretch }
import ./engine { Place, Watch }
import ./jobs { Job }
import ./label { Part, is_behind }
import ./model
import ./ops { Code }
import ./phrases { Phrases }
import ./piece { Draft, Gap, Piece }
import ./positions { Turn }
import ./replay { Portion, Replay }
import ./report { Limits, Report }
import ./run { Ending, Step }
import ./tally { Counts }

// The first `shared` parts around the two runs were equal when their places were last marked.
pub type Merge { good: Replay, bad: Replay, shared: Size = 0, pub readonly is_done: Bool = false }
  claim every i in 0..min(@shared, min(@good.place.kept(), @bad.place.kept())) {
    @good.place.around.get(i) == @bad.place.around.get(i)
  }

// Whether the runs' next steps are the same instruction, in the same calls and loop passes.
spec fn Merge.is_together(self, code: Code) -> Bool { @good.place.has_label_of(@bad.place, code) }

pub spec fn Merge.is_in(self, job: Job) -> Bool { @good.is_in(job.good) and @bad.is_in(job.bad) }

// Whether both replays meet the conditions of the engine's claims.
pub spec fn Merge.is_ready(self, code: Code, job: Job) -> Bool {
  @good.is_ready(code, job.good)
    and @good.is_at_rest(code)
    and @bad.is_ready(code, job.bad)
    and @bad.is_at_rest(code)
}

// A merge that comes from another core was made for the same code, but a proof can't follow that.
pub fn Merge.expect_code(self, code: Code, job: Job) {
  proved require @is_in(job)
  claim @is_ready(code, job)

  @good.expect_code(code, job.good)
  @bad.expect_code(code, job.bad)
}

const no_limit = Size.largest()  // No chunk has this many steps.

// Whose step comes first, and how far that run can go before it may have caught up.
data Stride { turn: Turn, watch: Watch = Watch.for_moves(0), limit: Size = no_limit }

// Whether every step that it lets one run take is behind the other's next step.
spec fn Stride.keeps_behind(self, behind: Place, ahead: Place, code: Code) -> Bool {
  if @limit == 1 {
    return is_behind(behind.label(code), ahead.label(code), code.paths)
  }

  @watch.depth <= behind.around.size and every parts: Parts {
    if @watch.lets_pass(behind.around, parts.all, code.paths) {
      is_behind(parts.all, ahead.label(code), code.paths)
    }
  }
}

spec data Parts { all: List<Part> }

// The job begins at the later of its two checkpoints, as earlier jobs have covered what's before
// it.
pub fn Merge.new(code: Code, job: Job) -> Merge {
  claim if succeeds { result.is_ready(code, job) }

  var merge = Merge { good: Replay(code, job.good), bad: Replay(code, job.bad) }
  var stride = merge.compare(code)
  behind = stride.turn
  while stride.turn == behind {
    if behind is :good and merge.good.left > 0 {
      _ = merge.good.advance_until(code, job.good, stride.limit, stride.watch)
    } else if behind is :bad and merge.bad.left > 0 {
      _ = merge.bad.advance_until(code, job.bad, stride.limit, stride.watch)
    } else {
      break
    }

    stride = merge.compare(code)
  }

  merge
}

// Goes on until the job is done, or the report has more than `max_bytes`.
pub fn Merge.next_piece(
  edit self,
  code: Code,
  words: Phrases,
  job: Job,
  limits: Limits,
  max_bytes: Size,
) -> Piece {
  proved require @is_ready(code, job)
  claim if succeeds { @is_ready(code, job) }

  // It only has the runs' endings if it has come to the last step of each.
  claim if succeeds and result.endings is not none {
    job.good.ends_run()
      and result.after.good == job.good.last_step()
      and job.bad.ends_run()
      and result.after.bad == job.bad.last_step()
  }

  claim if succeeds { result.draft.report.limits == limits }

  // The piece names just the steps that were taken.
  claim if succeeds { result.before == old @counts() and result.after == @counts() }

  before = @counts()
  var draft = Draft { report: Report(limits) }, endings: (Ending, Ending)? = none
  draft.report.reserve(max_bytes + 4096)  // Growing it would copy it, and leave holes in the heap.
  while draft.report.text.size <= max_bytes {
    invariant @is_ready(code, job)
      and draft.covers(before, @counts())
      and draft.report.limits == limits

    stride = @next_stride(code) else {
      endings = @finish(job)
      break
    }

    match stride.turn {
      :good => catch_up(code, job.good, stride, edit @good, @bad, edit draft.closing.good)
      :bad => catch_up(code, job.bad, stride, edit @bad, @good, edit draft.closing.bad)
      :both => {
        @close_gap(code, words, edit draft)
        @pair_up(code, words, job, edit draft.report)
      }
    }
  }

  Piece(draft, before, @counts(), endings)
}

inline fn Merge.counts(self) -> Counts { Counts { good: @good.steps, bad: @bad.steps } }

// Returns none if the next step isn't in this job.
inline fn Merge.next_stride(edit self, code: Code) -> Stride? {
  stride = if @bad.ending is not none {
    Stride { turn: :good }
  } else if @good.ending is not none {
    Stride { turn: :bad }
  } else {
    @compare(code)
  }

  if stride.turn is not :bad and @good.left == 0 { return none }
  if stride.turn is not :good and @bad.left == 0 { return none }
  stride
}

inline fn Merge.compare(edit self, code: Code) -> Stride {
  // It finds the labels equal exactly when they are, though it skips the parts that it has
  // compared.
  claim (result.turn is :both) == @is_together(code)
  claim if result.turn is :good { result.keeps_behind(@good.place, @bad.place, code) }
  claim if result.turn is :bad { result.keeps_behind(@bad.place, @good.place, code) }

  var level = min(@shared, min(@good.place.mark(), @bad.place.mark()))
  (good_around, bad_around) = (@good.place.around[..], @bad.place.around[..])
  common = min(good_around.size, bad_around.size)
  while level < common and good_around[level] == bad_around[level] { level += 1 }
  @shared = level

  (good, bad) = (@good.place.part(code, level), @bad.place.part(code, level))
  spec good_label = @good.place.label(code)
  spec bad_label = @bad.place.label(code)
  prove good_label[..level] == bad_label[..level]
    and good_label[level] == good
    and bad_label[level] == bad
  if good == bad {
    if good_around.size == bad_around.size { return Stride { turn: :both } }

    prove label.is_behind_at(good_label, bad_label, level + 1, code.paths)
      or label.is_behind_at(bad_label, good_label, level + 1, code.paths)

    // One run is at a call that the other is inside.
    turn: Turn = if good_around.size < bad_around.size { :good } else { :bad }
    return Stride { turn, limit: 1 }
  }

  // If they're in different passes of a loop, nothing changes until the next pass or the loop's
  // end.
  is_good_behind = good.is_before(bad, code.paths)
  ahead = if is_good_behind { bad } else { good }
  watch = if good.is_like(bad) {
    Watch.for_moves(level + 1)
  } else {
    Watch { depth: level, rank: ahead.rank(code.paths) }
  }

  Stride { turn: if is_good_behind { :good } else { :bad }, watch }
}

// Adds at least one step to the `open` stretch. Only the claims read `_ahead`.
inline fn catch_up(
  code: Code,
  portion: Portion,
  stride: Stride,
  edit behind: Replay,
  _ahead: Replay,
  edit open: Stretch?,
) {
  proved require behind.left > 0 and behind.is_ready(code, portion) and behind.is_at_rest(code)
  proved require _ahead.ending is not none or stride.keeps_behind(behind.place, _ahead.place, code)
  claim if succeeds {
    behind.follows(old behind, code, portion) and behind.is_at_rest(code)
  }

  // A step is only unique if the other run has ended, or is already past its label.
  spec start = (old behind).state(code)
  claim if succeeds and _ahead.ending is none {
    every step in 0..behind.steps - old behind.steps {
      is_behind(start.after(code, step).label(), _ahead.place.label(code), code.paths)
    }
  }

  // The stretch has just those steps, and the instructions at its two ends.
  claim if succeeds {
    open is some(stretch)
      and stretch.first_address == (old open?.first_address else start.address)
      and stretch.last_address == start.after(code, behind.steps - old behind.steps - 1).address
      and stretch.first == (old open?.first else old behind.steps + 1)
      and stretch.last == behind.steps
      and behind.steps > old behind.steps
  }

  proof replay.label_is_right(code, behind, portion)
  (first, first_address) = (behind.steps + 1, behind.place.address(code))
  progress = behind.advance_until(code, portion, stride.limit, stride.watch)
  if progress.steps == 0 { panic("a run that's behind can take a step") }

  last_address = code.layout.addresses[progress.last]
  open = Stretch { first, last: behind.steps, first_address, last_address }.joined_to(open)
}

// Reports the unique steps since the last pair, now that the runs are at equal labels.
inline fn Merge.close_gap(edit self, code: Code, words: Phrases, edit draft: Draft) {
  proved require @is_together(code)

  gap = replace(edit draft.closing, Gap {})
  step = Step { address: @good.place.address(code) }
  pair = Pair { good_number: @good.steps + 1, bad_number: @bad.steps + 1, good: step, bad: step }
  if draft.first_pair is none {
    draft.opening = gap
    draft.first_pair = (pair, words.visible_label(@good.place.around, step.address))
    draft.report.skip_to(@counts())
  } else if gap != Gap {} {
    gap.add_to(edit draft.report, words)
    draft.report.add(words, :rejoined(pair), @good.place.around)
  }
}

// Pairs at least one step.
inline fn Merge.pair_up(edit self, code: Code, words: Phrases, job: Job, edit report: Report) {
  proved require replay.can_pair(code, @good, job.good, @bad, job.bad)
  proved require report.tally.admits_pairs() and report.tally.has_reached(@counts())

  // Every step that it pairs has equal labels, and just those whose values differ are counted.
  spec good = (old @good).state(code)
  spec bad = (old @bad).state(code)
  claim if succeeds {
    steps = report.tally.paired - old report.tally.paired
    @good.steps == old @good.steps + steps
      and @bad.steps == old @bad.steps + steps
      and good.keeps_with(bad, code, steps)
      and report.differing_pairs == old report.differing_pairs + good.differences(bad, code, steps)
  }

  // A pair that the report is given has each run's own values.
  claim before Report.add(_, _, event, _) {
    if event is :paired(pair) | :parted(pair) {
      good.after(code, pair.good_number - 1 - old @good.steps).gives(code, pair.good)
        and bad.after(code, pair.bad_number - 1 - old @bad.steps).gives(code, pair.bad)
    }
  }

  claim if succeeds {
    @good.follows(old @good, code, job.good)
      and @bad.follows(old @bad, code, job.bad)
      and @is_ready(code, job)
  }

  claim if succeeds {
    report.tally.stage is :paired and report.tally.has_reached(@counts())
  }

  claim report.tally.start == old report.tally.start and report.limits == old report.limits

  if replay.are_twins(@good, job.good, @bad, job.bad) {
    proof replay.twins_are_alike(code, @good, job.good, @bad, job.bad)
    steps = replay.advance_twins(code, edit @good, job.good, edit @bad, job.bad)
    proof model.twins_never_differ(code, good, steps)
    report.count_pairs(steps, differing: 0)
    @shared = @good.place.around.size
    return
  }

  if not report.wants_values() {
    progress = replay.advance_both(code, edit @good, job.good, edit @bad, job.bad)
    @shared = @good.place.around.size
    report.count_pairs(progress.steps, progress.differing)
    if progress.steps > 0 and progress.halt is not :split { return }
  }

  // This pair may be one that's shown, or the last before the runs part.
  proof replay.label_is_right(code, @good, job.good)
  proof replay.label_is_right(code, @bad, job.bad)
  pair = @next_pair(code, job)
  prove report.tally.admits(:paired(pair))  // The proof is much quicker with this.
  report.add(words, :paired(pair), @good.place.around)
  (good_goes_on, bad_goes_on) = (@good.steps_before_last() > 0, @bad.steps_before_last() > 0)
  if good_goes_on != bad_goes_on or (good_goes_on and pair.is_fork(code.paths.code)) {
    report.add(words, :parted(pair), @good.place.around)
  }

  @good.advance(code, job.good, 1)
  @bad.advance(code, job.bad, 1)
}

inline fn Merge.next_pair(self, code: Code, job: Job) -> Pair {
  proved require @is_together(code)
  proved require @good.left > 0 and @good.is_ready(code, job.good)
  proved require @bad.left > 0 and @bad.is_ready(code, job.bad)

  // It has the steps that the model takes.
  claim if succeeds {
    @good.state(code).gives(code, result.good) and @bad.state(code).gives(code, result.bad)
  }

  claim if succeeds { result.good.address == result.bad.address }
  claim if succeeds {
    result.good_number == @good.steps + 1 and result.bad_number == @bad.steps + 1
  }

  (good, bad) = (@good.peek(code, job.good), @bad.peek(code, job.bad))
  Pair { good_number: @good.steps + 1, bad_number: @bad.steps + 1, good, bad }
}

// A chunk is only checked when a replay reaches its end. One that isn't carried over to the next
// job has been left unfinished only if its checkpoint's label was false.
fn Merge.finish(edit self, job: Job) -> (Ending, Ending)? {
  if @good.chunks_done < job.good.chunks.size - Int(job.ends_with == :bad) {
    fail job.good.refusal()
  }

  if @bad.chunks_done < job.bad.chunks.size - Int(job.ends_with == :good) { fail job.bad.refusal() }
  @is_done = true
  (try @good.ending, try @bad.ending)
}
