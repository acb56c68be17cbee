// Aligns one job's steps, and gives the events that align.stet would, but many steps at a time.
//
// While the runs are together, the engine runs both at once. While they're apart, it runs the one
// that's behind until it may have caught up, and only then are the labels compared.
import ./align { Pair, Stretch }
import ./engine { Watch }
import ./jobs { Job }
import ./label { Label }
import ./ops { Code }
import ./phrases { Phrases }
import ./positions { Turn }
import ./replay { Portion, Replay }
import ./report { Limits, Report }
import ./run { Ending, Step }

// The unique steps between two pairs.
pub data Gap { good: Stretch? = none, bad: Stretch? = none }

// A part of the alignment. Its report goes from its first pair to its last. The gaps on either side
// may go on in other pieces, so they're left out of that, and of the counts.
pub data Piece {
  opening: Gap = Gap {},
  first_pair: (Pair, Label)? = none,
  report: Report,
  paired: Int = 0,
  good_listed: Int = 0,
  bad_listed: Int = 0,
  closing: Gap = Gap {},
  endings: (Ending, Ending)? = none,
}

// The first `shared` parts around the two runs were equal when their places were last marked.
pub type Merge { good: Replay, bad: Replay, shared: Size = 0, pub readonly is_done: Bool = false }
  claim every i in 0..min(@shared, min(@good.place.kept(), @bad.place.kept())) {
    @good.place.around.get(i) == @bad.place.around.get(i)
  }

// Whether the runs' next steps are the same instruction, in the same calls and loop passes.
spec fn Merge.is_together(self, code: Code) -> Bool { @good.place.has_label_of(@bad.place, code) }

// Whose step comes first, and how far that run can go before it may have caught up.
data Move { turn: Turn, watch: Watch = Watch.for_moves(0), limit: Size = 1 << 56 }

// The job begins at the later of its two checkpoints, as earlier jobs have covered what's before
// it.
pub fn Merge.new(code: Code, job: Job) -> Merge {
  var merge = Merge { good: Replay(code, job.good), bad: Replay(code, job.bad) }
  var move = merge.compare(code)
  behind = move.turn
  while move.turn == behind {
    if behind is :good and merge.good.left > 0 {
      _ = merge.good.advance_until(code, job.good, move.limit, move.watch)
    } else if behind is :bad and merge.bad.left > 0 {
      _ = merge.bad.advance_until(code, job.bad, move.limit, move.watch)
    } else {
      break
    }

    move = merge.compare(code)
  }

  merge
}

// Goes on until the job is done, or the report has more than `max_bytes`.
pub fn Merge.next_piece(
  edit self,
  code: Code,
  words: Phrases,
  job: Job,
  limits: Limits,
  max_bytes: Size,
) -> Piece {
  var piece = Piece { report: Report(limits) }
  piece.report.reserve(max_bytes + 4096)  // Growing it would copy it, and leave holes in the heap.
  while piece.report.text.size <= max_bytes {
    move = @next_move(code) else {
      @finish(job, edit piece)
      break
    }

    match move.turn {
      :good => catch_up(code, job.good, move, edit @good, edit piece.closing.good)
      :bad => catch_up(code, job.bad, move, edit @bad, edit piece.closing.bad)
      :both => {
        @close_gap(code, words, edit piece)
        @pair_up(code, words, job, edit piece)
      }
    }
  }

  piece
}

// Returns none if the next step isn't in this job.
inline fn Merge.next_move(edit self, code: Code) -> Move? {
  move = if @bad.ending is not none {
    Move { turn: :good }
  } else if @good.ending is not none {
    Move { turn: :bad }
  } else {
    @compare(code)
  }

  if move.turn is not :bad and @good.left == 0 { return none }
  if move.turn is not :good and @bad.left == 0 { return none }
  move
}

inline fn Merge.compare(edit self, code: Code) -> Move {
  // It finds the labels equal exactly when they are, though it skips the parts that it has
  // compared.
  claim (result.turn is :both) == @is_together(code)

  var level = min(@shared, min(@good.place.mark(), @bad.place.mark()))
  (good_around, bad_around) = (@good.place.around[..], @bad.place.around[..])
  common = min(good_around.size, bad_around.size)
  while level < common and good_around[level] == bad_around[level] { level += 1 }
  @shared = level

  (good, bad) = (@good.place.part(code, level), @bad.place.part(code, level))
  if good == bad {
    if good_around.size == bad_around.size { return Move { turn: :both } }

    // One run is at a call that the other is inside.
    turn: Turn = if good_around.size < bad_around.size { :good } else { :bad }
    return Move { turn, limit: 1 }
  }

  // If they're in different passes of a loop, nothing changes until the next pass or the loop's
  // end.
  is_good_behind = good.is_before(bad, code.paths)
  ahead = if is_good_behind { bad } else { good }
  watch = if good.address == bad.address {
    Watch.for_moves(level + 1)
  } else {
    Watch { depth: level, rank: code.paths.nodes[ahead.address].rank }
  }

  Move { turn: if is_good_behind { :good } else { :bad }, watch }
}

inline fn catch_up(
  code: Code,
  portion: Portion,
  move: Move,
  edit behind: Replay,
  edit open: Stretch?,
) {
  (first, first_address) = (behind.steps + 1, behind.place.address(code))
  progress = behind.advance_until(code, portion, move.limit, move.watch)
  last_address = code.addresses[progress.last]
  open = Stretch { first, last: behind.steps, first_address, last_address }.joined_to(open)
}

// Reports the unique steps since the last pair, now that the runs are at equal labels.
inline fn Merge.close_gap(edit self, code: Code, words: Phrases, edit piece: Piece) {
  proved require @is_together(code)

  gap = replace(edit piece.closing, Gap {})
  step = Step { address: @good.place.address(code) }
  pair = Pair { good_number: @good.steps + 1, bad_number: @bad.steps + 1, good: step, bad: step }
  if piece.first_pair is none {
    piece.opening = gap
    piece.first_pair = (pair, words.visible_label(@good.place.around, step.address))
    return
  }

  if gap.good is some(stretch) {
    piece.report.add(words, :unique(:good, stretch), [])
    piece.good_listed += stretch.last - stretch.first + 1
  }

  if gap.bad is some(stretch) {
    piece.report.add(words, :unique(:bad, stretch), [])
    piece.bad_listed += stretch.last - stretch.first + 1
  }

  if gap != Gap {} { piece.report.add(words, :rejoined(pair), @good.place.around) }
}

// Pairs at least one step.
inline fn Merge.pair_up(edit self, code: Code, words: Phrases, job: Job, edit piece: Piece) {
  proved require @is_together(code)

  if replay.are_twins(@good, job.good, @bad, job.bad) {
    piece.paired += replay.advance_twins(code, edit @good, job.good, edit @bad, job.bad)
    @shared = @good.place.around.size
    return
  }

  if not piece.report.wants_values() {
    progress = replay.advance_both(code, edit @good, job.good, edit @bad, job.bad)
    @shared = @good.place.around.size
    piece.paired += progress.steps
    piece.report.count_differing(progress.differing)
    if progress.steps > 0 and progress.halt is not :split { return }
  }

  // This pair may be one that's shown, or the last before the runs part.
  pair = @next_pair(code, job)
  piece.paired += 1
  piece.report.add(words, :paired(pair), @good.place.around)
  (good_goes_on, bad_goes_on) = (@good.steps_before_last() > 0, @bad.steps_before_last() > 0)
  if good_goes_on != bad_goes_on or (good_goes_on and go_apart(code, pair.good, pair.bad)) {
    piece.report.add(words, :parted(pair), @good.place.around)
  }

  @good.advance(code, job.good, 1)
  @bad.advance(code, job.bad, 1)
}

inline fn Merge.next_pair(self, code: Code, job: Job) -> Pair {
  proved require @is_together(code)
  claim if succeeds { result.good.address == result.bad.address }

  (good, bad) = (@good.peek(code, job.good), @bad.peek(code, job.bad))
  Pair { good_number: @good.steps + 1, bad_number: @bad.steps + 1, good, bad }
}

// Whether a pair is followed by two different instructions.
inline fn go_apart(code: Code, good: Step, bad: Step) -> Bool {
  :branch(condition, _, _, target) = code.paths.code[good.address] else return false
  target != good.address + 1
    and condition.holds(good.first, good.second) != condition.holds(bad.first, bad.second)
}

// A chunk is only checked when a replay reaches its end. One that isn't carried over to the next
// job has been left unfinished only if its checkpoint's label was false.
fn Merge.finish(edit self, job: Job, edit piece: Piece) {
  if @good.chunks_done < job.good.chunks.size - Int(job.ends_with == :bad) {
    fail job.good.refusal()
  }

  if @bad.chunks_done < job.bad.chunks.size - Int(job.ends_with == :good) { fail job.bad.refusal() }
  if (@good.ending, @bad.ending) is (some(good), some(bad)) { piece.endings = (good, bad) }
  @is_done = true
}
