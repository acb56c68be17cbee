// Cuts the comparison of two runs into jobs that don't depend on each other.
//
// Both runs' labels rise, so a job is a range of labels. Each ends at a checkpoint of one run. The
// other run is usually in the middle of a chunk there, which is then carried over to the next job.
import ./checkpoint
import ./chunk { Chunk }
import ./flow { Flow }
import ./frames { Refused }
import ./new_trace
import ./positions { Turn }
import ./replay { Portion }
import ./trace

// Resuming from a checkpoint takes about as long as this many steps, for each of its bytes.
const steps_per_byte = 8

// `ends_with` says whose portion ends where the job does, and is none for the last job.
pub type Job {
  pub readonly good: Portion,
  pub readonly bad: Portion,
  pub readonly ends_with: Turn?,
}
  claim @good.is_in_order() and @bad.is_in_order()

// Whether a portion has the last of these chunks, and counts the steps of all the others.
spec fn is_end_of(portion: Portion, chunks: [Chunk]) -> Bool {
  earlier = chunks.size - portion.chunks.size
  earlier >= 0
    and portion.chunks == chunks[earlier..]
    and portion.last_step() == chunks.sum(each_chunk => each_chunk.steps)
}

// `steps` is about how many new steps a job has, in its two runs together. `upcoming` is what the
// next job begins with.
pub type Planner {
  good: new_trace.Reader,
  bad: new_trace.Reader,
  steps: Size,
  upcoming: (Portion, Portion)?,
  damage: Refused? = none,
}
  claim if @damage is none and @upcoming is some((good, bad)) {
    is_end_of(good, @good.given)
      and is_end_of(bad, @bad.given)
      and good.is_in_order()
      and bad.is_in_order()
  }

pub fn Planner.new(
  take good: new_trace.Reader,
  take bad: new_trace.Reader,
  steps: Size,
) -> Planner {
  proved require good.given.is_empty() and bad.given.is_empty()

  upcoming = (good.start(), bad.start())
  Planner { good, bad, steps, upcoming }
}

pub fn Planner.next(edit self, paths: Flow) -> Job? {
  // A job has every chunk that was read for it, and its steps have their right numbers.
  claim if succeeds and result is some(job) {
    is_end_of(job.good, @good.given)
      and job.good.chunks.size >= @good.given.size - old @good.given.size
      and is_end_of(job.bad, @bad.given)
      and job.bad.chunks.size >= @bad.given.size - old @bad.given.size
  }

  // The jobs only stop after one that has the ends of both runs.
  claim if succeeds and result is some(job) {
    @is_finished() == (job.good.ends_run() and job.bad.ends_run())
  }

  claim if succeeds { (result is none) == (old self).is_finished() }
  claim if (old self).is_finished() { @is_finished() }

  if @damage is some(damage) { fail damage }
  var (good, bad) = try @upcoming.take()

  // A job is at least as long as what it has to replay again, however deep the calls go.
  carried = cost_to_replay(good) + cost_to_replay(bad)
  var added = 0
  if good.chunks.is_empty() { added += add_chunk(edit good, edit @good) }
  if bad.chunks.is_empty() { added += add_chunk(edit bad, edit @bad) }
  loop {
    // Each portion ends with the last chunk that was read.
    invariant @upcoming is none and is_end_of(good, @good.given) and is_end_of(bad, @bad.given)

    turn = first_to_end(paths, good, bad) else return Job { good, bad, ends_with: none }
    if added >= max(@steps, carried) or @damage is not none {
      @upcoming =
        (rest_of(good, is_finished: turn is not :bad), rest_of(bad, is_finished: turn is not :good))
      return Job { good, bad, ends_with: turn }
    }

    // What comes before any damage is still compared.
    {
      if turn is not :bad { added += add_chunk(edit good, edit @good) }
      if turn is not :good { added += add_chunk(edit bad, edit @bad) }
    } catch Refused(damage) {
      @damage = damage
    }
  }
}

spec fn Planner.is_finished(self) -> Bool { @upcoming is none and @damage is none }

// In steps. A run's last chunk is carried into every later job, and it may have very few steps,
// however large a checkpoint it starts from.
fn cost_to_replay(portion: Portion) -> Int {
  is_last_chunk = not portion.chunks.is_empty() and portion.end_point() is none
  if not is_last_chunk or not portion.is_heavy() { return portion.steps() }
  portion.steps() + steps_per_byte * (portion.start?.size else 0)
}

fn add_chunk(edit portion: Portion, edit reader: new_trace.Reader) -> Size {
  proved require is_end_of(portion, reader.given)
    and portion.is_in_order()
    and not portion.ends_run()
  claim is_end_of(portion, reader.given) and portion.is_in_order()
  claim portion.chunks.size - old portion.chunks.size == Int(succeeds)
  claim reader.given.size - old reader.given.size == Int(succeeds)

  next = reader.next()
  steps = next.steps
  portion.chunks.push(next)
  steps
}

// The end of a run comes after every label. Returns none if both portions reach it.
fn first_to_end(paths: Flow, good: Portion, bad: Portion) -> Turn? {
  match (good.end_point(), bad.end_point()) {
    (some(one), some(other)) => checkpoint.turn(paths, one, other)
    (some(_), none) => :good
    (none, some(_)) => :bad
    (none, none) => none
  }
}

fn rest_of(portion: Portion, is_finished: Bool) -> Portion {
  proved require portion.chunks.size > 0
  claim result.chunks == portion.chunks[portion.chunks.size - Int(not is_finished)..]
  claim result.last_step() == portion.last_step()

  if not is_finished { return portion.from_chunk(portion.chunks.size - 1) }
  portion.from_chunk(portion.chunks.size)
}
