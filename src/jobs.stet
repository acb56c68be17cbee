// Cuts the comparison of two runs into jobs that don't depend on each other.
//
// Both runs' labels rise, so a job is a range of labels. Each ends at a checkpoint of one run. The
// other run is usually in the middle of a chunk there, which is then carried over to the next job.
import ./checkpoint
import ./flow { Flow }
import ./frames { Refused }
import ./positions { Turn }
import ./replay { Portion }
import ./trace

// `ends_with` says whose portion ends where the job does, and is none for the last job.
pub data Job { good: Portion, bad: Portion, ends_with: Turn? }

// `steps` is about how many new steps a job has, in its two runs together. `upcoming` is what the
// next job begins with.
pub type Planner {
  good: trace.Reader,
  bad: trace.Reader,
  steps: Size,
  upcoming: Job?,
  damage: Refused? = none,
}

pub fn Planner.new(take good: trace.Reader, take bad: trace.Reader, steps: Size) -> Planner {
  upcoming = Job { good: good.start(), bad: bad.start(), ends_with: none }
  Planner { good, bad, steps, upcoming }
}

pub fn Planner.next(edit self, paths: Flow) -> Job? {
  if @damage is some(damage) { fail damage }
  var job = try @upcoming.take()

  // A job is at least as long as what it has to replay again, however deep the calls go.
  carried = job.good.steps() + job.bad.steps()
  var added = 0
  if job.good.chunks.is_empty() { added += add_chunk(edit job.good, edit @good) }
  if job.bad.chunks.is_empty() { added += add_chunk(edit job.bad, edit @bad) }
  loop {
    job.ends_with = first_to_end(paths, job.good, job.bad)
    turn = job.ends_with else return job
    if added >= max(@steps, carried) or @damage is not none {
      @upcoming = Job {
        good: rest_of(job.good, is_finished: turn is not :bad),
        bad: rest_of(job.bad, is_finished: turn is not :good),
        ends_with: none,
      }

      return job
    }

    // What comes before any damage is still compared.
    {
      if turn is not :bad { added += add_chunk(edit job.good, edit @good) }
      if turn is not :good { added += add_chunk(edit job.bad, edit @bad) }
    } catch Refused(damage) {
      @damage = damage
    }
  }
}

fn add_chunk(edit portion: Portion, edit reader: trace.Reader) -> Size {
  next = reader.next()
  steps = next.steps
  portion.chunks.push(next)
  steps
}

// The end of a run comes after every label. Returns none if both portions reach it.
fn first_to_end(paths: Flow, good: Portion, bad: Portion) -> Turn? {
  match (good.end_point(), bad.end_point()) {
    (some(one), some(other)) => checkpoint.turn(paths, one, other)
    (some(_), none) => :good
    (none, some(_)) => :bad
    (none, none) => none
  }
}

fn rest_of(portion: Portion, is_finished: Bool) -> Portion {
  if not is_finished { return portion.from_chunk(portion.chunks.size - 1) }
  portion.from_chunk(portion.chunks.size)
}
