// Works through a stream of jobs on all cores, and finishes each in order.
import cores

type Queue<Q, J> { source: Q, heavy: J? = none }

// `finish` gets each job, with what `attempt` made of it on another core. A heavy job isn't
// attempted, and has the memory to itself. Nor are the first two, so that a small input starts no
// cores.
pub inline fn in_order<Q: Owned, J: Copy + Owned, R: Copy + Owned, S: Owned, E: Copy>(
  take source: Q,
  next: concurrent fn(edit Q) -> J? fails E,
  is_heavy: concurrent fn(J) -> Bool,
  attempt: concurrent fn(J) -> R fails E,
  take initial: S,
  finish: concurrent fn(edit S, J, take R?) fails E,
) -> (S, Q) fails E {
  var queue = Queue<Q, J> { source }, state = take initial, is_first = true
  while (queue.heavy.take() else next(edit queue.source)) is some(job) {
    finish(edit state, job, none)
    if replace(edit is_first, false) or is_heavy(job) { continue }

    (state, queue) = cores.fold_stream(
      queue,
      (edit rest) => {
        upcoming = try next(edit rest.source)
        if not is_heavy(upcoming) { return upcoming }
        rest.heavy = upcoming
        none
      },
      :in_order,
      state,
      (take light) => {
        result = attempt(light)
        (light, result)
      },
      (edit total, take done) => {
        (light, result) = take done
        finish(edit total, light, result)
      },
    )
  }

  (state, take queue.source)
}
