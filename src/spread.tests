type Unlucky {}

// Each job is a number. Multiples of 5 are heavy, and 13 can't be attempted.
fn squares(jobs: [u8]) -> List<(u8, Int?)> {
  (finished, _) = in_order(
    jobs.reversed(),
    (edit left) => left.pop(),
    job => job % 5 == 0,
    job => if job == 13 { fail Unlucky {} } else { Int(job) * job },
    List<(u8, Int?)>(),
    (edit found, job, take square) => found.push((job, square)),
  )

  finished
}

// With thousands of jobs, the simulator takes even a bare `cores.fold_stream` for an endless wait.
type Jobs = List<u8> where it.size <= 200

test "each job is finished once and in order, however the cores take turns" (jobs: Jobs) {
  lucky = jobs.filter(job => job != 13)
  simulate(() => {
    finished = squares(lucky)
    expect finished.map(((job, _)) => job) == lucky
    expect finished.all(
      ((job, square)) => square is none or (job % 5 != 0 and square == Int(job) * job)
    )
  })
}

test "thousands of jobs" {
  jobs = concat([[0], List.filled(3000, u8(1))])
  expect squares(jobs).map(((job, _)) => job) == jobs
}

expect squares([1, 2, 3, 5, 6, 7]).map(((_, square)) => square) == [none, none, 9, none, none, 49]
expect squares([1, 2, 13]) fails Unlucky {}
