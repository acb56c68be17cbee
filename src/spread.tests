type Unlucky {}

// Each job is a number. Multiples of 5 are heavy, and 13 can't be attempted.
fn squares(jobs: [u8]) -> List<(u8, Int?)> {
  (finished, _) = in_order(
    jobs.reversed(),
    (edit left) => left.pop(),
    job => job % 5 == 0,
    job => if job == 13 { fail Unlucky {} } else { Int(job) * job },
    List<(u8, Int?)>(),
    (edit found, job, take square) => found.push((job, square)),
  )

  finished
}

test "each job is finished once and in order, however the cores take turns" (jobs: List<u8>) {
  lucky = jobs.filter(job => job != 13)
  simulate(() => {
    finished = squares(lucky)
    expect finished.map(((job, _)) => job) == lucky
    expect finished.all(
      ((job, square)) => square is none or (job % 5 != 0 and square == Int(job) * job)
    )
  })
}

expect squares([1, 2, 3, 5, 6, 7]).map(((_, square)) => square) == [none, none, 9, none, none, 49]
expect squares([1, 2, 13]) fails Unlucky {}
