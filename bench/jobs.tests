test "the workshop has 16,005 pairs, and a job has 73 waypoints or about 70 s at 250 Hz" {
  expect workshop.fixtures().size == 300

  // The 50 links among themselves and against the fixtures, less 110 exempt pairs in each arm.
  expect workshop.cell().gaps([0.0; 6], [0.0; 6]).size == 50 * 49 / 2 + 50 * 300 - 2 * 110
  for number in 0..4 {
    samples = numbered(number).first
    expect samples.size == 73 or 15_000 < samples.size < 20_000
  }
}

test "arms that take turns are clear, and others need a delay" {
  reports = [2, 0].map(number => {
    job = numbered(number, visit_count: 2)
    workshop.cell().check(job.first, job.second, workshop.options)
  })

  expect reports[0].verdict == :clear and reports[1].delay is :start_later(_, _)
}
