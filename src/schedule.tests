import ./samples { short_row, shot }

// Plans exposures of 3 ms at these shifts, for a row that has to be 5 ms deep.
fn schedule_for(
  shifts: [Int],
  limit: Size?,
  constraints: Constraints = Constraints {},
) -> Schedule {
  var coverage = Coverage(short_row(5), [])
  make(edit coverage, Areas(coverage), shifts.map(dx => shot(dx, duration: 3)), constraints, limit)
}

test "each step leaves what the next one starts from, and takes its whole time" {
  schedule = schedule_for([0, 2], none)
  expect schedule.rows.map(row => Int(row.leaves)) == [14, 8, 4, 0]
  expect schedule.time == 12
}

test "the clock has the waits, and the plan's time doesn't" {
  schedule = schedule_for([0, 2], none, Constraints { readout: 1, slew: 500 })
  expect schedule.rows.map(row => (row.step.wait, row.step.clock))
    == [(1, 4), (4, 11), (4, 18), (4, 25)]
  expect schedule.rows.map(row => row.deep)
    == [0, 0, 5000, 10_000].map(count => Share.hundredths(count))
  expect schedule.time == 12
}

test "reaching the depth is said before the limit, and the limit before running out of help" {
  expect schedule_for([0, 2], 4).ending == :deep_enough
  expect schedule_for([0, 2], each(0, 3)).ending == :at_limit
  expect schedule_for([0], 2).ending == :at_limit
  expect schedule_for([0], 3).ending == :nothing_helps
  expect schedule_for([], none).ending == :nothing_helps
}

test "running out of night is said last, and only if a candidate would help" {
  short = Constraints { night: 7 }
  expect schedule_for([0, 2], none, short).ending == :nothing_fits(1)
  expect schedule_for([0, 2], none, Constraints { night: 2 }).ending == :nothing_fits(2)
  expect schedule_for([0], none, short).ending == :nothing_helps
  expect schedule_for([0, 2], 2, short).ending == :at_limit
  expect schedule_for([0, 2], none, Constraints { night: 12 }).ending == :deep_enough
}

test "the plan stops as soon as the goal is met, and only reaching the depth is said before that" {
  half = schedule_for([0, 2], each(none, 3), Constraints { goal: 5000, night: each(none, 9) })
  expect half.rows.size == 3 and half.ending == :goal_met(5000)
  expect schedule_for([0, 2], 3, Constraints { goal: 5001 }).ending == :at_limit
  expect schedule_for([0], none, Constraints { goal: 5001 }).ending == :nothing_helps
  expect schedule_for([0, 2], none, Constraints { goal: each(5001, 10_000) }).ending == :deep_enough
}
