import ./samples { rect }
import ./sky { Camera }

// One sensor, 2 pixels wide, and a target that's 4 wide and 5 deep.
fn schedule_for(shifts: [Int], limit: Size?) -> Schedule {
  camera = Camera { sensors: [rect(0, 0, 2, 1)], defects: [] }
  var coverage = Coverage(Survey { camera, target: rect(0, 0, 4, 1), depth: 5 }, [])
  make(edit coverage, shifts.map(dx => Exposure { dx, dy: 0, duration: 3 }), limit)
}

test "each step leaves what the next one starts from, and takes its whole time" {
  schedule = schedule_for([0, 2], none)
  expect schedule.rows.map(row => Int(row.leaves)) == [14, 8, 4, 0]
  expect schedule.time == 12
}

test "reaching the depth is said before the limit, and the limit before running out of help" {
  expect schedule_for([0, 2], 4).ending == :deep_enough
  expect schedule_for([0, 2], each(0, 3)).ending == :at_limit
  expect schedule_for([0], 2).ending == :at_limit
  expect schedule_for([0], 3).ending == :nothing_helps
  expect schedule_for([], none).ending == :nothing_helps
}
