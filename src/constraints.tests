import ./samples { rect, shot }
import ./sky { max_coordinate }

test "a move takes its longer axis over the slew, rounded up" {
  expect Constraints { slew: 3 }.wait([shot(0, 0)], each(shot(4, -1), shot(-4, 4), shot(2, -4)))
    == 1334
  expect Constraints { slew: 3 }.wait([shot(9, 9), shot(1, 1)], shot(4, 1)) == 1000
  expect Constraints { slew: max_slew }.wait([shot(0, 0)], shot(0, 1)) == 1

  far = max_coordinate
  expect Constraints { slew: 1 }.wait([shot(far, 0)], shot(-far, 0)) == 2_000_000_000_000
}

test "the camera reads out during a move" {
  both = Constraints { readout: 1500, slew: 2 }
  expect [0, 2, 3, 4].map(dx => both.wait([shot(0, 0)], shot(dx, 0))) == [1500, 1500, 1500, 2000]
}

test "nothing moves without a slew, or before the first exposure of all" {
  expect Constraints {}.wait([shot(0, 0)], shot(50, 50)) == 0
  expect Constraints { slew: 1 }.wait([], shot(50, 50)) == 0
  expect Constraints { readout: 7, slew: 1 }.wait([], shot(50, 50)) == 7
}

test "an exposure may end just as the night does, but no later" {
  short = Constraints { night: 5000, readout: 1500 }
  next = shot(0, duration: 1000)
  expect short.fits([], 2500, next)
  expect not short.fits([], 2501, next)
  expect Constraints { readout: 1500 }.fits([], 1 << 60, next)
}

test "a goal is met by the exact count, even on the largest target" {
  far = max_coordinate
  whole = rect(-far, -far, 2 * far, 2 * far)
  expect Constraints { goal: 9950 }.meets_goal(3_980_000_000_000_000_000, whole)
  expect not Constraints { goal: 9950 }.meets_goal(3_979_999_999_999_999_999, whole)
  expect not Constraints {}.meets_goal(whole.area(), whole)
}
