import ./model
import ./samples { SmallExposure, small_exposures }
import ./sky { max_coordinate }

fn at(dx: Int, dy: Int = 0) -> Exposure { Exposure { dx, dy, duration: 10_000 } }

test "the route starts at the last shift taken, or else with the first step" {
  planned = [at(9), at(0), at(5)]
  expect nearest_first([at(9), at(1)], planned) == [1, 2, 0]
  expect nearest_first([], planned) == [0, 2, 1]
  expect nearest_first([at(0)], []).is_empty() and nearest_first([], []).is_empty()
}

test "the distance is the larger of the two changes" {
  expect nearest_first([at(0)], [at(5, 0), at(-4, 4)]) == [1, 0]
  expect nearest_first([at(0)], [at(1, -5), at(4, 0)]) == [1, 0]

  far = max_coordinate
  expect nearest_first([at(-far, far)], [at(far, far), at(far - 1, 1 - far)]) == [1, 0]
}

test "a tie goes to the lower step, and each step at a shift keeps its place" {
  expect nearest_first([at(0)], [at(2), at(-2), at(2), at(-2)]) == [0, 2, 1, 3]
  expect nearest_first([at(0)], [at(-2), at(2), at(0), at(-2)]) == [2, 0, 3, 1]
}

test "the order is the model's" (earlier: List<SmallExposure>, steps: List<SmallExposure>) {
  taken = small_exposures(earlier)
  planned = small_exposures(steps)
  expect nearest_first(taken, planned).map(index => Int(index))
    == model.nearest_first(taken, planned)
}
