import ./model
import ./samples { SmallExposure, shot, small_exposures }
import ./sky { max_coordinate }

test "the route starts at the last shift taken, or else with the first step" {
  planned = [shot(9), shot(0), shot(5)]
  expect nearest_first([shot(9), shot(1)], planned) == [1, 2, 0]
  expect nearest_first([], planned) == [0, 2, 1]
  expect nearest_first([shot(0)], []).is_empty() and nearest_first([], []).is_empty()
}

test "the distance is the larger of the two changes" {
  expect nearest_first([shot(0)], [shot(5, 0), shot(-4, 4)]) == [1, 0]
  expect nearest_first([shot(0)], [shot(1, -5), shot(4, 0)]) == [1, 0]

  far = max_coordinate
  expect nearest_first([shot(-far, far)], [shot(far, far), shot(far - 1, 1 - far)]) == [1, 0]
}

test "a tie goes to the lower step, and each step at a shift keeps its place" {
  expect nearest_first([shot(0)], [shot(2), shot(-2), shot(2), shot(-2)]) == [0, 2, 1, 3]
  expect nearest_first([shot(0)], [shot(-2), shot(2), shot(0), shot(-2)]) == [2, 0, 3, 1]
}

test "the order is the model's" (earlier: List<SmallExposure>, steps: List<SmallExposure>) {
  taken = small_exposures(earlier)
  planned = small_exposures(steps)
  expect nearest_first(taken, planned).map(index => Int(index))
    == model.nearest_first(taken, planned)
}

fn times(route: Route) -> List<(Int, Int, Int)> {
  route.stops.map(stop => (Int(stop.step), stop.wait, stop.clock))
}

test "each wait is for the move from the stop before" {
  route = Route([shot(0)], [shot(18), shot(4), shot(4)], Constraints { readout: 500, slew: 3 })
  expect times(route) == [(1, 1334, 11_334), (2, 500, 21_834), (0, 4667, 36_501)]
  expect route.end == 36_501
}

// In this order it takes 48 s, and nearest first it takes 50 s.
fn detour(night: Int?) -> Route {
  Route([shot(0)], [shot(-2), shot(1), shot(3), shot(4)], Constraints { night, slew: 1 })
}

test "the plan's order is kept if nearest first would run past the night" {
  route = detour(each(48_000, 49_999))
  expect times(route)
    == [(0, 2000, 12_000), (1, 3000, 25_000), (2, 2000, 37_000), (3, 1000, 48_000)]
  expect route.end == 48_000 and route.keeps_plan_order
}

test "nearest first is used whenever it fits, even if it's slower" {
  route = detour(each(none, 50_000))
  expect times(route)
    == [(1, 1000, 11_000), (2, 2000, 23_000), (3, 1000, 34_000), (0, 6000, 50_000)]
  expect route.end == 50_000 and not route.keeps_plan_order
}
