// Puts a plan's steps into the order in which to observe them.
import ./constraints { Constraints }
import ./sky { Exposure }

// `step` is the exposure's index in the plan, and `clock` is as the exposure ends.
pub data Stop { step: Size, exposure: Exposure, wait: Int, clock: Int }

// `end` is the last clock. `keeps_plan_order` means that nearest first would run past the night.
pub data Route { stops: List<Stop>, end: Int, keeps_plan_order: Bool }

pub fn Route.new(taken: [Exposure], planned: [Exposure], constraints: Constraints) -> Route {
  nearest = follow(nearest_first(taken, planned), taken, planned, constraints)

  // Nearest first can take longer than the plan's own order, and only that one was made to fit.
  if constraints.night is some(night) and nearest.end > night {
    as_planned = follow(plan_order(planned), taken, planned, constraints)
    return Route { ..as_planned, keeps_plan_order: true }
  }

  nearest
}

// Works out the waits and the clocks for taking the planned exposures in this order.
fn follow(
  order: [Size],
  taken: [Exposure],
  planned: [Exposure],
  constraints: Constraints,
) -> Route {
  var stops = List<Stop>(), before = copy taken, clock = 0
  for step in order {
    exposure = planned[step]
    wait = constraints.wait(before, exposure)
    clock += wait + exposure.duration
    stops.push(Stop { step, exposure, wait, clock })
    before.push(exposure)
  }

  Route { stops, end: clock, keeps_plan_order: false }
}

fn plan_order(planned: [Exposure]) -> List<Size> {
  List.filled_by(planned.size, step => Size(step))
}

// The indexes of the planned exposures, in the order that always goes on to the nearest one.
fn nearest_first(taken: [Exposure], planned: [Exposure]) -> List<Size> {
  var here = taken.last() else planned.first() else return []
  var order = List<Size>(), left = plan_order(planned)
  while left.min_by(step => here.distance_to(planned[step])) is some(nearest) {
    // Nothing is nearer than the other steps at this shift, so they all come next. That makes one
    // search for each shift, where a long plan has far more steps than shifts.
    here = planned[nearest]
    order.extend(left.filter(step => here.distance_to(planned[step]) == 0))
    left.retain(step => here.distance_to(planned[step]) > 0)
  }

  order
}
