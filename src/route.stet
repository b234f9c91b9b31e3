// Puts a plan's steps into the order in which to observe them.
import ./constraints { Constraints }
import ./sky { Exposure }

// `step` is the exposure's index in the plan, and `clock` is as the exposure ends.
pub data Stop { step: Size, exposure: Exposure, wait: Int, clock: Int }

// `end` is the last clock. `keeps_plan_order` means that nearest first would run past the night.
pub data Route { stops: List<Stop>, end: Int, keeps_plan_order: Bool }

pub spec fn Route.order(self) -> List<Size> { @stops.map(stop => stop.step) }
pub spec fn Route.exposures(self) -> List<Exposure> { @stops.map(stop => stop.exposure) }

pub spec fn Route.describes(
  self,
  taken: [Exposure],
  planned: [Exposure],
  constraints: Constraints,
) -> Bool {
  has_each_step_once(@order(), planned)
    and @exposures() == in_order(@order(), planned)
    and @is_timed(taken, constraints)
    and (if constraints.night is some(night) { @end <= night })
    and if @keeps_plan_order {
      (every k in 0..@stops.size { @stops[k].step == k })
        and constraints.night is some(night)
        and any order: List<Size> {
          is_nearest_first(order, taken, planned)
            and time_for(taken, in_order(order, planned), constraints) > night
        }
    } else {
      is_nearest_first(@order(), taken, planned)
    }
}

// Each wait and clock is right for the order of the stops.
spec fn Route.is_timed(self, taken: [Exposure], constraints: Constraints) -> Bool {
  @end == time_for(taken, @exposures(), constraints) and every k in 0..@stops.size {
    @stops[k].wait == constraints.wait_between(taken + @exposures()[..k], @stops[k].exposure)
      and @stops[k].clock == time_for(taken, @exposures()[..k + 1], constraints)
  }
}

// The time that these exposures take in this order, with their waits.
pub spec fn time_for(taken: [Exposure], exposures: [Exposure], constraints: Constraints) -> Int {
  last = exposures.last() else return 0
  earlier = exposures[..exposures.size - 1]
  wait = constraints.wait_between(taken + earlier, last)
  time_for(taken, earlier, constraints) + wait + last.duration
}

// The default only gives it a value for every order. `has_each_step_once` rules out such a step.
spec fn in_order(order: [Size], planned: [Exposure]) -> List<Exposure> {
  order.map(step => planned.get(step) else Exposure { dx: 0, dy: 0, duration: 1 })
}

spec fn has_each_step_once(order: [Size], planned: [Exposure]) -> Bool {
  every step: Size {
    order.count_of(step) == if step < planned.size { 1 } else { 0 }
  }
}

// Each step is preferred to all those after it, from where the telescope then is.
spec fn is_nearest_first(order: [Size], taken: [Exposure], planned: [Exposure]) -> Bool {
  has_each_step_once(order, planned)
    and (every step in order { step < planned.size })
    and every k in 0..order.size {
      every later in k + 1..order.size {
        is_preferred(place_before(k, order, taken, planned), planned, order[k], order[later])
      }
    }
}

// With nothing taken, starting at the first step's own shift puts that step first.
spec fn place_before(k: Int, order: [Size], taken: [Exposure], planned: [Exposure]) -> Exposure {
  if k > 0 { planned[order[k - 1]] } else { taken.last() else planned[0] }
}

// One step is nearer than the other, or is as near and has the lower number.
spec fn is_preferred(from: Exposure, planned: [Exposure], step: Size, other: Size) -> Bool {
  near = distance(from, planned[step])
  far = distance(from, planned[other])
  near < far or (near == far and step < other)
}

spec fn distance(from: Exposure, to: Exposure) -> Int {
  max(max(to.dx - from.dx, from.dx - to.dx), max(to.dy - from.dy, from.dy - to.dy))
}

pub fn Route.new(taken: [Exposure], planned: [Exposure], constraints: Constraints) -> Route {
  proved require if constraints.night is some(night) {
    time_for(taken, planned, constraints) <= night
  }

  claim result.describes(taken, planned, constraints)

  nearest = follow(nearest_first(taken, planned), taken, planned, constraints)

  // Nearest first can take longer than the plan's own order, and only that one was made to fit.
  if constraints.night is some(night) and nearest.end > night {
    as_planned = follow(plan_order(planned), taken, planned, constraints)
    return Route { ..as_planned, keeps_plan_order: true }
  }

  nearest
}

// Works out the waits and the clocks for taking the planned exposures in this order.
fn follow(
  order: [Size],
  taken: [Exposure],
  planned: [Exposure],
  constraints: Constraints,
) -> Route {
  claim result.order() == order and result.exposures() == in_order(order, planned)
  claim result.is_timed(taken, constraints) and not result.keeps_plan_order

  var stops = List<Stop>(), before = copy taken, clock = 0
  for step in order {
    invariant before == taken + stops.map(stop => stop.exposure)
    invariant Route { stops, end: clock, keeps_plan_order: false }.is_timed(taken, constraints)

    exposure = planned[step]
    wait = constraints.wait(before, exposure)
    clock += wait + exposure.duration
    stops.push(Stop { step, exposure, wait, clock })
    before.push(exposure)
  }

  Route { stops, end: clock, keeps_plan_order: false }
}

fn plan_order(planned: [Exposure]) -> List<Size> {
  claim result.size == planned.size and every k in 0..result.size { result[k] == k }
  claim has_each_step_once(result, planned)

  List.filled_by(planned.size, step => Size(step))
}

// The indexes of the planned exposures, in the order that always goes on to the nearest one.
fn nearest_first(taken: [Exposure], planned: [Exposure]) -> List<Size> {
  claim terminates
  claim is_nearest_first(result, taken, planned)

  var here = taken.last() else planned.first() else return []
  var order = List<Size>(), left = plan_order(planned)
  while left.min_by(step => here.distance_to(planned[step])) is some(nearest) {
    decreases left.size
    invariant has_each_step_once(order + left, planned)
    invariant every step in order { step < planned.size }
    invariant every step in left { step < planned.size }
    invariant every j in 0..left.size {
      every i in 0..j { left[i] < left[j] }
    }

    invariant if left.size > 0 {
      distance(here, place_before(order.size, order, taken, planned)) == 0
    }

    invariant every k in 0..order.size {
      every later in k + 1..order.size {
        is_preferred(place_before(k, order, taken, planned), planned, order[k], order[later])
      }
    }

    invariant every k in 0..order.size {
      every other in left {
        is_preferred(place_before(k, order, taken, planned), planned, order[k], other)
      }
    }

    // Nothing is nearer than the other steps at this shift, so they all come next. That makes one
    // search for each shift, where a long plan has far more steps than shifts.
    here = planned[nearest]
    order.extend(left.filter(step => here.distance_to(planned[step]) == 0))
    left.retain(step => here.distance_to(planned[step]) > 0)
  }

  order
}
