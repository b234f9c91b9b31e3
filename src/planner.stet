// Chooses further shifts, one at a time.
import ./constraints { Constraints }
import ./coverage { Coverage }
import ./outlook { Outlook }
import ./sky { Exposure, Survey }

// `candidate` is the exposure's index among the candidates, and `gain` is the shortfall it removes.
// `clock` and `deep_area` are as the exposure ends. `deep_area` is none if there are no
// constraints.
pub data Step {
  candidate: Size,
  exposure: Exposure,
  gain: i128,
  wait: Int,
  clock: Int,
  deep_area: Int? = none,
}

// `is_out_of_time` means that it ended because no candidate that would help fits.
pub data Plan { steps: List<Step>, is_out_of_time: Bool }

// The time that these steps take, with their waits.
pub spec fn time_used(steps: [Step]) -> Int {
  steps.sum(step => step.wait + step.exposure.duration)
}

// The step is a candidate that fits and helps. Of those that fit, none helps more. None that helps
// as much is shorter, or is as short and listed earlier. `clock` is the time that the plan has used
// before it.
pub spec fn is_best(
  survey: Survey,
  before: [Exposure],
  candidates: [Exposure],
  constraints: Constraints,
  clock: Int,
  step: Step,
) -> Bool {
  step.candidate < candidates.size
    and step.exposure == candidates[step.candidate]
    and step.wait == constraints.wait_between(before, step.exposure)
    and step.clock == clock + step.wait + step.exposure.duration
    and constraints.has_time_for(before, clock, step.exposure)
    and step.gain == survey.gain(before, step.exposure)
    and step.gain > 0
    and (every i in 0..candidates.size {
      if constraints.has_time_for(before, clock, candidates[i]) {
        survey.gain(before, candidates[i]) <= step.gain
      }
    })
    and (every i in 0..candidates.size {
      if constraints.has_time_for(before, clock, candidates[i])
          and survey.gain(before, candidates[i]) == step.gain {
        candidates[i].duration > step.exposure.duration
          or (candidates[i].duration == step.exposure.duration and i >= step.candidate)
      }
    })
}

pub spec fn none_helps(survey: Survey, before: [Exposure], candidates: [Exposure]) -> Bool {
  every i in 0..candidates.size { survey.gain(before, candidates[i]) <= 0 }
}

pub spec fn none_that_helps_fits(
  survey: Survey,
  before: [Exposure],
  candidates: [Exposure],
  constraints: Constraints,
  clock: Int,
) -> Bool {
  every i in 0..candidates.size {
    if constraints.has_time_for(before, clock, candidates[i]) {
      survey.gain(before, candidates[i]) <= 0
    }
  }
}

// The time that has been spent with the telescope at the same shift as `next`.
pub spec fn time_at_shift(before: [Exposure], next: Exposure) -> Int {
  before.sum(each => if each.dx == next.dx and each.dy == next.dy { each.duration } else { 0 })
}

// Adds candidates to the coverage until the goal is met, it has added `limit` of them, or none that
// fits helps. `deep_area` is how much of the target has already reached the depth.
pub fn plan(
  edit coverage: Coverage,
  deep_area: Int,
  candidates: [Exposure],
  constraints: Constraints,
  limit: Size?,
) -> Plan {
  proved require deep_area == coverage.survey.deep_area(coverage.exposures)

  // Even with no limit it ends, since each step removes some of a shortfall that can't go below 0.
  claim terminates

  claim coverage.survey == old coverage.survey
  claim coverage.exposures == old coverage.exposures + result.steps.map(step => step.exposure)

  // Each step is the best, given what was taken and the steps before it.
  claim every k in 0..result.steps.size {
    is_best(
      coverage.survey,
      coverage.exposures[..(old coverage.exposures).size + k],
      candidates,
      constraints,
      time_used(result.steps[..k]),
      result.steps[k],
    )
  }

  // Under constraints, each step has the count of the pixels that are deep enough after it.
  claim every k in 0..result.steps.size {
    after = coverage.exposures[..(old coverage.exposures).size + k + 1]
    match result.steps[k].deep_area {
      some(area) => {
        not constraints.is_empty()
          and area == coverage.survey.deep_area(after)
          and 0 <= area <= coverage.survey.target.area()
      }
      none => constraints.is_empty()
    }
  }

  // No night is wasted on a shift that has already had the whole depth. So a candidate is used at
  // most `depth / duration` times, rounded up.
  claim every k in 0..result.steps.size {
    time_at_shift(coverage.exposures[..(old coverage.exposures).size + k], result.steps[k].exposure)
      < coverage.survey.depth
  } by {
    full_shift_gains_nothing(
      coverage.survey,
      coverage.exposures[..(old coverage.exposures).size + k],
      result.steps[k].exposure,
    )
  }

  // The plan, with all its waits, never runs past the night.
  claim if constraints.night is some(night) { time_used(result.steps) <= night }

  // No step is taken once the goal is met.
  claim every k in 0..result.steps.size {
    not constraints.is_goal_met(
      coverage.survey,
      coverage.exposures[..(old coverage.exposures).size + k],
    )
  }

  // The plan keeps to the limit, and only stops short of it at the goal, or when nothing more can
  // be gained in the time that's left.
  claim if limit is some(most) { result.steps.size <= most }
  claim limit == result.steps.size
    or constraints.is_goal_met(coverage.survey, coverage.exposures)
    or (none_that_helps_fits(
      coverage.survey,
      coverage.exposures,
      candidates,
      constraints,
      time_used(result.steps),
    ) and result.is_out_of_time == not none_helps(coverage.survey, coverage.exposures, candidates))

  // What the steps are said to remove is all that's removed.
  claim coverage.survey.shortfall(coverage.exposures)
    == coverage.survey.shortfall(old coverage.exposures) - result.steps.sum(step => step.gain)

  var steps = List<Step>(), clock = 0
  var ahead = Outlook(coverage, candidates, deep_area)
  while limit != steps.size {
    decreases coverage.survey.shortfall(coverage.exposures)
    invariant coverage.survey.shortfall(coverage.exposures)
      == coverage.survey.shortfall(old coverage.exposures) - steps.sum(step => step.gain)
    invariant clock == time_used(steps)

    // The gains are carried from step to step, and are never out of date.
    invariant ahead.describes(coverage.survey, coverage.exposures, candidates)

    if constraints.meets_goal(ahead.deep_area, coverage.survey.target) { break }
    step = best_step(coverage, candidates, ahead.gains, constraints, clock)
      else return Plan { steps, is_out_of_time: ahead.gains.any(gain => gain > 0) }

    ahead.advance(coverage, candidates, step.exposure)
    coverage.add(step.exposure)
    proof deep_area_is_in_range(coverage.survey, coverage.exposures)
    clock = step.clock
    steps.push(Step {
      ..step,
      deep_area: if constraints.is_empty() { none } else { ahead.deep_area },
    })
  }

  Plan { steps, is_out_of_time: false }
}

fn best_step(
  coverage: Coverage,
  candidates: [Exposure],
  gains: [i128],
  constraints: Constraints,
  clock: Int,
) -> Step? {
  proved require gains.size == candidates.size
  proved require every i in 0..candidates.size {
    gains[i] == coverage.survey.gain(coverage.exposures, candidates[i])
  }

  claim match result {
    some(step) => is_best(coverage.survey, coverage.exposures, candidates, constraints, clock, step)
    none =>
      none_that_helps_fits(coverage.survey, coverage.exposures, candidates, constraints, clock)
  }

  var best: Size = 0, most: i128 = 0
  for index, gain in gains {
    invariant most == 0 or (best < index and most > 0 and most == gains[best])
    invariant most == 0 or constraints.has_time_for(coverage.exposures, clock, candidates[best])
    invariant every i in 0..index {
      if gains[i] > 0 and constraints.has_time_for(coverage.exposures, clock, candidates[i]) {
        gains[i] < most
          or (gains[i] == most
            and (candidates[i].duration > candidates[best].duration
              or (candidates[i].duration == candidates[best].duration and i >= best)))
      }
    }

    next = candidates[index]
    is_better = gain > most or (gain == most and next.duration < candidates[best].duration)
    if is_better and constraints.fits(coverage.exposures, clock, next) {
      best = index
      most = gain
    }
  }

  if most == 0 { return none }
  exposure = candidates[best]
  wait = constraints.wait(coverage.exposures, exposure)
  Step { candidate: best, exposure, gain: most, wait, clock: clock + wait + exposure.duration }
}

proof fn deep_area_is_in_range(survey: Survey, exposures: [Exposure]) {
  claim 0 <= survey.deep_area(exposures) <= survey.target.area()

  target = survey.target
  sum_bounds(
    range_list(target.left, target.right),
    x => survey.deep_in_column(exposures, x),
    0,
    target.height(),
  )
}

proof fn full_shift_gains_nothing(survey: Survey, before: [Exposure], next: Exposure) {
  claim if time_at_shift(before, next) >= survey.depth { survey.gain(before, next) == 0 }

  if time_at_shift(before, next) < survey.depth { return }
  prove every x in survey.target.left..survey.target.right {
    survey.column_shortfall(before, x) == survey.column_shortfall(before + [next], x)
  } by {
    prove every y in survey.target.bottom..survey.target.top {
      max(survey.depth - survey.total_at(before, x, y), 0)
        == max(survey.depth - survey.total_at(before + [next], x, y), 0)
    } by {
      // A pixel that `next` would reach was reached by each earlier exposure at that shift.
      prove if survey.camera.is_live(x - next.dx, y - next.dy) {
        survey.total_at(before, x, y) >= time_at_shift(before, next)
      }
    }
  }
}
