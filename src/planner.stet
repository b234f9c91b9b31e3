// Chooses further shifts, one at a time, and decides when to stop.
part proofs/planner

import ./constraints { Constraints, Goal }
import ./coverage { Coverage }
import ./outlook { Outlook }
import ./proofs/sums { one_if }
import ./sky { Exposure, Rect, Survey }

// `candidate` is the exposure's index among the candidates, and `gain` is the shortfall it removes.
// `clock` and `deep_area` are as the exposure ends.
pub data Step {
  candidate: Size,
  exposure: Exposure,
  gain: i128,
  wait: Int,
  clock: Int,
  deep_area: Int,
}

// Why a plan stopped. If several of these are true, it's the first of them.
pub type Ending =
  | deep_enough
  | goal_met(Goal)
  | at_limit
  | nothing_helps
  | nothing_fits(time_left: Int)

pub data Plan { steps: List<Step>, ending: Ending }

// The time that these steps take, with their waits.
pub spec fn time_used(steps: [Step]) -> Int {
  steps.sum(step => step.wait + step.exposure.duration)
}

// The chosen candidate fits and helps. Of those that fit, none helps more. None that helps as much
// is shorter, or is as short and listed earlier. `clock` is the time that the plan has used so far.
pub spec fn is_best_candidate(
  survey: Survey,
  before: [Exposure],
  candidates: [Exposure],
  constraints: Constraints,
  clock: Int,
  chosen: Size,
) -> Bool {
  if chosen >= candidates.size { return false }
  best = candidates[chosen]
  constraints.has_time_for(before, clock, best)
    and survey.gain(before, best) > 0
    and (every i in 0..candidates.size {
      if constraints.has_time_for(before, clock, candidates[i]) {
        survey.gain(before, candidates[i]) <= survey.gain(before, best)
      }
    })
    and (every i in 0..candidates.size {
      if constraints.has_time_for(before, clock, candidates[i])
          and survey.gain(before, candidates[i]) == survey.gain(before, best) {
        candidates[i].duration > best.duration
          or (candidates[i].duration == best.duration and i >= chosen)
      }
    })
}

// The step takes the best candidate, and has that candidate's gain, wait and clock.
pub spec fn is_best(
  survey: Survey,
  before: [Exposure],
  candidates: [Exposure],
  constraints: Constraints,
  clock: Int,
  step: Step,
) -> Bool {
  is_best_candidate(survey, before, candidates, constraints, clock, step.candidate)
    and step.exposure == candidates[step.candidate]
    and step.gain == survey.gain(before, step.exposure)
    and step.wait == constraints.wait_between(before, step.exposure)
    and step.clock == clock + step.wait + step.exposure.duration
}

pub spec fn none_helps(survey: Survey, before: [Exposure], candidates: [Exposure]) -> Bool {
  every i in 0..candidates.size { survey.gain(before, candidates[i]) <= 0 }
}

pub spec fn none_that_helps_fits(
  survey: Survey,
  before: [Exposure],
  candidates: [Exposure],
  constraints: Constraints,
  clock: Int,
) -> Bool {
  every i in 0..candidates.size {
    if constraints.has_time_for(before, clock, candidates[i]) {
      survey.gain(before, candidates[i]) <= 0
    }
  }
}

// The ending is true after these steps, and no earlier one is. `all` has the exposures that were
// taken, and then those of the steps.
pub spec fn Ending.describes(
  self,
  survey: Survey,
  all: [Exposure],
  steps: [Step],
  candidates: [Exposure],
  constraints: Constraints,
  limit: Size?,
) -> Bool {
  is_unfinished = not survey.is_deep_enough(all) and not constraints.is_goal_met(survey, all)
  match self {
    :deep_enough => survey.is_deep_enough(all)
    :goal_met(goal) => {
      not survey.is_deep_enough(all)
        and constraints.is_goal_met(survey, all)
        and constraints.goal == goal
    }
    :at_limit => is_unfinished and limit == steps.size
    :nothing_helps => is_unfinished and limit != steps.size and none_helps(survey, all, candidates)
    :nothing_fits(time_left) => {
      is_unfinished
        and limit != steps.size
        and not none_helps(survey, all, candidates)
        and none_that_helps_fits(survey, all, candidates, constraints, time_used(steps))
        and constraints.night is some(night)
        and time_left == night - time_used(steps)
    }
  }
}

// The time that has been spent with the telescope at the same shift as `next`.
pub spec fn time_at_shift(before: [Exposure], next: Exposure) -> Int {
  before.sum(each => if each.dx == next.dx and each.dy == next.dy { each.duration } else { 0 })
}

// Adds candidates to the coverage until one of the endings is true. `deep_area` is how much of the
// target has already reached the depth.
pub fn plan(
  edit coverage: Coverage,
  deep_area: Int,
  candidates: [Exposure],
  constraints: Constraints,
  limit: Size?,
) -> Plan {
  proved require deep_area == coverage.survey.deep_area(coverage.exposures)

  // Even with no limit it ends, since each step removes some of a shortfall that can't go below 0.
  claim terminates

  claim coverage.survey == old coverage.survey
  claim coverage.exposures == old coverage.exposures + result.steps.map(step => step.exposure)

  // Each step is the best, given what was taken and the steps before it.
  claim every k in 0..result.steps.size {
    is_best(
      coverage.survey,
      coverage.exposures[..(old coverage.exposures).size + k],
      candidates,
      constraints,
      time_used(result.steps[..k]),
      result.steps[k],
    )
  }

  // Each step has the count of the pixels that are deep enough after it.
  claim every k in 0..result.steps.size {
    after = coverage.exposures[..(old coverage.exposures).size + k + 1]
    result.steps[k].deep_area == coverage.survey.deep_area(after)
      and 0 <= result.steps[k].deep_area <= coverage.survey.target.area()
  }

  // No night is wasted on a shift that has already had the whole depth. So a candidate is used at
  // most `depth / duration` times, rounded up.
  claim every k in 0..result.steps.size {
    time_at_shift(coverage.exposures[..(old coverage.exposures).size + k], result.steps[k].exposure)
      < coverage.survey.depth
  } by {
    full_shift_gains_nothing(
      coverage.survey,
      coverage.exposures[..(old coverage.exposures).size + k],
      result.steps[k].exposure,
    )
  }

  // The plan, with all its waits, never runs past the night.
  claim if constraints.night is some(night) { time_used(result.steps) <= night }

  // No step is taken once the goal is met.
  claim every k in 0..result.steps.size {
    not constraints.is_goal_met(
      coverage.survey,
      coverage.exposures[..(old coverage.exposures).size + k],
    )
  }

  // The plan keeps to the limit, and only stops short of it at the goal, or when nothing more can
  // be gained in the time that's left.
  claim if limit is some(most) { result.steps.size <= most }
  claim limit == result.steps.size
    or constraints.is_goal_met(coverage.survey, coverage.exposures)
    or none_that_helps_fits(
      coverage.survey,
      coverage.exposures,
      candidates,
      constraints,
      time_used(result.steps),
    )

  // The reason that it gives for stopping is the true one.
  claim result.ending.describes(
    coverage.survey, coverage.exposures, result.steps, candidates, constraints, limit,
  )

  // What the steps are said to remove is all that's removed.
  claim coverage.survey.shortfall(coverage.exposures)
    == coverage.survey.shortfall(old coverage.exposures) - result.steps.sum(step => step.gain)

  var steps = List<Step>(), clock = 0
  var ahead = Outlook(coverage, candidates, deep_area)
  loop {
    decreases coverage.survey.shortfall(coverage.exposures)

    // The shortfall has fallen by just the gains of the steps so far.
    invariant coverage.survey.shortfall(coverage.exposures)
      == coverage.survey.shortfall(old coverage.exposures) - steps.sum(step => step.gain)
    invariant clock == time_used(steps)

    // The gains are carried from step to step, and are never out of date.
    invariant ahead.describes(coverage.survey, coverage.exposures, candidates)

    proof all_deep_is_deep_enough(coverage.survey, coverage.exposures)
    proof deep_enough_gains_nothing(coverage.survey, coverage.exposures, candidates)
    target = coverage.survey.target
    if reason_to_stop(ahead.deep_area, target, steps.size, constraints, limit) is some(ending) {
      return Plan { steps, ending }
    }

    candidate = best_candidate(coverage, candidates, ahead.gains, constraints, clock)
      else return Plan { steps, ending: why_no_candidate(ahead.gains, constraints, clock) }

    exposure = candidates[candidate]
    gain = ahead.gains[candidate]
    wait = constraints.wait(coverage.exposures, exposure)
    clock += wait + exposure.duration
    ahead.advance(coverage, candidates, exposure)
    coverage.add(exposure)
    proof deep_area_is_in_range(coverage.survey, coverage.exposures)
    steps.push(Step { candidate, exposure, gain, wait, clock, deep_area: ahead.deep_area })
  }
}

// The endings that don't depend on the candidates.
fn reason_to_stop(
  deep_area: Int,
  target: Rect,
  step_count: Size,
  constraints: Constraints,
  limit: Size?,
) -> Ending? {
  if deep_area == target.area() { return :deep_enough }
  if constraints.goal is some(goal) and constraints.meets_goal(deep_area, target) {
    return :goal_met(goal)
  }

  if limit == step_count { :at_limit } else { none }
}

// The ending when no candidate both fits and helps.
fn why_no_candidate(gains: [i128], constraints: Constraints, clock: Int) -> Ending {
  if constraints.night is some(night) and gains.any(gain => gain > 0) {
    :nothing_fits(night - clock)
  } else {
    :nothing_helps
  }
}

// The index of the candidate to take next, or none if none both fits and helps.
fn best_candidate(
  coverage: Coverage,
  candidates: [Exposure],
  gains: [i128],
  constraints: Constraints,
  clock: Int,
) -> Size? {
  proved require gains.size == candidates.size
  proved require every i in 0..candidates.size {
    gains[i] == coverage.survey.gain(coverage.exposures, candidates[i])
  }

  claim match result {
    some(chosen) =>
      is_best_candidate(coverage.survey, coverage.exposures, candidates, constraints, clock, chosen)
    none =>
      none_that_helps_fits(coverage.survey, coverage.exposures, candidates, constraints, clock)
  }

  var best: Size = 0, best_gain: i128 = 0
  for index, gain in gains {
    invariant best_gain == 0 or (best < index and best_gain > 0 and best_gain == gains[best])
    invariant best_gain == 0
      or constraints.has_time_for(coverage.exposures, clock, candidates[best])
    invariant every i in 0..index {
      if gains[i] > 0 and constraints.has_time_for(coverage.exposures, clock, candidates[i]) {
        gains[i] < best_gain
          or (gains[i] == best_gain
            and (candidates[i].duration > candidates[best].duration
              or (candidates[i].duration == candidates[best].duration and i >= best)))
      }
    }

    next = candidates[index]
    is_better =
      gain > best_gain or (gain == best_gain and next.duration < candidates[best].duration)
    if is_better and constraints.fits(coverage.exposures, clock, next) {
      best = index
      best_gain = gain
    }
  }

  if best_gain == 0 { none } else { best }
}
