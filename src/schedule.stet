// Works out everything that's said about a plan, so that the report only has to print it.
import ./areas { Areas, Share }
import ./constraints { Constraints, Goal }
import ./coverage { Coverage }
import ./planner { Plan, Step }
import ./sky { Exposure, Survey }

// `leaves` is the shortfall after the step, and `deep` is the share of the target that has then
// reached the depth. `deep` is none if there are no constraints.
pub data Row { step: Step, leaves: i128, deep: Share? }

pub spec fn Row.shows_deep(
  self,
  survey: Survey,
  after: [Exposure],
  constraints: Constraints,
) -> Bool {
  match @deep {
    some(share) => {
      not constraints.is_empty() and share.describes(survey.deep_area(after), survey.target.area())
    }
    none => constraints.is_empty()
  }
}

pub type Ending =
  | deep_enough
  | goal_met(Goal)
  | at_limit
  | nothing_helps
  | nothing_fits(time_left: Int)

// `time` is that of the exposures, without the waits.
pub data Schedule { rows: List<Row>, time: Int, ending: Ending }

pub spec fn Schedule.steps(self) -> List<Step> { @rows.map(row => row.step) }
pub spec fn Schedule.exposures(self) -> List<Exposure> { @rows.map(row => row.step.exposure) }

pub spec fn Schedule.describes(
  self,
  survey: Survey,
  taken: [Exposure],
  candidates: [Exposure],
  constraints: Constraints,
  limit: Size?,
) -> Bool {
  all = taken + @exposures()
  used = planner.time_used(@steps())
  is_unfinished = not survey.is_deep_enough(all) and not constraints.is_goal_met(survey, all)
  (every k in 0..@rows.size {
    before = all[..taken.size + k]
    after = all[..taken.size + k + 1]
    clock = planner.time_used(@steps()[..k])
    planner.is_best(survey, before, candidates, constraints, clock, @rows[k].step)
      and not constraints.is_goal_met(survey, before)
      and @rows[k].leaves == survey.shortfall(after)
      and @rows[k].shows_deep(survey, after, constraints)
  })
    and @time == @exposures().sum(exposure => exposure.duration)
    and (if constraints.night is some(night) { used <= night })
    and (if limit is some(most) { @rows.size <= most })
    and match @ending {
      :deep_enough => survey.is_deep_enough(all)
      :goal_met(goal) => {
        not survey.is_deep_enough(all)
          and constraints.is_goal_met(survey, all)
          and constraints.goal == goal
      }
      :at_limit => is_unfinished and limit == @rows.size
      :nothing_helps => {
        is_unfinished and limit != @rows.size and planner.none_helps(survey, all, candidates)
      }
      :nothing_fits(time_left) => {
        is_unfinished
          and limit != @rows.size
          and not planner.none_helps(survey, all, candidates)
          and planner.none_that_helps_fits(survey, all, candidates, constraints, used)
          and constraints.night is some(night)
          and time_left == night - used
      }
    }
}

// Makes the plan, and adds its exposures to the coverage. `start` is the table that it starts from.
pub fn make(
  edit coverage: Coverage,
  start: Areas,
  candidates: [Exposure],
  constraints: Constraints,
  limit: Size?,
) -> Schedule {
  proved require start.describes(coverage.survey, coverage.exposures)
  claim result.describes(coverage.survey, old coverage.exposures, candidates, constraints, limit)
  claim coverage.survey == old coverage.survey
  claim coverage.exposures == old coverage.exposures + result.exposures()

  spec taken = coverage.exposures
  var lacking = start.shortfall, rows = List<Row>()
  Plan { steps, is_out_of_time } =
    planner.plan(edit coverage, start.deep_area, candidates, constraints, limit)
  for k, step in steps {
    invariant rows.map(row => row.step) == steps[..k]
    invariant lacking == coverage.survey.shortfall(coverage.exposures[..taken.size + k])
    invariant every j in 0..k {
      rows[j].leaves == coverage.survey.shortfall(coverage.exposures[..taken.size + j + 1])
    }

    invariant every j in 0..k {
      rows[j].shows_deep(coverage.survey, coverage.exposures[..taken.size + j + 1], constraints)
    }

    prove coverage.exposures[..taken.size + k + 1]
      == coverage.exposures[..taken.size + k] + [step.exposure]
    lacking -= step.gain
    deep = step.deep_area.map(area => areas.share(area, coverage.survey.target.area()))
    rows.push(Row { step, leaves: lacking, deep })
  }

  prove rows.map(row => row.step.exposure) == steps.map(step => step.exposure)
  proof no_shortfall_is_deep_enough(coverage.survey, coverage.exposures)
  deep_area = steps.last()?.deep_area else start.deep_area
  ending: Ending = if lacking == 0 {
    :deep_enough
  } else if constraints.goal is some(goal)
      and constraints.meets_goal(deep_area, coverage.survey.target) {
    :goal_met(goal)
  } else if limit == steps.size {
    :at_limit
  } else if constraints.night is some(night) and is_out_of_time {
    :nothing_fits(night - (steps.last()?.clock else 0))
  } else {
    :nothing_helps
  }

  Schedule { rows, time: steps.sum(step => Int(step.exposure.duration)), ending }
}

proof fn no_shortfall_is_deep_enough(survey: Survey, exposures: [Exposure]) {
  claim (survey.shortfall(exposures) == 0) == survey.is_deep_enough(exposures)

  target = survey.target
  prove every x in target.left..target.right {
    survey.column_shortfall(exposures, x) >= 0
      and (survey.column_shortfall(exposures, x) == 0)
        == every y in target.bottom..target.top { survey.total_at(exposures, x, y) >= survey.depth }
  } by {
    zero_sum(
      target.bottom,
      target.top,
      y => max(survey.depth - survey.total_at(exposures, x, y), 0),
    )
  }

  zero_sum(target.left, target.right, x => survey.column_shortfall(exposures, x))
}

// Terms that aren't negative add up to 0 just if they all are 0.
proof fn zero_sum(from: Int, to: Int, term: fn(Int) -> Int) {
  require every at in from..to { term(at) >= 0 }
  claim range_list(from, to).sum(term) >= 0
  claim (range_list(from, to).sum(term) == 0) == every at in from..to { term(at) == 0 }
  decreases max(to - from, 0)

  if from < to { zero_sum(from, to - 1, term) }
}
