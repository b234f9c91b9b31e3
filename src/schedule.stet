// Works out everything that's said about a plan, so that the report only has to print it.
import ./areas { Areas, Share }
import ./constraints { Constraints }
import ./coverage { Coverage }
import ./planner { Ending, Plan, Step }
import ./sky { Exposure, Survey }

// `leaves` is the shortfall after the step, and `deep` is the share of the target that has then
// reached the depth.
pub data Row { step: Step, leaves: i128, deep: Share }

// `time` is that of the exposures, without the waits. `has_constraints` means that the input gave
// a night, a readout, a slew or a goal.
pub data Schedule { rows: List<Row>, time: Int, ending: Ending, has_constraints: Bool }

pub spec fn Schedule.steps(self) -> List<Step> { @rows.map(row => row.step) }
pub spec fn Schedule.exposures(self) -> List<Exposure> { @rows.map(row => row.step.exposure) }

pub spec fn Schedule.describes(
  self,
  survey: Survey,
  taken: [Exposure],
  candidates: [Exposure],
  constraints: Constraints,
  limit: Size?,
) -> Bool {
  all = taken + @exposures()
  used = planner.time_used(@steps())
  (every k in 0..@rows.size {
    before = all[..taken.size + k]
    after = all[..taken.size + k + 1]
    clock = planner.time_used(@steps()[..k])
    planner.is_best(survey, before, candidates, constraints, clock, @rows[k].step)
      and not constraints.is_goal_met(survey, before)
      and @rows[k].leaves == survey.shortfall(after)
      and @rows[k].deep.describes(survey.deep_area(after), survey.target.area())
  })
    and @time == @exposures().sum(exposure => exposure.duration)
    and (if constraints.night is some(night) { used <= night })
    and (if limit is some(most) { @rows.size <= most })
    and @ending.describes(survey, all, @steps(), candidates, constraints, limit)
    and @has_constraints == not constraints.is_empty()
}

// Makes the plan, and adds its exposures to the coverage. `start` is the table that it starts from.
pub fn make(
  edit coverage: Coverage,
  start: Areas,
  candidates: [Exposure],
  constraints: Constraints,
  limit: Size?,
) -> Schedule {
  proved require start.describes(coverage.survey, coverage.exposures)
  claim result.describes(coverage.survey, old coverage.exposures, candidates, constraints, limit)
  claim coverage.survey == old coverage.survey
  claim coverage.exposures == old coverage.exposures + result.exposures()

  spec taken = coverage.exposures
  var lacking = start.shortfall, rows = List<Row>()
  Plan { steps, ending } =
    planner.plan(edit coverage, start.deep_area, candidates, constraints, limit)
  for k, step in steps {
    invariant rows.map(row => row.step) == steps[..k]
    invariant lacking == coverage.survey.shortfall(coverage.exposures[..taken.size + k])
    invariant every j in 0..k {
      rows[j].leaves == coverage.survey.shortfall(coverage.exposures[..taken.size + j + 1])
    }

    invariant every j in 0..k {
      after = coverage.exposures[..taken.size + j + 1]
      rows[j].deep.describes(coverage.survey.deep_area(after), coverage.survey.target.area())
    }

    prove coverage.exposures[..taken.size + k + 1]
      == coverage.exposures[..taken.size + k] + [step.exposure]
    lacking -= step.gain
    deep = areas.share(step.deep_area, coverage.survey.target.area())
    rows.push(Row { step, leaves: lacking, deep })
  }

  prove rows.map(row => row.step.exposure) == steps.map(step => step.exposure)
  time = steps.sum(step => Int(step.exposure.duration))
  Schedule { rows, time, ending, has_constraints: not constraints.is_empty() }
}
