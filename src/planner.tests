import ./coverage { Budget }
import ./model
import ./samples { Brief, SmallBudget, SmallExposure, SmallSurvey, rect, small_exposures }
import ./sky { Camera }

fn choices(
  survey: Survey,
  taken: [Exposure],
  candidates: [Exposure],
  limit: Size? = none,
  constraints: Constraints = Constraints {},
  budget: Budget = Budget {},
) -> List<(Int, Int)> {
  var coverage = Coverage(survey, taken, budget)
  plan(edit coverage, model.deep_area(survey, taken), candidates, constraints, limit).steps
    .map(step => (Int(step.candidate), Int(step.gain)))
}

// One sensor, 2 pixels wide, and a target that's 4 wide.
fn row(depth: Int) -> Survey {
  Survey {
    camera: Camera { sensors: [rect(0, 0, 2, 1)], defects: [] },
    target: rect(0, 0, 4, 1),
    depth,
  }
}

fn shot(dx: Int, duration: Int) -> Exposure { Exposure { dx, dy: 0, duration } }

test "a tie of equal lengths goes to the first, and each choice changes the next" {
  expect choices(row(5), [], [shot(0, 5), shot(1, 5), shot(2, 5)]) == [(0, 10), (2, 10)]
}

test "a longer exposure only wins by the time that's needed" {
  expect choices(row(5), [shot(0, 5)], [shot(1, 900), shot(2, 3)], 1) == [(1, 6)]
}

test "a candidate is repeated for as long as it helps" {
  expect choices(row(5), [], [shot(0, 2)]) == [(0, 4), (0, 4), (0, 2)]
}

test "a plan with no limit ends, even when each step removes very little" {
  expect choices(row(2000), [], [shot(0, 1), shot(3, 1)])
    == List.filled(2000, (0, 2)) + List.filled(2000, (1, 1))
}

test "nothing is planned if nothing helps, or the limit is 0" {
  expect choices(row(5), [], []).is_empty()
  expect choices(row(5), [], [shot(4, 5), shot(-2, 5)]).is_empty()
  expect choices(row(5), [shot(0, 5), shot(2, 5)], [shot(1, 5)]).is_empty()
  expect choices(row(5), [], [shot(0, 5)], 0).is_empty()
}

test "a step takes the best candidate that fits, and those taken use none of the night" {
  expect choices(row(9), [shot(9, 99)], [shot(0, 5), shot(2, 2)], constraints: Constraints {
    night: 7,
  }) == [(0, 10), (1, 4)]
}

test "a better candidate is passed over if it's too far away" {
  constraints = Constraints { night: 1005, slew: 1 }
  expect choices(row(5), [shot(0, 5)], [shot(2, 5), shot(1, 5)], constraints: constraints)
    == [(1, 5)]
}

test "the plan is the model's" (
  small: SmallSurvey,
  taken: [SmallExposure; 2],
  offered: List<SmallExposure>,
  limit: Brief?,
  runs: SmallBudget,
) {
  survey = small.survey()
  expect choices(
    survey,
    small_exposures(taken),
    small_exposures(offered),
    limit,
    budget: runs.budget(),
  ) == model.plan(survey, small_exposures(taken), small_exposures(offered), limit)
}

test "a longer copy of a candidate that gives the whole depth is never used" (
  small: SmallSurvey,
  taken: [SmallExposure; 2],
  offered: List<SmallExposure>,
) {
  survey = small.survey()
  enough = small_exposures(offered).map(each => Exposure { ..each, duration: survey.depth })
  longer = enough.map(each => Exposure { ..each, duration: survey.depth + 1 })
  expect choices(survey, small_exposures(taken), longer + enough)
    .all(((index, _)) => index >= longer.size)
}
