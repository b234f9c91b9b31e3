import ./coverage { Budget }
import ./model
import ./samples {
  Brief, SmallBudget, SmallExposure, SmallSurvey, short_row, shot, small_exposures,
}

fn choices(
  survey: Survey,
  taken: [Exposure],
  candidates: [Exposure],
  limit: Size? = none,
  constraints: Constraints = Constraints {},
  budget: Budget = Budget {},
) -> List<(Int, Int)> {
  var coverage = Coverage(survey, taken, budget)
  plan(edit coverage, model.deep_area(survey, taken), candidates, constraints, limit).steps
    .map(step => (Int(step.candidate), Int(step.gain)))
}

test "a tie of equal lengths goes to the first, and each choice changes the next" {
  expect choices(
    short_row(5),
    [],
    [shot(0, duration: 5), shot(1, duration: 5), shot(2, duration: 5)],
  ) == [(0, 10), (2, 10)]
}

test "a longer exposure only wins by the time that's needed" {
  expect choices(
    short_row(5),
    [shot(0, duration: 5)],
    [shot(1, duration: 900), shot(2, duration: 3)],
    1,
  ) == [(1, 6)]
}

test "a candidate is repeated for as long as it helps" {
  expect choices(short_row(5), [], [shot(0, duration: 2)]) == [(0, 4), (0, 4), (0, 2)]
}

test "a plan with no limit ends, even when each step removes very little" {
  expect choices(short_row(2000), [], [shot(0, duration: 1), shot(3, duration: 1)])
    == List.filled(2000, (0, 2)) + List.filled(2000, (1, 1))
}

test "nothing is planned if nothing helps, or the limit is 0" {
  expect choices(short_row(5), [], []).is_empty()
  expect choices(short_row(5), [], [shot(4, duration: 5), shot(-2, duration: 5)]).is_empty()
  expect choices(short_row(5), [shot(0, duration: 5), shot(2, duration: 5)], [shot(1, duration: 5)])
    .is_empty()
  expect choices(short_row(5), [], [shot(0, duration: 5)], 0).is_empty()
}

test "a step takes the best candidate that fits, and those taken use none of the night" {
  expect choices(
    short_row(9),
    [shot(9, duration: 99)],
    [shot(0, duration: 5), shot(2, duration: 2)],
    constraints: Constraints { night: 7 },
  ) == [(0, 10), (1, 4)]
}

test "a better candidate is passed over if it's too far away" {
  constraints = Constraints { night: 1005, slew: 1 }
  expect choices(
    short_row(5),
    [shot(0, duration: 5)],
    [shot(2, duration: 5), shot(1, duration: 5)],
    constraints: constraints,
  ) == [(1, 5)]
}

test "the plan is the model's" (
  small: SmallSurvey,
  taken: [SmallExposure; 2],
  offered: List<SmallExposure>,
  limit: Brief?,
  runs: SmallBudget,
) {
  survey = small.survey()
  expect choices(
    survey,
    small_exposures(taken),
    small_exposures(offered),
    limit,
    budget: runs.budget(),
  ) == model.plan(survey, small_exposures(taken), small_exposures(offered), limit)
}

test "a longer copy of a candidate that gives the whole depth is never used" (
  small: SmallSurvey,
  taken: [SmallExposure; 2],
  offered: List<SmallExposure>,
) {
  survey = small.survey()
  enough = small_exposures(offered).map(each => Exposure { ..each, duration: survey.depth })
  longer = enough.map(each => Exposure { ..each, duration: survey.depth + 1 })
  expect choices(survey, small_exposures(taken), longer + enough)
    .all(((index, _)) => index >= longer.size)
}
