import ./coverage { Budget }
import ./model
import ./samples { SmallBudget, SmallExposure, SmallSurvey, rect, small_exposures }
import ./sky { Camera, Exposure, Survey, max_coordinate }

fn pairs(survey: Survey, exposures: [Exposure], budget: Budget = Budget {}) -> List<(Int, Int)> {
  levels(Coverage(survey, exposures, budget)).map(level => (level.total, level.area))
}

test "a target that nothing has touched is all at zero" {
  camera = Camera { sensors: [rect(0, 0, 4, 4)], defects: [] }
  survey = Survey { camera, target: rect(4, 0, 3, 5), depth: 1 }
  expect pairs(survey, []) == [(0, 15)]
  expect pairs(survey, [Exposure { dx: 0, dy: 0, duration: 7 }]) == [(0, 15)]
}

test "the largest target and the largest shifts are counted exactly" {
  far = max_coordinate
  whole = rect(-far, -far, 2 * far, 2 * far)
  survey = Survey { camera: Camera { sensors: [whole], defects: [] }, target: whole, depth: 1 }
  taken = [Exposure { dx: far, dy: far, duration: 5 }, Exposure { dx: -far, dy: -far, duration: 5 }]
  expect pairs(survey, taken) == [(0, 2 * far * far), (5, 2 * far * far)]
}

test "the areas are the model's" (
  small: SmallSurvey,
  taken: List<SmallExposure>,
  runs: SmallBudget,
) {
  exposures = small_exposures(taken)
  expect pairs(small.survey(), exposures, runs.budget()) == model.levels(small.survey(), exposures)
}

test "the deep area is the model's" (
  small: SmallSurvey,
  shots: List<SmallExposure>,
  runs: SmallBudget,
) {
  exposures = small_exposures(shots)
  expect deep_area(levels(Coverage(small.survey(), exposures, runs.budget())), small.depth)
    == model.deep_area(small.survey(), exposures)
}
