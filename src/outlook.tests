import ./areas { Areas }
import ./model
import ./samples {
  SmallBudget, SmallExposure, SmallSurvey, largest_survey, rect, shot, small_exposures,
}
import ./sky { Camera }

fn outlook_of(coverage: Coverage, candidates: [Exposure]) -> Outlook {
  Outlook(coverage, candidates, Areas(coverage).deep_area)
}

fn gains(coverage: Coverage, candidates: [Exposure]) -> List<i128> {
  outlook_of(coverage, candidates).gains
}

fn gain_of(coverage: Coverage, next: Exposure) -> i128 { gains(coverage, [next])[0] }

test "time beyond the depth, or outside the target, removes nothing" {
  camera = Camera { sensors: [rect(0, 0, 2, 1)], defects: [] }
  survey = Survey { camera, target: rect(0, 0, 3, 1), depth: 10 }
  coverage = Coverage(survey, [shot(0, duration: 7)])
  expect gain_of(coverage, shot(1, duration: 100)) == 3 + 10
  expect gain_of(coverage, shot(2, duration: 4)) == 4
  expect gain_of(coverage, shot(3, duration: 4)) == 0
}

test "the largest gain is exact" {
  survey = largest_survey()
  expect gain_of(Coverage(survey, []), shot(0, duration: survey.depth))
    == 40_000_000_000_000_000_000_000_000_000
}

test "the gains are the model's" (
  small: SmallSurvey,
  shots: List<SmallExposure>,
  runs: SmallBudget,
) {
  exposures = small_exposures(shots)
  for count, next in exposures {
    coverage = Coverage(small.survey(), exposures[..count], runs.budget())
    expect gain_of(coverage, next) == model.gain(small.survey(), exposures[..count], next)

    // Candidates of different lengths are measured together.
    candidates = exposures[count..].first_items(3)
    expect gains(coverage, candidates)
      == candidates.map(each => i128(model.gain(small.survey(), exposures[..count], each)))
  }
}

test "after each exposure, the gains and the deep area are the model's" (
  small: SmallSurvey,
  shots: [SmallExposure; 5],
  offered: [SmallExposure; 3],
  runs: SmallBudget,
) {
  survey = small.survey()
  exposures = small_exposures(shots)
  candidates = small_exposures(offered)
  var coverage = Coverage(survey, exposures[..1], runs.budget())
  var ahead = outlook_of(coverage, candidates)
  for next in exposures[1..] {
    ahead.advance(coverage, candidates, next)
    coverage.add(next)
    expect ahead.gains == candidates.map(each => i128(model.gain(survey, coverage.exposures, each)))
    expect ahead.deep_area == model.deep_area(survey, coverage.exposures)
  }
}
