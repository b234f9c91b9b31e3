import ./areas { Areas }
import ./model
import ./samples { SmallBudget, SmallExposure, SmallSurvey, rect, small_exposures }
import ./sky { Camera, max_coordinate, max_seconds }

fn remaining(coverage: Coverage) -> i128 { Areas(coverage).shortfall }

fn outlook_of(coverage: Coverage, candidates: [Exposure]) -> Outlook {
  Outlook(coverage, candidates, Areas(coverage).deep_area)
}

fn gains(coverage: Coverage, candidates: [Exposure]) -> List<i128> {
  outlook_of(coverage, candidates).gains
}

fn gain_of(coverage: Coverage, next: Exposure) -> i128 { gains(coverage, [next])[0] }

test "time beyond the depth, or outside the target, removes nothing" {
  camera = Camera { sensors: [rect(0, 0, 2, 1)], defects: [] }
  survey = Survey { camera, target: rect(0, 0, 3, 1), depth: 10 }
  coverage = Coverage(survey, [Exposure { dx: 0, dy: 0, duration: 7 }])
  expect remaining(coverage) == 3 + 3 + 10
  expect gain_of(coverage, Exposure { dx: 1, dy: 0, duration: 100 }) == 3 + 10
  expect gain_of(coverage, Exposure { dx: 2, dy: 0, duration: 4 }) == 4
  expect gain_of(coverage, Exposure { dx: 3, dy: 0, duration: 4 }) == 0
}

test "the largest shortfall is exact" {
  whole = rect(-max_coordinate, -max_coordinate, 2 * max_coordinate, 2 * max_coordinate)
  longest = max_seconds * 1000
  survey = Survey {
    camera: Camera { sensors: [whole], defects: [] },
    target: whole,
    depth: longest,
  }

  coverage = Coverage(survey, [])
  expect remaining(coverage) == 40_000_000_000_000_000_000_000_000_000
  expect gain_of(coverage, Exposure { dx: 0, dy: 0, duration: longest }) == remaining(coverage)
}

test "shortfall and gain are the model's" (
  small: SmallSurvey,
  shots: List<SmallExposure>,
  runs: SmallBudget,
) {
  exposures = small_exposures(shots)
  for count, next in exposures {
    coverage = Coverage(small.survey(), exposures[..count], runs.budget())
    expect remaining(coverage) == model.shortfall(small.survey(), exposures[..count])
    expect gain_of(coverage, next) == model.gain(small.survey(), exposures[..count], next)

    // Candidates of different lengths are measured together.
    candidates = exposures[count..].first_items(3)
    expect gains(coverage, candidates)
      == candidates.map(each => i128(model.gain(small.survey(), exposures[..count], each)))
  }
}

test "after each exposure, the gains and the deep area are the model's" (
  small: SmallSurvey,
  shots: [SmallExposure; 5],
  offered: [SmallExposure; 3],
  runs: SmallBudget,
) {
  survey = small.survey()
  exposures = small_exposures(shots)
  candidates = small_exposures(offered)
  var coverage = Coverage(survey, exposures[..1], runs.budget())
  var ahead = outlook_of(coverage, candidates)
  for next in exposures[1..] {
    ahead.advance(coverage, candidates, next)
    coverage.add(next)
    expect ahead.gains == candidates.map(each => i128(model.gain(survey, coverage.exposures, each)))
    expect ahead.deep_area == model.deep_area(survey, coverage.exposures)
  }
}
