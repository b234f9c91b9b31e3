import ./model
import ./samples {
  SmallBudget, SmallExposure, SmallSurvey, largest_survey, rect, shot, small_exposures,
}
import ./sky { Camera }

test "shares are rounded, but never to nothing or to everything" {
  expect [share(1, 3), share(2, 3), share(1, 20), share(7, 7)]
    == [Share.hundredths(3333), :hundredths(6667), :hundredths(500), :hundredths(10_000)]
  expect share(1, 4_000_000_000_000_000_000) == :nearly_none
  expect share(999_999, 1_000_000) == :nearly_all
}

test "a half rounds up, even at the ends" {
  expect [share(1, 20_001), share(1, 20_000), share(19_998, 19_999), share(19_999, 20_000)]
    == [Share.nearly_none, :hundredths(1), :hundredths(9999), :nearly_all]
}

test "the shortfall is what each pixel lacks, added up" {
  camera = Camera { sensors: [rect(0, 0, 2, 1)], defects: [] }
  survey = Survey { camera, target: rect(0, 0, 3, 1), depth: 10 }
  expect Areas(Coverage(survey, [shot(0, duration: 7)])).shortfall == 3 + 3 + 10
}

test "the largest shortfall is exact" {
  expect Areas(Coverage(largest_survey(), [])).shortfall == 40_000_000_000_000_000_000_000_000_000
}

test "the shortfall is the model's" (
  small: SmallSurvey,
  shots: List<SmallExposure>,
  runs: SmallBudget,
) {
  exposures = small_exposures(shots)
  for count in 0..=exposures.size {
    coverage = Coverage(small.survey(), exposures[..count], runs.budget())
    expect Areas(coverage).shortfall == model.shortfall(small.survey(), exposures[..count])
  }
}
