import ./model
import ./samples { Side, SmallBudget, SmallExposure, SmallSurvey, rect, small_exposures }
import ./sky { Camera, Exposure, Survey }

const unshifted = [Exposure { dx: 0, dy: 0, duration: 5 }]

fn all_patches(coverage: Coverage) -> List<Patch> { thin_patches(coverage, 1000).worst }

test "a gap is one patch, even where the strips beside it differ" {
  camera = Camera {
    sensors: [rect(0, 0, 9, 4), rect(0, 5, 9, 4)],
    defects: [rect(6, 7, 1, 1), rect(2, 0, 1, 2)],
  }

  coverage = Coverage(Survey { camera, target: rect(0, 0, 9, 9), depth: 5 }, unshifted)
  expect all_patches(coverage).map(patch => patch.rect)
    == [rect(0, 4, 9, 1), rect(2, 0, 1, 2), rect(6, 7, 1, 1)]
}

test "a small deep hole can matter more than a large shallow one" {
  camera = Camera { sensors: [rect(0, 0, 3, 1)], defects: [] }
  coverage = Coverage(Survey { camera, target: rect(0, 0, 4, 1), depth: 6 }, unshifted)
  expect all_patches(coverage)
    == [Patch { rect: rect(3, 0, 1, 1), total: 0 }, Patch { rect: rect(0, 0, 3, 1), total: 5 }]
}

test "patches with equal shortfall go by x and then by y, whatever their shapes" {
  camera = Camera {
    sensors: [rect(-5, -5, 10, 10)],
    defects: [rect(2, -4, 1, 2), rect(-3, 2, 1, 2), rect(-3, -1, 2, 1), rect(0, 4, 3, 1)],
  }

  coverage = Coverage(Survey { camera, target: rect(-5, -5, 10, 10), depth: 5 }, unshifted)
  expect all_patches(coverage).map(patch => patch.rect)
    == [rect(0, 4, 3, 1), rect(-3, -1, 2, 1), rect(-3, 2, 1, 2), rect(2, -4, 1, 2)]
}

test "the patches are the model's thin pixels, worst first" (
  small: SmallSurvey,
  taken: List<SmallExposure>,
  runs: SmallBudget,
) {
  survey = small.survey()
  exposures = small_exposures(taken)
  patches = all_patches(Coverage(survey, exposures, runs.budget()))
  thin = model.pixels(survey, exposures).filter(pixel => pixel.total < survey.depth)
  for pixel in thin {
    expect patches
        .filter(patch => model.has(patch.rect, pixel.x, pixel.y))
        .map(patch => patch.total)
      == [pixel.total]
  }

  expect patches.sum(patch => patch.rect.area()) == thin.size
  expect patches.sum(patch => patch.shortfall(survey.depth)) == model.shortfall(survey, exposures)
  expect patches
    .map(patch => (-patch.shortfall(survey.depth), Int(patch.rect.left), Int(patch.rect.bottom)))
    .is_sorted()
}

test "the worst few are the model's, and all are counted" (
  small: SmallSurvey,
  taken: [SmallExposure; 4],
  most: Side?,
  runs: SmallBudget,
) {
  survey = small.survey()
  exposures = small_exposures(taken)
  expected = model.patches(survey, exposures).map(patch => Patch {
    rect: rect(patch.x, patch.y, patch.width, patch.height),
    total: patch.total,
  })

  var coverage = Coverage(survey, exposures[..2], runs.budget())
  for next in exposures[2..] { coverage.add(next) }
  found = thin_patches(coverage, most else 0)
  expect found.worst == expected.first_items(most else 0)
  expect found.count == expected.size and found.area == expected.sum(patch => patch.rect.area())
}
