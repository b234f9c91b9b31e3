import ./model
import ./samples { SmallBudget, SmallExposure, SmallSurvey, read_at, rect, small_exposures }
import ./sky { Camera }

// Two sensors in a row, with a gap of one pixel between them.
fn gapped_row() -> Survey {
  camera = Camera { sensors: [rect(0, 0, 2, 1), rect(3, 0, 2, 1)], defects: [] }
  Survey { camera, target: rect(0, 0, 7, 1), depth: 10 }
}

const two_shifts = [Exposure { dx: 0, dy: 0, duration: 10 }, Exposure { dx: 1, dy: 0, duration: 3 }]

fn total_at(coverage: Coverage, x: Int, y: Int) -> Int {
  tile = coverage.tiles.first_where(each => model.has(each.bounds, x, y))
    else panic("the tiles cover the target")
  read_at(read_at(coverage.totals(tile).value, x), y)
}

test "a positive shift moves the camera to the right" {
  coverage = Coverage(gapped_row(), two_shifts)
  expect List.filled_by(7, x => total_at(coverage, x, 0)) == [10, 13, 3, 10, 13, 3, 0]
}

test "each pixel has the model's total" (
  small: SmallSurvey,
  taken: List<SmallExposure>,
  later: [SmallExposure?; 4],
  runs: SmallBudget,
) {
  added = small_exposures(later.filter_map(shot => shot))
  var coverage = Coverage(small.survey(), small_exposures(taken), runs.budget())
  for exposure in added { coverage.add(exposure) }
  for pixel in model.pixels(small.survey(), small_exposures(taken) + added) {
    expect total_at(coverage, pixel.x, pixel.y) == pixel.total
  }
}

test "however many exposures are added, what's kept stays within a tile of the budget" {
  camera = Camera { sensors: [rect(0, 0, 20, 20)], defects: [] }
  survey = Survey { camera, target: rect(0, 0, 60, 60), depth: 1 }
  var coverage = Coverage(survey, [], Budget { tile_runs: 50, kept_runs: 500 })
  for i in 0..100 {
    coverage.add(Exposure { dx: i * 7 % 41, dy: i * 11 % 43, duration: 1 + i })
    expect coverage.tiles.sum(tile => tile.runs) <= 500 + 250
  }

  expect coverage.tiles.any(tile => tile.kept is none)
  expect coverage.tiles.any(tile => tile.kept is not none)
}
