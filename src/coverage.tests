import ./model
import ./samples { SmallExposure, SmallSurvey, read_at, rect, small_exposures }
import ./sky { Camera }

// Two sensors in a row, with a gap of one pixel between them.
fn gapped_row() -> Survey {
  camera = Camera { sensors: [rect(0, 0, 2, 1), rect(3, 0, 2, 1)], defects: [] }
  Survey { camera, target: rect(0, 0, 7, 1), depth: 10 }
}

const two_shifts = [Exposure { dx: 0, dy: 0, duration: 10 }, Exposure { dx: 1, dy: 0, duration: 3 }]

test "a positive shift moves the camera to the right" {
  coverage = Coverage(gapped_row(), two_shifts)
  expect List.filled_by(7, x => read_at(read_at(coverage.totals, x), 0))
    == [10, 13, 3, 10, 13, 3, 0]
}

test "each pixel has the model's total" (small: SmallSurvey, taken: List<SmallExposure>) {
  coverage = Coverage(small.survey(), small_exposures(taken))
  for pixel in model.pixels(small.survey(), small_exposures(taken)) {
    expect read_at(read_at(coverage.totals, pixel.x), pixel.y) == pixel.total
  }
}
