import ./model
import ./samples { Side, SmallExposure, SmallSurvey, rect, small_exposures }
import ./sky { Camera, Survey }

test "a wide field is cut between its exposures, and a band keeps its whole height" {
  mask = Mask(Camera { sensors: [rect(1, 1, 8, 8)], defects: [] })
  shots = [(0, 0), (10, 0), (0, 10), (10, 10)].map(((dx, dy)) => Exposure { dx, dy, duration: 1 })
  window = rect(0, 0, 20, 20)
  expect cut(window, mask, shots, :block, 9)
    == [rect(0, 0, 10, 10), rect(10, 0, 10, 10), rect(0, 10, 10, 10), rect(10, 10, 10, 10)]
  expect cut(window, mask, shots, :band, 25) == [rect(0, 0, 10, 20), rect(10, 0, 10, 20)]
  expect cut(window, mask, List.filled(99, shots[0]), each(:band, :block), 9) == [window]
}

test "each pixel is in one tile, and each tile is small enough" (
  small: SmallSurvey,
  taken: [SmallExposure; 3],
  shape: Shape,
  most_runs: Side,
) {
  survey = small.survey()
  exposures = small_exposures(taken)
  tiles = cut(survey.target, Mask(survey.camera), exposures, shape, most_runs)
  expect tiles.sum(tile => tile.area()) == survey.target.area()
  for pixel in model.pixels(survey, []) {
    expect tiles.count(tile => model.has(tile, pixel.x, pixel.y)) == 1
  }

  for tile in tiles {
    columns = model.pixels(Survey { ..survey, target: tile }, exposures)
      .chunks_by(pixel => pixel.x)
      .map(column => column.map(pixel => pixel.total))
    runs = columns.chunks_by(column => column).sum(strip => strip[0].chunks_by(total => total).size)
    expect runs <= most_runs or tile.width() == 1
    expect shape is :block or tile.height() == survey.target.height()
  }

  expect shape is :block or tiles.map(tile => tile.left).is_sorted()
}
