// Shows that the falls on the tiles account for the gains and the deep area of the whole target.
part of outlook

spec fn lack_at(survey: Survey, exposures: [Exposure], x: Int, y: Int) -> Int {
  max(survey.depth - survey.total_at(exposures, x, y), 0)
}

spec fn gain_at(survey: Survey, exposures: [Exposure], each: Exposure, x: Int, y: Int) -> Int {
  if survey.camera.is_live(x - each.dx, y - each.dy) {
    min(lack_at(survey, exposures, x, y), each.duration)
  } else {
    0
  }
}

spec fn gain_on(tile: Rect, survey: Survey, exposures: [Exposure], each: Exposure) -> Int {
  sums.over(tile, (x, y) => gain_at(survey, exposures, each, x, y))
}

spec fn deep_on(tile: Rect, survey: Survey, exposures: [Exposure]) -> Int {
  sums.over(tile, (x, y) => if survey.total_at(exposures, x, y) >= survey.depth { 1 } else { 0 })
}

proof fn shortfall_is_lacks(survey: Survey, exposures: [Exposure]) {
  claim survey.shortfall(exposures)
    == sums.over(survey.target, (x, y) => lack_at(survey, exposures, x, y))

  prove every at in survey.target.left..survey.target.right {
    survey.column_shortfall(exposures, at)
      == sums.in_column(survey.target, (x, y) => lack_at(survey, exposures, x, y), at)
  }
}

proof fn gain_by_tiles(pieces: [Rect], survey: Survey, exposures: [Exposure], each: Exposure) {
  require tiles.is_tiling(pieces, survey.target)
  claim pieces.sum(tile => gain_on(tile, survey, exposures, each)) == survey.gain(exposures, each)

  sums.by_tiles(pieces, survey.target, (x, y) => gain_at(survey, exposures, each, x, y))
  shortfall_is_lacks(survey, exposures)
  shortfall_is_lacks(survey, exposures + [each])
  sums.add(
    survey.target,
    (x, y) => lack_at(survey, exposures + [each], x, y),
    (x, y) => gain_at(survey, exposures, each, x, y),
    (x, y) => lack_at(survey, exposures, x, y),
  )
}

proof fn deep_by_tiles(pieces: [Rect], survey: Survey, exposures: [Exposure]) {
  require tiles.is_tiling(pieces, survey.target)
  claim pieces.sum(tile => deep_on(tile, survey, exposures)) == survey.deep_area(exposures)

  sums.by_tiles(
    pieces,
    survey.target,
    (x, y) => if survey.total_at(exposures, x, y) >= survey.depth { 1 } else { 0 },
  )
}

proof fn out_of_reach_gains_nothing(
  tile: Rect,
  mask: Mask,
  survey: Survey,
  exposures: [Exposure],
  each: Exposure,
) {
  require mask.camera == survey.camera, not mask.reaches(each, tile)
  claim gain_on(tile, survey, exposures, each) == 0

  sums.zero(tile, (x, y) => gain_at(survey, exposures, each, x, y))
}

proof fn out_of_reach_changes_nothing(
  tile: Rect,
  mask: Mask,
  survey: Survey,
  exposures: [Exposure],
  next: Exposure,
) {
  require mask.camera == survey.camera, not mask.reaches(next, tile)
  claim deep_on(tile, survey, exposures + [next]) == deep_on(tile, survey, exposures)
  claim every each: Exposure {
    gain_on(tile, survey, exposures + [next], each) == gain_on(tile, survey, exposures, each)
  } by {
    sums.same(
      tile,
      (x, y) => gain_at(survey, exposures, each, x, y),
      (x, y) => gain_at(survey, exposures + [next], each, x, y),
    )
  }

  prove every x in tile.left..tile.right {
    every y in tile.bottom..tile.top {
      survey.total_at(exposures + [next], x, y) == survey.total_at(exposures, x, y)
    }
  }
}

proof fn whole_falls_are_gain(
  falls: Falls,
  tile: Rect,
  mask: Mask,
  survey: Survey,
  exposures: [Exposure],
  most: Millis,
  each: Exposure,
) {
  require mask.camera == survey.camera, each.duration <= most
  require fall_to_nothing(falls, tile, survey, exposures, most)
  claim worth_of(falls, mask, tile, each) == gain_on(tile, survey, exposures, each)

  sums.same(
    tile,
    (x, y) => time_lost(
      falls.at(x).at(y),
      mask.is_live.at(x - each.dx).at(y - each.dy),
      each.duration,
    ),
    (x, y) => gain_at(survey, exposures, each, x, y),
  )
}

proof fn falls_are_loss(
  falls: Falls,
  tile: Rect,
  mask: Mask,
  survey: Survey,
  before: [Exposure],
  after: [Exposure],
  most: Millis,
  each: Exposure,
) {
  require mask.camera == survey.camera, each.duration <= most
  require fall_between(falls, tile, survey, before, after, most)
  claim worth_of(falls, mask, tile, each)
    == gain_on(tile, survey, before, each) - gain_on(tile, survey, after, each)

  sums.add(
    tile,
    (x, y) => time_lost(
      falls.at(x).at(y),
      mask.is_live.at(x - each.dx).at(y - each.dy),
      each.duration,
    ),
    (x, y) => gain_at(survey, after, each, x, y),
    (x, y) => gain_at(survey, before, each, x, y),
  )
}

proof fn filled_are_newly_deep(
  falls: Falls,
  tile: Rect,
  survey: Survey,
  before: [Exposure],
  after: [Exposure],
  most: Millis,
) {
  require fall_between(falls, tile, survey, before, after, most)
  claim filled_of(falls, tile) == deep_on(tile, survey, after) - deep_on(tile, survey, before)

  sums.add(
    tile,
    (x, y) => one_if_filled(falls.at(x).at(y)),
    (x, y) => if survey.total_at(before, x, y) >= survey.depth { 1 } else { 0 },
    (x, y) => if survey.total_at(after, x, y) >= survey.depth { 1 } else { 0 },
  )
}

spec fn fall_to_nothing(
  falls: Falls,
  tile: Rect,
  survey: Survey,
  exposures: [Exposure],
  most: Int,
) -> Bool {
  every x in tile.left..tile.right {
    every y in tile.bottom..tile.top {
      falls.at(x).at(y).from == min(lack_at(survey, exposures, x, y), most)
        and falls.at(x).at(y).to == 0
    }
  }
}

spec fn Fall.is_between(self, from: Int, to: Int) -> Bool {
  if from == to { @from == 0 and @to == 0 } else { @from == from and @to == to }
}

spec fn fall_between(
  falls: Falls,
  tile: Rect,
  survey: Survey,
  before: [Exposure],
  after: [Exposure],
  most: Int,
) -> Bool {
  every x in tile.left..tile.right {
    every y in tile.bottom..tile.top {
      falls
        .at(x)
        .at(y)
        .is_between(
          min(lack_at(survey, before, x, y), most),
          min(lack_at(survey, after, x, y), most),
        )
    }
  }
}

spec fn worth_of(falls: Falls, mask: Mask, tile: Rect, each: Exposure) -> Int {
  sums.over(
    tile,
    (x, y) => time_lost(
      falls.at(x).at(y),
      mask.is_live.at(x - each.dx).at(y - each.dy),
      each.duration,
    ),
  )
}

spec fn filled_of(falls: Falls, tile: Rect) -> Int {
  sums.over(tile, (x, y) => one_if_filled(falls.at(x).at(y)))
}
