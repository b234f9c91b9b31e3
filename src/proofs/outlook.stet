// Shows that the tiles add up to the whole target's gains and deep area, and that an exposure
// changes nothing on a tile that it doesn't reach.
part of outlook

proof fn shortfall_is_lacks(survey: Survey, exposures: [Exposure]) {
  claim survey.shortfall(exposures)
    == sums.over(survey.target, (x, y) => lack_at(survey, exposures, x, y))

  prove every at in survey.target.left..survey.target.right {
    survey.column_shortfall(exposures, at)
      == sums.in_column(survey.target, (x, y) => lack_at(survey, exposures, x, y), at)
  }
}

proof fn gain_by_tiles(pieces: [Rect], survey: Survey, exposures: [Exposure], each: Exposure) {
  require tiles.is_tiling(pieces, survey.target)
  claim pieces.sum(bounds => gain_on(bounds, survey, exposures, each))
    == survey.gain(exposures, each)

  tiles.sums_add_up(pieces, survey.target, (x, y) => gain_at(survey, exposures, each, x, y))
  shortfall_is_lacks(survey, exposures)
  shortfall_is_lacks(survey, exposures + [each])
  sums.add(
    survey.target,
    (x, y) => lack_at(survey, exposures + [each], x, y),
    (x, y) => gain_at(survey, exposures, each, x, y),
    (x, y) => lack_at(survey, exposures, x, y),
  )
}

proof fn deep_by_tiles(pieces: [Rect], survey: Survey, exposures: [Exposure]) {
  require tiles.is_tiling(pieces, survey.target)
  claim pieces.sum(bounds => deep_on(bounds, survey, exposures)) == survey.deep_area(exposures)

  tiles.sums_add_up(
    pieces,
    survey.target,
    (x, y) => if survey.total_at(exposures, x, y) >= survey.depth { 1 } else { 0 },
  )
}

proof fn out_of_reach_gains_nothing(
  bounds: Rect,
  mask: Mask,
  survey: Survey,
  exposures: [Exposure],
  each: Exposure,
) {
  require mask.camera == survey.camera, not mask.reaches(each, bounds)
  claim gain_on(bounds, survey, exposures, each) == 0

  sums.zero(bounds, (x, y) => gain_at(survey, exposures, each, x, y))
}

proof fn out_of_reach_changes_nothing(
  bounds: Rect,
  mask: Mask,
  survey: Survey,
  exposures: [Exposure],
  next: Exposure,
) {
  require mask.camera == survey.camera, not mask.reaches(next, bounds)
  claim deep_on(bounds, survey, exposures + [next]) == deep_on(bounds, survey, exposures)
  claim every each: Exposure {
    gain_on(bounds, survey, exposures + [next], each) == gain_on(bounds, survey, exposures, each)
  } by {
    sums.same(
      bounds,
      (x, y) => gain_at(survey, exposures, each, x, y),
      (x, y) => gain_at(survey, exposures + [next], each, x, y),
    )
  }

  prove every x in bounds.left..bounds.right {
    every y in bounds.bottom..bounds.top {
      survey.total_at(exposures + [next], x, y) == survey.total_at(exposures, x, y)
    }
  }
}
