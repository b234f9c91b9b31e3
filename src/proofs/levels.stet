// Shows that the tiles' areas are the target's, and that they give its shortfall and its deep area.
part of levels

proof fn counts_pixels(
  totals: Totals,
  survey: Survey,
  exposures: [Exposure],
  bounds: Rect,
  total: Int,
) {
  require are_totals(totals, survey, exposures, bounds)
  claim count_before(totals, bounds, bounds.right, total)
    == count_within(survey, exposures, bounds, total)
}

proof fn tiles_have_every_total(survey: Survey, exposures: [Exposure], pieces: [Rect], total: Int) {
  require tiles.is_tiling(pieces, survey.target)
  claim pieces.sum(rect => count_within(survey, exposures, rect, total))
    == survey.area_with(exposures, total)

  tiles.sums_add_up(pieces, survey.target, (x, y) => if survey.total_at(exposures, x, y) == total {
    1
  } else {
    0
  })
}

spec fn are_counted(levels: [Level], survey: Survey, exposures: [Exposure]) -> Bool {
  (every level in levels { level.area == survey.area_with(exposures, level.total) })
    and every i in 1..levels.size { levels[i - 1].total < levels[i].total }
}

spec fn lists(levels: [Level], total: Int) -> Bool {
  any level in levels { level.total == total }
}

// The weight of a pixel's total, if that's among the levels.
spec fn listed_weight(levels: [Level], weight: fn(Int) -> Int, total: Int) -> Int {
  if lists(levels, total) { weight(total) } else { 0 }
}

// Weights can be added up a level at a time, or a pixel at a time.
proof fn by_level_or_pixel(
  levels: [Level],
  survey: Survey,
  exposures: [Exposure],
  weight: fn(Int) -> Int,
) {
  require are_counted(levels, survey, exposures)
  claim levels.sum(level => weight(level.total) * level.area) == sums.over(
    survey.target,
    (x, y) => listed_weight(levels, weight, survey.total_at(exposures, x, y)),
  )

  last = levels.last() else {
    sums.zero(
      survey.target,
      (x, y) => listed_weight(levels, weight, survey.total_at(exposures, x, y)),
    )
    return
  }

  before = levels[..levels.size - 1]
  by_level_or_pixel(before, survey, exposures, weight)
  prove every level in before { level.total < last.total }
  sums.scale(
    survey.target,
    weight(last.total),
    (x, y) => if survey.total_at(exposures, x, y) == last.total { 1 } else { 0 },
    (x, y) => if survey.total_at(exposures, x, y) == last.total { weight(last.total) } else { 0 },
  )
  sums.add(
    survey.target,
    (x, y) => listed_weight(before, weight, survey.total_at(exposures, x, y)),
    (x, y) => if survey.total_at(exposures, x, y) == last.total { weight(last.total) } else { 0 },
    (x, y) => listed_weight(levels, weight, survey.total_at(exposures, x, y)),
  )
}

// The areas add up to the target's, so they leave no pixel for another total.
proof fn every_total_is_listed(
  levels: [Level],
  survey: Survey,
  exposures: [Exposure],
  at_x: Int,
  at_y: Int,
) {
  require are_counted(levels, survey, exposures), survey.target.has(at_x, at_y)
  require levels.sum(level => level.area) == survey.target.area()
  claim lists(levels, survey.total_at(exposures, at_x, at_y))

  by_level_or_pixel(levels, survey, exposures, _ => 1)
  sums.constant(survey.target, 1, (_, _) => 1)
  sums.add(
    survey.target,
    (x, y) => listed_weight(levels, _ => 1, survey.total_at(exposures, x, y)),
    (x, y) => if lists(levels, survey.total_at(exposures, x, y)) { 0 } else { 1 },
    (_, _) => 1,
  )
  sums.at_least(
    survey.target,
    (x, y) => if lists(levels, survey.total_at(exposures, x, y)) { 0 } else { 1 },
    at_x,
    at_y,
  )
}

proof fn weights_add_up(
  levels: [Level],
  survey: Survey,
  exposures: [Exposure],
  weight: fn(Int) -> Int,
) {
  require are_counted(levels, survey, exposures)
  require levels.sum(level => level.area) == survey.target.area()
  claim levels.sum(level => weight(level.total) * level.area)
    == sums.over(survey.target, (x, y) => weight(survey.total_at(exposures, x, y)))

  target = survey.target
  by_level_or_pixel(levels, survey, exposures, weight)
  prove every x in target.left..target.right {
    every y in target.bottom..target.top { lists(levels, survey.total_at(exposures, x, y)) }
  } by {
    every_total_is_listed(levels, survey, exposures, x, y)
  }

  sums.same(
    target,
    (x, y) => listed_weight(levels, weight, survey.total_at(exposures, x, y)),
    (x, y) => weight(survey.total_at(exposures, x, y)),
  )
}

pub proof fn give_the_sums(levels: [Level], survey: Survey, exposures: [Exposure]) {
  require are_counted(levels, survey, exposures)
  require levels.sum(level => level.area) == survey.target.area()
  claim levels.sum(level => max(survey.depth - level.total, 0) * level.area)
    == survey.shortfall(exposures)
  claim levels.sum(level => if level.total >= survey.depth { level.area } else { 0 })
    == survey.deep_area(exposures)

  weights_add_up(levels, survey, exposures, total => max(survey.depth - total, 0))
  weights_add_up(levels, survey, exposures, total => if total >= survey.depth { 1 } else { 0 })
}
