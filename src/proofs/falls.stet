// Shows that the falls on a tile account for its gains and its deep area.
part of falls

// Each pixel falls from its need after these exposures to 0.
spec fn meet_all_needs(
  falls: Falls,
  bounds: Rect,
  survey: Survey,
  exposures: [Exposure],
  longest: Int,
) -> Bool {
  every x in bounds.left..bounds.right {
    every y in bounds.bottom..bounds.top {
      falls.at(x).at(y).from == min(lack_at(survey, exposures, x, y), longest)
        and falls.at(x).at(y).to == 0
    }
  }
}

// Each pixel falls from the need that `before` leaves it to the one that `after` does.
spec fn are_changes_in_need(
  falls: Falls,
  bounds: Rect,
  survey: Survey,
  before: [Exposure],
  after: [Exposure],
  longest: Int,
) -> Bool {
  every x in bounds.left..bounds.right {
    every y in bounds.bottom..bounds.top {
      from = min(lack_at(survey, before, x, y), longest)
      to = min(lack_at(survey, after, x, y), longest)
      falls.at(x).at(y).is_between(from, to)
    }
  }
}

proof fn whole_gain_is_lost(
  falls: Falls,
  bounds: Rect,
  mask: Mask,
  survey: Survey,
  exposures: [Exposure],
  longest: Millis,
  each: Exposure,
) {
  require mask.camera == survey.camera, each.duration <= longest
  require meet_all_needs(falls, bounds, survey, exposures, longest)
  claim lost_gain_on(falls, mask, bounds, each) == gain_on(bounds, survey, exposures, each)

  sums.same(
    bounds,
    (x, y) => lost_gain_at(falls, mask, each, x, y),
    (x, y) => gain_at(survey, exposures, each, x, y),
  )
}

proof fn change_in_gain_is_lost(
  falls: Falls,
  bounds: Rect,
  mask: Mask,
  survey: Survey,
  before: [Exposure],
  after: [Exposure],
  longest: Millis,
  each: Exposure,
) {
  require mask.camera == survey.camera, each.duration <= longest
  require are_changes_in_need(falls, bounds, survey, before, after, longest)
  claim lost_gain_on(falls, mask, bounds, each)
    == gain_on(bounds, survey, before, each) - gain_on(bounds, survey, after, each)

  sums.add(
    bounds,
    (x, y) => lost_gain_at(falls, mask, each, x, y),
    (x, y) => gain_at(survey, after, each, x, y),
    (x, y) => gain_at(survey, before, each, x, y),
  )
}

proof fn filled_are_newly_deep(
  falls: Falls,
  bounds: Rect,
  survey: Survey,
  before: [Exposure],
  after: [Exposure],
  longest: Millis,
) {
  require are_changes_in_need(falls, bounds, survey, before, after, longest)
  claim filled_on(falls, bounds) == deep_on(bounds, survey, after) - deep_on(bounds, survey, before)

  sums.add(
    bounds,
    (x, y) => one_if_filled(falls.at(x).at(y)),
    (x, y) => if survey.total_at(before, x, y) >= survey.depth { 1 } else { 0 },
    (x, y) => if survey.total_at(after, x, y) >= survey.depth { 1 } else { 0 },
  )
}
