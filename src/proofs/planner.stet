// Shows what the deep area says about the target, and when an exposure can gain nothing.
part of planner

proof fn deep_area_is_in_range(survey: Survey, exposures: [Exposure]) {
  claim 0 <= survey.deep_area(exposures) <= survey.target.area()

  target = survey.target
  sum_bounds(
    range_list(target.left, target.right),
    x => survey.deep_in_column(exposures, x),
    0,
    target.height(),
  )
}

proof fn all_deep_is_deep_enough(survey: Survey, exposures: [Exposure]) {
  claim (survey.deep_area(exposures) == survey.target.area()) == survey.is_deep_enough(exposures)

  target = survey.target
  sums.zero_only_if_all_are(
    target,
    (x, y) => one_if(survey.total_at(exposures, x, y) < survey.depth),
  )
  sums.constant(target, 1, (_, _) => 1)
  sums.add(
    target,
    (x, y) => one_if(survey.total_at(exposures, x, y) >= survey.depth),
    (x, y) => one_if(survey.total_at(exposures, x, y) < survey.depth),
    (_, _) => 1,
  )
}

proof fn deep_enough_gains_nothing(survey: Survey, before: [Exposure], candidates: [Exposure]) {
  claim if survey.is_deep_enough(before) { none_helps(survey, before, candidates) }
}

proof fn full_shift_gains_nothing(survey: Survey, before: [Exposure], next: Exposure) {
  claim if time_at_shift(before, next) >= survey.depth { survey.gain(before, next) == 0 }

  if time_at_shift(before, next) < survey.depth { return }
  prove every x in survey.target.left..survey.target.right {
    survey.column_shortfall(before, x) == survey.column_shortfall(before + [next], x)
  } by {
    prove every y in survey.target.bottom..survey.target.top {
      max(survey.depth - survey.total_at(before, x, y), 0)
        == max(survey.depth - survey.total_at(before + [next], x, y), 0)
    } by {
      // A pixel that `next` would reach was reached by each earlier exposure at that shift.
      prove if survey.camera.is_live(x - next.dx, y - next.dy) {
        survey.total_at(before, x, y) >= time_at_shift(before, next)
      }
    }
  }
}
