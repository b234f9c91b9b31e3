// Measures the shortfall, and how much of it an exposure would remove, in pixel-milliseconds.
import ./coverage { Coverage }
import ./line { Line }
import ./sky { Exposure, Millis, Survey }

pub fn remaining(coverage: Coverage) -> i128 {
  claim result == coverage.survey.shortfall(coverage.exposures)

  survey = coverage.survey
  var sum: i128 = 0, left: Int = survey.target.left, index: Size = 0
  while left < survey.target.right {
    invariant survey.target.left <= left <= survey.target.right
      and index <= coverage.totals.index_at(left)
    invariant sum == range_list(survey.target.left, left)
      .sum(x => survey.column_shortfall(coverage.exposures, x))

    index = coverage.totals.seek(index, left)
    right = coverage.totals.end(index, survey.target.right)
    in_column = remaining_in(coverage.totals.value(index), survey)
    prove every x in left..right {
      lack_in(coverage.totals.at(x), survey) == survey.column_shortfall(coverage.exposures, x)
    }

    proof line.add_run(
      survey.target.left,
      left,
      right,
      in_column,
      x => survey.column_shortfall(coverage.exposures, x),
    )
    sum += in_column * (right - left)
    left = right
  }

  sum
}

spec fn lack_in(strip: Line<Int>, survey: Survey) -> Int {
  range_list(survey.target.bottom, survey.target.top).sum(y => lack(strip.at(y), survey.depth))
}

fn remaining_in(strip: Line<Int>, survey: Survey) -> i128 {
  claim result == lack_in(strip, survey)

  strip.sum(survey.target.bottom, survey.target.top, total => lack(total, survey.depth))
}

// Nearly all of a plan's time is spent here. It sweeps the shifted mask over the totals, and builds
// nothing.
pub fn gain(coverage: Coverage, next: Exposure) -> i128 {
  claim result == coverage.survey.gain(coverage.exposures, next)

  survey = coverage.survey
  prove every x in survey.target.left..survey.target.right {
    useful_in(coverage.totals.at(x), coverage.mask.is_live.at(x - next.dx), survey, next)
      == survey.column_shortfall(coverage.exposures, x)
        - survey.column_shortfall(coverage.exposures + [next], x)
  } by {
    column_gain(coverage, next, x)
  }

  line.sum_pairs(
    coverage.totals,
    coverage.mask.is_live,
    next.dx,
    survey.target.left,
    survey.target.right,
    (strip, live_strip) => gain_in(strip, live_strip, survey, next),
  )
}

spec fn useful_in(strip: Line<Int>, live_strip: Line<Bool>, survey: Survey, next: Exposure) -> Int {
  range_list(survey.target.bottom, survey.target.top)
    .sum(y => useful_time(strip.at(y), live_strip.at(y - next.dy), survey.depth, next.duration))
}

fn gain_in(strip: Line<Int>, live_strip: Line<Bool>, survey: Survey, next: Exposure) -> i128 {
  claim result == useful_in(strip, live_strip, survey, next)

  line.sum_pairs(
    strip,
    live_strip,
    next.dy,
    survey.target.bottom,
    survey.target.top,
    (total, is_live) => useful_time(total, is_live, survey.depth, next.duration),
  )
}

fn lack(total: Int, depth: Millis) -> i128 { max(i128(depth) - total, 0) }

// The part of an exposure that one pixel needs. Time beyond the depth is worth nothing.
fn useful_time(total: Int, is_live: Bool, depth: Millis, duration: Millis) -> i128 {
  if is_live { min(lack(total, depth), duration) } else { 0 }
}

proof fn column_gain(coverage: Coverage, next: Exposure, x: Int) {
  require coverage.survey.target.left <= x < coverage.survey.target.right
  claim useful_in(
    coverage.totals.at(x),
    coverage.mask.is_live.at(x - next.dx),
    coverage.survey,
    next,
  )
    == coverage.survey.column_shortfall(coverage.exposures, x)
      - coverage.survey.column_shortfall(coverage.exposures + [next], x)

  survey = coverage.survey
  prove every y in survey.target.bottom..survey.target.top {
    useful_time(
      coverage.totals.at(x).at(y),
      coverage.mask.is_live.at(x - next.dx).at(y - next.dy),
      survey.depth,
      next.duration,
    )
      == max(survey.depth - survey.total_at(coverage.exposures, x, y), 0)
        - max(survey.depth - survey.total_at(coverage.exposures + [next], x, y), 0)
  }
}
