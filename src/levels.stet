// Finds how much of the target received each total exposure.
import ./coverage { Coverage }
import ./line { Line }
import ./sky { Millis, Rect, Survey }

pub data Level { total: Int, area: Int }

// Lists each total that some pixel has, from the lowest up.
pub fn levels(coverage: Coverage) -> List<Level> {
  // The areas add up exactly to the target's.
  claim result.sum(level => level.area) == coverage.survey.target.area()

  // Each area is the number of pixels that have that total.
  claim every level in result {
    level.area > 0 and level.area == coverage.survey.area_with(coverage.exposures, level.total)
  }

  claim every i in 1..result.size { result[i - 1].total < result[i].total }

  areas = areas_by_total(coverage.totals, coverage.survey.target)
  prove every total, area in areas {
    area == coverage.survey.area_with(coverage.exposures, total)
  } by {
    counts_pixels(coverage, total)
  }

  areas.entry_list()
    .map(entry => Level { total: entry.key, area: entry.value })
    .sorted_by(level => level.total)
}

// The time that these areas lack, in pixel-milliseconds.
pub fn shortfall(levels: [Level], depth: Millis) -> i128 {
  claim result == levels.sum(level => max(depth - level.total, 0) * level.area)

  levels.sum(level => i128(max(depth - level.total, 0)) * level.area)
}

// Counts the target's pixels that have reached the depth, without listing the totals.
pub fn deep_area(coverage: Coverage) -> Int {
  claim result == coverage.survey.deep_area(coverage.exposures)
  claim 0 <= result <= coverage.survey.target.area()

  Survey { target, depth, .. } = coverage.survey
  Int(coverage.totals.sum(target.left, target.right, strip => deep_in(strip, target, depth)))
}

fn deep_in(strip: Line<Int>, target: Rect, depth: Millis) -> i128 {
  claim 0 <= result <= target.height()

  strip.sum(target.bottom, target.top, total => if total >= depth { 1 } else { 0 })
}

spec fn area_of(areas: Map<Int, Int>, total: Int) -> Int { areas.get(total) else 0 }

// How many pixels of a strip's column have this total.
spec fn count_in(strip: Line<Int>, bottom: Int, top: Int, total: Int) -> Int {
  range_list(bottom, top).sum(y => if strip.at(y) == total { 1 } else { 0 })
}

// The same for the target's columns to the left of `right`.
spec fn count_before(totals: Line<Line<Int>>, target: Rect, right: Int, total: Int) -> Int {
  range_list(target.left, right).sum(x => count_in(totals.at(x), target.bottom, target.top, total))
}

proof fn counts_pixels(coverage: Coverage, total: Int) {
  claim count_before(coverage.totals, coverage.survey.target, coverage.survey.target.right, total)
    == coverage.survey.area_with(coverage.exposures, total)

  target = coverage.survey.target
  prove every x in target.left..target.right {
    count_in(coverage.totals.at(x), target.bottom, target.top, total)
      == range_list(target.bottom, target.top)
        .sum(y => if coverage.survey.total_at(coverage.exposures, x, y) == total { 1 } else { 0 })
  }
}

fn areas_by_total(totals: Line<Line<Int>>, target: Rect) -> Map<Int, Int> {
  claim result.values().sum() == target.area()
  claim every _, area in result { area > 0 }
  claim every total: Int {
    area_of(result, total) == count_before(totals, target, target.right, total)
  }

  var areas = Map<Int, Int>(), left: Int = target.left, index: Size = 0
  while left < target.right {
    index = totals.seek(index, left)
    right = totals.end(index, target.right)
    strip = totals.value(index)
    add_strip(edit areas, strip, right - left, target.bottom, target.top)
    prove every total: Int {
      area_of(areas, total) == count_before(totals, target, right, total)
    } by {
      line.add_run(
        target.left,
        left,
        right,
        count_in(strip, target.bottom, target.top, total),
        x => count_in(totals.at(x), target.bottom, target.top, total),
      )
    }

    left = right
  }

  areas
}

fn add_strip(edit areas: Map<Int, Int>, strip: Line<Int>, width: Int, bottom: Int, top: Int) {
  proved require width > 0 and bottom < top, every _, area in areas { area > 0 }
  claim areas.values().sum() == (old areas).values().sum() + width * (top - bottom)
  claim every _, area in areas { area > 0 }
  claim every total: Int {
    area_of(areas, total) == area_of(old areas, total) + width * count_in(strip, bottom, top, total)
  }

  var start = bottom, index: Size = 0
  while start < top {
    invariant bottom <= start <= top and index <= strip.index_at(start)
    invariant areas.values().sum() == (old areas).values().sum() + width * (start - bottom)
    invariant every _, area in areas { area > 0 }
    invariant every total: Int {
      area_of(areas, total)
        == area_of(old areas, total) + width * count_in(strip, bottom, start, total)
    }

    index = strip.seek(index, start)
    end = strip.end(index, top)
    value = strip.value(index)
    areas.get_or_insert(value, 0) += width * (end - start)
    prove every total: Int {
      count_in(strip, bottom, end, total)
        == count_in(strip, bottom, start, total) + (if value == total { end - start } else { 0 })
    } by {
      line.add_run(
        bottom,
        start,
        end,
        if value == total { 1 } else { 0 },
        y => if strip.at(y) == total { 1 } else { 0 },
      )
    }

    start = end
  }
}
