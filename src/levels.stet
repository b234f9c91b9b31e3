// Finds how much of the target received each total exposure.
part proofs/levels

import ./coverage { Coverage, Totals, are_totals, bounds_of }
import ./line { Line }
import ./proofs/sums
import ./sky { Exposure, Millis, Rect, Survey }
import ./tiles

pub data Level { total: Int, area: Int }

// Lists each total that some pixel has, from the lowest up.
pub fn levels(coverage: Coverage) -> List<Level> {
  // The areas add up exactly to the target's.
  claim result.sum(level => level.area) == coverage.survey.target.area()

  // Each area is the number of pixels that have that total.
  claim every level in result {
    level.area > 0 and level.area == coverage.survey.area_with(coverage.exposures, level.total)
  }

  claim every i in 1..result.size { result[i - 1].total < result[i].total }

  areas = areas_by_total(coverage)
  areas.entry_list()
    .map(entry => Level { total: entry.key, area: entry.value })
    .sorted_by(level => level.total)
}

// The time that these areas lack, in pixel-milliseconds.
pub fn shortfall(levels: [Level], depth: Millis) -> i128 {
  levels.sum(level => i128(max(depth - level.total, 0)) * level.area)
}

// How much of these areas has reached the depth.
pub fn deep_area(levels: [Level], depth: Millis) -> Int {
  levels.sum(level => if level.total >= depth { level.area } else { 0 })
}

spec fn area_of(areas: Map<Int, Int>, total: Int) -> Int { areas.get(total) else 0 }

// How many pixels of a strip's column have this total.
spec fn count_in(strip: Line<Int>, bottom: Int, top: Int, total: Int) -> Int {
  range_list(bottom, top).sum(y => if strip.at(y) == total { 1 } else { 0 })
}

// The same for a tile's columns to the left of `right`.
spec fn count_before(totals: Totals, bounds: Rect, right: Int, total: Int) -> Int {
  range_list(bounds.left, right).sum(x => count_in(totals.at(x), bounds.bottom, bounds.top, total))
}

spec fn count_within(survey: Survey, exposures: [Exposure], rect: Rect, total: Int) -> Int {
  sums.over(rect, (x, y) => if survey.total_at(exposures, x, y) == total { 1 } else { 0 })
}

fn areas_by_total(coverage: Coverage) -> Map<Int, Int> {
  claim result.values().sum() == coverage.survey.target.area()
  claim every _, area in result { area > 0 }
  claim every total: Int {
    area_of(result, total) == coverage.survey.area_with(coverage.exposures, total)
  } by {
    tiles_have_every_total(coverage.survey, coverage.exposures, bounds_of(coverage.tiles), total)
  }

  var areas = Map<Int, Int>()
  for k, tile in coverage.tiles {
    invariant areas.values().sum() == bounds_of(coverage.tiles)[..k].sum(rect => rect.area())
    invariant every total: Int {
      area_of(areas, total) == bounds_of(coverage.tiles)[..k]
        .sum(rect => count_within(coverage.survey, coverage.exposures, rect, total))
    }

    totals = coverage.totals(tile)
    add_tile(edit areas, totals.value, tile.bounds)
    prove every total: Int {
      count_before(totals.value, tile.bounds, tile.bounds.right, total)
        == count_within(coverage.survey, coverage.exposures, tile.bounds, total)
    } by {
      counts_pixels(totals.value, coverage.survey, coverage.exposures, tile.bounds, total)
    }
  }

  proof tiles.areas_add_up(bounds_of(coverage.tiles), coverage.survey.target)
  areas
}

fn add_tile(edit areas: Map<Int, Int>, totals: Totals, bounds: Rect) {
  proved require every _, area in areas { area > 0 }
  claim areas.values().sum() == (old areas).values().sum() + bounds.area()
  claim every _, area in areas { area > 0 }
  claim every total: Int {
    area_of(areas, total)
      == area_of(old areas, total) + count_before(totals, bounds, bounds.right, total)
  }

  var left: Int = bounds.left, index: Size = 0
  while left < bounds.right {
    index = totals.seek(index, left)
    right = totals.end(index, bounds.right)
    strip = totals.value(index)
    add_strip(edit areas, strip, right - left, bounds.bottom, bounds.top)
    prove every total: Int {
      area_of(areas, total)
        == area_of(old areas, total) + count_before(totals, bounds, right, total)
    } by {
      sums.add_run(
        bounds.left,
        left,
        right,
        count_in(strip, bounds.bottom, bounds.top, total),
        x => count_in(totals.at(x), bounds.bottom, bounds.top, total),
      )
    }

    left = right
  }
}

fn add_strip(edit areas: Map<Int, Int>, strip: Line<Int>, width: Int, bottom: Int, top: Int) {
  proved require width > 0 and bottom < top, every _, area in areas { area > 0 }
  claim areas.values().sum() == (old areas).values().sum() + width * (top - bottom)
  claim every _, area in areas { area > 0 }
  claim every total: Int {
    area_of(areas, total) == area_of(old areas, total) + width * count_in(strip, bottom, top, total)
  }

  var start = bottom, index: Size = 0
  while start < top {
    invariant bottom <= start <= top and index <= strip.index_at(start)
    invariant areas.values().sum() == (old areas).values().sum() + width * (start - bottom)
    invariant every _, area in areas { area > 0 }
    invariant every total: Int {
      area_of(areas, total)
        == area_of(old areas, total) + width * count_in(strip, bottom, start, total)
    }

    index = strip.seek(index, start)
    end = strip.end(index, top)
    value = strip.value(index)
    areas.get_or_insert(value, 0) += width * (end - start)
    prove every total: Int {
      count_in(strip, bottom, end, total)
        == count_in(strip, bottom, start, total) + (if value == total { end - start } else { 0 })
    } by {
      sums.add_run(
        bottom,
        start,
        end,
        if value == total { 1 } else { 0 },
        y => if strip.at(y) == total { 1 } else { 0 },
      )
    }

    start = end
  }
}
