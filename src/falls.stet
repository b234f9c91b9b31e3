// Works out the candidates' gains on one tile, and how an exposure changes them.
//
// A pixel's need is the time that it lacks, and a candidate gains as much of that as it gives. An
// exposure makes some needs fall, and each fall loses some of each candidate's gain. Most pixels
// have no fall, so it's much quicker to add up what's lost than to work out the gains again.
//
// Throughout, no candidate's duration is above `longest`.
part proofs/falls

import parallel
import ./coverage { Coverage, Tile, Totals }
import ./line { Line }
import ./mask { Mask }
import ./proofs/sums
import ./sky { Exposure, Millis, Rect, Survey, max_seconds }

pub spec fn lack_at(survey: Survey, exposures: [Exposure], x: Int, y: Int) -> Int {
  max(survey.depth - survey.total_at(exposures, x, y), 0)
}

pub spec fn gain_at(survey: Survey, exposures: [Exposure], each: Exposure, x: Int, y: Int) -> Int {
  if survey.camera.is_live(x - each.dx, y - each.dy) {
    min(lack_at(survey, exposures, x, y), each.duration)
  } else {
    0
  }
}

pub spec fn gain_on(bounds: Rect, survey: Survey, exposures: [Exposure], each: Exposure) -> Int {
  sums.over(bounds, (x, y) => gain_at(survey, exposures, each, x, y))
}

pub spec fn deep_on(bounds: Rect, survey: Survey, exposures: [Exposure]) -> Int {
  sums.over(bounds, (x, y) => if survey.total_at(exposures, x, y) >= survey.depth { 1 } else { 0 })
}

// What each candidate would gain on one tile. That's just what it would lose if every need there
// fell to 0, so the sweep that adds up lost gains serves for this too.
pub fn gains_on(
  tile: Tile,
  coverage: Coverage,
  candidates: [Exposure],
  longest: Millis,
) -> List<i128> {
  proved require tile.is_right(coverage.survey, coverage.exposures)
  proved require every each in candidates { each.duration <= longest }
  claim result.size == candidates.size
  claim every i in 0..candidates.size {
    result[i] == gain_on(tile.bounds, coverage.survey, coverage.exposures, candidates[i])
  }

  falls = falls_if_all_met(coverage.totals(tile).value, tile.bounds, coverage.survey.depth, longest)
  prove every each in candidates {
    lost_gain_on(falls, coverage.mask, tile.bounds, each)
      == gain_on(tile.bounds, coverage.survey, coverage.exposures, each)
  } by {
    whole_gain_is_lost(
      falls, tile.bounds, coverage.mask, coverage.survey, coverage.exposures, longest, each,
    )
  }

  lost_gains(falls, coverage.mask, tile.bounds, candidates)
}

// How much gain each candidate loses, and how many more pixels are deep enough.
pub data Change { lost_gains: List<i128>, newly_deep: Int }

// What `next`, which isn't yet in the coverage, changes on one tile.
pub fn change_on(
  tile: Tile,
  coverage: Coverage,
  candidates: [Exposure],
  longest: Millis,
  next: Exposure,
) -> Change {
  proved require tile.is_right(coverage.survey, coverage.exposures)
  proved require every each in candidates { each.duration <= longest }
  spec survey = coverage.survey
  spec before = coverage.exposures
  spec after = coverage.exposures + [next]
  claim result.lost_gains.size == candidates.size and every i in 0..candidates.size {
    result.lost_gains[i]
      == gain_on(tile.bounds, survey, before, candidates[i])
        - gain_on(tile.bounds, survey, after, candidates[i])
  }

  claim result.newly_deep
    == deep_on(tile.bounds, survey, after) - deep_on(tile.bounds, survey, before)

  totals = coverage.totals(tile)
  falls =
    falls_caused_by(next, totals.value, coverage.mask, tile.bounds, coverage.survey.depth, longest)
  prove every each in candidates {
    lost_gain_on(falls, coverage.mask, tile.bounds, each)
      == gain_on(tile.bounds, survey, before, each) - gain_on(tile.bounds, survey, after, each)
  } by {
    change_in_gain_is_lost(falls, tile.bounds, coverage.mask, survey, before, after, longest, each)
  }

  proof filled_are_newly_deep(falls, tile.bounds, survey, before, after, longest)
  Change {
    lost_gains: lost_gains(falls, coverage.mask, tile.bounds, candidates),
    newly_deep: filled_area(falls, tile.bounds),
  }
}

// What a pixel lacks, up to the longest candidate's time. No candidate can tell two deep pixels
// apart, or two that both lack more than it gives. Joining them leaves far fewer runs to sweep.
type Need = Int where 0 <= it <= max_seconds * 1000

fn need(total: Int, depth: Millis, longest: Millis) -> Need {
  claim result == min(max(depth - total, 0), longest)

  if total >= depth { 0 } else if total <= depth - longest { longest } else { depth - total }
}

// A change in a pixel's need. All the pixels that don't change have `no_fall`, so their runs join.
data Fall { from: Need, to: Need } where to <= from

const no_fall = Fall { from: 0, to: 0 }

spec fn Fall.is_between(self, from: Int, to: Int) -> Bool {
  if from == to { @from == 0 and @to == 0 } else { @from == from and @to == to }
}

type Falls = Line<Line<Fall>>

// The falls that there would be if every pixel got all that it needs.
fn falls_if_all_met(totals: Totals, bounds: Rect, depth: Millis, longest: Millis) -> Falls {
  claim every x in bounds.left..bounds.right {
    every y in bounds.bottom..bounds.top {
      result.at(x).at(y) == Fall { from: need(totals.at(x).at(y), depth, longest), to: 0 }
    }
  }

  totals.map(bounds.left, bounds.right, line.constant(no_fall), strip => {
    strip.map(bounds.bottom, bounds.top, no_fall, total => Fall {
      from: need(total, depth, longest),
      to: 0,
    })
  })
}

fn falls_caused_by(
  next: Exposure,
  totals: Totals,
  mask: Mask,
  bounds: Rect,
  depth: Millis,
  longest: Millis,
) -> Falls {
  claim every x in bounds.left..bounds.right {
    every y in bounds.bottom..bounds.top {
      result.at(x).at(y) == fall_of_pixel(
        if mask.is_live.at(x - next.dx).at(y - next.dy) { next.duration } else { 0 },
        totals.at(x).at(y),
        depth,
        longest,
      )
    }
  }

  line.combine(
    totals,
    mask.is_live,
    next.dx,
    bounds.left,
    bounds.right,
    line.constant(no_fall),
    (strip, live) => {
      line.combine(strip, live, next.dy, bounds.bottom, bounds.top, no_fall, (total, is_live) => {
        fall_of_pixel(if is_live { next.duration } else { 0 }, total, depth, longest)
      })
    },
  )
}

// The fall of a pixel with this total, when it gets `time` more.
fn fall_of_pixel(time: Size, total: Int, depth: Millis, longest: Millis) -> Fall {
  claim result.is_between(
    min(max(depth - total, 0), longest),
    min(max(depth - total - time, 0), longest),
  )

  if total >= depth { return no_fall }
  from = need(total, depth, longest)
  to = need(total + time, depth, longest)
  if from == to { no_fall } else { Fall { from, to } }
}

spec fn filled_on(falls: Falls, bounds: Rect) -> Int {
  sums.over(bounds, (x, y) => one_if_filled(falls.at(x).at(y)))
}

// How many pixels stop needing anything.
fn filled_area(falls: Falls, bounds: Rect) -> Int {
  claim result == filled_on(falls, bounds)

  Int(falls.sum(bounds.left, bounds.right, strip => filled_in_strip(strip, bounds)))
}

fn filled_in_strip(strip: Line<Fall>, bounds: Rect) -> i128 {
  claim result == range_list(bounds.bottom, bounds.top).sum(y => one_if_filled(strip.at(y)))
  claim 0 <= result <= bounds.height()

  strip.sum(bounds.bottom, bounds.top, fall => i128(one_if_filled(fall)))
}

fn one_if_filled(fall: Fall) -> Int {
  if fall.from > 0 and fall.to == 0 { 1 } else { 0 }
}

spec fn lost_gain_at(falls: Falls, mask: Mask, each: Exposure, x: Int, y: Int) -> Int {
  falls.at(x).at(y).lost_gain(mask.is_live.at(x - each.dx).at(y - each.dy), each.duration)
}

spec fn lost_gain_on(falls: Falls, mask: Mask, bounds: Rect, each: Exposure) -> Int {
  sums.over(bounds, (x, y) => lost_gain_at(falls, mask, each, x, y))
}

// How much of each candidate's gain these falls take away.
fn lost_gains(falls: Falls, mask: Mask, bounds: Rect, candidates: [Exposure]) -> List<i128> {
  claim result.size == candidates.size
  claim every i in 0..candidates.size {
    result[i] == lost_gain_on(falls, mask, bounds, candidates[i])
  }

  parallel.map(candidates, each => lost_gain(falls, mask, bounds, each))
}

// It sweeps the shifted mask over the falls.
fn lost_gain(falls: Falls, mask: Mask, bounds: Rect, each: Exposure) -> i128 {
  claim never panics  // A parallel loop is only known to end if nothing in it can panic.
  claim result == lost_gain_on(falls, mask, bounds, each)

  if not mask.reaches(each, bounds) {
    proof sums.zero(bounds, (x, y) => lost_gain_at(falls, mask, each, x, y))
    return 0
  }

  line.sum_pairs(
    falls,
    mask.is_live,
    each.dx,
    bounds.left,
    bounds.right,
    strip => has_no_fall(strip),
    (strip, live) => lost_gain_in_strip(strip, live, bounds, each),
  )
}

fn has_no_fall(strip: Line<Fall>) -> Bool {
  strip.rest.from == 0 and strip.runs.all(run => run.value.from == 0)
}

fn lost_gain_in_strip(strip: Line<Fall>, live: Line<Bool>, bounds: Rect, each: Exposure) -> i128 {
  claim result == range_list(bounds.bottom, bounds.top)
    .sum(y => strip.at(y).lost_gain(live.at(y - each.dy), each.duration))
  claim if has_no_fall(strip) { result == 0 }
  claim 0 <= result <= each.duration * bounds.height()

  line.sum_pairs(
    strip,
    live,
    each.dy,
    bounds.bottom,
    bounds.top,
    fall => fall.from == 0,
    (fall, is_live) => i128(fall.lost_gain(is_live, each.duration)),
  )
}

// How much less one pixel gains from an exposure after this fall. Time beyond its need is no gain.
fn Fall.lost_gain(self, is_live: Bool, duration: Millis) -> Int {
  if is_live { min(@from, duration) - min(@to, duration) } else { 0 }
}
