// Keeps track of how much shortfall each candidate would remove, in pixel-milliseconds, and of the
// area that's deep enough. An exposure changes those only through the tiles that it reaches.
part proofs/outlook

import parallel
import ./coverage { Coverage, Tile, Totals, are_totals, bounds_of }
import ./line { Line }
import ./mask { Mask }
import ./sky { Exposure, Millis, Rect, Survey, max_seconds }
import ./sums
import ./tiles

// `gains` has the shortfall that each candidate would remove, if it were the next exposure.
pub data Outlook { gains: List<i128>, deep_area: Int }

pub spec fn Outlook.describes(
  self,
  survey: Survey,
  exposures: [Exposure],
  candidates: [Exposure],
) -> Bool {
  @deep_area == survey.deep_area(exposures)
    and @gains.size == candidates.size
    and every i in 0..candidates.size { @gains[i] == survey.gain(exposures, candidates[i]) }
}

pub fn Outlook.new(coverage: Coverage, candidates: [Exposure], deep_area: Int) -> Outlook {
  proved require deep_area == coverage.survey.deep_area(coverage.exposures)
  claim result.describes(coverage.survey, coverage.exposures, candidates)

  spec pieces = bounds_of(coverage.tiles)
  most = longest(candidates)
  var gains = List.filled(candidates.size, i128(0))
  for k, tile in coverage.tiles {
    invariant gains.size == candidates.size and every i in 0..candidates.size {
      gains[i] == pieces[..k].sum(
        rect => gain_on(rect, coverage.survey, coverage.exposures, candidates[i])
      )
    }

    if candidates.any(each => coverage.mask.reaches(each, tile.bounds)) {
      add_each(edit gains, gains_on(tile, coverage, candidates, most), 1)
    } else {
      prove every each in candidates {
        gain_on(tile.bounds, coverage.survey, coverage.exposures, each) == 0
      } by {
        out_of_reach_gains_nothing(
          tile.bounds, coverage.mask, coverage.survey, coverage.exposures, each,
        )
      }
    }
  }

  prove every i in 0..candidates.size {
    gains[i] == coverage.survey.gain(coverage.exposures, candidates[i])
  } by {
    gain_by_tiles(pieces, coverage.survey, coverage.exposures, candidates[i])
  }

  Outlook { gains, deep_area }
}

// Moves on past `next`, which isn't yet in the coverage.
pub fn Outlook.advance(edit self, coverage: Coverage, candidates: [Exposure], next: Exposure) {
  proved require @describes(coverage.survey, coverage.exposures, candidates)
  claim @describes(coverage.survey, coverage.exposures + [next], candidates)

  spec pieces = bounds_of(coverage.tiles)
  spec survey = coverage.survey
  spec before = coverage.exposures
  spec after = coverage.exposures + [next]
  most = longest(candidates)
  for k, tile in coverage.tiles {
    invariant @gains.size == candidates.size and every i in 0..candidates.size {
      @gains[i]
        == (old @gains)[i]
          + pieces[..k].sum(rect => gain_on(rect, survey, after, candidates[i]))
          - pieces[..k].sum(rect => gain_on(rect, survey, before, candidates[i]))
    }

    invariant @deep_area
      == old @deep_area
        + pieces[..k].sum(rect => deep_on(rect, survey, after))
        - pieces[..k].sum(rect => deep_on(rect, survey, before))

    if coverage.mask.reaches(next, tile.bounds) {
      @advance_on(tile, coverage, candidates, most, next)
    } else {
      proof out_of_reach_changes_nothing(tile.bounds, coverage.mask, survey, before, next)
    }
  }

  // The tiles add up to the whole target, both before and after.
  proof deep_by_tiles(pieces, survey, before)
  proof deep_by_tiles(pieces, survey, after)
  prove every i in 0..candidates.size { @gains[i] == survey.gain(after, candidates[i]) } by {
    gain_by_tiles(pieces, survey, before, candidates[i])
    gain_by_tiles(pieces, survey, after, candidates[i])
  }
}

// What each candidate would remove from one tile.
fn gains_on(tile: Tile, coverage: Coverage, candidates: [Exposure], most: Millis) -> List<i128> {
  proved require tile.is_right(coverage.survey, coverage.exposures)
  proved require every each in candidates { each.duration <= most }
  claim result.size == candidates.size
  claim every i in 0..candidates.size {
    result[i] == gain_on(tile.bounds, coverage.survey, coverage.exposures, candidates[i])
  }

  falls = falls_to_nothing(coverage.totals(tile).value, tile.bounds, coverage.survey.depth, most)
  prove every each in candidates {
    worth_of(falls, coverage.mask, tile.bounds, each)
      == gain_on(tile.bounds, coverage.survey, coverage.exposures, each)
  } by {
    whole_falls_are_gain(
      falls, tile.bounds, coverage.mask, coverage.survey, coverage.exposures, most, each,
    )
  }

  worth_to_each(falls, coverage.mask, tile.bounds, candidates)
}

// Takes in what `next` changes on one tile.
fn Outlook.advance_on(
  edit self,
  tile: Tile,
  coverage: Coverage,
  candidates: [Exposure],
  most: Millis,
  next: Exposure,
) {
  proved require tile.is_right(coverage.survey, coverage.exposures)
  proved require @gains.size == candidates.size, every each in candidates { each.duration <= most }
  spec survey = coverage.survey
  spec before = coverage.exposures
  spec after = coverage.exposures + [next]
  claim @gains.size == candidates.size and every i in 0..candidates.size {
    @gains[i]
      == (old @gains)[i]
        + gain_on(tile.bounds, survey, after, candidates[i])
        - gain_on(tile.bounds, survey, before, candidates[i])
  }

  claim @deep_area
    == old @deep_area + deep_on(tile.bounds, survey, after) - deep_on(tile.bounds, survey, before)

  totals = coverage.totals(tile)
  falls = falls_by(next, totals.value, coverage.mask, tile.bounds, coverage.survey.depth, most)
  prove every each in candidates {
    worth_of(falls, coverage.mask, tile.bounds, each)
      == gain_on(tile.bounds, survey, before, each) - gain_on(tile.bounds, survey, after, each)
  } by {
    falls_are_loss(falls, tile.bounds, coverage.mask, survey, before, after, most, each)
  }

  proof filled_are_newly_deep(falls, tile.bounds, survey, before, after, most)
  add_each(edit @gains, worth_to_each(falls, coverage.mask, tile.bounds, candidates), -1)
  @deep_area += filled_area(falls, tile.bounds)
}

fn add_each(edit gains: [i128], amounts: [i128], sign: Int) {
  proved require gains.size == amounts.size
  claim every i in 0..gains.size { gains[i] == (old gains)[i] + sign * amounts[i] }

  for i, amount in amounts { gains[i] += sign * amount }
}

fn longest(candidates: [Exposure]) -> Millis {
  claim every each in candidates { each.duration <= result }

  candidates.max_by(each => each.duration)?.duration else 1
}

// What a pixel lacks, up to the longest candidate's time. No candidate can tell two deep pixels
// apart, or two that both lack more than it gives. Joining them leaves far fewer runs to sweep.
type Need = Int where 0 <= it <= max_seconds * 1000

fn need(total: Int, depth: Millis, most: Millis) -> Need {
  claim result == min(max(depth - total, 0), most)

  if total >= depth { 0 } else if total <= depth - most { most } else { depth - total }
}

// A change in a pixel's need. All the pixels that don't change have `no_fall`, so their runs join.
data Fall { from: Need, to: Need } where to <= from

const no_fall = Fall { from: 0, to: 0 }

type Falls = Line<Line<Fall>>

fn falls_to_nothing(totals: Totals, tile: Rect, depth: Millis, most: Millis) -> Falls {
  claim every x in tile.left..tile.right {
    every y in tile.bottom..tile.top {
      result.at(x).at(y) == Fall { from: need(totals.at(x).at(y), depth, most), to: 0 }
    }
  }

  totals.map(tile.left, tile.right, line.constant(no_fall), strip => {
    strip.map(tile.bottom, tile.top, no_fall, total => Fall {
      from: need(total, depth, most),
      to: 0,
    })
  })
}

fn falls_by(
  next: Exposure,
  totals: Totals,
  mask: Mask,
  tile: Rect,
  depth: Millis,
  most: Millis,
) -> Falls {
  claim every x in tile.left..tile.right {
    every y in tile.bottom..tile.top {
      result.at(x).at(y) == fall_by(
        if mask.is_live.at(x - next.dx).at(y - next.dy) { next.duration } else { 0 },
        totals.at(x).at(y),
        depth,
        most,
      )
    }
  }

  line.combine(
    totals,
    mask.is_live,
    next.dx,
    tile.left,
    tile.right,
    line.constant(no_fall),
    (strip, live) => {
      line.combine(strip, live, next.dy, tile.bottom, tile.top, no_fall, (total, is_live) => {
        fall_by(if is_live { next.duration } else { 0 }, total, depth, most)
      })
    },
  )
}

fn fall_by(time: Size, total: Int, depth: Millis, most: Millis) -> Fall {
  claim result.is_between(min(max(depth - total, 0), most), min(max(depth - total - time, 0), most))

  if total >= depth { return no_fall }
  from = need(total, depth, most)
  to = need(total + time, depth, most)
  if from == to { no_fall } else { Fall { from, to } }
}

// How many pixels stop needing anything.
fn filled_area(falls: Falls, tile: Rect) -> Int {
  claim result == filled_of(falls, tile)

  Int(falls.sum(tile.left, tile.right, strip => filled_in(strip, tile)))
}

fn filled_in(strip: Line<Fall>, tile: Rect) -> i128 {
  claim result == range_list(tile.bottom, tile.top).sum(y => one_if_filled(strip.at(y)))
  claim 0 <= result <= tile.height()

  strip.sum(tile.bottom, tile.top, fall => i128(one_if_filled(fall)))
}

fn one_if_filled(fall: Fall) -> Int {
  if fall.from > 0 and fall.to == 0 { 1 } else { 0 }
}

// How much of each candidate's gain these falls take away.
fn worth_to_each(falls: Falls, mask: Mask, tile: Rect, candidates: [Exposure]) -> List<i128> {
  claim result.size == candidates.size
  claim every i in 0..candidates.size { result[i] == worth_of(falls, mask, tile, candidates[i]) }

  parallel.map(candidates, each => worth(falls, mask, tile, each))
}

// It sweeps the shifted mask over the falls.
fn worth(falls: Falls, mask: Mask, tile: Rect, each: Exposure) -> i128 {
  claim never panics  // A parallel loop is only known to end if nothing in it can panic.
  claim result == worth_of(falls, mask, tile, each)

  if not mask.reaches(each, tile) {
    proof sums.zero(
      tile,
      (x, y) => time_lost(
        falls.at(x).at(y),
        mask.is_live.at(x - each.dx).at(y - each.dy),
        each.duration,
      ),
    )
    return 0
  }

  line.sum_pairs(
    falls,
    mask.is_live,
    each.dx,
    tile.left,
    tile.right,
    strip => has_no_fall(strip),
    (strip, live) => worth_in(strip, live, tile, each),
  )
}

fn has_no_fall(strip: Line<Fall>) -> Bool {
  strip.rest.from == 0 and strip.runs.all(run => run.value.from == 0)
}

fn worth_in(strip: Line<Fall>, live: Line<Bool>, tile: Rect, each: Exposure) -> i128 {
  claim result == range_list(tile.bottom, tile.top)
    .sum(y => time_lost(strip.at(y), live.at(y - each.dy), each.duration))
  claim if has_no_fall(strip) { result == 0 }
  claim 0 <= result <= each.duration * tile.height()

  line.sum_pairs(
    strip,
    live,
    each.dy,
    tile.bottom,
    tile.top,
    fall => fall.from == 0,
    (fall, is_live) => i128(time_lost(fall, is_live, each.duration)),
  )
}

// How much less of an exposure one pixel needs after a fall. Time beyond the need is worth nothing.
fn time_lost(fall: Fall, is_live: Bool, duration: Millis) -> Int {
  if is_live { min(fall.from, duration) - min(fall.to, duration) } else { 0 }
}
