// Keeps track of how much shortfall each candidate would remove, in pixel-milliseconds, and of the
// area that's deep enough. An exposure changes those only through the tiles that it reaches.
import parallel
import ./coverage { Coverage, Totals }
import ./line { Line }
import ./mask { Mask }
import ./sky { Exposure, Millis, Rect, Survey, max_seconds }

// `gains` has the shortfall that each candidate would remove, if it were the next exposure.
pub data Outlook { gains: List<i128>, deep_area: Int }

pub spec fn Outlook.describes(
  self,
  survey: Survey,
  exposures: [Exposure],
  candidates: [Exposure],
) -> Bool {
  @deep_area == survey.deep_area(exposures)
    and @gains.size == candidates.size
    and every i in 0..candidates.size { @gains[i] == survey.gain(exposures, candidates[i]) }
}

pub fn Outlook.new(coverage: Coverage, candidates: [Exposure], deep_area: Int) -> Outlook {
  proved require deep_area == coverage.survey.deep_area(coverage.exposures)
  claim result.describes(coverage.survey, coverage.exposures, candidates)

  most = longest(candidates)
  var gains = List.filled(candidates.size, i128(0))
  for tile in coverage.tiles {
    if not candidates.any(each => coverage.mask.reaches(each, tile.bounds)) { continue }
    falls = falls_to_nothing(coverage.totals(tile).value, tile.bounds, coverage.survey.depth, most)
    for i, gain in worth_to_each(falls, coverage.mask, tile.bounds, candidates) { gains[i] += gain }
  }

  Outlook { gains, deep_area }
}

// Moves on past `next`, which isn't yet in the coverage.
pub fn Outlook.advance(edit self, coverage: Coverage, candidates: [Exposure], next: Exposure) {
  proved require @describes(coverage.survey, coverage.exposures, candidates)
  claim @describes(coverage.survey, coverage.exposures + [next], candidates)

  most = longest(candidates)
  for tile in coverage.tiles {
    if not coverage.mask.reaches(next, tile.bounds) { continue }
    totals = coverage.totals(tile)
    falls = falls_by(next, totals.value, coverage.mask, tile.bounds, coverage.survey.depth, most)
    for i, loss in worth_to_each(falls, coverage.mask, tile.bounds, candidates) {
      @gains[i] -= loss
    }

    @deep_area += filled_area(falls, tile.bounds)
  }
}

fn longest(candidates: [Exposure]) -> Millis {
  claim every each in candidates { each.duration <= result }

  candidates.max_by(each => each.duration)?.duration else 1
}

// What a pixel lacks, up to the longest candidate's time. No candidate can tell more than that from
// just that, and joining such pixels leaves far fewer runs to sweep than the totals have.
type Need = Int where 0 <= it <= max_seconds * 1000

fn need(total: Int, depth: Millis, most: Millis) -> Need {
  if total >= depth { 0 } else if total <= depth - most { most } else { depth - total }
}

// A change in a pixel's need. All the pixels that don't change have `no_fall`, so their runs join.
data Fall { from: Need, to: Need } where to <= from

const no_fall = Fall { from: 0, to: 0 }

type Falls = Line<Line<Fall>>

fn falls_to_nothing(totals: Totals, tile: Rect, depth: Millis, most: Millis) -> Falls {
  totals.map(tile.left, tile.right, line.constant(no_fall), strip => {
    strip.map(tile.bottom, tile.top, no_fall, total => Fall {
      from: need(total, depth, most),
      to: 0,
    })
  })
}

fn falls_by(
  next: Exposure,
  totals: Totals,
  mask: Mask,
  tile: Rect,
  depth: Millis,
  most: Millis,
) -> Falls {
  line.combine(
    totals,
    mask.is_live,
    next.dx,
    tile.left,
    tile.right,
    line.constant(no_fall),
    (strip, live) => {
      line.combine(strip, live, next.dy, tile.bottom, tile.top, no_fall, (total, is_live) => {
        if is_live { fall_by(next.duration, total, depth, most) } else { no_fall }
      })
    },
  )
}

fn fall_by(duration: Millis, total: Int, depth: Millis, most: Millis) -> Fall {
  if total >= depth { return no_fall }
  from = need(total, depth, most)
  to = need(total + duration, depth, most)
  if from == to { no_fall } else { Fall { from, to } }
}

// How many pixels stop needing anything.
fn filled_area(falls: Falls, tile: Rect) -> Int {
  Int(falls.sum(tile.left, tile.right, strip => filled_in(strip, tile)))
}

fn filled_in(strip: Line<Fall>, tile: Rect) -> i128 {
  claim 0 <= result <= tile.height()

  strip.sum(tile.bottom, tile.top, fall => if fall.from > 0 and fall.to == 0 { 1 } else { 0 })
}

// How much of each candidate's gain these falls take away.
fn worth_to_each(falls: Falls, mask: Mask, tile: Rect, candidates: [Exposure]) -> List<i128> {
  parallel.map(candidates, each => worth(falls, mask, tile, each))
}

// It sweeps the shifted mask over the falls.
fn worth(falls: Falls, mask: Mask, tile: Rect, each: Exposure) -> i128 {
  claim never panics  // A parallel loop is only known to end if nothing in it can panic.

  if not mask.reaches(each, tile) { return 0 }
  line.sum_pairs(
    falls,
    mask.is_live,
    each.dx,
    tile.left,
    tile.right,
    strip => strip.rest.from == 0 and strip.runs.all(run => run.value.from == 0),
    (strip, live) => worth_in(strip, live, tile, each),
  )
}

fn worth_in(strip: Line<Fall>, live: Line<Bool>, tile: Rect, each: Exposure) -> i128 {
  claim 0 <= result <= each.duration * tile.height()

  line.sum_pairs(
    strip,
    live,
    each.dy,
    tile.bottom,
    tile.top,
    fall => fall.from == 0,
    (fall, is_live) => i128(time_lost(fall, is_live, each.duration)),
  )
}

// How much less of an exposure one pixel needs after a fall. Time beyond the need is worth nothing.
fn time_lost(fall: Fall, is_live: Bool, duration: Millis) -> Int {
  if is_live { min(fall.from, duration) - min(fall.to, duration) } else { 0 }
}
