// Measures how much of the shortfall an exposure would remove, in pixel-milliseconds.
import parallel
import ./coverage { Coverage, Totals }
import ./line { Line }
import ./sky { Exposure, Millis, Rect, max_seconds }

fn lack(total: Int, depth: Millis) -> Int {
  if total < depth { depth - total } else { 0 }
}

// The shortfall that each candidate would remove, if it were the next exposure.
pub fn gains(coverage: Coverage, candidates: [Exposure]) -> List<i128> {
  claim result.size == candidates.size
  claim every i in 0..candidates.size {
    result[i] == coverage.survey.gain(coverage.exposures, candidates[i])
  }

  longest = candidates.max_by(candidate => candidate.duration) else return []
  var sums = List.filled(candidates.size, i128(0))
  for index, tile in coverage.tiles {
    bounds = tile.bounds
    needs =
      needs_up_to(coverage.totals(index).value, bounds, coverage.survey.depth, longest.duration)
    found = parallel.map(candidates, next => gain(needs, coverage.mask.is_live, bounds, next))
    for i, each in found { sums[i] += each }
  }

  sums
}

type Need = Int where 0 <= it <= max_seconds * 1000

// No candidate can tell two deep pixels apart, or two that both lack more than it gives. Joining
// them leaves far fewer runs to sweep than the totals have.
fn needs_up_to(totals: Totals, bounds: Rect, depth: Millis, most: Millis) -> Line<Line<Need>> {
  totals.map(
    bounds.left,
    bounds.right,
    line.constant(Need(0)),
    strip => needs_in(strip, bounds, depth, most),
  )
}

fn needs_in(strip: Line<Int>, target: Rect, depth: Millis, most: Millis) -> Line<Need> {
  claim every y in target.bottom..target.top {
    result.at(y) == min(max(depth - strip.at(y), 0), most)
  }

  strip.map(target.bottom, target.top, Need(0), total => Need(min(lack(total, depth), most)))
}

// Nearly all of a plan's time is spent here. It sweeps the shifted mask over the needs.
fn gain(needs: Line<Line<Need>>, live: Line<Line<Bool>>, target: Rect, next: Exposure) -> i128 {
  claim never panics  // A parallel loop is only known to end if nothing in it can panic.
  claim result == needs_met(needs, live, target, next)

  line.sum_pairs(
    needs,
    live,
    next.dx,
    target.left,
    target.right,
    (strip, live_strip) => gain_in(strip, live_strip, target, next),
  )
}

fn gain_in(strip: Line<Need>, live_strip: Line<Bool>, target: Rect, next: Exposure) -> i128 {
  claim result == needs_met_in(strip, live_strip, target, next)
  claim 0 <= result <= next.duration * target.height()

  line.sum_pairs(
    strip,
    live_strip,
    next.dy,
    target.bottom,
    target.top,
    (need, is_live) => i128(useful_time(need, is_live, next.duration)),
  )
}

// The part of an exposure that one pixel needs. Time beyond the depth is worth nothing.
fn useful_time(need: Need, is_live: Bool, duration: Millis) -> Int {
  if is_live { min(need, duration) } else { 0 }
}

spec fn needs_met(
  needs: Line<Line<Need>>,
  live: Line<Line<Bool>>,
  target: Rect,
  next: Exposure,
) -> Int {
  range_list(target.left, target.right)
    .sum(x => needs_met_in(needs.at(x), live.at(x - next.dx), target, next))
}

spec fn needs_met_in(
  strip: Line<Need>,
  live_strip: Line<Bool>,
  target: Rect,
  next: Exposure,
) -> Int {
  range_list(target.bottom, target.top)
    .sum(y => useful_time(strip.at(y), live_strip.at(y - next.dy), next.duration))
}
