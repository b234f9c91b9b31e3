// Measures how much of the shortfall an exposure would remove, in pixel-milliseconds.
import parallel
import ./coverage { Coverage }
import ./line { Line }
import ./sky { Exposure, Millis, Rect, max_seconds }

fn lack(total: Int, depth: Millis) -> Int {
  if total < depth { depth - total } else { 0 }
}

// The shortfall that each candidate would remove, if it were the next exposure.
pub fn gains(coverage: Coverage, candidates: [Exposure]) -> List<i128> {
  claim result.size == candidates.size
  claim every i in 0..candidates.size {
    result[i] == coverage.survey.gain(coverage.exposures, candidates[i])
  }

  longest = candidates.max_by(candidate => candidate.duration) else return []
  needs = needs_up_to(coverage, longest.duration)
  target = coverage.survey.target
  prove every next in candidates {
    needs_met(needs, coverage.mask.is_live, target, next)
      == coverage.survey.gain(coverage.exposures, next)
  } by {
    needs_met_are_gain(coverage, needs, longest.duration, next)
  }

  parallel.map(candidates, next => gain(needs, coverage.mask.is_live, target, next))
}

type Need = Int where 0 <= it <= max_seconds * 1000

// `needs` has what each pixel of the target lacks, up to `most`.
spec fn are_needs(needs: Line<Line<Need>>, coverage: Coverage, most: Int) -> Bool {
  survey = coverage.survey
  every x in survey.target.left..survey.target.right {
    every y in survey.target.bottom..survey.target.top {
      needs.at(x).at(y)
        == min(max(survey.depth - survey.total_at(coverage.exposures, x, y), 0), most)
    }
  }
}

// No candidate can tell two deep pixels apart, or two that both lack more than it gives. Joining
// them leaves far fewer runs to sweep than the totals have.
fn needs_up_to(coverage: Coverage, most: Millis) -> Line<Line<Need>> {
  claim are_needs(result, coverage, most)

  survey = coverage.survey
  coverage.totals.map(
    survey.target.left,
    survey.target.right,
    line.constant(Need(0)),
    strip => needs_in(strip, survey.target, survey.depth, most),
  )
}

fn needs_in(strip: Line<Int>, target: Rect, depth: Millis, most: Millis) -> Line<Need> {
  claim every y in target.bottom..target.top {
    result.at(y) == min(max(depth - strip.at(y), 0), most)
  }

  strip.map(target.bottom, target.top, Need(0), total => Need(min(lack(total, depth), most)))
}

// Nearly all of a plan's time is spent here. It sweeps the shifted mask over the needs.
fn gain(needs: Line<Line<Need>>, live: Line<Line<Bool>>, target: Rect, next: Exposure) -> i128 {
  claim never panics  // A parallel loop is only known to end if nothing in it can panic.
  claim result == needs_met(needs, live, target, next)

  line.sum_pairs(
    needs,
    live,
    next.dx,
    target.left,
    target.right,
    (strip, live_strip) => gain_in(strip, live_strip, target, next),
  )
}

fn gain_in(strip: Line<Need>, live_strip: Line<Bool>, target: Rect, next: Exposure) -> i128 {
  claim result == needs_met_in(strip, live_strip, target, next)
  claim 0 <= result <= next.duration * target.height()

  line.sum_pairs(
    strip,
    live_strip,
    next.dy,
    target.bottom,
    target.top,
    (need, is_live) => i128(useful_time(need, is_live, next.duration)),
  )
}

// The part of an exposure that one pixel needs. Time beyond the depth is worth nothing.
fn useful_time(need: Need, is_live: Bool, duration: Millis) -> Int {
  if is_live { min(need, duration) } else { 0 }
}

spec fn needs_met(
  needs: Line<Line<Need>>,
  live: Line<Line<Bool>>,
  target: Rect,
  next: Exposure,
) -> Int {
  range_list(target.left, target.right)
    .sum(x => needs_met_in(needs.at(x), live.at(x - next.dx), target, next))
}

spec fn needs_met_in(
  strip: Line<Need>,
  live_strip: Line<Bool>,
  target: Rect,
  next: Exposure,
) -> Int {
  range_list(target.bottom, target.top)
    .sum(y => useful_time(strip.at(y), live_strip.at(y - next.dy), next.duration))
}

// The needs that an exposure meets are just the shortfall that it removes.
proof fn needs_met_are_gain(
  coverage: Coverage,
  needs: Line<Line<Need>>,
  most: Int,
  next: Exposure,
) {
  require are_needs(needs, coverage, most), next.duration <= most
  claim needs_met(needs, coverage.mask.is_live, coverage.survey.target, next)
    == coverage.survey.gain(coverage.exposures, next)

  survey = coverage.survey
  before = coverage.exposures
  live = coverage.mask.is_live
  prove every x in survey.target.left..survey.target.right {
    needs_met_in(needs.at(x), live.at(x - next.dx), survey.target, next)
      == survey.column_shortfall(before, x) - survey.column_shortfall(before + [next], x)
  } by {
    prove every y in survey.target.bottom..survey.target.top {
      useful_time(needs.at(x).at(y), live.at(x - next.dx).at(y - next.dy), next.duration)
        == max(survey.depth - survey.total_at(before, x, y), 0)
          - max(survey.depth - survey.total_at(before + [next], x, y), 0)
    }
  }
}
