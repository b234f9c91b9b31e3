// Keeps track of each candidate's gain, which is the shortfall that it would remove, and of the
// area that's deep enough. Both are sums over the tiles, whose terms come from falls.stet. An
// exposure changes them only through the tiles that it reaches.
part proofs/outlook

import ./coverage { Coverage, bounds_of }
import ./falls { deep_on, gain_at, gain_on, lack_at }
import ./mask { Mask }
import ./proofs/sums
import ./sky { Exposure, Millis, Rect, Survey }
import ./tiles

// `gains` has what each candidate would gain as the next exposure, in pixel-milliseconds.
pub data Outlook { gains: List<i128>, deep_area: Int }

pub spec fn Outlook.describes(
  self,
  survey: Survey,
  exposures: [Exposure],
  candidates: [Exposure],
) -> Bool {
  @deep_area == survey.deep_area(exposures)
    and @gains.size == candidates.size
    and every i in 0..candidates.size { @gains[i] == survey.gain(exposures, candidates[i]) }
}

pub fn Outlook.new(coverage: Coverage, candidates: [Exposure], deep_area: Int) -> Outlook {
  proved require deep_area == coverage.survey.deep_area(coverage.exposures)
  claim result.describes(coverage.survey, coverage.exposures, candidates)

  spec pieces = bounds_of(coverage.tiles)
  longest = longest_duration(candidates)
  var gains = List.filled(candidates.size, i128(0))
  for k, tile in coverage.tiles {
    invariant gains.size == candidates.size and every i in 0..candidates.size {
      gains[i] == pieces[..k].sum(
        bounds => gain_on(bounds, coverage.survey, coverage.exposures, candidates[i])
      )
    }

    if candidates.any(each => coverage.mask.reaches(each, tile.bounds)) {
      add_each(edit gains, falls.gains_on(tile, coverage, candidates, longest), 1)
    } else {
      prove every each in candidates {
        gain_on(tile.bounds, coverage.survey, coverage.exposures, each) == 0
      } by {
        out_of_reach_gains_nothing(
          tile.bounds, coverage.mask, coverage.survey, coverage.exposures, each,
        )
      }
    }
  }

  prove every i in 0..candidates.size {
    gains[i] == coverage.survey.gain(coverage.exposures, candidates[i])
  } by {
    gain_by_tiles(pieces, coverage.survey, coverage.exposures, candidates[i])
  }

  Outlook { gains, deep_area }
}

// Moves on past `next`, which isn't yet in the coverage.
pub fn Outlook.advance(edit self, coverage: Coverage, candidates: [Exposure], next: Exposure) {
  proved require @describes(coverage.survey, coverage.exposures, candidates)
  claim @describes(coverage.survey, coverage.exposures + [next], candidates)

  spec pieces = bounds_of(coverage.tiles)
  spec survey = coverage.survey
  spec before = coverage.exposures
  spec after = coverage.exposures + [next]
  longest = longest_duration(candidates)
  for k, tile in coverage.tiles {
    invariant @gains.size == candidates.size and every i in 0..candidates.size {
      @gains[i]
        == (old @gains)[i]
          + pieces[..k].sum(bounds => gain_on(bounds, survey, after, candidates[i]))
          - pieces[..k].sum(bounds => gain_on(bounds, survey, before, candidates[i]))
    }

    invariant @deep_area
      == old @deep_area
        + pieces[..k].sum(bounds => deep_on(bounds, survey, after))
        - pieces[..k].sum(bounds => deep_on(bounds, survey, before))

    if coverage.mask.reaches(next, tile.bounds) {
      change = falls.change_on(tile, coverage, candidates, longest, next)
      add_each(edit @gains, change.lost_gains, -1)
      @deep_area += change.newly_deep
    } else {
      proof out_of_reach_changes_nothing(tile.bounds, coverage.mask, survey, before, next)
    }
  }

  // The tiles add up to the whole target, both before and after.
  proof deep_by_tiles(pieces, survey, before)
  proof deep_by_tiles(pieces, survey, after)
  prove every i in 0..candidates.size { @gains[i] == survey.gain(after, candidates[i]) } by {
    gain_by_tiles(pieces, survey, before, candidates[i])

    // The gain after `next` adds up in the same way.
    gain_by_tiles(pieces, survey, after, candidates[i])
  }
}

fn add_each(edit gains: [i128], amounts: [i128], sign: Int) {
  proved require gains.size == amounts.size
  claim every i in 0..gains.size { gains[i] == (old gains)[i] + sign * amounts[i] }

  for i, amount in amounts { gains[i] += sign * amount }
}

fn longest_duration(candidates: [Exposure]) -> Millis {
  claim every each in candidates { each.duration <= result }

  candidates.max_by(each => each.duration)?.duration else 1
}
