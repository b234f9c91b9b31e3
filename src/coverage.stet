// Adds up exposures over the target.
import ./line { Line }
import ./mask { Mask }
import ./sky { Exposure, Rect, Survey }

// `totals` has the target's strips from left to right, and each has its runs from bottom to top.
pub type Coverage {
  pub readonly survey: Survey,
  pub readonly exposures: List<Exposure>,
  pub readonly mask: Mask,
  pub readonly totals: Line<Line<Int>>,
}
  claim @mask.camera == @survey.camera
  // Each pixel of the target has the durations of just those exposures that put a live pixel on it.
  claim every x in @survey.target.left..@survey.target.right {
    every y in @survey.target.bottom..@survey.target.top {
      @totals.at(x).at(y) == @survey.total_at(@exposures, x, y)
    }
  }

pub fn Coverage.new(survey: Survey, exposures: [Exposure]) -> Coverage {
  claim result.survey == survey and result.exposures == exposures

  var coverage = Coverage {
    survey,
    exposures: [],
    mask: Mask(survey.camera),
    totals: line.constant(line.constant(0)),
  }

  for exposure in exposures { coverage.add(exposure) }

  coverage
}

pub fn Coverage.add(edit self, exposure: Exposure) {
  claim @survey == old @survey and @exposures == old @exposures + [exposure]

  target = @survey.target
  @totals = line.combine(
    @totals,
    @mask.is_live,
    exposure.dx,
    target.left,
    target.right,
    line.constant(0),
    (strip, live_strip) => exposed(strip, live_strip, exposure, target),
  )
  @exposures.push(exposure)
}

fn exposed(
  strip: Line<Int>,
  live_strip: Line<Bool>,
  exposure: Exposure,
  target: Rect,
) -> Line<Int> {
  claim every y in target.bottom..target.top {
    result.at(y)
      == strip.at(y) + (if live_strip.at(y - exposure.dy) { exposure.duration } else { 0 })
  }

  line.combine(
    strip,
    live_strip,
    exposure.dy,
    target.bottom,
    target.top,
    0,
    (total, is_live) => if is_live { total + exposure.duration } else { total },
  )
}
