// Adds up exposures over the target.
import ./line { Line }
import ./mask { Mask }
import ./sky { Exposure, Rect, Survey }

// `totals` has the target's strips from left to right, and each has its runs from bottom to top.
pub type Coverage {
  pub readonly survey: Survey,
  pub readonly exposures: List<Exposure>,
  pub readonly mask: Mask,
  pub readonly totals: Line<Line<Int>>,
}
  claim @mask.camera == @survey.camera
  // Each pixel of the target has the durations of just those exposures that put a live pixel on it.
  claim every x in @survey.target.left..@survey.target.right {
    every y in @survey.target.bottom..@survey.target.top {
      @totals.at(x).at(y) == @survey.total_at(@exposures, x, y)
    }
  }

pub fn Coverage.new(survey: Survey, exposures: [Exposure]) -> Coverage {
  claim result.survey == survey and result.exposures == exposures

  mask = Mask(survey.camera)
  totals = add_up(survey, mask, exposures)
  Coverage { survey, exposures, mask, totals }
}

pub fn Coverage.add(edit self, exposure: Exposure) {
  claim @survey == old @survey and @exposures == old @exposures + [exposure]

  @totals = exposed(@totals, @mask, exposure, @survey.target)
  @exposures.push(exposure)
}

// It goes by halves, since adding one exposure at a time would sweep all the earlier ones again.
fn add_up(survey: Survey, mask: Mask, exposures: [Exposure]) -> Line<Line<Int>> {
  proved require mask.camera == survey.camera
  claim every x in survey.target.left..survey.target.right {
    every y in survey.target.bottom..survey.target.top {
      result.at(x).at(y) == survey.total_at(exposures, x, y)
    }
  }

  decreases exposures.size

  unexposed = line.constant(line.constant(0))
  match exposures {
    [] => unexposed
    [only] => exposed(unexposed, mask, only, survey.target)
    else => {
      half = exposures.size / 2
      earlier = add_up(survey, mask, exposures[..half])
      later = add_up(survey, mask, exposures[half..])
      added(earlier, later, 0, 0, survey.target, total => total)
    }
  }
}

fn exposed(
  totals: Line<Line<Int>>,
  mask: Mask,
  exposure: Exposure,
  target: Rect,
) -> Line<Line<Int>> {
  added(totals, mask.is_live, exposure.dx, exposure.dy, target, is_live => if is_live {
    exposure.duration
  } else {
    0
  })
}

// Shifts `over`, and adds the time that each of its pixels stands for to the total beneath it.
fn added<T>(
  totals: Line<Line<Int>>,
  over: Line<Line<T>>,
  dx: Int,
  dy: Int,
  target: Rect,
  time: fn(T) -> Int,
) -> Line<Line<Int>> {
  claim every x in target.left..target.right {
    every y in target.bottom..target.top {
      result.at(x).at(y) == totals.at(x).at(y) + time(over.at(x - dx).at(y - dy))
    }
  }

  line.combine(
    totals,
    over,
    dx,
    target.left,
    target.right,
    line.constant(0),
    (strip, over_strip) => {
      line.combine(
        strip,
        over_strip,
        dy,
        target.bottom,
        target.top,
        0,
        (total, value) => total + time(value),
      )
    },
  )
}
