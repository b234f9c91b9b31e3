// Works out which of a camera's pixels record light.
import ./line { Line, Run }
import ./sky { Camera, Rect, max_coordinate }

// Any pixel of the sky, less any shift, is inside `-reach..reach`.
pub const reach = 2 * max_coordinate

pub type Mask { pub readonly camera: Camera, pub readonly is_live: Line<Line<Bool>> }
  // A pixel is live just if it's on a sensor and in no defect, however many defects overlap there.
  claim every x in -reach..reach {
    every y in -reach..reach { @is_live.at(x).at(y) == @camera.is_live(x, y) }
  }

pub fn Mask.new(take camera: Camera) -> Mask {
  claim result.camera == old camera

  sensors = covered(camera.sensors)
  defects = covered(camera.defects)
  is_live = overlay(sensors, defects, (is_sensor, is_dead) => is_sensor and not is_dead)
  Mask { camera, is_live }
}

// Which pixels are in at least one of the rectangles. It joins them by halves, since adding one at
// a time would sweep all the earlier ones again.
fn covered(rects: [Rect]) -> Line<Line<Bool>> {
  claim every x in -reach..reach {
    every y in -reach..reach {
      result.at(x).at(y) == any rect in rects { rect.has(x, y) }
    }
  }

  decreases rects.size

  match rects {
    [] => line.constant(line.constant(false))
    [only] => pixels_of(only)
    else => {
      half = rects.size / 2
      overlay(covered(rects[..half]), covered(rects[half..]), (a, b) => a or b)
    }
  }
}

fn pixels_of(rect: Rect) -> Line<Line<Bool>> {
  outside = line.constant(false)
  inside = line.span(rect.bottom, rect.top)
  Line {
    runs: [Run { end: rect.left, value: outside }, Run { end: rect.right, value: inside }],
    rest: outside,
  }
}

fn overlay(
  under: Line<Line<Bool>>,
  over: Line<Line<Bool>>,
  join: fn(Bool, Bool) -> Bool,
) -> Line<Line<Bool>> {
  claim every x in -reach..reach {
    every y in -reach..reach {
      result.at(x).at(y) == join(under.at(x).at(y), over.at(x).at(y))
    }
  }

  line.combine(
    under,
    over,
    0,
    -reach,
    reach,
    line.constant(false),
    (a, b) => line.combine(a, b, 0, -reach, reach, false, join),
  )
}

pub fn Mask.live_area(self) -> Int {
  claim result == @camera.live_area()

  Int(@is_live.sum(-max_coordinate, max_coordinate, strip => live_in(strip)))
}

spec fn live_count(strip: Line<Bool>) -> Int {
  range_list(-max_coordinate, max_coordinate).sum(y => if strip.at(y) { 1 } else { 0 })
}

fn live_in(strip: Line<Bool>) -> i128 {
  claim result == live_count(strip)

  strip.sum(-max_coordinate, max_coordinate, is_live => if is_live { 1 } else { 0 })
}
