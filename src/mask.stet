// Works out which of a camera's pixels record light.
import ./line { Line, Run }
import ./sky { Camera, Exposure, Rect, max_coordinate }

// Any pixel of the sky, less any shift, is inside `-reach..reach`.
pub const reach = 2 * max_coordinate

// `extent` is a rectangle around the sensors.
pub type Mask {
  pub readonly camera: Camera,
  pub readonly extent: Rect,
  pub readonly is_live: Line<Line<Bool>>,
}
  claim every sensor in @camera.sensors { sensor.is_within(@extent) }
  // A pixel is live just if it's on a sensor and in no defect, however many defects overlap there.
  claim every x in -reach..reach {
    every y in -reach..reach { @is_live.at(x).at(y) == @camera.is_live(x, y) }
  }

pub fn Mask.new(take camera: Camera) -> Mask {
  claim result.camera == old camera

  sensors = covered(camera.sensors)
  defects = covered(camera.defects)
  is_live = overlay(sensors, defects, (is_sensor, is_dead) => is_sensor and not is_dead)
  extent = around(camera.sensors)
  Mask { camera, extent, is_live }
}

fn around(rects: [Rect]) -> Rect {
  claim every rect in rects { rect.is_within(result) }

  var extent = rects.first() else Rect { left: 0, bottom: 0, right: 1, top: 1 }
  for rect in rects {
    extent = Rect {
      left: min(extent.left, rect.left),
      bottom: min(extent.bottom, rect.bottom),
      right: max(extent.right, rect.right),
      top: max(extent.top, rect.top),
    }
  }

  extent
}

// Whether the exposure comes near enough to put any light in the window.
pub fn Mask.reaches(self, exposure: Exposure, window: Rect) -> Bool {
  claim result or every x in window.left..window.right {
    every y in window.bottom..window.top { not @camera.is_live(x - exposure.dx, y - exposure.dy) }
  }

  @extent.left + exposure.dx < window.right
    and window.left < @extent.right + exposure.dx
    and @extent.bottom + exposure.dy < window.top
    and window.bottom < @extent.top + exposure.dy
}

// How many edges there are between the columns in `left..right`, and the most that one column has.
pub fn Mask.edges_in(self, left: Int, right: Int) -> (Int, Int) {
  first = @is_live.runs.partition_point(run => run.end <= left)
  last = @is_live.runs.partition_point(run => run.end < right)
  var most = 0
  for index in first..=last { most = max(most, @is_live.value(index).runs.size - 1) }
  (last - first, most)
}

// Which pixels are in at least one of the rectangles. It joins them by halves, since adding one at
// a time would sweep all the earlier ones again.
fn covered(rects: [Rect]) -> Line<Line<Bool>> {
  claim every x in -reach..reach {
    every y in -reach..reach {
      result.at(x).at(y) == any rect in rects { rect.has(x, y) }
    }
  }

  decreases rects.size

  match rects {
    [] => line.constant(line.constant(false))
    [only] => pixels_of(only)
    else => {
      half = rects.size / 2
      overlay(covered(rects[..half]), covered(rects[half..]), (a, b) => a or b)
    }
  }
}

fn pixels_of(rect: Rect) -> Line<Line<Bool>> {
  outside = line.constant(false)
  inside = line.span(rect.bottom, rect.top)
  Line {
    runs: [Run { end: rect.left, value: outside }, Run { end: rect.right, value: inside }],
    rest: outside,
  }
}

fn overlay(
  under: Line<Line<Bool>>,
  over: Line<Line<Bool>>,
  join: fn(Bool, Bool) -> Bool,
) -> Line<Line<Bool>> {
  claim every x in -reach..reach {
    every y in -reach..reach {
      result.at(x).at(y) == join(under.at(x).at(y), over.at(x).at(y))
    }
  }

  line.combine(
    under,
    over,
    0,
    -reach,
    reach,
    line.constant(false),
    (a, b) => line.combine(a, b, 0, -reach, reach, false, join),
  )
}

pub fn Mask.live_area(self) -> Int {
  claim result == @camera.live_area()

  Int(@is_live.sum(-max_coordinate, max_coordinate, strip => live_in(strip)))
}

spec fn live_count(strip: Line<Bool>) -> Int {
  range_list(-max_coordinate, max_coordinate).sum(y => if strip.at(y) { 1 } else { 0 })
}

fn live_in(strip: Line<Bool>) -> i128 {
  claim result == live_count(strip)

  strip.sum(-max_coordinate, max_coordinate, is_live => if is_live { 1 } else { 0 })
}
