// Works out which of a camera's pixels record light.
import ./line { Line }
import ./sky { Camera, Rect, max_coordinate }

// Any pixel of the sky, less any shift, is inside `-reach..reach`.
pub const reach = 2 * max_coordinate

pub type Mask { pub readonly camera: Camera, pub readonly is_live: Line<Line<Bool>> }
  // A pixel is live just if it's on a sensor and in no defect, however many defects overlap there.
  claim every x in -reach..reach {
    every y in -reach..reach { @is_live.at(x).at(y) == @camera.is_live(x, y) }
  }

// Sweeps across the camera, starting a new strip at the side of each sensor or defect.
pub fn Mask.new(take camera: Camera) -> Mask {
  claim result.camera == old camera

  var strips = line.constant(line.constant(false)), left = -reach
  while left < reach {
    invariant strips.ends_at(-reach, left)

    right = min(next_side(camera.sensors, left), next_side(camera.defects, left))
    strips.extend(right, column(camera, left))
    left = right
  }

  Mask { camera, is_live: strips }
}

// The first left or right side that's beyond `x`.
fn next_side(rects: [Rect], x: Int) -> Int {
  proved require x < reach
  claim x < result <= reach
  claim every rect in rects {
    not (x < rect.left < result) and not (x < rect.right < result)
  }

  var nearest = reach
  for rect in rects {
    if rect.left > x { nearest = min(nearest, rect.left) }
    if rect.right > x { nearest = min(nearest, rect.right) }
  }

  nearest
}

fn column(camera: Camera, x: Int) -> Line<Bool> {
  claim every y in -reach..reach { result.at(y) == camera.is_live(x, y) }

  sensors = covered(camera.sensors, x)
  defects = covered(camera.defects, x)
  line.combine(
    sensors,
    defects,
    0,
    -reach,
    reach,
    false,
    (is_sensor, is_dead) => is_sensor and not is_dead,
  )
}

// Which pixels of a column are in at least one of the rectangles.
fn covered(rects: [Rect], x: Int) -> Line<Bool> {
  claim every y in -reach..reach {
    result.at(y) == any rect in rects { rect.has(x, y) }
  }

  var union = line.constant(false)
  for rect in rects {
    if rect.left <= x < rect.right {
      span = line.span(rect.bottom, rect.top)
      union = line.combine(union, span, 0, -reach, reach, false, (a, b) => a or b)
    }
  }

  union
}

pub fn Mask.live_area(self) -> Int {
  claim result == @camera.live_area()

  Int(@is_live.sum(-max_coordinate, max_coordinate, strip => live_in(strip)))
}

spec fn live_count(strip: Line<Bool>) -> Int {
  range_list(-max_coordinate, max_coordinate).sum(y => if strip.at(y) { 1 } else { 0 })
}

fn live_in(strip: Line<Bool>) -> i128 {
  claim result == live_count(strip)

  strip.sum(-max_coordinate, max_coordinate, is_live => if is_live { 1 } else { 0 })
}
