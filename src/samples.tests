// Shorthand for the tests, and small generated worlds in which things often overlap.
import ./coverage { Budget }
import ./line { Line }
import ./sky { Camera, Exposure, Rect, Survey, max_coordinate, max_seconds }

pub fn rect(x: Int, y: Int, width: Int, height: Int) -> Rect {
  Rect { left: x, bottom: y, right: x + width, top: y + height }
}

pub fn shot(dx: Int, dy: Int = 0, duration: Int = 10_000) -> Exposure {
  Exposure { dx, dy, duration }
}

// One sensor, 2 pixels wide, and a target that's 4 wide.
pub fn short_row(depth: Int) -> Survey {
  camera = Camera { sensors: [rect(0, 0, 2, 1)], defects: [] }
  Survey { camera, target: rect(0, 0, 4, 1), depth }
}

// The largest sensor, which just covers the largest target, at the greatest depth.
pub fn largest_survey() -> Survey {
  whole = rect(-max_coordinate, -max_coordinate, 2 * max_coordinate, 2 * max_coordinate)
  Survey {
    camera: Camera { sensors: [whole], defects: [] },
    target: whole,
    depth: max_seconds * 1000,
  }
}

pub fn read_at<T: Copy>(line: Line<T>, position: Int) -> T {
  if line.runs.first_where(run => position < run.end) is some(run) { run.value } else { line.rest }
}

pub type Near = Int where -3 <= it <= 3
pub type Side = Int where 1 <= it <= 6
pub data SmallRect { x: Near, y: Near, width: Side, height: Side }

pub fn SmallRect.rect(self) -> Rect { rect(@x, @y, @width, @height) }

pub fn small_camera(sensors: [SmallRect], defects: [SmallRect]) -> Camera {
  Camera {
    sensors: sensors.map(small => small.rect()),
    defects: defects.map(small => small.rect()),
  }
}

pub type Brief = Int where 1 <= it <= 3
pub data SmallExposure { dx: Near, dy: Near, duration: Brief }

pub fn small_exposures(exposures: [SmallExposure]) -> List<Exposure> {
  exposures.map(small => Exposure { dx: small.dx, dy: small.dy, duration: small.duration })
}

// The counts are fixed, since long lists would mostly give a camera that's all sensor or all dead.
pub data SmallSurvey {
  sensors: [SmallRect; 3],
  defects: [SmallRect?; 2],
  target: SmallRect,
  depth: Side,
}

pub fn SmallSurvey.survey(self) -> Survey {
  camera = small_camera(@sensors, @defects.filter_map(defect => defect))
  Survey { camera, target: @target.rect(), depth: @depth }
}

// Budgets so small that even these worlds are cut into tiles, of which all, some or none are kept.
pub type FewRuns = Int where 0 <= it <= 15
pub data SmallBudget { tile_runs: FewRuns, kept_runs: FewRuns? }

pub fn SmallBudget.budget(self) -> Budget {
  Budget { tile_runs: @tile_runs, kept_runs: 4 * (@kept_runs else 1000) }
}
