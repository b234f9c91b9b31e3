// A trial is a generated run of the whole command, which is small enough for the pixel model.
import ./constraints { Constraints, max_slew }
import ./model_report { Scale }
import ./samples { Brief, Near, Side, SmallExposure, SmallRect, rect, small_exposures }
import ./sky { Camera, Rect, Survey, max_seconds }
import ./writer

// The sensors stand in a row, and may touch.
pub type Gap = Int where 0 <= it <= 1
pub data Sensor { gap: Gap, y: Near, width: Side, height: Side }

// A defect's numbers wrap around, so that it's always on a sensor.
pub data Defect { sensor: u8, x: u8, y: u8, width: u8, height: u8, is_column: Bool }

pub table Zoom | wide: Int  | tall: Int {
  actual       | 1          | 1
  stretched    | 1          | 1_001
  huge         | 49_999_991 | 50_000_000
}

pub table Unit | millis: Int {
  second       | 1000
  shortest     | 1
  fraction     | 20_250
  long         | 1_666_666_666
}

pub type Few<T> = List<T> where it.size <= 5
pub type Count = Int where 0 <= it <= 8

pub data Trial {
  sensors: [Sensor; 3],
  sensor_count: Brief,
  defects: Few<Defect>,
  target: SmallRect,
  depth: Side,
  taken: Few<SmallExposure>,
  offered: [SmallExposure?; 5],
  limit: Count?,
  most_patches: Count?,
  zoom: Zoom,
  unit: Unit,
}

pub type Length = Int where 1 <= it <= 12
pub type Nudge = Int where -1 <= it <= 1

// Constraints of about the size of a trial's own numbers, so that they often decide something. The
// night and the readout are in its units of time, the slew is the number of its pixels in two of
// those, and the goal is a number of its pixels. `nudge` moves the night and the goal by their
// least step, so that they may just be met or just be missed.
pub data SmallConstraints {
  night: Length?,
  nudge: Nudge,
  readout: Brief?,
  slew: Side?,
  goal: Length?,
}

pub fn Trial.constraints(self, small: SmallConstraints) -> Constraints {
  area = @target.width * @target.height
  Constraints {
    night: small.night.map(
      units => (units * @unit.millis + small.nudge).clamp(1, max_seconds * 1000)
    ),
    readout: small.readout.map(units => units * @unit.millis),
    slew: small.slew.map(pixels => (pixels * @zoom.wide * 500 / @unit.millis).clamp(1, max_slew)),
    goal: small.goal.map(pixels => (pixels * 10_000 / area + small.nudge).clamp(1, 10_000)),
  }
}

fn Trial.scale(self) -> Scale {
  Scale { wide: @zoom.wide, tall: @zoom.tall, millis: @unit.millis }
}

fn Trial.candidates(self) -> List<SmallExposure> { @offered.filter_map(shot => shot) }

fn Trial.sensor_rects(self) -> List<Rect> {
  var rects = List<Rect>(), x = -3
  for sensor in @sensors[..@sensor_count] {
    rects.push(rect(x + sensor.gap, sensor.y, sensor.width, sensor.height))
    x += sensor.gap + sensor.width
  }

  rects
}

// The index of a defect's sensor, and where it is from that sensor's corner.
fn Trial.place(self, defect: Defect) -> (Int, Rect) {
  index = Int(defect.sensor) % @sensor_count
  sensor = @sensors[index]
  x = Int(defect.x) % sensor.width
  if defect.is_column { return (index, rect(x, 0, 1, sensor.height)) }

  y = Int(defect.y) % sensor.height
  width = 1 + Int(defect.width) % (sensor.width - x)
  (index, rect(x, y, width, 1 + Int(defect.height) % (sensor.height - y)))
}

pub fn Trial.report(
  self,
  constraints: Constraints = Constraints {},
  has_route: Bool = false,
) -> Text {
  sensors = @sensor_rects()
  defects = @defects.map(defect => {
    (index, own) = @place(defect)
    rect(
      sensors[index].left + own.left,
      sensors[index].bottom + own.bottom,
      own.right - own.left,
      own.top - own.bottom,
    )
  })

  model_report.report(
    Survey { camera: Camera { sensors, defects }, target: @target.rect(), depth: @depth },
    small_exposures(@taken),
    small_exposures(@candidates()),
    constraints,
    @limit,
    @most_patches else 20,
    has_route,
    @scale(),
  )
}

pub fn Trial.options(self) -> Text {
  var text = ""
  if @limit is some(limit) { text.add(" --max-shifts {limit}") }
  if @most_patches is some(most) { text.add(" --patches {most}") }
  text
}

pub fn Trial.input(self, constraints: Constraints = Constraints {}) -> Text {
  var text = "target {@rect_words(@target.rect())}\ndepth {@scale().seconds(@depth)}\n"
  for index, sensor in @sensor_rects() { text.add("sensor S{index} {@rect_words(sensor)}\n") }
  for defect in @defects {
    (index, own) = @place(defect)
    text.add(
      if defect.is_column and @zoom.wide == 1 {
        "column S{index} {own.left}\n"
      } else {
        "dead S{index} {@rect_words(own)}\n"
      }
    )
  }

  for shot in @taken { text.add("taken {@exposure_words(shot)}\n") }
  for shot in @candidates() { text.add("candidate {@exposure_words(shot)}\n") }
  for words in writer.constraint_words(constraints) { text.add("{words.join(" ")}\n") }
  text
}

fn Trial.rect_words(self, area: Rect) -> Text {
  size = "{(area.right - area.left) * @zoom.wide} {(area.top - area.bottom) * @zoom.tall}"
  "{area.left * @zoom.wide} {area.bottom * @zoom.tall} {size}"
}

fn Trial.exposure_words(self, shot: SmallExposure) -> Text {
  "{shot.dx * @zoom.wide} {shot.dy * @zoom.tall} {@scale().seconds(shot.duration)}"
}
