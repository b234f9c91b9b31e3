// Reads the text that describes a camera, a target and the exposures. README.md has the format.
part format

import ./constraints { Constraints, Goal, Percent, Slew, max_slew }
import ./sky {
  Camera, Coordinate, Exposure, Millis, Rect, Seconds, Survey, max_coordinate, max_seconds,
}

pub data Input {
  survey: Survey,
  taken: List<Exposure>,
  candidates: List<Exposure>,
  constraints: Constraints,
}

// What's wrong with the input, in words for the person who wrote it.
pub data Mistake { message: Text }

type Length = Int where it >= 1

table Keyword | operands: Str {
  sensor      | "NAME X Y WIDTH HEIGHT"
  dead        | "SENSOR X Y WIDTH HEIGHT"
  column      | "SENSOR X"
  target      | "X Y WIDTH HEIGHT"
  depth       | "SECONDS"
  taken       | "DX DY SECONDS"
  candidate   | "DX DY SECONDS"
  night       | "SECONDS"
  readout     | "SECONDS"
  slew        | "PIXELS"
  goal        | "PERCENT"
}

// What the lines so far have said.
pub type Draft {
  sensors: Map<Text, Rect> = Map(),
  defects: List<Rect> = [],
  target: Rect? = none,
  depth: Millis? = none,
  taken: List<Exposure> = [],
  candidates: List<Exposure> = [],
  constraints: Constraints = Constraints {},
}
  // No pixel is on two sensors, and each defect is on one sensor. So it can't kill another's
  // pixels.
  claim every name, sensor in @sensors {
    every other_name, other in @sensors { name == other_name or not sensor.overlaps(other) }
  }
  claim every defect in @defects {
    any _, sensor in @sensors { defect.is_within(sensor) }
  }

pub fn Draft.new() -> Draft {
  claim result.sensors.is_empty() and result.defects.is_empty()
  claim result.target is none and result.depth is none
  claim result.taken.is_empty() and result.candidates.is_empty()
  claim result.constraints.is_empty()

  Draft {}
}

pub fn Draft.add_line(edit self, line: [u8]) {
  // Each good line is accepted as written, and each other line is refused. The byte-order marks at
  // its start, which joining files leaves there, play no part.
  spec unmarked = after_marks(line)
  claim succeeds
    == (is_one_line(unmarked)
      and unmarked.cut('#').0.utf8() is some(text)
      and (old self).allows(text.words().list()))
  claim if succeeds {
    unmarked.cut('#').0.utf8() is some(text) and @records(old self, text.words().list())
  }

  rest = skip_marks(line)
  if has_line_break(rest.trim()) {
    fail Mistake { message: "there's a line break here that isn't LF or CR LF" }
  }

  (content, _) = rest.cut('#')
  text = content.utf8() else fail Mistake { message: "the line isn't UTF-8" }
  @add_words(text.words().list())
}

fn skip_marks(line: [u8]) -> [u8] {
  claim result == after_marks(line)

  var rest = line
  while rest.strip_prefix("\u{feff}") is some(shorter) { rest = shorter }

  rest
}

fn Draft.add_words(edit self, words: [Str]) {
  claim succeeds == (old self).allows(words)
  claim if succeeds { @records(old self, words) }

  first = words.first() else return
  keyword = Keyword.from_name(first) else {
    known = Keyword.all.map(each => each.name).join(", ")
    fail Mistake { message: "`{first}` isn't one of {known}" }
  }

  match (keyword, words[1..]) {
    (:sensor, [name, x, y, width, height]) => @add_sensor(name, read_rect(x, y, width, height))
    (:dead, [name, x, y, width, height]) => {
      @add_defect(name, read_offset(x), read_offset(y), read_size(width), read_size(height))
    }
    (:column, [name, x]) => @add_defect(name, read_offset(x), 0, 1, @sensor(name).height())
    (:target, [x, y, width, height]) =>
      set_once(edit @target, keyword, () => read_rect(x, y, width, height))
    (:depth, [seconds]) => set_once(edit @depth, keyword, () => read_time(seconds))
    (:taken, [dx, dy, seconds]) => @taken.push(read_exposure(dx, dy, seconds))
    (:candidate, [dx, dy, seconds]) => @candidates.push(read_exposure(dx, dy, seconds))
    (:night, [seconds]) => set_once(edit @constraints.night, keyword, () => read_time(seconds))
    (:readout, [seconds]) => set_once(edit @constraints.readout, keyword, () => read_time(seconds))
    (:slew, [pixels]) => set_once(edit @constraints.slew, keyword, () => read_slew(pixels))
    (:goal, [percent]) => set_once(edit @constraints.goal, keyword, () => read_goal(percent))
    else => fail Mistake { message: "expected `{keyword.name} {keyword.operands}`" }
  }
}

pub fn Draft.finish(take self) -> Input {
  claim fails
    == ((old self).sensors.is_empty() or (old self).target is none or (old self).depth is none)
  claim if succeeds {
    result.survey.camera.sensors == (old self).sensors.values()
      and result.survey.camera.defects == (old self).defects
      and result.survey.target == (old self).target
      and result.survey.depth == (old self).depth
      and result.taken == (old self).taken
      and result.candidates == (old self).candidates
      and result.constraints == (old self).constraints
  }

  if @sensors.is_empty() { fail missing(:sensor) }
  target = @target else fail missing(:target)
  depth = @depth else fail missing(:depth)
  camera = Camera { sensors: @sensors.values(), defects: @defects }
  Input {
    survey: Survey { camera, target, depth },
    taken: @taken,
    candidates: @candidates,
    constraints: @constraints,
  }
}

// An editor may show what follows one of these as a line of its own, but a comment would hide it.
fn has_line_break(line: [u8]) -> Bool {
  ["\r", "\u{b}", "\u{c}", "\u{85}", "\u{2028}", "\u{2029}"].any(mark => line.contains(mark))
}

fn missing(keyword: Keyword) -> Mistake {
  Mistake { message: "the input needs a line `{keyword.name} {keyword.operands}`" }
}

// For a line that may come only once. A repeat is refused as that, before its operands are read.
fn set_once<T>(edit setting: T?, keyword: Keyword, read_operands: fn() -> T fails Mistake) {
  if setting is not none { fail Mistake { message: "there's already a {keyword.name}" } }
  setting = read_operands()
}

fn Draft.add_sensor(edit self, name: Str, sensor: Rect) {
  if @sensors.has(name) { fail Mistake { message: "there's already a sensor {name}" } }
  for other_name, other in @sensors {
    if sensor.overlaps(other) {
      fail Mistake { message: "sensor {name} overlaps sensor {other_name}" }
    }
  }

  @sensors[name] = sensor
}

fn Draft.sensor(self, name: Str) -> Rect {
  @sensors.get(name) else fail Mistake { message: "no earlier line has a sensor {name}" }
}

// `x` and `y` are measured from the sensor's own corner.
fn Draft.add_defect(edit self, name: Str, x: Int, y: Int, width: Length, height: Length) {
  sensor = @sensor(name)
  if x < 0 or y < 0 or width > sensor.width() - x or height > sensor.height() - y {
    fail outside(name, sensor)
  }

  left = sensor.left + x
  bottom = sensor.bottom + y
  @defects.push(Rect { left, bottom, right: left + width, top: bottom + height })
}

fn outside(name: Str, sensor: Rect) -> Mistake {
  pixels = "0 0 to {sensor.width() - 1} {sensor.height() - 1}"
  Mistake { message: "the defect isn't within sensor {name}, whose pixels are {pixels}" }
}

fn read_exposure(dx: Str, dy: Str, seconds: Str) -> Exposure {
  Exposure { dx: read_coordinate(dx), dy: read_coordinate(dy), duration: read_time(seconds) }
}

fn read_rect(x: Str, y: Str, width: Str, height: Str) -> Rect {
  left = read_coordinate(x)
  bottom = read_coordinate(y)
  Rect { left, bottom, right: read_far_side(left, width), top: read_far_side(bottom, height) }
}

fn read_far_side(near: Coordinate, size: Str) -> Coordinate {
  pixels = read_size(size)
  if pixels <= max_coordinate - near { return near + pixels }
  fail Mistake { message: "the rectangle reaches beyond {max_coordinate.with_commas()}" }
}

fn read_size(word: Str) -> Length {
  if word.to_int() is some(pixels) and pixels >= 1 { return pixels }
  fail Mistake { message: "`{word}` isn't a size, which is a whole number of pixels from 1 up" }
}

// An offset may be larger than any coordinate, since a sensor can begin below 0.
fn read_offset(word: Str) -> Int {
  word.to_int()
    else fail Mistake { message: "`{word}` isn't a whole number of pixels within a sensor" }
}

fn read_coordinate(word: Str) -> Coordinate {
  if word.to_int() is some(number) and Coordinate.of(number) is some(coordinate) {
    return coordinate
  }

  limit = max_coordinate.with_commas()
  fail Mistake { message: "`{word}` isn't a whole number of pixels from -{limit} to {limit}" }
}

fn read_time(word: Str) -> Millis {
  if Seconds.read(word) is some(seconds) and Millis.of(seconds.units) is some(time) { return time }
  limit = max_seconds.with_commas()
  fail Mistake {
    message: "`{word}` isn't a time from 0.001 to {limit} seconds, with at most 3 decimals",
  }
}

fn read_slew(word: Str) -> Slew {
  if word.to_int() is some(number) and Slew.of(number) is some(slew) { return slew }
  limit = max_slew.with_commas()
  fail Mistake { message: "`{word}` isn't a whole number of pixels a second from 1 to {limit}" }
}

fn read_goal(word: Str) -> Goal {
  if Percent.read(word) is some(percent) and Goal.of(percent.units) is some(goal) { return goal }
  fail Mistake {
    message: "`{word}` isn't a percentage from 0.01 to 100, with at most 2 decimals and no % sign",
  }
}
