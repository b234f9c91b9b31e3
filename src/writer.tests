// Writes out generated inputs, with numbers of any allowed size, and keeps what each one means.
import ./constraints { Constraints }
import ./input { Input }
import ./model
import ./samples { rect }
import ./sky { Camera, Coordinate, Exposure, Millis, Rect, Survey, max_coordinate }

// Any two coordinates make a span, so none of the generated ones is wasted.
pub data Span { one: Coordinate, other: Coordinate }
pub data Area { across: Span, up: Span }

fn Span.low(self) -> Int { min(min(@one, @other), max_coordinate - 1) }
fn Span.high(self) -> Int { max(max(@one, @other), @low() + 1) }

fn Area.rect(self) -> Rect {
  Rect { left: @across.low(), bottom: @up.low(), right: @across.high(), top: @up.high() }
}

// Wraps around to fit a sensor's side, so that -1 is its last pixel. Returns the start and the
// size.
fn Span.within(self, side: Int) -> (Int, Int) {
  one = @one.floor_mod(side)
  other = @other.floor_mod(side)
  (min(one, other), (one - other).abs() + 1)
}

// A defect's u8 picks one of the sensors so far.
pub type Entry =
  | sensor(Area)
  | dead(u8, Area)
  | column(u8, Coordinate)
  | taken(Exposure)
  | candidate(Exposure)
  | blank

pub table Spacing | indent: Str | gap: Str | end: Str {
  plain           | ""          | " "      | ""
  wide            | "  "        | "   "    | " "
  tabs            | "\t"        | "\t"     | "\t# taken 1 1 1"
  remark          | ""          | " "      | "#é#"
}

pub data Style { spacing: Spacing, has_plus: Bool, has_zeros: Bool }

fn Style.line(self, words: [Text]) -> Text {
  "{@spacing.indent}{words.join(@spacing.gap)}{@spacing.end}"
}

fn Style.number(self, value: Int) -> Text {
  if @has_plus and value >= 0 { "+{value}" } else { "{value}" }
}

fn Style.numbers(self, values: [Int]) -> List<Text> { values.map(value => @number(value)) }

fn Style.rect(self, rect: Rect) -> List<Text> {
  @numbers([rect.left, rect.bottom, rect.right - rect.left, rect.top - rect.bottom])
}

fn Style.thousandths(self, count: Int) -> Text {
  full = "{@number(count / 1000)}.{(count % 1000).zero_pad(3)}"
  if @has_zeros { full } else { full.without_trailing_zeros() }
}

fn Style.time(self, millis: Int) -> Text { @thousandths(millis) }

fn Style.exposure(self, shot: Exposure) -> List<Text> {
  [@number(shot.dx), @number(shot.dy), @time(shot.duration)]
}

fn Style.constraints(self, given: Constraints) -> List<List<Text>> {
  var lines = List<List<Text>>()
  if given.night is some(night) { lines.push(["night", @time(night)]) }
  if given.readout is some(readout) { lines.push(["readout", @time(readout)]) }
  if given.slew is some(slew) { lines.push(["slew", @number(slew)]) }
  if given.goal is some(goal) { lines.push(["goal", @thousandths(goal * 10)]) }
  lines
}

pub fn constraint_words(given: Constraints) -> List<List<Text>> {
  Style { spacing: :plain, has_plus: false, has_zeros: false }.constraints(given)
}

pub type Entries = List<(Entry, Style)> where it.size <= 12

pub data Script {
  first_sensor: Area,
  entries: Entries,
  target: Area,
  depth: Millis,
  style: Style,
  target_at: u8,
  depth_at: u8,
  constraints: Constraints,
  constraints_at: [u8; 4],
}

// A good input. `words` has each line's words, and `lines` has them as they're written.
pub data Written { words: List<List<Text>>, lines: List<Text>, input: Input }

pub fn sensor_name(index: Int) -> Text { "S{index}" }

fn share_a_pixel(one: Rect, other: Rect) -> Bool {
  x = max(one.left, other.left)
  y = max(one.bottom, other.bottom)
  model.has(one, x, y) and model.has(other, x, y)
}

pub fn Script.written(self) -> Written {
  camera = Camera { sensors: [], defects: [] }
  survey = Survey { camera, target: @target.rect(), depth: @depth }
  var written = Written {
    words: [],
    lines: [],
    input: Input { survey, taken: [], candidates: [], constraints: @constraints },
  }

  written.add(:sensor(@first_sensor), @style)
  for (entry, style) in @entries { written.add(entry, style) }
  written.insert(@target_at, ["target"] + @style.rect(@target.rect()), @style)
  written.insert(@depth_at, ["depth", @style.time(@depth)], @style)
  for index, words in @style.constraints(@constraints) {
    written.insert(@constraints_at[index], words, @style)
  }

  written
}

fn Written.insert(edit self, position: Int, words: [Text], style: Style) {
  index = position % (@lines.size + 1)
  @words.insert(index, words)
  @lines.insert(index, style.line(words))
}

fn Written.add(edit self, entry: Entry, style: Style) {
  edit camera = @input.survey.camera
  words: List<Text> = match entry {
    :sensor(area) => {
      if camera.sensors.any(other => share_a_pixel(other, area.rect())) { return }
      camera.sensors.push(area.rect())
      ["sensor", sensor_name(camera.sensors.size - 1)] + style.rect(area.rect())
    }
    :dead(pick, area) => {
      index = Int(pick) % camera.sensors.size
      sensor = camera.sensors[index]
      (x, width) = area.across.within(sensor.right - sensor.left)
      (y, height) = area.up.within(sensor.top - sensor.bottom)
      camera.defects.push(rect(sensor.left + x, sensor.bottom + y, width, height))
      ["dead", sensor_name(index)] + style.numbers([x, y, width, height])
    }
    :column(pick, offset) => {
      index = Int(pick) % camera.sensors.size
      sensor = camera.sensors[index]
      x = offset.floor_mod(sensor.right - sensor.left)
      camera.defects.push(rect(sensor.left + x, sensor.bottom, 1, sensor.top - sensor.bottom))
      ["column", sensor_name(index), style.number(x)]
    }
    :taken(shot) => {
      @input.taken.push(shot)
      ["taken"] + style.exposure(shot)
    }
    :candidate(shot) => {
      @input.candidates.push(shot)
      ["candidate"] + style.exposure(shot)
    }
    :blank => []
  }

  @insert(@lines.size, words, style)
}
