import ./samples { rect }
import ./writer { Script }

fn parse(text: Str) -> Input {
  var draft = Draft()
  for line in text.lines() { draft.add_line(line) }
  draft.finish()
}

fn complaint(text: Str) -> Text {
  _ = parse(text) catch mistake { return mistake.message }
  "accepted"
}

const every_keyword = """
  # A comment, and then a blank line.

  sensor A 0 0 10 20
  sensor\tB   10 -5 10 20  # It touches A.
  column B 9
  dead B 1 2 3 18
  target -1 -2 30 40
  depth 90.5
  taken 0 0 30
  candidate -3 +4 0.001
  night 3600
  readout 2.5
  slew 700
  goal 99.5
  """

test "every keyword is read, and defects move into the camera's coordinates" {
  camera = Camera {
    sensors: [rect(0, 0, 10, 20), rect(10, -5, 10, 20)],
    defects: [rect(19, -5, 1, 20), rect(11, -3, 3, 18)],
  }

  expect parse(every_keyword) == Input {
    survey: Survey { camera, target: rect(-1, -2, 30, 40), depth: 90_500 },
    taken: [Exposure { dx: 0, dy: 0, duration: 30_000 }],
    candidates: [Exposure { dx: -3, dy: 4, duration: 1 }],
    constraints: Constraints { night: 3_600_000, readout: 2500, slew: 700, goal: 9950 },
  }
}

test "any good input is read as it was written" (script: Script) {
  written = script.written()
  expect parse(written.lines.join("\n")) == written.input
}

test "a defect may be anywhere on the largest sensor" {
  text = """
    sensor A -1000000000 -1000000000 2000000000 2000000000
    column A 1999999999
    dead A 0 1500000000 2000000000 1
    target 0 0 1 1
    depth 1
    """

  far = max_coordinate
  expect parse(text).survey.camera.defects
    == [rect(far - 1, -far, 1, 2 * far), rect(-far, far / 2, 2 * far, 1)]
}

test "a missing or repeated line is refused" {
  expect complaint("") == "the input needs a line `sensor NAME X Y WIDTH HEIGHT`"
  expect complaint("sensor A 0 0 1 1\ndepth 1")
    == "the input needs a line `target X Y WIDTH HEIGHT`"
  expect complaint("sensor A 0 0 1 1\ntarget 0 0 1 1") == "the input needs a line `depth SECONDS`"
  expect complaint("depth 1\ndepth 1") == "there's already a depth"
  expect complaint("target 0 0 1 1\ntarget 0 0 1 1") == "there's already a target"

  keyword = each("night", "readout", "slew", "goal")
  expect complaint("{keyword} 1\n{keyword} 1") == "there's already a {keyword}"
}

test "a repeated line is refused for its shape first, then as a repeat, and only then for its value" {
  keyword = each("depth", "night", "readout", "slew", "goal")
  expect complaint("{keyword} 1\n{keyword} 1 1").starts_with("expected `{keyword} ")
  expect complaint("{keyword} 1\n{keyword} x") == "there's already a {keyword}"
  expect complaint("target 0 0 1 1\ntarget 0 0 1 x") == "there's already a target"
}

test "a line of the wrong shape is refused" {
  expect complaint("chip A")
    == "`chip` isn't one of sensor, dead, column, target, depth, taken, candidate, night, readout, slew, goal"
  expect complaint(each("taken 1 2", "taken 1 2 3 4")) == "expected `taken DX DY SECONDS`"
  var draft = Draft()
  expect draft.add_line([0xff]) fails Mistake { message: "the line isn't UTF-8" }
  draft.add_line(['#', 0xff])
}

test "an impossible camera is refused" {
  expect complaint("sensor A 0 0 5 5\nsensor A 9 9 5 5") == "there's already a sensor A"
  expect complaint("sensor A 0 0 5 5\nsensor B 4 4 5 5") == "sensor B overlaps sensor A"
  expect complaint("column A 0") == "no earlier line has a sensor A"

  defect = each(
    "column A 5",
    "column A -1",
    "dead A -1 0 1 1",
    "dead A 0 -1 1 1",
    "dead A 4 0 2 1",
    "dead A 0 0 1 8",
    "column A {Int.min_value()}",
    "dead A {Int.max_value()} 0 {Int.max_value()} 1",
  )
  expect complaint("sensor A 2 2 5 7\n{defect}")
    == "the defect isn't within sensor A, whose pixels are 0 0 to 4 6"
}

test "a number out of range is refused" {
  shift = each("1.5", "x", "1000000001", "-1000000001", "99999999999999999999")
  expect complaint("taken {shift} 0 1")
    == "`{shift}` isn't a whole number of pixels from -1,000,000,000 to 1,000,000,000"

  expect complaint("sensor A 0 0 5 5\ncolumn A 1.5")
    == "`1.5` isn't a whole number of pixels within a sensor"

  time = each("0", "-1", "0.0005", "10000000.001", "nan", "1e999")
  expect complaint("{each("depth", "night", "readout")} {time}")
    == "`{time}` isn't a time from 0.001 to 10,000,000 seconds, with at most 3 decimals"

  expect complaint("target 0 0 0 1")
    == "`0` isn't a size, which is a whole number of pixels from 1 up"
  expect complaint("target 0 1 1 {each(1_000_000_000, Int.max_value())}")
    == "the rectangle reaches beyond 1,000,000,000"
}

test "a slew is a whole number from 1 to 1,000,000,000" {
  slew = each("0", "-1", "1.5", "1e3", "1000000001")
  expect complaint("slew {slew}")
    == "`{slew}` isn't a whole number of pixels a second from 1 to 1,000,000,000"
}

test "a goal runs from 0.01 to 100, in steps of 0.01" {
  goal = each("0", "-1", "0.005", "99.999", "100.01", "50%")
  expect complaint("goal {goal}")
    == "`{goal}` isn't a percentage from 0.01 to 100, with at most 2 decimals and no % sign"
}

test "any numbers are read or refused, with no panic" (
  numbers: [Int; 8],
  keyword: Keyword,
  count: u8,
) {
  operands = numbers[4..4 + Int(count) % 5].map(number => "{number}").join(" ")
  name = if keyword is :sensor | :dead | :column { "A" } else { "" }
  sensor = numbers[..4].map(number => "{number}").join(" ")
  _ = complaint("sensor A {sensor}\n{keyword.name} {name} {operands}")
}

test "damaged text is read or refused, with no panic" (position: u16, byte: u8) {
  var text = copy every_keyword.bytes, draft = Draft()
  index = Int(position) % text.size
  text[index] = byte
  for line in text.split('\n') {
    draft.add_line(line) catch _ {}
  }

  _ = draft.finish() catch _ {}
}
