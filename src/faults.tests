// Makes one bad line for a good input. Those with a wrong number miss being good by just one.
import ./writer { Written, sensor_name }

pub table Junk | word: Str {
  letter       | "x"
  sign         | "-"
  comma        | "1,000"
  too_fine     | "1.0005"
  too_long     | "99999999999999999999"
}

pub type Edge = left | right | bottom | top

pub type Fault =
  | wrong_keyword
  | not_utf8
  | word_missing
  | word_extra
  | junk(u8, Junk)
  | beyond_limit
  | zero
  | second_target
  | second_depth
  | second_setting
  | same_name
  | overlap(Edge)
  | sensor_comes_later
  | off_sensor(Edge)

// The line is wrong if it's put at any index in `first..=last`, and the message has `complaint`.
pub data BadLine { bytes: List<u8>, first: Int, last: Int, complaint: Text }

fn Written.has(self, keyword: Str) -> Bool { @words.any(words => words.first() == keyword) }

fn Written.index_of(self, keyword: Str, name: Str? = none) -> Int {
  @words.find_where(words => words.first() == keyword and (name is none or words[1] == name))
    else panic("a good input has this line")
}

// `pick` chooses the line or the sensor that the fault is about.
pub fn bad_line(written: Written, fault: Fault, pick: u8) -> BadLine {
  size = written.lines.size
  filled = List.filled_by(size, index => index).filter(index => not written.words[index].is_empty())
  chosen = filled[Int(pick) % filled.size]
  words = written.words[chosen]

  sensors = written.input.survey.camera.sensors
  sensor = sensors[Int(pick) % sensors.size]
  name = sensor_name(Int(pick) % sensors.size)
  named_at = written.index_of("sensor", name)

  // Each case gives the line, the indexes where it may go, and the complaint.
  (text, first, last, complaint): (Text, Int, Int, Text) = match fault {
    :wrong_keyword => ("{words[0]}s {words[1..].join(" ")}", 0, size, "`{words[0]}s` isn't one of")
    :not_utf8 => (words.join(" "), 0, size, "isn't UTF-8")
    :word_missing => (words[..words.size - 1].join(" "), 0, size, "expected `{words[0]} ")
    :word_extra => ("{words.join(" ")} 1", 0, size, "expected `{words[0]} ")
    :junk(operand, junk) => (with_junk(words, operand, junk), chosen, chosen, "`{junk.word}` isn't")
    :beyond_limit => (beyond_limits[Int(pick) % beyond_limits.size], 0, 0, ",000,000")
    :zero => (with_zero(name, pick), named_at + 1, size, "`0` isn't")
    :second_target => ("target 0 0 1 1", written.index_of("target") + 1, size, "already a target")
    :second_depth => ("depth 1", written.index_of("depth") + 1, size, "already a depth")
    :second_setting => {
      given = ["depth", "night", "readout", "slew", "goal"].filter(keyword => written.has(keyword))
      keyword = given[Int(pick) % given.size]
      ("{keyword} 1", written.index_of(keyword) + 1, size, "already a {keyword}")
    }
    :same_name => ("sensor {name} 0 0 1 1", named_at + 1, size, "already a sensor {name}")
    :overlap(edge) => {
      // The new sensor is one pixel, on a corner at this edge.
      x = if edge is :left | :top { sensor.left } else { sensor.right - 1 }
      y = if edge is :left | :bottom { sensor.bottom } else { sensor.top - 1 }
      ("sensor new {x} {y} 1 1", named_at + 1, size, "sensor new overlaps sensor {name}")
    }
    :sensor_comes_later => ("column {name} 0", 0, named_at, "no earlier line has a sensor {name}")
    :off_sensor(edge) => {
      line = off_sensor(edge, name, sensor.right - sensor.left, sensor.top - sensor.bottom, pick)
      (line, named_at + 1, size, "isn't within sensor {name},")
    }
  }

  var bytes = text.into_bytes()
  if fault is :not_utf8 { bytes.push(0xff) }
  BadLine { bytes, first, last, complaint }
}

fn with_junk(words: [Text], operand: u8, junk: Junk) -> Text {
  first_number = if words[0] is "sensor" | "dead" | "column" { 2 } else { 1 }
  var changed = copy words
  changed[first_number + Int(operand) % (words.size - first_number)] = junk.word
  changed.join(" ")
}

const beyond_limits: List<Text> = [
  "sensor new -1000000001 0 1 1",
  "sensor new 0 -1 1 1000000002",
  "target 999999999 0 2 1",
  "target 0 -1000000001 1 1",
  "taken -1000000001 0 1",
  "taken 0 1000000001 1",
  "candidate 1000000001 0 1",
  "candidate 0 -1000000001 1",
  "depth 10000000.001",
  "night 10000000.001",
  "readout 10000000.001",
  "slew 1000000001",
]

fn with_zero(name: Str, pick: u8) -> Text {
  lines: List<Text> = [
    "sensor new 0 0 0 1",
    "dead {name} 0 0 0 1",
    "dead {name} 0 0 1 0",
    "candidate 0 0 0",
  ]
  lines[Int(pick) % lines.size]
}

fn off_sensor(edge: Edge, name: Str, width: Int, height: Int, pick: u8) -> Text {
  is_column = pick % 2 == 1
  match edge {
    :left => if is_column { "column {name} -1" } else { "dead {name} -1 0 2 1" }
    :right => if is_column { "column {name} {width}" } else { "dead {name} 1 0 {width} 1" }
    :bottom => "dead {name} 0 -1 1 2"
    :top => "dead {name} 0 1 1 {height}"
  }
}
