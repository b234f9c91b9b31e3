// Which lines of input are good, and what each one means, as README.md gives it. These spec
// functions are never run. They are what `Draft.add_line` is proved to do.
part of input

// What's left of a line after all the byte-order marks at its very start.
spec fn after_marks(line: [u8]) -> [u8] {
  claim result.size <= line.size
  decreases line.size

  if line.size >= 3 and line[0] == 0xef and line[1] == 0xbb and line[2] == 0xbf {
    after_marks(line[3..])
  } else {
    line
  }
}

// Whether a line has none of Unicode's other line breaks, apart from white space at its ends.
spec fn is_one_line(line: [u8]) -> Bool {
  inner = line.trim()
  not inner.contains("\r")
    and not inner.contains("\u{b}")
    and not inner.contains("\u{c}")
    and not inner.contains("\u{85}")
    and not inner.contains("\u{2028}")
    and not inner.contains("\u{2029}")
}

// Whether a line with these words may follow the lines so far.
spec fn Draft.allows(self, words: [Str]) -> Bool {
  match words {
    [] => true
    ["sensor", name, x, y, width, height] => {
      is_rect(x, y, width, height) and not @sensors.has(name) and every _, other in @sensors {
        is_clear_of(x, width, other.left, other.right)
          or is_clear_of(y, height, other.bottom, other.top)
      }
    }
    ["dead", name, x, y, width, height] => {
      @sensors.get(name) is some(sensor)
        and fits(x, width, 0, sensor.width())
        and fits(y, height, 0, sensor.height())
    }
    ["column", name, x] => {
      @sensors.get(name) is some(sensor) and parsed_int(x) is some(at) and 0 <= at < sensor.width()
    }
    ["target", x, y, width, height] => @target is none and is_rect(x, y, width, height)
    ["depth", seconds] => @depth is none and is_time(seconds)
    ["taken" | "candidate", dx, dy, seconds] => is_shift(dx) and is_shift(dy) and is_time(seconds)
    ["night", seconds] => @constraints.night is none and is_time(seconds)
    ["readout", seconds] => @constraints.readout is none and is_time(seconds)
    ["slew", pixels] => @constraints.slew is none and is_slew(pixels)
    ["goal", percent] => @constraints.goal is none and is_goal(percent)
    else => false
  }
}

// Whether this draft is `before` with just what these words say added to it.
spec fn Draft.records(self, before: Draft, words: [Str]) -> Bool {
  keyword = words.first() else ""
  (keyword == "sensor" or identical(@sensors, before.sensors))
    and (keyword == "dead" or keyword == "column" or @defects == before.defects)
    and (keyword == "target" or @target == before.target)
    and (keyword == "depth" or @depth == before.depth)
    and (keyword == "taken" or @taken == before.taken)
    and (keyword == "candidate" or @candidates == before.candidates)
    and (keyword == "night" or @constraints.night == before.constraints.night)
    and (keyword == "readout" or @constraints.readout == before.constraints.readout)
    and (keyword == "slew" or @constraints.slew == before.constraints.slew)
    and (keyword == "goal" or @constraints.goal == before.constraints.goal)
    and match words {
      [] => true
      ["sensor", name, x, y, width, height] => {
        @sensors.get(name) is some(sensor)
          and spells_rect(x, y, width, height, sensor, 0, 0)
          and every other: Text {
            other == name or @sensors.get(other) == before.sensors.get(other)
          }
      }
      ["dead", name, x, y, width, height] => {
        @sensors.get(name) is some(sensor)
          and added(before.defects, @defects) is some(defect)
          and spells_rect(x, y, width, height, defect, sensor.left, sensor.bottom)
      }
      ["column", name, x] => {
        @sensors.get(name) is some(sensor)
          and added(before.defects, @defects) is some(defect)
          and parsed_int(x) == defect.left - sensor.left
          and defect.width() == 1
          and defect.bottom == sensor.bottom
          and defect.top == sensor.top
      }
      ["target", x, y, width, height] => {
        @target is some(target) and spells_rect(x, y, width, height, target, 0, 0)
      }
      ["depth", seconds] => @depth is some(depth) and millis_in(seconds) == depth
      ["taken", dx, dy, seconds] => {
        added(before.taken, @taken) is some(exposure) and spells_exposure(dx, dy, seconds, exposure)
      }
      ["candidate", dx, dy, seconds] => {
        added(before.candidates, @candidates) is some(exposure)
          and spells_exposure(dx, dy, seconds, exposure)
      }
      ["night", seconds] => @constraints.night is some(night) and millis_in(seconds) == night
      ["readout", seconds] =>
        @constraints.readout is some(readout) and millis_in(seconds) == readout
      ["slew", pixels] => @constraints.slew is some(slew) and parsed_int(pixels) == slew
      ["goal", percent] => @constraints.goal is some(goal) and hundredths_in(percent) == goal
      else => false
    }
}

// The one item that `after` has at its end, if it's otherwise the same as `before`.
spec fn added<T: Exact + Equal>(before: [T], after: [T]) -> T? {
  if after.last() is some(last) and after == before + [last] { last } else { none }
}

// `x` and `y` are counted from the pixel (`from_x`, `from_y`).
spec fn spells_rect(
  x: Str,
  y: Str,
  width: Str,
  height: Str,
  rect: Rect,
  from_x: Int,
  from_y: Int,
) -> Bool {
  parsed_int(x) == rect.left - from_x
    and parsed_int(y) == rect.bottom - from_y
    and parsed_int(width) == rect.right - rect.left
    and parsed_int(height) == rect.top - rect.bottom
}

spec fn spells_exposure(dx: Str, dy: Str, seconds: Str, exposure: Exposure) -> Bool {
  parsed_int(dx) == exposure.dx
    and parsed_int(dy) == exposure.dy
    and millis_in(seconds) == exposure.duration
}

spec fn millis_in(word: Str) -> Int? { Seconds.read(word)?.units }
spec fn hundredths_in(word: Str) -> Int? { Percent.read(word)?.units }

// The limits are written out, so that a slip in the code's constants can't change them too.
spec fn is_time(word: Str) -> Bool {
  millis_in(word) is some(time) and 1 <= time <= 10_000_000_000
}

spec fn is_shift(word: Str) -> Bool {
  parsed_int(word) is some(pixels) and -1_000_000_000 <= pixels <= 1_000_000_000
}

spec fn is_slew(word: Str) -> Bool {
  parsed_int(word) is some(pixels) and 1 <= pixels <= 1_000_000_000
}

spec fn is_goal(word: Str) -> Bool { hundredths_in(word) is some(share) and 1 <= share <= 10_000 }

spec fn is_rect(x: Str, y: Str, width: Str, height: Str) -> Bool {
  fits(x, width, -1_000_000_000, 1_000_000_000) and fits(y, height, -1_000_000_000, 1_000_000_000)
}

// Whether there are `size` pixels from `start` on, at least one, and all of them in `low..high`.
spec fn fits(start: Str, size: Str, low: Int, high: Int) -> Bool {
  parsed_int(start) is some(first)
    and parsed_int(size) is some(count)
    and low <= first < first + count <= high
}

// Whether none of those pixels is in `low..high`.
spec fn is_clear_of(start: Str, size: Str, low: Int, high: Int) -> Bool {
  parsed_int(start) is some(first)
    and parsed_int(size) is some(count)
    and (first + count <= low or high <= first)
}
