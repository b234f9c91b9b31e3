// The whole report, as the pixel model has it. Like the model, it calls none of the real code.
import ./constraints { Constraints }
import ./model
import ./sky { Exposure, Rect, Survey }

// Each of the model's pixels stands for a block of `wide` by `tall` real ones, and each of its
// units of time for `millis`. So a small model can check large numbers and fractions.
pub data Scale { wide: Int = 1, tall: Int = 1, millis: Int = 1 }

fn Scale.pixels(self, count: Int) -> Int { count * @wide * @tall }
pub fn Scale.seconds(self, time: Int) -> Text { decimal(time * @millis, has_commas: false) }

pub fn Scale.real(self, shot: Exposure) -> Exposure {
  Exposure { dx: shot.dx * @wide, dy: shot.dy * @tall, duration: shot.duration * @millis }
}

fn Scale.shortfall(self, amount: Int) -> Text {
  decimal(i128(@pixels(1)) * amount * @millis, has_commas: true)
}

pub fn report(
  survey: Survey,
  taken: [Exposure],
  candidates: [Exposure],
  constraints: Constraints,
  limit: Int?,
  most_patches: Int,
  has_route: Bool,
  scale: Scale,
) -> Text {
  chosen = model.plan(survey, taken, candidates, limit, constraints, scale)
    .map(((index, _)) => candidates[index])
  var sections: List<Text> = [
    heading(survey, scale),
    areas("Coverage so far", survey, taken, scale),
    plan(survey, taken, candidates, chosen, constraints, limit, scale),
  ]

  if chosen.size > 0 {
    if has_route { sections.push(route(taken, chosen, constraints, scale)) }
    sections.push(areas("Coverage after the plan", survey, taken + chosen, scale))
  }

  sections.push(patches(survey, taken + chosen, most_patches, scale))
  sections.join("\n")
}

fn heading(survey: Survey, scale: Scale) -> Text {
  sensors = counted(survey.camera.sensors.size, "sensor")
  live = counted(scale.pixels(model.live_area(survey.camera)), "live pixel")
  size = "{width(survey.target) * scale.wide} x {height(survey.target) * scale.tall}"
  "Camera: {sensors}, {live}\nTarget: {size} pixels, to a depth of {scale.seconds(survey.depth)} s\n"
}

fn areas(title: Str, survey: Survey, exposures: [Exposure], scale: Scale) -> Text {
  whole = width(survey.target) * height(survey.target)
  var rows: List<List<Text>> = [["seconds", "pixels", "share"]]
  for (total, area) in model.levels(survey, exposures) {
    var row: List<Text> = [scale.seconds(total), grouped(scale.pixels(area)), share(area, survey)]
    if total < survey.depth { row.push("thin") }
    rows.push(row)
  }

  rows.push(["all", grouped(scale.pixels(whole)), "100.00%"])
  lacking = scale.shortfall(model.shortfall(survey, exposures))
  "{title} ({counted(exposures.size, "exposure")})\n{table(rows)}  Shortfall: {lacking} pixel-seconds\n"
}

fn plan(
  survey: Survey,
  taken: [Exposure],
  candidates: [Exposure],
  chosen: [Exposure],
  constraints: Constraints,
  limit: Int?,
  scale: Scale,
) -> Text {
  var rows: List<List<Text>> = [
    ["step", "dx", "dy", "wait", "seconds", "clock", "removes", "leaves", "deep"],
  ]
  var exposures = copy taken, clock = 0
  for next in chosen {
    wait = model.wait(constraints, exposures, next, scale)
    clock += wait + scale.real(next).duration
    rows.push([
      "{rows.size}",
      "{next.dx * scale.wide}",
      "{next.dy * scale.tall}",
      decimal(wait, has_commas: false),
      scale.seconds(next.duration),
      decimal(clock, has_commas: false),
      scale.shortfall(model.gain(survey, exposures, next)),
      scale.shortfall(model.shortfall(survey, exposures + [next])),
      share(model.deep_area(survey, exposures + [next]), survey),
    ])
    exposures.push(next)
  }

  if constraints == Constraints {} {
    rows = rows.map(row => [0, 1, 2, 4, 6, 7].map(column => row[column]))
  }

  ending = if model.pixels(survey, exposures).all(pixel => pixel.total >= survey.depth) {
    "The whole target reaches the depth."
  } else if constraints.goal is some(goal) and model.meets_goal(constraints, survey, exposures) {
    "The plan meets the goal of {decimal(goal * 10, has_commas: false)}%."
  } else if limit == chosen.size {
    "The plan stops at the limit of {counted(chosen.size, "shift")}."
  } else if candidates.all(next => model.gain(survey, exposures, next) == 0) {
    "No candidate removes any more of the shortfall."
  } else {
    night = constraints.night else panic("with no night, every candidate fits")
    "No candidate that would help fits in the {decimal(night - clock, has_commas: false)} s left."
  }

  time = scale.seconds(chosen.sum(next => Int(next.duration)))
  listing = if chosen.is_empty() { "" } else { table(rows) }
  "Plan ({counted(chosen.size, "further shift")}, {time} s)\n{listing}  {ending}\n"
}

fn route(taken: [Exposure], chosen: [Exposure], constraints: Constraints, scale: Scale) -> Text {
  order =
    model.nearest_first(taken.map(shot => scale.real(shot)), chosen.map(shot => scale.real(shot)))
  (nearest, end) = route_in(order, taken, chosen, constraints, scale)
  if end <= (constraints.night else end) { return nearest }

  (as_planned, _) = route_in(order.sorted(), taken, chosen, constraints, scale)
  "{as_planned}  Nearest first would run past the night, so this is the plan's order.\n"
}

// The section for this order, and its last clock.
fn route_in(
  order: [Int],
  taken: [Exposure],
  chosen: [Exposure],
  constraints: Constraints,
  scale: Scale,
) -> (Text, Int) {
  var rows: List<List<Text>> = [["step", "dx", "dy", "wait", "seconds", "clock"]]
  var exposures = copy taken, clock = 0
  for index in order {
    next = chosen[index]
    wait = model.wait(constraints, exposures, next, scale)
    clock += wait + scale.real(next).duration
    rows.push([
      "{index + 1}",
      "{next.dx * scale.wide}",
      "{next.dy * scale.tall}",
      decimal(wait, has_commas: false),
      scale.seconds(next.duration),
      decimal(clock, has_commas: false),
    ])
    exposures.push(next)
  }

  ("Route (ends at {decimal(clock, has_commas: false)} s)\n{table(rows)}", clock)
}

fn patches(survey: Survey, exposures: [Exposure], most: Int, scale: Scale) -> Text {
  found = model.patches(survey, exposures)
  if found.is_empty() { return "No thin patches remain.\n" }

  var rows: List<List<Text>> = [["x", "y", "width", "height", "seconds", "shortfall"]]
  for patch in found.first_items(most) {
    rows.push([
      "{patch.x * scale.wide}",
      "{patch.y * scale.tall}",
      "{patch.width * scale.wide}",
      "{patch.height * scale.tall}",
      scale.seconds(patch.total),
      scale.shortfall(patch.width * patch.height * (survey.depth - patch.total)),
    ])
  }

  thin = scale.pixels(model.pixels(survey, exposures).count(pixel => pixel.total < survey.depth))
  var text =
    "Remaining thin patches ({counted(found.size, "rectangle")}, {counted(thin, "pixel")})\n"
  if most > 0 { text.add(table(rows)) }
  if found.size > most {
    text.add("  {found.size - most} not shown. To list them all, add --patches {found.size}.\n")
  }

  text
}

// The target is too small for a share to be near 0% or 100% without being it.
fn share(area: Int, survey: Survey) -> Text {
  whole = width(survey.target) * height(survey.target)
  hundredths = (20_000 * area + whole) / (2 * whole)
  "{hundredths / 100}.{hundredths / 10 % 10}{hundredths % 10}%"
}

fn width(rect: Rect) -> Int { rect.right - rect.left }
fn height(rect: Rect) -> Int { rect.top - rect.bottom }

fn table(rows: [List<Text>]) -> Text {
  var text = ""
  for row in rows {
    for column, cell in row {
      widest = rows.map(other => other.get(column)?.size else 0).max() else 0
      text.add("  {cell.pad_start(widest)}")
    }

    text.add("\n")
  }

  text
}

fn counted(count: Int, noun: Str) -> Text {
  if count == 1 { "1 {noun}" } else { "{grouped(count)} {noun}s" }
}

fn grouped(number: i128) -> Text {
  if number < 1000 { "{number}" } else { "{grouped(number / 1000)},{three_digits(number)}" }
}

fn three_digits(number: i128) -> Text { "{number / 100 % 10}{number / 10 % 10}{number % 10}" }

pub fn decimal(thousandths: i128, has_commas: Bool) -> Text {
  whole = if has_commas { grouped(thousandths / 1000) } else { "{thousandths / 1000}" }
  var fraction = three_digits(thousandths)
  while fraction.ends_with("0") { _ = fraction.pop() }
  if fraction.is_empty() { whole } else { "{whole}.{fraction}" }
}
