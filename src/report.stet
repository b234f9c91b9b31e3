// Puts the results into words and tables.
import unicode
import ./areas { Areas, Share }
import ./constraints { Percent }
import ./results { Results }
import ./route { Route }
import ./schedule { Schedule }
import ./sky { Seconds }

pub fn render(results: Results) -> Text {
  var sections: List<Text> = [
    heading(results),
    area_table("Coverage so far", results.before),
    plan(results.plan),
  ]
  if results.route is some(route) { sections.push(route_table(route)) }
  if results.after is some(after) { sections.push(area_table("Coverage after the plan", after)) }
  sections.push(thin_patches(results))
  sections.join("\n")
}

fn heading(results: Results) -> Text {
  survey = results.survey
  sensors = survey.camera.sensors.size.with_noun("sensor")
  live = results.live_area.with_noun("live pixel")
  size = "{survey.target.width()} x {survey.target.height()}"
  "Camera: {sensors}, {live}\nTarget: {size} pixels, to a depth of {seconds(survey.depth)} s\n"
}

// The area at each total exposure, and the shortfall.
fn area_table(title: Str, found: Areas) -> Text {
  var rows: List<List<Text>> = [["seconds", "pixels", "share"]]
  for row in found.rows {
    var cells: List<Text> = [seconds(row.total), row.area.with_commas(), percent(row.share)]
    if row.is_thin { cells.push("thin") }
    rows.push(cells)
  }

  rows.push(["all", found.area.with_commas(), percent(found.share)])
  count = found.exposure_count.with_noun("exposure")
  "{title} ({count})\n{table(rows)}  Shortfall: {pixel_seconds(found.shortfall)} pixel-seconds\n"
}

fn plan(schedule: Schedule) -> Text {
  count = schedule.rows.size
  ending = match schedule.ending {
    :deep_enough => "The whole target reaches the depth."
    :goal_met(goal) =>
      "The plan meets the goal of {Percent.units(goal).text().without_trailing_zeros()}%."
    :at_limit => "The plan stops at the limit of {count.with_noun("shift")}."
    :nothing_helps => "No candidate removes any more of the shortfall."
    :nothing_fits(time_left) =>
      "No candidate that would help fits in the {seconds(time_left)} s left."
  }

  listing = if count == 0 { "" } else { step_table(schedule) }
  "Plan ({count.with_noun("further shift")}, {seconds(schedule.time)} s)\n{listing}  {ending}\n"
}

// A plan that was made under constraints has three more columns.
fn step_table(schedule: Schedule) -> Text {
  var rows: List<List<Text>> = if schedule.has_constraints {
    [["step", "dx", "dy", "wait", "seconds", "clock", "removes", "leaves", "deep"]]
  } else {
    [["step", "dx", "dy", "seconds", "removes", "leaves"]]
  }

  for index, row in schedule.rows {
    step = row.step
    number = "{index + 1}"
    dx = "{step.exposure.dx}"
    dy = "{step.exposure.dy}"
    time = seconds(step.exposure.duration)
    removes = pixel_seconds(step.gain)
    leaves = pixel_seconds(row.leaves)
    if schedule.has_constraints {
      wait = seconds(step.wait)
      clock = seconds(step.clock)
      rows.push([number, dx, dy, wait, time, clock, removes, leaves, percent(row.deep)])
    } else {
      rows.push([number, dx, dy, time, removes, leaves])
    }
  }

  table(rows)
}

fn route_table(route: Route) -> Text {
  var rows: List<List<Text>> = [["step", "dx", "dy", "wait", "seconds", "clock"]]
  for stop in route.stops {
    rows.push([
      "{stop.step + 1}",
      "{stop.exposure.dx}",
      "{stop.exposure.dy}",
      seconds(stop.wait),
      seconds(stop.exposure.duration),
      seconds(stop.clock),
    ])
  }

  var text = "Route (ends at {seconds(route.end)} s)\n{table(rows)}"
  if route.keeps_plan_order {
    text.add("  Nearest first would run past the night, so this is the plan's order.\n")
  }

  text
}

// Lists the worst patches, and says how many it left out.
fn thin_patches(results: Results) -> Text {
  found = results.patches
  if found.count == 0 { return "No thin patches remain.\n" }

  var rows: List<List<Text>> = [["x", "y", "width", "height", "seconds", "shortfall"]]
  for patch in found.worst {
    rect = patch.rect
    lacking = pixel_seconds(patch.shortfall(results.survey.depth))
    rows.push([
      "{rect.left}",
      "{rect.bottom}",
      "{rect.width()}",
      "{rect.height()}",
      seconds(patch.total),
      lacking,
    ])
  }

  area = found.area.with_noun("pixel")
  var text = "Remaining thin patches ({found.count.with_noun("rectangle")}, {area})\n"
  if not found.worst.is_empty() { text.add(table(rows)) }
  hidden = found.count - found.worst.size
  if hidden > 0 {
    text.add("  {hidden.with_commas()} not shown. To list them all, add --patches {found.count}.\n")
  }

  text
}

fn table(rows: [List<Text>]) -> Text {
  aligned = unicode.format_table(rows, List.filled(rows[0].size, unicode.Align.right))
  var indented = ""
  for row in aligned.lines() { indented.add("  {row}\n") }
  indented
}

fn seconds(millis: Int) -> Text { Seconds.units(millis).text().without_trailing_zeros() }

fn pixel_seconds(pixel_millis: i128) -> Text {
  whole = (pixel_millis / 1000).text().with_commas()
  "{whole}.{Int(pixel_millis % 1000).zero_pad(3)}".without_trailing_zeros()
}

fn percent(share: Share) -> Text {
  match share {
    :nearly_none => "<0.01%"
    :hundredths(count) => "{count / 100}.{(count % 100).zero_pad(2)}%"
    :nearly_all => ">99.99%"
  }
}
