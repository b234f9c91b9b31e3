// A slow, obvious version of the spec, which visits each pixel and calls none of the real code.
import ./constraints { Constraints }
import ./model_report { Scale }
import ./sky { Camera, Exposure, Rect, Survey }

pub fn has(rect: Rect, x: Int, y: Int) -> Bool {
  rect.left <= x < rect.right and rect.bottom <= y < rect.top
}

pub fn is_live(camera: Camera, x: Int, y: Int) -> Bool {
  camera.sensors.any(sensor => has(sensor, x, y))
    and not camera.defects.any(dead => has(dead, x, y))
}

// The sensors mustn't overlap.
pub fn live_area(camera: Camera) -> Int {
  var count = 0
  for sensor in camera.sensors {
    for x in sensor.left..sensor.right {
      for y in sensor.bottom..sensor.top {
        if is_live(camera, x, y) { count += 1 }
      }
    }
  }

  count
}

pub data Pixel { x: Int, y: Int, total: Int }

// Each pixel of the target, with its total exposure.
pub fn pixels(survey: Survey, exposures: [Exposure]) -> List<Pixel> {
  var found = List<Pixel>()
  for x in survey.target.left..survey.target.right {
    for y in survey.target.bottom..survey.target.top {
      var total = 0
      for exposure in exposures {
        if is_live(survey.camera, x - exposure.dx, y - exposure.dy) { total += exposure.duration }
      }

      found.push(Pixel { x, y, total })
    }
  }

  found
}

// Each total and its area, from the lowest total up.
pub fn levels(survey: Survey, exposures: [Exposure]) -> List<(Int, Int)> {
  totals = pixels(survey, exposures).map(pixel => pixel.total)
  Set.of(totals).keys().sorted().map(total => (total, totals.count(other => other == total)))
}

pub fn deep_area(survey: Survey, exposures: [Exposure]) -> Int {
  pixels(survey, exposures).count(pixel => pixel.total >= survey.depth)
}

pub fn shortfall(survey: Survey, exposures: [Exposure]) -> Int {
  pixels(survey, exposures).sum(pixel => max(survey.depth - pixel.total, 0))
}

pub fn gain(survey: Survey, exposures: [Exposure], next: Exposure) -> Int {
  shortfall(survey, exposures) - shortfall(survey, exposures + [next])
}

// The constraints and the wait are in real units, and the exposures in the model's.
pub fn wait(constraints: Constraints, before: [Exposure], shot: Exposure, scale: Scale) -> Int {
  var longest: Int = constraints.readout else 0
  if constraints.slew is some(slew) and before.last() is some(last) {
    from = scale.real(last)
    next = scale.real(shot)
    for change in [next.dx - from.dx, from.dx - next.dx, next.dy - from.dy, from.dy - next.dy] {
      move = change * 1000 / slew + (if change * 1000 % slew > 0 { 1 } else { 0 })
      longest = max(longest, move)
    }
  }

  longest
}

pub fn meets_goal(constraints: Constraints, survey: Survey, exposures: [Exposure]) -> Bool {
  constraints.goal is some(goal)
    and deep_area(survey, exposures) * 10_000 / pixels(survey, exposures).size >= goal
}

data Choice { index: Int, removed: Int, end: Int }

// The index of each chosen candidate, with the shortfall that it removes.
pub fn plan(
  survey: Survey,
  taken: [Exposure],
  candidates: [Exposure],
  limit: Int?,
  constraints: Constraints = Constraints {},
  scale: Scale = Scale {},
) -> List<(Int, Int)> {
  var exposures = copy taken, chosen = List<(Int, Int)>(), clock = 0
  while limit != chosen.size and not meets_goal(constraints, survey, exposures) {
    var fitting = List<Choice>()
    for index, candidate in candidates {
      end = clock + wait(constraints, exposures, candidate, scale) + scale.real(candidate).duration
      if constraints.night is some(night) and end > night { continue }
      fitting.push(Choice { index, removed: gain(survey, exposures, candidate), end })
    }

    best = fitting.min_by(each => (-each.removed, Int(candidates[each.index].duration), each.index))
      else break
    if best.removed == 0 { break }
    exposures.push(candidates[best.index])
    chosen.push((best.index, best.removed))
    clock = best.end
  }

  chosen
}

// The indexes of the planned exposures, going each time to the nearest that isn't yet listed.
pub fn nearest_first(taken: [Exposure], planned: [Exposure]) -> List<Int> {
  var order = List<Int>(), visited = copy taken
  while order.size < planned.size {
    var best = 0, least = Int.max_value()
    if visited.last() is some(last) {
      for index, next in planned {
        distance = max((next.dx - last.dx).abs(), (next.dy - last.dy).abs())
        if distance < least and not order.has(index) {
          best = index
          least = distance
        }
      }
    }

    order.push(best)
    visited.push(planned[best])
  }

  order
}

pub data Patch { x: Int, y: Int, width: Int, height: Int, total: Int }

// Cuts each column where its total changes, and joins the equal pieces of neighboring columns.
pub fn patches(survey: Survey, exposures: [Exposure]) -> List<Patch> {
  var found = List<Patch>()
  for piece in pixels(survey, exposures).chunks_by(pixel => (pixel.x, pixel.total)) {
    Pixel { x, y, total } = piece[0]
    if total >= survey.depth { continue }
    beside = found.find_where(patch => {
      (patch.x + patch.width, patch.y, patch.height, patch.total) == (x, y, piece.size, total)
    })

    if beside is some(index) {
      found[index].width += 1
    } else {
      found.push(Patch { x, y, width: 1, height: piece.size, total })
    }
  }

  found.sorted_by(patch => {
    (patch.width * patch.height * (patch.total - survey.depth), patch.x, patch.y)
  })
}
