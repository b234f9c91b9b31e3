// Shows that patches which list each thin pixel once also have the right areas and shortfalls.
part of patches

proof fn pixel_is_thin(
  patches: [Patch],
  survey: Survey,
  exposures: [Exposure],
  patch: Patch,
  x: Int,
  y: Int,
) {
  require lists_thin_pixels(patches, survey, exposures), patches.has(patch), patch.rect.has(x, y)
  claim survey.target.has(x, y)
    and patch.total == survey.total_at(exposures, x, y)
    and patch.total < survey.depth

  prove listings(patches, Pixel { x, y, total: patch.total }) >= 1
}

proof fn shortfall_is_its_pixels(
  patches: [Patch],
  survey: Survey,
  exposures: [Exposure],
  patch: Patch,
) {
  require lists_thin_pixels(patches, survey, exposures), patches.has(patch)
  claim patch.shortfall(survey.depth)
    == Survey { ..survey, target: patch.rect }.shortfall(exposures)

  rect = patch.rect
  within = Survey { ..survey, target: rect }
  lack = survey.depth - patch.total
  prove every x in rect.left..rect.right {
    within.column_shortfall(exposures, x) == lack * rect.height()
  } by {
    prove every y in rect.bottom..rect.top {
      max(within.depth - within.total_at(exposures, x, y), 0) == lack
    } by {
      pixel_is_thin(patches, survey, exposures, patch, x, y)
    }
  }

  sum_bounds(
    range_list(rect.left, rect.right),
    x => within.column_shortfall(exposures, x),
    lack * rect.height(),
    lack * rect.height(),
  )
}

// A patch gives each of its pixels a weight that depends on its total. That's 1 to measure area,
// and the time that's lacking to measure shortfall.
spec fn weight_at(patches: [Patch], weight: fn(Int) -> Int, x: Int, y: Int) -> Int {
  patches.sum(patch => if patch.rect.has(x, y) { weight(patch.total) } else { 0 })
}

spec fn column_weight(patches: [Patch], weight: fn(Int) -> Int, target: Rect, x: Int) -> Int {
  range_list(target.bottom, target.top).sum(y => weight_at(patches, weight, x, y))
}

// `after` has `value` more than `before` in `start..end`, and is the same elsewhere.
proof fn add_span(
  from: Int,
  to: Int,
  start: Int,
  end: Int,
  value: Int,
  before: fn(Int) -> Int,
  after: fn(Int) -> Int,
) {
  require from <= start <= end <= to
  require every at in from..to {
    after(at) - before(at) == if start <= at < end { value } else { 0 }
  }

  claim range_list(from, to).sum(after) == range_list(from, to).sum(before) + value * (end - start)

  sums.add_run(from, from, start, 0, at => after(at) - before(at))
  sums.add_run(from, start, end, value, at => after(at) - before(at))
  sums.add_run(from, end, to, 0, at => after(at) - before(at))
}

// Weights can be added up a patch at a time, or a pixel at a time.
proof fn by_patch_or_pixel(patches: [Patch], weight: fn(Int) -> Int, target: Rect) {
  require every patch in patches { patch.rect.is_within(target) }
  claim patches.sum(patch => weight(patch.total) * patch.rect.area())
    == range_list(target.left, target.right).sum(x => column_weight(patches, weight, target, x))

  last = patches.last() else {
    prove every x in target.left..target.right { column_weight(patches, weight, target, x) == 0 }
    return
  }

  before = patches[..patches.size - 1]
  rect = last.rect
  value = weight(last.total)
  by_patch_or_pixel(before, weight, target)
  prove every x in target.left..target.right {
    column_weight(patches, weight, target, x) - column_weight(before, weight, target, x)
      == if rect.left <= x < rect.right { value * rect.height() } else { 0 }
  } by {
    add_span(
      target.bottom,
      target.top,
      rect.bottom,
      rect.top,
      if rect.left <= x < rect.right { value } else { 0 },
      y => weight_at(before, weight, x, y),
      y => weight_at(patches, weight, x, y),
    )
  }

  add_span(
    target.left,
    target.right,
    rect.left,
    rect.right,
    value * rect.height(),
    x => column_weight(before, weight, target, x),
    x => column_weight(patches, weight, target, x),
  )
}

proof fn patches_are_within(patches: [Patch], survey: Survey, exposures: [Exposure]) {
  require lists_thin_pixels(patches, survey, exposures)
  claim every patch in patches { patch.rect.is_within(survey.target) } by {
    pixel_is_thin(patches, survey, exposures, patch, patch.rect.left, patch.rect.bottom)
    pixel_is_thin(patches, survey, exposures, patch, patch.rect.right - 1, patch.rect.top - 1)
  }
}

proof fn weight_of_pixel(
  patches: [Patch],
  survey: Survey,
  exposures: [Exposure],
  weight: fn(Int) -> Int,
  x: Int,
  y: Int,
) {
  require lists_thin_pixels(patches, survey, exposures), survey.target.has(x, y)
  claim weight_at(patches, weight, x, y)
    == if survey.total_at(exposures, x, y) < survey.depth {
      weight(survey.total_at(exposures, x, y))
    } else {
      0
    }

  total = survey.total_at(exposures, x, y)
  prove every patch in patches {
    if patch.rect.has(x, y) { patch.total == total }
  } by {
    if patch.rect.has(x, y) { pixel_is_thin(patches, survey, exposures, patch, x, y) }
  }

  prove weight_at(patches, weight, x, y) == weight(total) * listings(patches, Pixel { x, y, total })
}

proof fn areas_add_up(patches: [Patch], survey: Survey, exposures: [Exposure]) {
  require lists_thin_pixels(patches, survey, exposures)
  claim patches.sum(patch => patch.rect.area()) == survey.thin_area(exposures)

  target = survey.target
  patches_are_within(patches, survey, exposures)
  by_patch_or_pixel(patches, _ => 1, target)
  prove every x in target.left..target.right {
    column_weight(patches, _ => 1, target, x) == survey.thin_in_column(exposures, x)
  } by {
    prove every y in target.bottom..target.top {
      weight_at(patches, _ => 1, x, y) == one_if(survey.total_at(exposures, x, y) < survey.depth)
    } by {
      weight_of_pixel(patches, survey, exposures, _ => 1, x, y)
    }
  }
}

proof fn shortfalls_add_up(patches: [Patch], survey: Survey, exposures: [Exposure]) {
  require lists_thin_pixels(patches, survey, exposures)
  claim patches.sum(patch => patch.shortfall(survey.depth)) == survey.shortfall(exposures)

  target = survey.target
  depth = survey.depth
  patches_are_within(patches, survey, exposures)
  by_patch_or_pixel(patches, total => depth - total, target)
  prove every x in target.left..target.right {
    column_weight(patches, total => depth - total, target, x)
      == survey.column_shortfall(exposures, x)
  } by {
    prove every y in target.bottom..target.top {
      weight_at(patches, total => depth - total, x, y)
        == max(depth - survey.total_at(exposures, x, y), 0)
    } by {
      weight_of_pixel(patches, survey, exposures, total => depth - total, x, y)
    }
  }
}

pub proof fn add_up(patches: [Patch], survey: Survey, exposures: [Exposure]) {
  require lists_thin_pixels(patches, survey, exposures)
  claim are_thin_patches(patches, survey, exposures)

  prove every patch in patches {
    patch.shortfall(survey.depth) == Survey { ..survey, target: patch.rect }.shortfall(exposures)
  } by {
    shortfall_is_its_pixels(patches, survey, exposures, patch)
  }

  areas_add_up(patches, survey, exposures)
  shortfalls_add_up(patches, survey, exposures)
}
