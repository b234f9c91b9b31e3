// Shows that patches which list each thin pixel once also have the right areas and shortfalls.
part of patches

proof fn pixel_is_thin(
  patches: [Patch],
  survey: Survey,
  exposures: [Exposure],
  patch: Patch,
  x: Int,
  y: Int,
) {
  require lists_thin_pixels(patches, survey, exposures), patches.has(patch), patch.rect.has(x, y)
  claim survey.target.has(x, y)
    and patch.total == survey.total_at(exposures, x, y)
    and patch.total < survey.depth

  prove listings(patches, Pixel { x, y, total: patch.total }) >= 1
}

proof fn shortfall_is_its_pixels(
  patches: [Patch],
  survey: Survey,
  exposures: [Exposure],
  patch: Patch,
) {
  require lists_thin_pixels(patches, survey, exposures), patches.has(patch)
  claim patch.shortfall(survey.depth)
    == Survey { ..survey, target: patch.rect }.shortfall(exposures)

  rect = patch.rect
  lack = survey.depth - patch.total
  prove every x in rect.left..rect.right {
    every y in rect.bottom..rect.top {
      max(survey.depth - survey.total_at(exposures, x, y), 0) == lack
    }
  } by {
    pixel_is_thin(patches, survey, exposures, patch, x, y)
  }

  sums.constant(rect, lack, (x, y) => max(survey.depth - survey.total_at(exposures, x, y), 0))
}

// A patch gives each of its pixels a weight that depends on its total. That's 1 to measure area,
// and the time that's lacking to measure shortfall.
spec fn weight_at(patches: [Patch], weight: fn(Int) -> Int, x: Int, y: Int) -> Int {
  patches.sum(patch => if patch.rect.has(x, y) { weight(patch.total) } else { 0 })
}

// Weights can be added up a patch at a time, or a pixel at a time.
proof fn by_patch_or_pixel(patches: [Patch], weight: fn(Int) -> Int, target: Rect) {
  require every patch in patches { patch.rect.is_within(target) }
  claim patches.sum(patch => weight(patch.total) * patch.rect.area())
    == sums.over(target, (x, y) => weight_at(patches, weight, x, y))

  last = patches.last() else {
    sums.zero(target, (x, y) => weight_at(patches, weight, x, y))
    return
  }

  before = patches[..patches.size - 1]
  value = weight(last.total)
  by_patch_or_pixel(before, weight, target)
  sums.constant(last.rect, value, (_, _) => value)
  sums.only_within(target, last.rect, (_, _) => value)
  sums.add(
    target,
    (x, y) => weight_at(before, weight, x, y),
    (x, y) => if last.rect.has(x, y) { value } else { 0 },
    (x, y) => weight_at(patches, weight, x, y),
  )
}

proof fn patches_are_within(patches: [Patch], survey: Survey, exposures: [Exposure]) {
  require lists_thin_pixels(patches, survey, exposures)
  claim every patch in patches { patch.rect.is_within(survey.target) } by {
    pixel_is_thin(patches, survey, exposures, patch, patch.rect.left, patch.rect.bottom)
    pixel_is_thin(patches, survey, exposures, patch, patch.rect.right - 1, patch.rect.top - 1)
  }
}

// The weight that a pixel has if it's thin, and otherwise 0.
spec fn thin_weight(
  survey: Survey,
  exposures: [Exposure],
  weight: fn(Int) -> Int,
  x: Int,
  y: Int,
) -> Int {
  total = survey.total_at(exposures, x, y)
  if total < survey.depth { weight(total) } else { 0 }
}

proof fn weight_of_pixel(
  patches: [Patch],
  survey: Survey,
  exposures: [Exposure],
  weight: fn(Int) -> Int,
  x: Int,
  y: Int,
) {
  require lists_thin_pixels(patches, survey, exposures), survey.target.has(x, y)
  claim weight_at(patches, weight, x, y) == thin_weight(survey, exposures, weight, x, y)

  total = survey.total_at(exposures, x, y)
  prove every patch in patches {
    if patch.rect.has(x, y) { patch.total == total }
  } by {
    if patch.rect.has(x, y) { pixel_is_thin(patches, survey, exposures, patch, x, y) }
  }

  prove weight_at(patches, weight, x, y) == weight(total) * listings(patches, Pixel { x, y, total })
}

// The patches' weights add up to those of the target's thin pixels.
proof fn weights_add_up(
  patches: [Patch],
  survey: Survey,
  exposures: [Exposure],
  weight: fn(Int) -> Int,
) {
  require lists_thin_pixels(patches, survey, exposures)
  claim patches.sum(patch => weight(patch.total) * patch.rect.area())
    == sums.over(survey.target, (x, y) => thin_weight(survey, exposures, weight, x, y))

  target = survey.target
  patches_are_within(patches, survey, exposures)
  by_patch_or_pixel(patches, weight, target)
  prove every x in target.left..target.right {
    every y in target.bottom..target.top {
      weight_at(patches, weight, x, y) == thin_weight(survey, exposures, weight, x, y)
    }
  } by {
    weight_of_pixel(patches, survey, exposures, weight, x, y)
  }
}

proof fn areas_add_up(patches: [Patch], survey: Survey, exposures: [Exposure]) {
  require lists_thin_pixels(patches, survey, exposures)
  claim patches.sum(patch => patch.rect.area()) == survey.thin_area(exposures)

  weights_add_up(patches, survey, exposures, _ => 1)
}

proof fn shortfalls_add_up(patches: [Patch], survey: Survey, exposures: [Exposure]) {
  require lists_thin_pixels(patches, survey, exposures)
  claim patches.sum(patch => patch.shortfall(survey.depth)) == survey.shortfall(exposures)

  weights_add_up(patches, survey, exposures, total => survey.depth - total)
}

pub proof fn add_up(patches: [Patch], survey: Survey, exposures: [Exposure]) {
  require lists_thin_pixels(patches, survey, exposures)
  claim are_thin_patches(patches, survey, exposures)

  prove every patch in patches {
    patch.shortfall(survey.depth) == Survey { ..survey, target: patch.rect }.shortfall(exposures)
  } by {
    shortfall_is_its_pixels(patches, survey, exposures, patch)
  }

  areas_add_up(patches, survey, exposures)
  shortfalls_add_up(patches, survey, exposures)
}
