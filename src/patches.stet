// Lists the thin parts of the target, as rectangles that each have one total.
part proofs/patches

import ./coverage { Coverage }
import ./line { Line }
import ./sky { Exposure, Millis, Rect, Survey }

pub data Patch { rect: Rect, total: Int }

pub fn Patch.shortfall(self, depth: Millis) -> i128 { (i128(depth) - @total) * @rect.area() }

// Any pixel, with any total that it might be said to have.
pub spec data Pixel { x: Int, y: Int, total: Int }

pub spec fn Patch.lists(self, pixel: Pixel) -> Bool {
  @rect.has(pixel.x, pixel.y) and @total == pixel.total
}

pub spec fn one_if(condition: Bool) -> Int {
  if condition { 1 } else { 0 }
}

pub spec fn listings(patches: [Patch], pixel: Pixel) -> Int {
  patches.sum(patch => one_if(patch.lists(pixel)))
}

// Each thin pixel of the target is listed once, with its own total, and nothing else is listed.
pub spec fn lists_thin_pixels(patches: [Patch], survey: Survey, exposures: [Exposure]) -> Bool {
  every pixel: Pixel {
    listings(patches, pixel) == one_if(
      survey.target.has(pixel.x, pixel.y)
        and pixel.total == survey.total_at(exposures, pixel.x, pixel.y)
        and pixel.total < survey.depth
    )
  }
}

// The patches with the most shortfall come first. Among equals they go left to right, and then up.
pub spec fn is_in_order(first: Patch, second: Patch, depth: Millis) -> Bool {
  if first.shortfall(depth) != second.shortfall(depth) {
    first.shortfall(depth) > second.shortfall(depth)
  } else if first.rect.left != second.rect.left {
    first.rect.left < second.rect.left
  } else {
    first.rect.bottom <= second.rect.bottom
  }
}

pub spec fn are_thin_patches(patches: [Patch], survey: Survey, exposures: [Exposure]) -> Bool {
  lists_thin_pixels(patches, survey, exposures)
    and (every j in 0..patches.size {
      every i in 0..j { is_in_order(patches[i], patches[j], survey.depth) }
    })
    // A patch's shortfall is what its own pixels lack.
    and (every patch in patches {
      patch.shortfall(survey.depth) == Survey { ..survey, target: patch.rect }.shortfall(exposures)
    })
    // Between them, the patches have all of the thin area and all of the shortfall.
    and patches.sum(patch => patch.rect.area()) == survey.thin_area(exposures)
    and patches.sum(patch => patch.shortfall(survey.depth)) == survey.shortfall(exposures)
}

pub fn thin_patches(coverage: Coverage) -> List<Patch> {
  claim are_thin_patches(result, coverage.survey, coverage.exposures) by {
    prove every patch in result {
      patch.shortfall(coverage.survey.depth)
        == Survey { ..coverage.survey, target: patch.rect }.shortfall(coverage.exposures)
    } by {
      shortfall_is_its_pixels(result, coverage.survey, coverage.exposures, patch)
    }

    areas_add_up(result, coverage.survey, coverage.exposures)
    shortfalls_add_up(result, coverage.survey, coverage.exposures)
  }

  survey = coverage.survey
  var patches = sweep(coverage.totals, survey.target, survey.depth)
  patches.sort_by(patch => (-patch.shortfall(survey.depth), patch.rect.left, patch.rect.bottom))
  patches
}

// `latest` has the index of the last patch that was begun with each bottom and top.
type Found { patches: List<Patch> = [], latest: Map<(Int, Int), Size> = Map() }

fn sweep(totals: Line<Line<Int>>, target: Rect, depth: Millis) -> List<Patch> {
  claim every pixel: Pixel {
    listings(result, pixel) == one_if(
      target.has(pixel.x, pixel.y)
        and pixel.total == totals.at(pixel.x).at(pixel.y)
        and pixel.total < depth
    )
  }

  var found = Found {}, left = target.left, index: Size = 0
  while left < target.right {
    invariant every pixel: Pixel {
      listings(found.patches, pixel) == one_if(
        target.has(pixel.x, pixel.y)
          and pixel.x < left
          and pixel.total == totals.at(pixel.x).at(pixel.y)
          and pixel.total < depth
      )
    }

    index = totals.seek(index, left)
    right = totals.end(index, target.right)
    found.add_strip(totals.value(index), Rect { ..target, left, right }, depth)
    left = right
  }

  found.patches
}

fn Found.add_strip(edit self, strip: Line<Int>, bounds: Rect, depth: Millis) {
  claim every pixel: Pixel {
    listings(@patches, pixel)
      == listings(old @patches, pixel) + one_if(
        bounds.has(pixel.x, pixel.y) and pixel.total == strip.at(pixel.y) and pixel.total < depth
      )
  }

  var bottom = bounds.bottom, index: Size = 0
  while bottom < bounds.top {
    invariant every pixel: Pixel {
      listings(@patches, pixel)
        == listings(old @patches, pixel) + one_if(
          bounds.has(pixel.x, pixel.y)
            and pixel.y < bottom
            and pixel.total == strip.at(pixel.y)
            and pixel.total < depth
        )
    }

    index = strip.seek(index, bottom)
    top = strip.end(index, bounds.top)
    value = strip.value(index)
    if value < depth {
      @add(Patch { rect: Rect { ..bounds, bottom, top }, total: value })
    }

    bottom = top
  }
}

// Widens the patch on the left of `piece` if the two match, and otherwise begins a new patch.
fn Found.add(edit self, piece: Patch) {
  claim every pixel: Pixel {
    listings(@patches, pixel) == listings(old @patches, pixel) + one_if(piece.lists(pixel))
  }

  rows = (Int(piece.rect.bottom), Int(piece.rect.top))
  if @latest.get(rows) is some(index) and continues(@patches[index], piece) {
    @patches[index].rect.right = piece.rect.right
  } else {
    @latest[rows] = @patches.size
    @patches.push(piece)
  }
}

fn continues(patch: Patch, piece: Patch) -> Bool {
  patch.total == piece.total
    and patch.rect.right == piece.rect.left
    and patch.rect.bottom == piece.rect.bottom
    and patch.rect.top == piece.rect.top
}
