// Lists the thin parts of the target, as rectangles that each have one total.
part proofs/patches

import ./coverage { Coverage, Totals, bounds_of }
import ./line { Line }
import ./ranking { Ranking }
import ./sky { Exposure, Millis, Rect, Survey }
import ./tiles

pub data Patch { rect: Rect, total: Int }

pub fn Patch.shortfall(self, depth: Millis) -> i128 { (i128(depth) - @total) * @rect.area() }

// `count` and `area` are for all the thin patches, but only the worst are kept.
pub data Patches { worst: List<Patch>, others: ProofOnly<List<Patch>>, count: Size, area: Int }

pub spec fn Patches.all(self) -> List<Patch> { @worst + @others }

// Any pixel, with any total that it might be said to have.
pub spec data Pixel { x: Int, y: Int, total: Int }

pub spec fn Patch.lists(self, pixel: Pixel) -> Bool {
  @rect.has(pixel.x, pixel.y) and @total == pixel.total
}

pub spec fn one_if(condition: Bool) -> Int {
  if condition { 1 } else { 0 }
}

pub spec fn listings(patches: [Patch], pixel: Pixel) -> Int {
  patches.sum(patch => one_if(patch.lists(pixel)))
}

// Each thin pixel of the target is listed once, with its own total, and nothing else is listed.
pub spec fn lists_thin_pixels(patches: [Patch], survey: Survey, exposures: [Exposure]) -> Bool {
  every pixel: Pixel {
    listings(patches, pixel) == one_if(
      survey.target.has(pixel.x, pixel.y)
        and pixel.total == survey.total_at(exposures, pixel.x, pixel.y)
        and pixel.total < survey.depth
    )
  }
}

// The patches with the most shortfall come first. Among equals they go left to right, and then up.
pub spec fn is_in_order(first: Patch, second: Patch, depth: Millis) -> Bool {
  if first.shortfall(depth) != second.shortfall(depth) {
    first.shortfall(depth) > second.shortfall(depth)
  } else if first.rect.left != second.rect.left {
    first.rect.left < second.rect.left
  } else {
    first.rect.bottom <= second.rect.bottom
  }
}

pub spec fn are_thin_patches(patches: [Patch], survey: Survey, exposures: [Exposure]) -> Bool {
  lists_thin_pixels(patches, survey, exposures)
    // A patch's shortfall is what its own pixels lack.
    and (every patch in patches {
      patch.shortfall(survey.depth) == Survey { ..survey, target: patch.rect }.shortfall(exposures)
    })
    // Between them, the patches have all of the thin area and all of the shortfall.
    and patches.sum(patch => patch.rect.area()) == survey.thin_area(exposures)
    and patches.sum(patch => patch.shortfall(survey.depth)) == survey.shortfall(exposures)
}

// It has the `most` worst patches in order, or all if there are fewer, and counts every one.
pub spec fn Patches.is_ranked(self, most: Size, depth: Millis) -> Bool {
  @count == @all().size
    and @area == @all().sum(patch => patch.rect.area())
    and @worst.size == min(most, @count)
    and (every j in 0..@worst.size {
      every i in 0..j { is_in_order(@worst[i], @worst[j], depth) }
    })
    and (every listed in @worst {
      every other in @others { is_in_order(listed, other, depth) }
    })
}

pub fn thin_patches(coverage: Coverage, most: Size) -> Patches {
  claim result.is_ranked(most, coverage.survey.depth)
  claim are_thin_patches(result.all(), coverage.survey, coverage.exposures) by {
    prove every patch in result.all() {
      patch.shortfall(coverage.survey.depth)
        == Survey { ..coverage.survey, target: patch.rect }.shortfall(coverage.exposures)
    } by {
      shortfall_is_its_pixels(result.all(), coverage.survey, coverage.exposures, patch)
    }

    areas_add_up(result.all(), coverage.survey, coverage.exposures)
    shortfalls_add_up(result.all(), coverage.survey, coverage.exposures)
  }

  rank(coverage, most)
}

fn rank(coverage: Coverage, most: Size) -> Patches {
  claim result.is_ranked(most, coverage.survey.depth)
  claim lists_thin_pixels(result.all(), coverage.survey, coverage.exposures)

  var found = Found { open: [], closed: Ranking(most, coverage.survey.depth) }
  bands = coverage.bands()
  for k, band in bands {
    invariant every pixel: Pixel {
      found.listings(pixel)
        == if is_thin(pixel, coverage.survey, coverage.exposures) {
          tiles.count_at(bounds_of(bands)[..k], pixel.x, pixel.y)
        } else {
          0
        }
    }

    found.sweep(coverage.totals(band).value, band.bounds)
  }

  close(edit found.closed, found.open)
  found.closed.finish()
}

spec fn is_thin(pixel: Pixel, survey: Survey, exposures: [Exposure]) -> Bool {
  pixel.total == survey.total_at(exposures, pixel.x, pixel.y) and pixel.total < survey.depth
}

// `open` has the patches that reach the sweep's edge, from the bottom up. They may still grow.
type Found { open: List<Patch>, closed: Ranking }

spec fn Found.listings(self, pixel: Pixel) -> Int {
  listings(@open, pixel) + @closed.listings(pixel)
}

// Goes on across `bounds`, from left to right.
fn Found.sweep(edit self, totals: Totals, bounds: Rect) {
  claim @closed.most == old @closed.most and @closed.depth == old @closed.depth
  claim every pixel: Pixel {
    @listings(pixel)
      == (old self).listings(pixel) + one_if(
        bounds.has(pixel.x, pixel.y)
          and pixel.total == totals.at(pixel.x).at(pixel.y)
          and pixel.total < @closed.depth
      )
  }

  var left = bounds.left, index: Size = 0
  while left < bounds.right {
    invariant every pixel: Pixel {
      @listings(pixel)
        == (old self).listings(pixel) + one_if(
          bounds.has(pixel.x, pixel.y)
            and pixel.x < left
            and pixel.total == totals.at(pixel.x).at(pixel.y)
            and pixel.total < @closed.depth
        )
    }

    index = totals.seek(index, left)
    right = totals.end(index, bounds.right)
    @open = cross_strip(@open, edit @closed, totals.value(index), Rect { ..bounds, left, right })
    left = right
  }
}

// Each thin piece of the strip widens the open patch on its left if the two match, and otherwise
// begins a new one. Returns those patches, and closes the open ones that weren't widened.
fn cross_strip(open: [Patch], edit closed: Ranking, strip: Line<Int>, bounds: Rect) -> List<Patch> {
  claim closed.most == old closed.most and closed.depth == old closed.depth
  claim every pixel: Pixel {
    listings(result, pixel) + closed.listings(pixel)
      == listings(open, pixel)
        + (old closed).listings(pixel)
        + one_if(
          bounds.has(pixel.x, pixel.y)
            and pixel.total == strip.at(pixel.y)
            and pixel.total < closed.depth
        )
  }

  var grown = List<Patch>(), passed: Size = 0, bottom = bounds.bottom, index: Size = 0
  grown.reserve(open.size)
  while bottom < bounds.top {
    invariant every pixel: Pixel {
      listings(grown, pixel) + closed.listings(pixel)
        == listings(open[..passed], pixel)
          + (old closed).listings(pixel)
          + one_if(
            bounds.has(pixel.x, pixel.y)
              and pixel.y < bottom
              and pixel.total == strip.at(pixel.y)
              and pixel.total < closed.depth
          )
    }

    index = strip.seek(index, bottom)
    top = strip.end(index, bounds.top)
    total = strip.value(index)
    if total < closed.depth {
      piece = Patch { rect: Rect { ..bounds, bottom, top }, total }
      grown.push(widened(piece, open, edit passed, edit closed))
    }

    bottom = top
  }

  close(edit closed, open[passed..])
  grown
}

// Closes the open patches that begin below `piece`, and joins it to the next if they match.
inline fn widened(piece: Patch, open: [Patch], edit passed: Size, edit closed: Ranking) -> Patch {
  proved require passed <= open.size
  claim passed <= open.size and closed.most == old closed.most and closed.depth == old closed.depth
  claim every pixel: Pixel {
    one_if(result.lists(pixel)) + closed.listings(pixel) - listings(open[..passed], pixel)
      == one_if(piece.lists(pixel))
        + (old closed).listings(pixel)
        - listings(open[..old passed], pixel)
  }

  while passed < open.size and open[passed].rect.bottom < piece.rect.bottom {
    closed.add(open[passed])
    passed += 1
  }

  if passed == open.size or not continues(open[passed], piece) { return piece }
  left = open[passed].rect.left
  passed += 1
  Patch { ..piece, rect: Rect { ..piece.rect, left } }
}

fn close(edit closed: Ranking, patches: [Patch]) {
  claim closed.most == old closed.most and closed.depth == old closed.depth
  claim every pixel: Pixel {
    closed.listings(pixel) == (old closed).listings(pixel) + listings(patches, pixel)
  }

  for patch in patches { closed.add(patch) }
}

fn continues(patch: Patch, piece: Patch) -> Bool {
  patch.total == piece.total
    and patch.rect.right == piece.rect.left
    and patch.rect.bottom == piece.rect.bottom
    and patch.rect.top == piece.rect.top
}
