// Sweeps the target from left to right for its thin patches.
import ./coverage { Coverage, Totals, bounds_of }
import ./line { Line }
import ./patches { Patch, Pixel, are_thin_patches, listings }
import ./proofs/sums { one_if }
import ./ranking { Ranking, Shortlist }
import ./sky { Exposure, Rect, Survey }
import ./tiles

// Counts all the thin patches, and lists the `most` worst.
pub fn thin_patches(coverage: Coverage, most: Size) -> Shortlist {
  claim result.is_ranked(most, coverage.survey.depth)
  claim are_thin_patches(result.all(), coverage.survey, coverage.exposures) by {
    patches.add_up(result.all(), coverage.survey, coverage.exposures)
  }

  var sweep = Sweep { open: [], closed: Ranking(most, coverage.survey.depth) }
  bands = coverage.bands()
  for k, band in bands {
    invariant every pixel: Pixel {
      sweep.listings(pixel)
        == if is_thin(pixel, coverage.survey, coverage.exposures) {
          tiles.count_at(bounds_of(bands)[..k], pixel.x, pixel.y)
        } else {
          0
        }
    }

    sweep.cross_band(coverage.totals(band).value, band.bounds)
  }

  close(edit sweep.closed, sweep.open)
  sweep.closed.finish()
}

spec fn is_thin(pixel: Pixel, survey: Survey, exposures: [Exposure]) -> Bool {
  pixel.total == survey.total_at(exposures, pixel.x, pixel.y) and pixel.total < survey.depth
}

// The patches that have been found so far. `open` has those that reach the sweep's edge, from the
// bottom up, which may still grow. The others are complete, and have gone into `closed`.
type Sweep { open: List<Patch>, closed: Ranking }

spec fn Sweep.listings(self, pixel: Pixel) -> Int {
  listings(@open, pixel) + @closed.listings(pixel)
}

// Goes on across `bounds`, from left to right.
fn Sweep.cross_band(edit self, totals: Totals, bounds: Rect) {
  claim @closed.most == old @closed.most and @closed.depth == old @closed.depth
  claim every pixel: Pixel {
    @listings(pixel)
      == (old self).listings(pixel) + one_if(
        bounds.has(pixel.x, pixel.y)
          and pixel.total == totals.at(pixel.x).at(pixel.y)
          and pixel.total < @closed.depth
      )
  }

  var left = bounds.left, index: Size = 0
  while left < bounds.right {
    invariant every pixel: Pixel {
      @listings(pixel)
        == (old self).listings(pixel) + one_if(
          bounds.has(pixel.x, pixel.y)
            and pixel.x < left
            and pixel.total == totals.at(pixel.x).at(pixel.y)
            and pixel.total < @closed.depth
        )
    }

    index = totals.seek(index, left)
    right = totals.end(index, bounds.right)
    @open = cross_strip(@open, edit @closed, totals.value(index), Rect { ..bounds, left, right })
    left = right
  }
}

// Each thin piece of the strip widens the open patch on its left if the two match, and otherwise
// begins a new one. Returns those patches, and closes the open ones that weren't widened.
fn cross_strip(open: [Patch], edit closed: Ranking, strip: Line<Int>, bounds: Rect) -> List<Patch> {
  claim closed.most == old closed.most and closed.depth == old closed.depth
  claim every pixel: Pixel {
    listings(result, pixel) + closed.listings(pixel)
      == listings(open, pixel)
        + (old closed).listings(pixel)
        + one_if(
          bounds.has(pixel.x, pixel.y)
            and pixel.total == strip.at(pixel.y)
            and pixel.total < closed.depth
        )
  }

  var grown = List<Patch>(), passed: Size = 0, bottom = bounds.bottom, index: Size = 0
  grown.reserve(open.size)
  while bottom < bounds.top {
    invariant every pixel: Pixel {
      listings(grown, pixel) + closed.listings(pixel)
        == listings(open[..passed], pixel)
          + (old closed).listings(pixel)
          + one_if(
            bounds.has(pixel.x, pixel.y)
              and pixel.y < bottom
              and pixel.total == strip.at(pixel.y)
              and pixel.total < closed.depth
          )
    }

    index = strip.seek(index, bottom)
    top = strip.end(index, bounds.top)
    total = strip.value(index)
    if total < closed.depth {
      piece = Patch { rect: Rect { ..bounds, bottom, top }, total }
      grown.push(widened(piece, open, edit passed, edit closed))
    }

    bottom = top
  }

  close(edit closed, open[passed..])
  grown
}

// Closes the open patches that begin below `piece`, and joins it to the next if they match.
inline fn widened(piece: Patch, open: [Patch], edit passed: Size, edit closed: Ranking) -> Patch {
  proved require passed <= open.size
  claim passed <= open.size and closed.most == old closed.most and closed.depth == old closed.depth
  claim every pixel: Pixel {
    one_if(result.lists(pixel)) + closed.listings(pixel) - listings(open[..passed], pixel)
      == one_if(piece.lists(pixel))
        + (old closed).listings(pixel)
        - listings(open[..old passed], pixel)
  }

  while passed < open.size and open[passed].rect.bottom < piece.rect.bottom {
    closed.add(open[passed])
    passed += 1
  }

  if passed == open.size or not continues(open[passed], piece) { return piece }
  left = open[passed].rect.left
  passed += 1
  Patch { ..piece, rect: Rect { ..piece.rect, left } }
}

fn close(edit closed: Ranking, patches: [Patch]) {
  claim closed.most == old closed.most and closed.depth == old closed.depth
  claim every pixel: Pixel {
    closed.listings(pixel) == (old closed).listings(pixel) + listings(patches, pixel)
  }

  for patch in patches { closed.add(patch) }
}

fn continues(patch: Patch, piece: Patch) -> Bool {
  patch.total == piece.total
    and patch.rect.right == piece.rect.left
    and patch.rect.bottom == piece.rect.bottom
    and patch.rect.top == piece.rect.top
}
