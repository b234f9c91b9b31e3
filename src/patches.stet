// What a patch is, and what it means for some patches to be just the thin parts of the target.
// patch_sweep.stet finds them, and ranking.stet keeps the worst.
part proofs/patches

import ./proofs/sums { one_if }
import ./sky { Exposure, Millis, Rect, Survey }

// A rectangle whose pixels all have one total.
pub data Patch { rect: Rect, total: Int }

pub fn Patch.shortfall(self, depth: Millis) -> i128 { (i128(depth) - @total) * @rect.area() }

// Any pixel, with any total that it might be said to have.
pub spec data Pixel { x: Int, y: Int, total: Int }

pub spec fn Patch.lists(self, pixel: Pixel) -> Bool {
  @rect.has(pixel.x, pixel.y) and @total == pixel.total
}

pub spec fn listings(patches: [Patch], pixel: Pixel) -> Int {
  patches.sum(patch => one_if(patch.lists(pixel)))
}

// Each thin pixel of the target is listed once, with its own total, and nothing else is listed.
pub spec fn lists_thin_pixels(patches: [Patch], survey: Survey, exposures: [Exposure]) -> Bool {
  every pixel: Pixel {
    listings(patches, pixel) == one_if(
      survey.target.has(pixel.x, pixel.y)
        and pixel.total == survey.total_at(exposures, pixel.x, pixel.y)
        and pixel.total < survey.depth
    )
  }
}

pub spec fn are_thin_patches(patches: [Patch], survey: Survey, exposures: [Exposure]) -> Bool {
  lists_thin_pixels(patches, survey, exposures)
    // A patch's shortfall is what its own pixels lack.
    and (every patch in patches {
      patch.shortfall(survey.depth) == Survey { ..survey, target: patch.rect }.shortfall(exposures)
    })
    // Between them, the patches have all of the thin area and all of the shortfall.
    and patches.sum(patch => patch.rect.area()) == survey.thin_area(exposures)
    and patches.sum(patch => patch.shortfall(survey.depth)) == survey.shortfall(exposures)
}
