// Cuts a part of the sky into tiles, each of which is small enough to add up at once. The sizes are
// estimates, which decide only the time and the memory. The proofs need just that the tiles fit.
part proofs/tiles

import ./mask { Mask }
import ./proofs/sums
import ./sky { Exposure, Rect }

// A band has the whole height of the window, and a block may have less.
pub type Shape = band | block

pub spec fn count_at(tiles: [Rect], x: Int, y: Int) -> Int {
  tiles.sum(tile => if tile.has(x, y) { 1 } else { 0 })
}

// Each pixel of the window is in exactly one tile, and no other pixel is in any.
pub spec fn is_tiling(tiles: [Rect], window: Rect) -> Bool {
  every x: Int {
    every y: Int {
      count_at(tiles, x, y) == if window.has(x, y) { 1 } else { 0 }
    }
  }
}

// The totals of each tile have at most `most_runs` runs, unless it's one pixel wide. Bands come
// from left to right.
pub fn cut(
  window: Rect,
  mask: Mask,
  exposures: [Exposure],
  shape: Shape,
  most_runs: Size,
) -> List<Rect> {
  claim is_tiling(result, window)

  // A shift that's repeated adds no edges.
  var shifts = Set<Exposure>()
  for exposure in exposures {
    if mask.reaches(exposure, window) { shifts.add(Exposure { ..exposure, duration: 1 }) }
  }

  cut_up(window, mask, shifts.keys(), shape, most_runs)
}

fn cut_up(
  window: Rect,
  mask: Mask,
  shifts: [Exposure],
  shape: Shape,
  most_runs: Size,
) -> List<Rect> {
  claim is_tiling(result, window)
  decreases window.width() + window.height()

  near = shifts.filter(shift => mask.reaches(shift, window))
  if runs_at_most(window, mask, near) <= most_runs { return [window] }
  (first, second) = halves(window, mask.extent, shape) else return [window]
  cut_up(first, mask, near, shape, most_runs) + cut_up(second, mask, near, shape, most_runs)
}

// A cut along a row only pays where it parts the exposures, so where the window is well over one
// camera tall.
fn halves(window: Rect, camera: Rect, shape: Shape) -> (Rect, Rect)? {
  is_tall = 2 * window.height() > 3 * camera.height()
    and window.height() * camera.width() >= window.width() * camera.height()
  if shape is :block and is_tall {
    middle = window.bottom + window.height() / 2
    return (Rect { ..window, top: middle }, Rect { ..window, bottom: middle })
  }

  if window.width() == 1 { return none }
  middle = window.left + window.width() / 2
  (Rect { ..window, right: middle }, Rect { ..window, left: middle })
}

// Each shifted edge of the mask may begin a strip, or a run in every strip.
fn runs_at_most(window: Rect, mask: Mask, shifts: [Exposure]) -> Int {
  var strips = 1, runs = 1
  for shift in shifts {
    (columns, rows) = mask.edges_in(window.left - shift.dx, window.right - shift.dx)
    strips += columns
    runs += rows
  }

  min(strips, window.width()) * min(runs, window.height())
}
