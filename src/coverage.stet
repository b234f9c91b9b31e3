// Adds up exposures over the target, a tile at a time. The totals of a long log don't fit in
// memory, so only some tiles keep theirs, and the others are added up again when they're needed.
import ./line { Line }
import ./mask { Mask }
import ./sky { Exposure, Rect, Survey }
import ./tiles

// It has strips from left to right, and each has its runs from bottom to top.
pub type Totals = Line<Line<Int>>

// About how many runs one tile may have, and how many are kept in all. A run takes 16 bytes. These
// decide only the time and the memory.
pub data Budget { tile_runs: Size = 1 << 18, kept_runs: Size = 1 << 25 }

// Cutting a tile up means adding up all its exposures again. A new tile may already be as large as
// `tile_runs`, so it's allowed this many times that, or it could be cut up at every step.
const tile_growth = 2

pub type Tile { pub readonly bounds: Rect, kept: Frozen<Totals>? = none, runs: Int = 0 }

// Each pixel in `bounds` has the durations of just those exposures that put a live pixel on it.
pub spec fn are_totals(
  totals: Totals,
  survey: Survey,
  exposures: [Exposure],
  bounds: Rect,
) -> Bool {
  every x in bounds.left..bounds.right {
    every y in bounds.bottom..bounds.top { totals.at(x).at(y) == survey.total_at(exposures, x, y) }
  }
}

pub spec fn Tile.is_right(self, survey: Survey, exposures: [Exposure]) -> Bool {
  if @kept is some(totals) { are_totals(totals.value, survey, exposures, @bounds) }
}

pub spec fn bounds_of(laid: [Tile]) -> List<Rect> { laid.map(tile => tile.bounds) }

// `room` is how many more runs may be kept.
pub type Coverage {
  pub readonly survey: Survey,
  pub readonly exposures: List<Exposure>,
  pub readonly mask: Mask,
  pub readonly tiles: List<Tile>,
  tile_runs: Size,
  room: Int,
}
  claim @mask.camera == @survey.camera
  claim tiles.is_tiling(bounds_of(@tiles), @survey.target)
  claim every tile in @tiles { tile.is_right(@survey, @exposures) }

pub fn Coverage.new(survey: Survey, exposures: [Exposure], budget: Budget = Budget {}) -> Coverage {
  claim result.survey == survey and result.exposures == exposures

  mask = Mask(survey.camera)
  var room: Int = budget.kept_runs
  laid = lay(survey, mask, exposures, survey.target, budget.tile_runs, edit room)
  Coverage { survey, exposures, mask, tiles: laid, tile_runs: budget.tile_runs, room }
}

// The totals of one of its tiles or bands.
pub fn Coverage.totals(self, tile: Tile) -> Frozen<Totals> {
  proved require tile.is_right(@survey, @exposures)
  claim are_totals(result.value, @survey, @exposures, tile.bounds)

  tile.kept else Frozen.of(add_up_near(@survey, @mask, @exposures, tile.bounds))
}

// Tiles that have the target's whole height, from left to right. Its own often do.
pub fn Coverage.bands(self) -> List<Tile> {
  claim tiles.is_tiling(bounds_of(result), @survey.target)
  claim every band in result { band.is_right(@survey, @exposures) }

  if @tiles.all(tile => tile.bounds.height() == @survey.target.height()) { return @tiles }
  tiles.cut(@survey.target, @mask, @exposures, :band, @tile_runs).map(bounds => Tile { bounds })
}

pub fn Coverage.add(edit self, exposure: Exposure) {
  claim @survey == old @survey and @exposures == old @exposures + [exposure]

  @exposures.push(exposure)
  var laid = List<Tile>()
  for k, tile in @tiles {
    invariant every each in laid { each.is_right(@survey, @exposures) }
    invariant every x: Int {
      every y: Int {
        tiles.count_at(bounds_of(laid), x, y) == tiles.count_at(bounds_of(@tiles)[..k], x, y)
      }
    }

    if not @mask.reaches(exposure, tile.bounds) {
      laid.push(tile)
      continue
    }

    // A tile that has outgrown its size is cut up.
    @room += tile.runs
    if tile.kept is some(totals) and tile.runs <= tile_growth * @tile_runs and @room > 0 {
      laid.push(keep(exposed(totals.value, @mask, exposure, tile.bounds), tile.bounds, edit @room))
    } else {
      laid.append(lay(@survey, @mask, @exposures, tile.bounds, @tile_runs, edit @room))
    }
  }

  @tiles = laid
}

// Cuts the window into tiles, which keep their totals for as long as there's room.
fn lay(
  survey: Survey,
  mask: Mask,
  exposures: [Exposure],
  window: Rect,
  tile_runs: Size,
  edit room: Int,
) -> List<Tile> {
  proved require mask.camera == survey.camera
  claim tiles.is_tiling(bounds_of(result), window)
  claim every tile in result { tile.is_right(survey, exposures) }

  var laid = List<Tile>()
  pieces = tiles.cut(window, mask, exposures, :block, tile_runs)
  for k, bounds in pieces {
    invariant bounds_of(laid) == pieces[..k]

    laid.push(
      if room > 0 {
        keep(add_up_near(survey, mask, exposures, bounds), bounds, edit room)
      } else {
        Tile { bounds }
      }
    )
  }

  laid
}

fn keep(take totals: Totals, bounds: Rect, edit room: Int) -> Tile {
  // A strip takes about as much memory as four runs.
  runs = totals.runs.sum(strip => strip.value.runs.size + 4)
  room -= runs
  Tile { bounds, kept: Frozen.of(totals), runs }
}

fn add_up_near(survey: Survey, mask: Mask, exposures: [Exposure], bounds: Rect) -> Totals {
  proved require mask.camera == survey.camera
  claim are_totals(result, survey, exposures, bounds)

  add_up(survey, mask, exposures.filter(exposure => mask.reaches(exposure, bounds)), bounds)
}

// It goes by halves, since adding one exposure at a time would sweep all the earlier ones again.
fn add_up(survey: Survey, mask: Mask, exposures: [Exposure], bounds: Rect) -> Totals {
  proved require mask.camera == survey.camera
  claim are_totals(result, survey, exposures, bounds)

  decreases exposures.size

  unexposed = line.constant(line.constant(0))
  match exposures {
    [] => unexposed
    [only] => exposed(unexposed, mask, only, bounds)
    else => {
      half = exposures.size / 2
      earlier = add_up(survey, mask, exposures[..half], bounds)
      later = add_up(survey, mask, exposures[half..], bounds)
      added(earlier, later, 0, 0, bounds, total => total)
    }
  }
}

fn exposed(totals: Totals, mask: Mask, exposure: Exposure, bounds: Rect) -> Totals {
  added(totals, mask.is_live, exposure.dx, exposure.dy, bounds, is_live => if is_live {
    exposure.duration
  } else {
    0
  })
}

// Shifts `over`, and adds the time that each of its pixels stands for to the total beneath it.
fn added<T>(
  totals: Totals,
  over: Line<Line<T>>,
  dx: Int,
  dy: Int,
  bounds: Rect,
  time: fn(T) -> Int,
) -> Totals {
  claim every x in bounds.left..bounds.right {
    every y in bounds.bottom..bounds.top {
      result.at(x).at(y) == totals.at(x).at(y) + time(over.at(x - dx).at(y - dy))
    }
  }

  line.combine(
    totals,
    over,
    dx,
    bounds.left,
    bounds.right,
    line.constant(0),
    (strip, over_strip) => {
      line.combine(
        strip,
        over_strip,
        dy,
        bounds.bottom,
        bounds.top,
        0,
        (total, value) => total + time(value),
      )
    },
  )
}
