// Facts about sums over pixels, which let a sum over the target be worked out a tile at a time.
// Nothing here is run.
import ./line
import ./sky { Rect }
import ./tiles

pub spec fn over(rect: Rect, term: fn(Int, Int) -> Int) -> Int {
  range_list(rect.left, rect.right).sum(x => in_column(rect, term, x))
}

pub spec fn in_column(rect: Rect, term: fn(Int, Int) -> Int, x: Int) -> Int {
  range_list(rect.bottom, rect.top).sum(y => term(x, y))
}

pub proof fn add(
  rect: Rect,
  one: fn(Int, Int) -> Int,
  other: fn(Int, Int) -> Int,
  both: fn(Int, Int) -> Int,
) {
  require every x in rect.left..rect.right {
    every y in rect.bottom..rect.top { both(x, y) == one(x, y) + other(x, y) }
  }

  claim over(rect, both) == over(rect, one) + over(rect, other)

  prove every x in rect.left..rect.right {
    in_column(rect, both, x) == in_column(rect, one, x) + in_column(rect, other, x)
  }
}

pub proof fn scale(
  rect: Rect,
  factor: Int,
  term: fn(Int, Int) -> Int,
  scaled: fn(Int, Int) -> Int,
) {
  require every x in rect.left..rect.right {
    every y in rect.bottom..rect.top { scaled(x, y) == factor * term(x, y) }
  }

  claim over(rect, scaled) == factor * over(rect, term)

  prove every x in rect.left..rect.right {
    in_column(rect, scaled, x) == factor * in_column(rect, term, x)
  } by {
    sum_scaled(range_list(rect.bottom, rect.top), factor, y => term(x, y), y => scaled(x, y))
  }

  sum_scaled(
    range_list(rect.left, rect.right),
    factor,
    x => in_column(rect, term, x),
    x => in_column(rect, scaled, x),
  )
}

pub proof fn same(rect: Rect, one: fn(Int, Int) -> Int, other: fn(Int, Int) -> Int) {
  require every x in rect.left..rect.right {
    every y in rect.bottom..rect.top { one(x, y) == other(x, y) }
  }

  claim over(rect, one) == over(rect, other)

  scale(rect, 1, one, other)
}

pub proof fn zero(rect: Rect, term: fn(Int, Int) -> Int) {
  require every x in rect.left..rect.right {
    every y in rect.bottom..rect.top { term(x, y) == 0 }
  }

  claim over(rect, term) == 0

  scale(rect, 0, term, term)
}

pub proof fn constant(rect: Rect, value: Int, term: fn(Int, Int) -> Int) {
  require every x in rect.left..rect.right {
    every y in rect.bottom..rect.top { term(x, y) == value }
  }

  claim over(rect, term) == value * rect.area()

  prove every x in rect.left..rect.right { in_column(rect, term, x) == value * rect.height() } by {
    line.add_run(rect.bottom, rect.bottom, rect.top, value, y => term(x, y))
  }

  line.add_run(
    rect.left,
    rect.left,
    rect.right,
    value * rect.height(),
    x => in_column(rect, term, x),
  )
}

// Terms that aren't negative add up to 0 just if they all are 0.
pub proof fn zero_only_if_all_are(rect: Rect, term: fn(Int, Int) -> Int) {
  require every x in rect.left..rect.right {
    every y in rect.bottom..rect.top { term(x, y) >= 0 }
  }

  claim (over(rect, term) == 0) == every x in rect.left..rect.right {
    every y in rect.bottom..rect.top { term(x, y) == 0 }
  }

  prove every x in rect.left..rect.right {
    in_column(rect, term, x) >= 0
      and (in_column(rect, term, x) == 0) == every y in rect.bottom..rect.top { term(x, y) == 0 }
  } by {
    zero_sum(rect.bottom, rect.top, y => term(x, y))
  }

  zero_sum(rect.left, rect.right, x => in_column(rect, term, x))
}

proof fn zero_sum(from: Int, to: Int, term: fn(Int) -> Int) {
  require every at in from..to { term(at) >= 0 }
  claim range_list(from, to).sum(term) >= 0
  claim (range_list(from, to).sum(term) == 0) == every at in from..to { term(at) == 0 }
  decreases max(to - from, 0)

  if from < to { zero_sum(from, to - 1, term) }
}

// Terms that aren't negative add up to at least any one of them.
pub proof fn at_least(rect: Rect, term: fn(Int, Int) -> Int, at_x: Int, at_y: Int) {
  require rect.has(at_x, at_y),
    every x in rect.left..rect.right {
      every y in rect.bottom..rect.top { term(x, y) >= 0 }
    }

  claim over(rect, term) >= term(at_x, at_y)

  at_least_one(rect.bottom, rect.top, y => term(at_x, y), at_y)
  at_least_one(rect.left, rect.right, x => in_column(rect, term, x), at_x)
}

proof fn at_least_one(from: Int, to: Int, term: fn(Int) -> Int, chosen: Int) {
  require from <= chosen < to, every at in from..to { term(at) >= 0 }
  claim range_list(from, to).sum(term) >= term(chosen)
  decreases to - from

  if chosen < to - 1 { at_least_one(from, to - 1, term, chosen) }
}

pub proof fn by_tiles(pieces: [Rect], window: Rect, term: fn(Int, Int) -> Int) {
  require tiles.is_tiling(pieces, window)
  claim pieces.sum(tile => over(tile, term)) == over(window, term)

  prove every tile in pieces { tile.is_within(window) } by {
    prove tiles.count_at(pieces, tile.left, tile.bottom) >= 1
    prove tiles.count_at(pieces, tile.right - 1, tile.top - 1) >= 1
  }

  by_counts(pieces, window, term)
  same(window, term, (x, y) => tiles.count_at(pieces, x, y) * term(x, y))
}

proof fn by_counts(pieces: [Rect], window: Rect, term: fn(Int, Int) -> Int) {
  require every tile in pieces { tile.is_within(window) }
  claim pieces.sum(tile => over(tile, term))
    == over(window, (x, y) => tiles.count_at(pieces, x, y) * term(x, y))

  last = pieces.last() else {
    zero(window, (x, y) => tiles.count_at(pieces, x, y) * term(x, y))
    return
  }

  before = pieces[..pieces.size - 1]
  by_counts(before, window, term)
  only_within(window, last, term)
  add(
    window,
    (x, y) => tiles.count_at(before, x, y) * term(x, y),
    (x, y) => if last.has(x, y) { term(x, y) } else { 0 },
    (x, y) => tiles.count_at(pieces, x, y) * term(x, y),
  )
}

proof fn only_within(window: Rect, tile: Rect, term: fn(Int, Int) -> Int) {
  require tile.is_within(window)
  claim over(window, (x, y) => if tile.has(x, y) { term(x, y) } else { 0 }) == over(tile, term)

  prove every at in window.left..window.right {
    in_column(window, (x, y) => if tile.has(x, y) { term(x, y) } else { 0 }, at)
      == if tile.left <= at < tile.right { in_column(tile, term, at) } else { 0 }
  } by {
    if tile.left <= at < tile.right {
      only_between(
        window.bottom,
        window.top,
        tile.bottom,
        tile.top,
        y => term(at, y),
        y => if tile.has(at, y) { term(at, y) } else { 0 },
      )
    }
  }

  only_between(
    window.left,
    window.right,
    tile.left,
    tile.right,
    at => in_column(tile, term, at),
    at => in_column(window, (x, y) => if tile.has(x, y) { term(x, y) } else { 0 }, at),
  )
}

// `padded` is `term` in `start..end`, and 0 elsewhere.
proof fn only_between(
  from: Int,
  to: Int,
  start: Int,
  end: Int,
  term: fn(Int) -> Int,
  padded: fn(Int) -> Int,
) {
  require from <= start <= end <= to
  require every at in from..to {
    padded(at) == if start <= at < end { term(at) } else { 0 }
  }

  claim range_list(from, to).sum(padded) == range_list(start, end).sum(term)

  line.add_run(from, end, to, 0, padded)
  range_list_join(from, start, end)
}
