// Shows that a sum over a window can be taken a tile at a time.
part of tiles

pub proof fn sums_add_up(pieces: [Rect], window: Rect, term: fn(Int, Int) -> Int) {
  require is_tiling(pieces, window)
  claim pieces.sum(tile => sums.over(tile, term)) == sums.over(window, term)

  prove every tile in pieces { tile.is_within(window) } by {
    prove count_at(pieces, tile.left, tile.bottom) >= 1
    prove count_at(pieces, tile.right - 1, tile.top - 1) >= 1
  }

  by_counts(pieces, window, term)
  sums.same(window, term, (x, y) => count_at(pieces, x, y) * term(x, y))
}

proof fn by_counts(pieces: [Rect], window: Rect, term: fn(Int, Int) -> Int) {
  require every tile in pieces { tile.is_within(window) }
  claim pieces.sum(tile => sums.over(tile, term))
    == sums.over(window, (x, y) => count_at(pieces, x, y) * term(x, y))

  last = pieces.last() else {
    sums.zero(window, (x, y) => count_at(pieces, x, y) * term(x, y))
    return
  }

  before = pieces[..pieces.size - 1]
  by_counts(before, window, term)
  sums.only_within(window, last, term)
  sums.add(
    window,
    (x, y) => count_at(before, x, y) * term(x, y),
    (x, y) => if last.has(x, y) { term(x, y) } else { 0 },
    (x, y) => count_at(pieces, x, y) * term(x, y),
  )
}

pub proof fn areas_add_up(pieces: [Rect], window: Rect) {
  require is_tiling(pieces, window)
  claim pieces.sum(rect => rect.area()) == window.area()

  sums_add_up(pieces, window, (_, _) => 1)
  sums.constant(window, 1, (_, _) => 1)
  prove every rect in pieces { sums.over(rect, (_, _) => 1) == rect.area() } by {
    sums.constant(rect, 1, (_, _) => 1)
  }
}
