// Facts that hold for any sum over pixels, or along one axis. Nothing here is run.
//
// Every lemma is in this folder. Each other file here is a part of the module that it's named for,
// and applies these facts to that module's own things.
import ../sky { Rect }

pub spec fn one_if(condition: Bool) -> Int {
  if condition { 1 } else { 0 }
}

pub spec fn over(rect: Rect, term: fn(Int, Int) -> Int) -> Int {
  range_list(rect.left, rect.right).sum(x => in_column(rect, term, x))
}

pub spec fn in_column(rect: Rect, term: fn(Int, Int) -> Int, x: Int) -> Int {
  range_list(rect.bottom, rect.top).sum(y => term(x, y))
}

pub proof fn add(
  rect: Rect,
  one: fn(Int, Int) -> Int,
  other: fn(Int, Int) -> Int,
  both: fn(Int, Int) -> Int,
) {
  require every x in rect.left..rect.right {
    every y in rect.bottom..rect.top { both(x, y) == one(x, y) + other(x, y) }
  }

  claim over(rect, both) == over(rect, one) + over(rect, other)

  prove every x in rect.left..rect.right {
    in_column(rect, both, x) == in_column(rect, one, x) + in_column(rect, other, x)
  }
}

pub proof fn scale(
  rect: Rect,
  factor: Int,
  term: fn(Int, Int) -> Int,
  scaled: fn(Int, Int) -> Int,
) {
  require every x in rect.left..rect.right {
    every y in rect.bottom..rect.top { scaled(x, y) == factor * term(x, y) }
  }

  claim over(rect, scaled) == factor * over(rect, term)

  prove every x in rect.left..rect.right {
    in_column(rect, scaled, x) == factor * in_column(rect, term, x)
  } by {
    sum_scaled(range_list(rect.bottom, rect.top), factor, y => term(x, y), y => scaled(x, y))
  }

  sum_scaled(
    range_list(rect.left, rect.right),
    factor,
    x => in_column(rect, term, x),
    x => in_column(rect, scaled, x),
  )
}

pub proof fn same(rect: Rect, one: fn(Int, Int) -> Int, other: fn(Int, Int) -> Int) {
  require every x in rect.left..rect.right {
    every y in rect.bottom..rect.top { one(x, y) == other(x, y) }
  }

  claim over(rect, one) == over(rect, other)
}

pub proof fn zero(rect: Rect, term: fn(Int, Int) -> Int) {
  require every x in rect.left..rect.right {
    every y in rect.bottom..rect.top { term(x, y) == 0 }
  }

  claim over(rect, term) == 0

  scale(rect, 0, term, term)
}

pub proof fn constant(rect: Rect, value: Int, term: fn(Int, Int) -> Int) {
  require every x in rect.left..rect.right {
    every y in rect.bottom..rect.top { term(x, y) == value }
  }

  claim over(rect, term) == value * rect.area()

  prove every x in rect.left..rect.right { in_column(rect, term, x) == value * rect.height() } by {
    add_run(rect.bottom, rect.bottom, rect.top, value, y => term(x, y))
  }

  add_run(rect.left, rect.left, rect.right, value * rect.height(), x => in_column(rect, term, x))
}

// Terms that aren't negative add up to 0 just if they all are 0.
pub proof fn zero_only_if_all_are(rect: Rect, term: fn(Int, Int) -> Int) {
  require every x in rect.left..rect.right {
    every y in rect.bottom..rect.top { term(x, y) >= 0 }
  }

  claim (over(rect, term) == 0) == every x in rect.left..rect.right {
    every y in rect.bottom..rect.top { term(x, y) == 0 }
  }

  prove every x in rect.left..rect.right {
    in_column(rect, term, x) >= 0
      and (in_column(rect, term, x) == 0) == every y in rect.bottom..rect.top { term(x, y) == 0 }
  } by {
    zero_sum(rect.bottom, rect.top, y => term(x, y))
  }

  zero_sum(rect.left, rect.right, x => in_column(rect, term, x))
}

// Terms that aren't negative add up to at least any one of them.
pub proof fn at_least(rect: Rect, term: fn(Int, Int) -> Int, at_x: Int, at_y: Int) {
  require rect.has(at_x, at_y),
    every x in rect.left..rect.right {
      every y in rect.bottom..rect.top { term(x, y) >= 0 }
    }

  claim over(rect, term) >= term(at_x, at_y)

  at_least_one(rect.bottom, rect.top, y => term(at_x, y), at_y)
  at_least_one(rect.left, rect.right, x => in_column(rect, term, x), at_x)
}

// A term that counts only inside `inner` adds up to its sum over `inner`.
pub proof fn only_within(window: Rect, inner: Rect, term: fn(Int, Int) -> Int) {
  require inner.is_within(window)
  claim over(window, (x, y) => if inner.has(x, y) { term(x, y) } else { 0 }) == over(inner, term)

  prove every at in window.left..window.right {
    in_column(window, (x, y) => if inner.has(x, y) { term(x, y) } else { 0 }, at)
      == if inner.left <= at < inner.right { in_column(inner, term, at) } else { 0 }
  } by {
    if inner.left <= at < inner.right {
      only_between(
        window.bottom,
        window.top,
        inner.bottom,
        inner.top,
        y => term(at, y),
        y => if inner.has(at, y) { term(at, y) } else { 0 },
      )
    }
  }

  only_between(
    window.left,
    window.right,
    inner.left,
    inner.right,
    at => in_column(inner, term, at),
    at => in_column(window, (x, y) => if inner.has(x, y) { term(x, y) } else { 0 }, at),
  )
}

// The rest are about sums along one axis.

// A run of equal terms adds its value times its length to a sum.
pub proof fn add_run(from: Int, start: Int, end: Int, value: Int, term: fn(Int) -> Int) {
  require from <= start <= end, every position in start..end { term(position) == value }
  claim range_list(from, end).sum(term) == range_list(from, start).sum(term) + value * (end - start)

  range_list_join(from, start, end)
  sum_bounds(range_list(start, end), term, value, value)
}

proof fn zero_sum(from: Int, to: Int, term: fn(Int) -> Int) {
  require every at in from..to { term(at) >= 0 }
  claim range_list(from, to).sum(term) >= 0
  claim (range_list(from, to).sum(term) == 0) == every at in from..to { term(at) == 0 }
  decreases max(to - from, 0)

  if from < to { zero_sum(from, to - 1, term) }
}

proof fn at_least_one(from: Int, to: Int, term: fn(Int) -> Int, chosen: Int) {
  require from <= chosen < to, every at in from..to { term(at) >= 0 }
  claim range_list(from, to).sum(term) >= term(chosen)
  decreases to - from

  if chosen < to - 1 { at_least_one(from, to - 1, term, chosen) }
}

// `padded` is `term` in `start..end`, and 0 elsewhere.
proof fn only_between(
  from: Int,
  to: Int,
  start: Int,
  end: Int,
  term: fn(Int) -> Int,
  padded: fn(Int) -> Int,
) {
  require from <= start <= end <= to
  require every at in from..to {
    padded(at) == if start <= at < end { term(at) } else { 0 }
  }

  claim range_list(from, to).sum(padded) == range_list(start, end).sum(term)

  add_run(from, end, to, 0, padded)
  range_list_join(from, start, end)
}
