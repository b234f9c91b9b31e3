// A value for each whole-numbered position on an axis, stored as runs of equal values. The work on
// a line grows with the number of runs, and not with the number of pixels. A line of lines is a
// picture of the plane: strips along x, each of which has runs along y.
import ./proofs/sums

// A run starts where the one before it ends, and doesn't include `end`.
pub data Run<T> { end: Int, value: T }

// The first run reaches back without limit, and `rest` is the value after the last run.
pub data Line<T> { runs: List<Run<T>>, rest: T }

// The index of the run that holds a position, or the number of runs if the position is after them.
pub spec fn Line.index_at(self, position: Int) -> Int {
  claim 0 <= result <= @runs.size

  @runs.find_where(run => position < run.end) else @runs.size
}

// What a line means. Claims are written in terms of this.
pub spec fn Line.at(self, position: Int) -> T {
  index = @index_at(position)
  if index < @runs.size { @runs[index].value } else { @rest }
}

// Whether a line that was begun at `from` has been built as far as `end`.
pub spec fn Line.ends_at(self, from: Int, end: Int) -> Bool {
  from <= end
    and (every run in @runs { run.end <= end })
    and (if @runs.last() is some(last) { last.end == end } else { end == from })
}

pub fn constant<T>(take value: T) -> Line<T> { Line { runs: [], rest: value } }

// Is true in `from..to`.
pub fn span(from: Int, to: Int) -> Line<Bool> {
  claim every position: Int { result.at(position) == (from <= position < to) }

  Line { runs: [Run { end: from, value: false }, Run { end: to, value: true }], rest: false }
}

// Like `index_at`, for a caller that has already passed the runs before `from`.
pub inline fn Line.seek(self, from: Size, position: Int) -> Size {
  proved require from <= @index_at(position)
  claim result == @index_at(position)

  var index = from
  while index < @runs.size and @runs[index].end <= position { index += 1 }
  index
}

pub inline fn Line.value(self, index: Size) -> read T {
  if index < @runs.size { @runs[index].value } else { @rest }
}

// Where a run ends, or `limit` if that comes first.
pub inline fn Line.end(self, index: Size, limit: Int) -> Int {
  if index < @runs.size { min(@runs[index].end, limit) } else { limit }
}

// Gives `value` to the positions from the end of the last run up to `end`.
pub fn Line.extend<T: Equal>(edit self, end: Int, take value: T) {
  if edit @runs.last() is some(last) and last.value == value {
    last.end = end
  } else {
    @runs.push(Run { end, value })
  }
}

// Sweeps two lines together over `from..to`, with `over` moved along by `shift`.
pub fn combine<A, B, C: Equal>(
  under: Line<A>,
  over: Line<B>,
  shift: Int,
  from: Int,
  to: Int,
  take rest: C,
  join: fn(A, B) -> C,
) -> Line<C> {
  claim every position in from..to {
    result.at(position) == join(under.at(position), over.at(position - shift))
  }

  var combined = constant(rest), start = from, lower: Size = 0, upper: Size = 0
  while start < to {
    // Neither cursor passes the run that holds `start`, so neither ever has to go back.
    invariant lower <= under.index_at(start) and upper <= over.index_at(start - shift)
    invariant combined.ends_at(from, start)
    invariant every position in from..start {
      combined.at(position) == join(under.at(position), over.at(position - shift))
    }

    lower = under.seek(lower, start)
    upper = over.seek(upper, start - shift)
    end = under.end(lower, over.end(upper, to - shift) + shift)
    combined.extend(end, join(under.value(lower), over.value(upper)))
    start = end
  }

  combined
}

// Changes each value in `from..to`. Runs that become equal are joined.
pub fn Line.map<T, U: Equal + Owned>(
  self,
  from: Int,
  to: Int,
  take rest: U,
  change: fn(T) -> U,
) -> Line<U> {
  combine(self, constant(false), 0, from, to, rest, (value, _) => change(value))
}

// Within these limits, a sum can't overflow an i128.
const max_position = 1 << 32
const max_term: i128 = 1 << 90

// Adds up `term` at each position in `from..to`, with `over` moved along by `shift`. It passes
// over a run of `under` at once if that `is_blank`, which means that its terms are all 0.
pub fn sum_pairs<A, B>(
  under: Line<A>,
  over: Line<B>,
  shift: Int,
  from: Int,
  to: Int,
  is_blank: fn(A) -> Bool,
  term: fn(A, B) -> i128,
) -> i128 {
  proved require -max_position <= from <= max_position and -max_position <= to <= max_position
  proved require every position in from..to {
    0 <= term(under.at(position), over.at(position - shift)) <= max_term
  }

  proved require every position in from..to {
    if is_blank(under.at(position)) { term(under.at(position), over.at(position - shift)) == 0 }
  }

  claim result
    == range_list(from, to).sum(position => term(under.at(position), over.at(position - shift)))

  var sum: i128 = 0, start = from, lower: Size = 0, upper: Size = 0
  while start < to {
    // This is why the sum fits in an i128.
    invariant 0 <= sum <= max_term * (start - from)

    // The positions before `start` are done.
    invariant sum == range_list(from, start)
      .sum(position => term(under.at(position), over.at(position - shift)))

    lower = under.seek(lower, start)
    var end = under.end(lower, to), value: i128 = 0
    if not is_blank(under.value(lower)) {
      upper = over.seek(upper, start - shift)
      end = over.end(upper, end - shift) + shift
      value = term(under.value(lower), over.value(upper))
    }

    proof sums.add_run(
      from,
      start,
      end,
      value,
      position => term(under.at(position), over.at(position - shift)),
    )
    prove 0 <= value * (end - start) <= max_term * (end - start)
    sum += value * (end - start)
    start = end
  }

  sum
}

// Adds up `term` at each position in `from..to`.
pub fn Line.sum(self, from: Int, to: Int, term: fn(T) -> i128) -> i128 {
  proved require -max_position <= from <= max_position and -max_position <= to <= max_position
  proved require every position in from..to { 0 <= term(@at(position)) <= max_term }
  claim result == range_list(from, to).sum(position => term(@at(position)))

  sum_pairs(self, constant(false), 0, from, to, _ => false, (value, _) => term(value))
}
