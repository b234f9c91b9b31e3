import ./samples { read_at }

type Small = Int where -6 <= it <= 6
type Digit = Int where 0 <= it <= 2

// Has `values` at the positions from 0 on, and 0 everywhere else.
fn line_of(values: [Digit]) -> Line<Int> {
  var line = Line<Int> { runs: [Run { end: 0, value: 0 }], rest: 0 }
  for position, value in values { line.extend(position + 1, value) }
  line
}

test "equal neighbors become one run" {
  expect line_of([0, 1, 1, 2]).runs.map(run => (run.end, run.value)) == [(1, 0), (3, 1), (4, 2)]
}

test "two lines are swept as if a position at a time" (
  under: List<Digit>,
  over: List<Digit>,
  shift: Small,
  from: Small,
  to: Small,
) {
  combined = combine(line_of(under), line_of(over), shift, from, to, 0, (a, b) => 3 * a + b)
  var sum = 0
  for position in from..to {
    expected = 3 * (under.get(position) else 0) + (over.get(position - shift) else 0)
    expect read_at(combined, position) == expected
    sum += expected
  }

  expect sum_pairs(
    line_of(under),
    line_of(over),
    shift,
    from,
    to,
    _ => false,
    (a, b) => i128(3 * a + b),
  ) == sum
  expect sum_pairs(
    line_of(under),
    line_of(over),
    shift,
    from,
    to,
    a => a == 0,
    (a, b) => i128(a * b),
  ) == sum_pairs(line_of(under), line_of(over), shift, from, to, _ => false, (a, b) => i128(a * b))
}
