test "shares are rounded, but never to nothing or to everything" {
  expect [share(1, 3), share(2, 3), share(1, 20), share(7, 7)]
    == [Share.hundredths(3333), :hundredths(6667), :hundredths(500), :hundredths(10_000)]
  expect share(1, 4_000_000_000_000_000_000) == :nearly_none
  expect share(999_999, 1_000_000) == :nearly_all
}

test "a half rounds up, even at the ends" {
  expect [share(1, 20_001), share(1, 20_000), share(19_998, 19_999), share(19_999, 20_000)]
    == [Share.nearly_none, :hundredths(1), :hundredths(9999), :nearly_all]
}
