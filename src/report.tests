import ./model_report

test "times have no needless zeros" {
  expect [seconds(0), seconds(1), seconds(90_500), seconds(600_000)]
    == ["0", "0.001", "90.5", "600"]
}

test "shares are rounded, but never to nothing or to everything" {
  expect [share(1, 3), share(2, 3), share(1, 20), share(7, 7)]
    == ["33.33%", "66.67%", "5.00%", "100.00%"]
  expect share(1, 4_000_000_000_000_000_000) == "<0.01%"
  expect share(999_999, 1_000_000) == ">99.99%"
}

test "a shortfall is printed exactly" {
  expect [pixel_seconds(0), pixel_seconds(50), pixel_seconds(1_000_000)] == ["0", "0.05", "1,000"]
  expect pixel_seconds(40_000_000_000_000_000_000_000_001) == "40,000,000,000,000,000,000,000.001"
}

test "any time or shortfall is printed as the model prints it" (time: Size, pixels: Size) {
  expect seconds(time) == model_report.decimal(time, has_commas: false)
  amount = i128(time) * pixels
  expect pixel_seconds(amount) == model_report.decimal(amount, has_commas: true)
}
