import ./model_report

test "times have no needless zeros" {
  expect [seconds(0), seconds(1), seconds(90_500), seconds(600_000)]
    == ["0", "0.001", "90.5", "600"]
}

test percent {
  :hundredths(3333)   => "33.33%"
  :hundredths(500)    => "5.00%"
  :hundredths(10_000) => "100.00%"
  :nearly_none        => "<0.01%"
  :nearly_all         => ">99.99%"
}

test "a shortfall is printed exactly" {
  expect [pixel_seconds(0), pixel_seconds(50), pixel_seconds(1_000_000)] == ["0", "0.05", "1,000"]
  expect pixel_seconds(40_000_000_000_000_000_000_000_001) == "40,000,000,000,000,000,000,000.001"
}

test "any time or shortfall is printed as the model prints it" (time: Size, pixels: Size) {
  expect seconds(time) == model_report.decimal(time, has_commas: false)
  amount = i128(time) * pixels
  expect pixel_seconds(amount) == model_report.decimal(amount, has_commas: true)
}

test "a goal has no trailing zeros" {
  (goal, text) = each((1, "0.01"), (1000, "10"), (9950, "99.5"))
  expect plan(Schedule { rows: [], time: 0, ending: :goal_met(goal), has_constraints: true })
    .ends_with("the goal of {text}%.\n")
}
