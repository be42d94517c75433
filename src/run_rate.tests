fn rate(runs_for: Int, balls_faced: Int, runs_against: Int, balls_bowled: Int) -> Rate {
  Tally { runs_for, balls_faced, runs_against, balls_bowled }.rate()
}

expect "{Tally {}.rate()}" == "0.000"

// South Africa at the 1999 World Cup: 678 in 147.2 overs, against 466 in 150.
expect "{rate(678, 884, 466, 900)}" == "+1.495"
expect "{rate(466, 900, 678, 884)}" == "-1.495"

// Taking 19.4 overs for a decimal would give +0.284.
expect "{rate(151, 118, 150, 120)}" == "+0.178"

// This is exactly 0.0125.
expect "{rate(601, 480, 600, 480)}" == "+0.013"

test "rates that are shown alike are still told apart" {
  (higher, lower) = (rate(1000, 799, 900, 800), rate(1005, 803, 900, 800))
  expect "{higher}" == "+0.759" and "{lower}" == "+0.759"
  expect higher.is_above(lower) and not lower.is_above(higher) and not higher.is_above(higher)
}
