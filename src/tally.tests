fn printed(reflected: F64, transmitted: F64, remaining: F64) -> Text {
  tally = Tally.of(reflected, transmitted, remaining) else return "refused"
  shares = tally.percentages()
  "{shares.reflected} {shares.transmitted} {shares.remaining}"
}

test printed {
  0.25, 0.75, 0.0                 => "25.000 75.000 0.000"
  1.0 / 3.0, 1.0 / 3.0, 1.0 / 3.0 => "33.334 33.333 33.333"
  0.499996, 0.499997, 0.000007    => "49.999 50.000 0.001"
  1.0, -1e-17, 1e-17              => "100.000 0.000 0.000"
  0.5, 0.5, 9e-10                 => "50.000 50.000 0.000"
  0.5, 0.5, 2e-9                  => "refused"
  0.5, 0.4, 0.0                   => "refused"
  1.5, -0.5, 0.0                  => "refused"
  0.5, 0.5, F64.nan()             => "refused"
  F64.infinity(), 0.0, 0.0        => "refused"
}

// Rounding three numbers together never moves one by more than two thirds of a digit.
test "the printed digits total 100, and each is close to its probability" (a: u32, b: u32, c: u32) {
  whole = F64(a) + F64(b) + F64(c) + 1.0
  probabilities = [F64(a) / whole, F64(b) / whole, (F64(c) + 1.0) / whole]
  line = printed(probabilities[0], probabilities[1], probabilities[2])
  thousandths = line.replace(".", "").words().filter_map(word => word.to_int())
  expect thousandths.size == 3 and thousandths.sum() == 100_000
  for i, share in thousandths { expect F64(share).is_near(probabilities[i] * 1e5, 0.667) }
}
