test "the standard error is the sample's standard deviation over the root of its size" {
  expect estimate([40.0, 80.0], 2) == Estimate { mean: 60, standard_error: 20 }
  expect estimate([100.0, 120.0, 80.0, 140.0], 4) == Estimate { mean: 110, standard_error: 12.910 }
}

test "a plot without a value is a zero" {
  expect estimate([60.0], 3) == Estimate { mean: 20, standard_error: 20 }
  expect estimate([], 2) == Estimate { mean: 0, standard_error: 0 }
}

test "one plot has no standard error, but plots that agree have one of zero" {
  expect estimate([25.4648], 1) == Estimate { mean: 25.465, standard_error: none }
  expect estimate([0.1, 0.1, 0.1], 3) == Estimate { mean: 0.1, standard_error: 0 }
}

// The claims take the library's rounding on trust.
test "a figure is the nearest thousandth, and a tie goes up" (thousandths: u32) {
  (lower, upper) = (Figure.units(Int(thousandths)), Figure.units(Int(thousandths) + 1))
  for (ten_thousandths, nearest) in [(0, lower), (4, lower), (5, upper), (9, upper)] {
    expect rounded(F64(Int(thousandths) * 10 + ten_thousandths) / 10_000.0) == nearest
  }
}
