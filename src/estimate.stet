// The mean of a per-acre amount over a stand's plots, and how sure that mean is.

// A number as it's reported.
pub type Figure = Decimal(3)

pub data Estimate { mean: Figure, standard_error: Figure? }

// `values` has the amounts of some of the plots. Each of the others is a zero.
pub fn estimate(values: [F64], plots: Int) -> Estimate {
  require plots >= 1, values.size <= plots
  claim (result.standard_error is none) == (plots == 1)

  n = F64(plots)
  mean = values.sum() / n
  if plots == 1 {
    return Estimate { mean: rounded(mean), standard_error: none }
  }

  // Squaring the deviations, and not the values, keeps rounding from making the variance negative.
  zeros = F64(plots - values.size)
  squared_deviations = values.sum(value => (value - mean) * (value - mean)) + zeros * mean * mean
  variance = squared_deviations / (n - 1.0)
  Estimate { mean: rounded(mean), standard_error: rounded((variance / n).sqrt()) }
}

fn rounded(value: F64) -> Figure {
  Figure.from_float(value, :half_up) else panic("a plot has under a trillion trees per acre")
}
