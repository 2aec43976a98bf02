// The mean of a per-acre amount over a stand's plots, and how sure that mean is.
part proofs/estimate

// A number as it's reported.
pub type Figure = Decimal(3)

pub data Estimate { mean: Figure, standard_error: Figure? }

// Whether `found` has the right figures for these amounts, which are one for each of a stand's
// plots, zeros included.
pub spec fn is_estimate_of(found: Estimate, amounts: [F64]) -> Bool {
  is_rounded(found.mean, mean_of(amounts)) and match found.standard_error {
    none => amounts.size == 1
    some(figure) => amounts.size > 1 and is_rounded(figure, standard_error_of(amounts))
  }
}

spec fn is_rounded(figure: Figure, value: F64) -> Bool {
  Figure.from_float(value, :half_up) == figure
}

spec fn mean_of(amounts: [F64]) -> F64 { amounts.sum() / F64(amounts.size) }

// The root of the sample variance over the number of plots.
spec fn standard_error_of(amounts: [F64]) -> F64 {
  n = F64(amounts.size)
  (spread(without_zeros(amounts), amounts.size, mean_of(amounts)) / (n - 1.0) / n).sqrt()
}

// Every zero is as far from the mean as any other, so those are taken together.
spec fn spread(not_zeros: [F64], plots: Int, mean: F64) -> F64 {
  not_zeros.sum(amount => (amount - mean) * (amount - mean))
    + F64(plots - not_zeros.size) * mean * mean
}

pub spec fn without_zeros(amounts: [F64]) -> [F64] {
  amounts.filter(amount => not identical(amount, 0.0))
}

// `values` has the amounts of some of the plots. Each of the others is a zero.
pub fn estimate(values: [F64], plots: Int) -> Estimate {
  require plots >= 1, values.size <= plots
  claim (result.standard_error is none) == (plots == 1)
  claim every amounts: List<F64> {
    if amounts.size == plots and identical(without_zeros(amounts), values) {
      is_estimate_of(result, amounts)
    }
  } by {
    zeros_add_nothing(amounts)
    prove identical(
      standard_error_of(amounts),
      (spread(values, plots, values.sum() / F64(plots)) / (F64(plots) - 1.0) / F64(plots)).sqrt(),
    )
  }

  mean = rounded(average(values, plots))
  if plots == 1 { return Estimate { mean, standard_error: none } }
  Estimate { mean, standard_error: rounded(variance_of_mean(values, plots).sqrt()) }
}

pub fn average(values: [F64], plots: Int) -> F64 { values.sum() / F64(plots) }

// The square of the standard error.
pub fn variance_of_mean(values: [F64], plots: Int) -> F64 {
  require plots >= 2, values.size <= plots

  n = F64(plots)
  mean = average(values, plots)

  // Squaring the deviations, and not the values, keeps rounding from making the variance negative.
  zeros = F64(plots - values.size)
  squared_deviations = values.sum(value => (value - mean) * (value - mean)) + zeros * mean * mean
  squared_deviations / (n - 1.0) / n
}

pub fn rounded(value: F64) -> Figure {
  claim is_rounded(result, value)

  Figure.from_float(value, :half_up) else panic("a plot has under a trillion trees per acre")
}

// Whether `found` has the true mean and standard error of these amounts, each to the nearest
// thousandth, with a tie going up. There's an amount for each of a stand's plots, in hundredths.
pub spec fn is_exact_estimate_of(found: Estimate, amounts: [Int]) -> Bool {
  opaque
  n = amounts.size
  total = amounts.sum()

  // The sample variance over the number of plots is this over n * n * (n - 1).
  scatter = n * amounts.sum(amount => amount * amount) - total * total

  is_nearest(found.mean.units, 10 * total, n) and match found.standard_error {
    none => n == 1
    some(figure) => n > 1 and is_nearest_root(figure.units, 100 * scatter, n * n * (n - 1))
  }
}

// Whether top / bottom is from `whole` - 1/2 up to, but not including, `whole` + 1/2.
pub spec fn is_nearest(whole: Int, top: Int, bottom: Int) -> Bool {
  (2 * whole - 1) * bottom <= 2 * top < (2 * whole + 1) * bottom
}

// The same of the square root of top / bottom.
pub spec fn is_nearest_root(whole: Int, top: Int, bottom: Int) -> Bool {
  whole >= 0
    and (whole == 0 or (2 * whole - 1) * (2 * whole - 1) * bottom <= 4 * top)
    and 4 * top < (2 * whole + 1) * (2 * whole + 1) * bottom
}

// As `estimate`, for amounts in whole hundredths. Their figures can end in exactly half a
// thousandth, which floating point would round up or down by chance.
pub fn estimate_exactly(values: [Int], plots: Int) -> Estimate {
  require plots >= 1, values.size <= plots
  claim (result.standard_error is none) == (plots == 1)
  claim every amounts: List<Int> {
    if amounts.size == plots and have_same_sums(values, amounts) {
      is_exact_estimate_of(result, amounts)
    }
  }

  n = i128(plots)
  mean = Figure.units(nearest(10 * i128(values.sum()), n))
  if plots == 1 { return Estimate { mean, standard_error: none } }

  thousandths = nearest_root(100 * scatter_of(values, plots), n * n * (n - 1))
  Estimate { mean, standard_error: Figure.units(thousandths) }
}

// With n plots, the square of the standard error is this over n * n * (n - 1).
pub fn scatter_of(values: [Int], plots: Int) -> i128 {
  total = i128(values.sum())
  i128(plots) * values.sum(value => i128(value) * value) - total * total
}

// Zeros add nothing to either sum, so a list may leave them out.
pub spec fn have_same_sums(values: [Int], amounts: [Int]) -> Bool {
  values.sum() == amounts.sum()
    and values.sum(value => value * value) == amounts.sum(amount => amount * amount)
}

fn nearest(top: i128, bottom: i128) -> Int {
  require bottom >= 1
  claim is_nearest(result, top, bottom)

  Int((2 * top + bottom).floor_div(2 * bottom))
}

fn nearest_root(top: i128, bottom: i128) -> Int {
  require top >= 0, bottom >= 1
  claim is_nearest_root(result, top, bottom)

  twice_the_root = Int(4 * top / bottom).isqrt()
  (twice_the_root + 1) / 2
}
