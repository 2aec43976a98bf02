// A row's figures over the stands of a sale, each of which weighs as much as its acres.
import ./estimate { Estimate, Figure }
import ./fraction { Fraction }
import ./tally { Share }

pub type Area = Decimal(2)

// The area of one stand.
pub type Acres = Area where 0 < it <= 10_000

// What one stand has of a row's trees. `shares` leaves out the plots that have none. A stand with
// none at all needs no part, since its mean and its standard error are zero.
pub data Part { acres: Acres, plots: Int, shares: List<Share> }

// What all of a sale's rows have in common. `t` is none if the sale has no standard errors.
pub data Whole { acres: Area, t: Figure? }

pub data Figures<Total> { per_acre: Estimate, total: Total, error_percent: Figure? }

// There's no error percent without a standard error.
pub spec fn has_errors<Total: Copy>(figures: Figures<Total>, is_expected: Bool) -> Bool {
  (figures.per_acre.standard_error is not none) == is_expected
    and (is_expected or figures.error_percent is none)
}

// Pi cancels out of an error percent, so it can end in exactly half a thousandth, as 79.4125 does.
// Floating point may leave it just under that, but by less than this.
const tie_margin = 1e-10

pub fn trees(parts: [Part], whole: Whole) -> Figures<Int> {
  claim has_errors(result, whole.t is not none)

  mean = parts.sum(part => weight(part, whole) * estimate.average(trees_by_plot(part), part.plots))
  total = (mean * F64(whole.acres)).round().to_int() else panic("a sale has under 10^18 trees")
  t = whole.t else return Figures {
    per_acre: Estimate { mean: estimate.rounded(mean), standard_error: none },
    total,
    error_percent: none,
  }

  variance = parts.sum(part => {
    weight(part, whole) * weight(part, whole)
      * estimate.variance_of_mean(trees_by_plot(part), part.plots)
  })

  error = variance.sqrt()
  Figures {
    per_acre: Estimate { mean: estimate.rounded(mean), standard_error: estimate.rounded(error) },
    total,
    error_percent: if mean > 0.0 {
      estimate.rounded(100.0 * F64(t) * error / mean + tie_margin)
    } else {
      none
    },
  }
}

fn weight(part: Part, whole: Whole) -> F64 { F64(part.acres.units) / F64(whole.acres.units) }

fn trees_by_plot(part: Part) -> List<F64> { part.shares.map(share => share.trees_per_acre) }

// These are exact until they're rounded, as a stand's are. Acres and basal areas are in hundredths,
// so their products are in ten-thousandths of a square foot, and a Figure is in thousandths.
pub fn basal_area(parts: [Part], whole: Whole) -> Figures<Figure> {
  claim has_errors(result, whole.t is not none)

  sum = fraction.sum(parts.map(stand_total))
  per_acre = Fraction(10, whole.acres.units)
  mean = Figure.units(sum.times(per_acre).nearest())
  total = Figure.units(sum.times(Fraction(1, 10)).nearest())
  t = whole.t else return Figures {
    per_acre: Estimate { mean, standard_error: none },
    total,
    error_percent: none,
  }

  variance = fraction.sum(parts.map(variance_of_stand_total))
  percent = Fraction(100 * t.units).over(sum)
  Figures {
    per_acre: Estimate { mean, standard_error: root_times(variance, per_acre) },
    total,
    error_percent: percent.map(scale => root_times(variance, scale)),
  }
}

fn stand_total(part: Part) -> Fraction {
  Fraction(i128(part.acres.units) * basal_area_by_plot(part).sum(), part.plots)
}

fn variance_of_stand_total(part: Part) -> Fraction {
  (acres, n) = (i128(part.acres.units), i128(part.plots))
  Fraction(
    acres * acres * estimate.scatter_of(basal_area_by_plot(part), part.plots),
    n * n * (n - 1),
  )
}

fn basal_area_by_plot(part: Part) -> List<Int> {
  part.shares.map(share => share.basal_area_per_acre.units)
}

fn root_times(variance: Fraction, scale: Fraction) -> Figure {
  Figure.units(variance.times(scale).times(scale).nearest_root())
}
