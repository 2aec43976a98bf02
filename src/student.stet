// Student's t distribution.
import math { pi }
import ./estimate { Figure }

// The value is at its largest with one degree of freedom, where it's 12.706.
const most_thousandths = 13_000

// Returns the two-sided 95% value, to the nearest thousandth.
pub fn t_95(degrees_of_freedom: Int) -> Figure {
  require degrees_of_freedom >= 1

  Figure.units(most_thousandths.partition_point(thousandths => {
    chance_within((F64(thousandths) + 0.5) / 1_000.0, degrees_of_freedom) <= 0.95
  }))
}

// The chance of a value from -t to t, by Abramowitz and Stegun's finite series 26.7.3 and 26.7.4.
fn chance_within(t: F64, degrees_of_freedom: Int) -> F64 {
  angle = (t / F64(degrees_of_freedom).sqrt()).atan()
  cosine = angle.cos()
  is_odd = degrees_of_freedom % 2 == 1

  var series = 0.0, term = if is_odd { cosine } else { 1.0 }
  for power in degrees_of_freedom % 2..degrees_of_freedom by 2 {
    series += term
    term *= cosine * cosine * F64(power + 1) / F64(power + 2)
  }

  if is_odd { 2.0 / pi * (angle + angle.sin() * series) } else { angle.sin() * series }
}
