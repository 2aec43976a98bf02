// One plot's tally, and what its trees stand for on an acre.
import math { pi }

// A tree's diameter at breast height, in inches.
pub type Diameter = Decimal(2) where 0 < it <= 500

// A gauge's basal area factor: the square feet per acre that each counted tree stands for.
pub type Factor = Decimal(2) where 0 < it <= 1_000

// Returns the two-inch class, as its even midpoint. The 12-inch class is from 11.00 to 12.99.
pub fn diameter_class(diameter: Diameter) -> Int {
  // The diameter is in this class, and in no other.
  claim every class: Int { is_in_class(diameter, class) == (class == result) }

  // One that's on a boundary, which is an odd number of inches, goes to the class above it.
  claim if diameter.units % 200 == 100 { result * 100 > diameter.units }

  (diameter.units + 100) / 200 * 2
}

// A diameter's units are hundredths of an inch.
spec fn is_in_class(diameter: Diameter, class: Int) -> Bool {
  class % 2 == 0 and (class - 1) * 100 <= diameter.units < (class + 1) * 100
}

// Returns how many trees per acre one counted tree stands for.
pub fn trees_per_acre(factor: Factor, diameter: Diameter) -> F64 {
  // Together they have the factor's basal area, whatever their size.
  claim (result * circle_area(F64(diameter) / 12.0) - F64(factor)).abs() <= F64(factor) * 1e-12
  claim result > 0.0

  F64(factor) / basal_area(diameter)
}

spec fn circle_area(width: F64) -> F64 { pi * (width / 2.0) * (width / 2.0) }

// The area of a trunk's cross-section, in square feet.
fn basal_area(diameter: Diameter) -> F64 {
  inches = F64(diameter)
  pi * inches * inches / 576.0
}
