// Plots for the tests of stands' and sales' tables to draw. There are few species and classes, so
// that drawn trees often share a row.
import ./tally { Diameter, Factor, Tally, Tree }

pub type Species = fir | hemlock | cedar
pub type SmallDiameter = Decimal(2) where 0 < it <= 16
pub data DrawnPlot { factor: Factor, trees: List<(Species, SmallDiameter)> } where trees.size <= 20

pub fn DrawnPlot.tally(self) -> Tally {
  trees = @trees.map(((species, inches)) => {
    Tree { species: species.name, diameter: Diameter.units(inches.units) }
  })

  Tally { factor: @factor, trees }
}
