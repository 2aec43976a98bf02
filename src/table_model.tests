// A plain model of a table's rows and figures, which the models of stands and of sales share. It's
// written from SPEC.md and NOTES.md, and uses nothing of the code's.

pub data PlainTree { species: Text, inches: F64, class: Int }
pub data PlainPlot { factor: F64, trees: List<PlainTree> }

// Which trees a row is about. None stands for all species, or all classes.
pub data RowKey { species: Text?, class: Int? }

// Returns the rows of a table of these plots, in order. Only the total may have no trees.
fn row_keys(plots: [PlainPlot]) -> List<RowKey> {
  trees = plots.flat_map(plot => plot.trees)
  all_species = Set.of(trees.map(tree => tree.species)).keys().sorted()
  classes = Set.of(trees.map(tree => tree.class)).keys().sorted()

  var keys = List<RowKey>()
  for species in all_species.map<Text?>(name => name) + [none] {
    for class in classes.map<Int?>(inches => inches) + [none] {
      key = RowKey { species, class }
      if trees.any(tree => key.has(tree)) or (species is none and class is none) { keys.push(key) }
    }
  }

  keys
}

fn RowKey.has(self, tree: PlainTree) -> Bool {
  (@species is none or @species == tree.species) and (@class is none or @class == tree.class)
}

// Returns the plots with just the row's trees on them.
pub fn RowKey.narrow(self, plots: [PlainPlot]) -> List<PlainPlot> {
  plots.map(plot => PlainPlot { ..plot, trees: plot.trees.filter(tree => @has(tree)) })
}

pub fn trees_per_acre(plot: PlainPlot) -> F64 {
  plot.trees.sum(tree => plot.factor / (3.141592653589793 * (tree.inches / 24.0).powi(2)))
}

pub fn basal_area(plot: PlainPlot) -> F64 { plot.factor * F64(plot.trees.size) }

pub fn mean(by_plot: [F64]) -> F64 { by_plot.sum() / F64(by_plot.size) }

pub fn standard_error(by_plot: [F64]) -> F64? {
  if by_plot.size == 1 { return none }

  // The sample variance is half the mean squared difference between two plots.
  n = F64(by_plot.size)
  variance = by_plot.sum(a => by_plot.sum(b => (a - b) * (a - b))) / (2.0 * n * (n - 1.0))
  (variance / n).sqrt()
}

// Expects `shown` to be `exact` rounded to three places. For a figure so large that floating point
// can't hold those, pass the fraction of it that it may also be off by.
pub fn expect_near(shown: F64?, exact: F64?, relative_error: F64 = 0.0) {
  expect (shown is none) == (exact is none)
  if (shown, exact) is (some(a), some(b)) { expect (a - b).abs() <= 0.000_501 + b * relative_error }
}

// A row as the JSON has it.
pub data ShownRow {
  species: Text?,
  diameter_class: Int?,
  trees_counted: Int,
  trees_per_acre: F64,
  trees_per_acre_se: F64?,
  basal_area_per_acre: F64,
  basal_area_per_acre_se: F64?,
}

// Expects a table of these plots to have just these rows, in this order, and with these counts.
pub fn expect_keys_and_counts(rows: [ShownRow], plots: [PlainPlot]) {
  expect rows.map(row => row.key()) == row_keys(plots)
  for row in rows {
    expect row.trees_counted == row.key().narrow(plots).sum(plot => plot.trees.size)
  }
}

pub fn ShownRow.key(self) -> RowKey { RowKey { species: @species, class: @diameter_class } }

// Expects these to be the rows of a stand with these plots.
pub fn expect_stand_rows(rows: [ShownRow], plots: [PlainPlot], relative_error: F64 = 0.0) {
  expect_keys_and_counts(rows, plots)
  for row in rows {
    in_row = row.key().narrow(plots)
    (trees, areas) = (in_row.map(trees_per_acre), in_row.map(basal_area))
    expect_near(row.trees_per_acre, mean(trees), relative_error)
    expect_near(row.trees_per_acre_se, standard_error(trees), relative_error)
    expect_near(row.basal_area_per_acre, mean(areas), relative_error)
    expect_near(row.basal_area_per_acre_se, standard_error(areas), relative_error)
  }
}
