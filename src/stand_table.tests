import ./tally { Diameter, Factor, Tree }

fn tree(species: Str, diameter: Diameter) -> Tree { Tree { species, diameter } }

test "rows go by species and class, with each total after its parts" {
  trees = [tree("WH", 8), tree("DF", 100), tree("DF", 20)]
  expect rows([Tally { factor: 20, trees }]).map(each => each.group) == [
    Group { species: "DF", class: 20 },
    Group { species: "DF", class: 100 },
    Group { species: "DF", class: none },
    Group { species: "WH", class: 8 },
    Group { species: "WH", class: none },
    Group { species: none, class: 8 },
    Group { species: none, class: 20 },
    Group { species: none, class: 100 },
    tally.all_trees,
  ]
}

test "a total's standard error isn't the sum of its parts'" {
  found = rows([
    Tally { factor: 20, trees: [tree("DF", 12)] },
    Tally { factor: 20, trees: [tree("WH", 12)] },
  ])
  expect found[0].basal_area_per_acre == Estimate { mean: 10, standard_error: 10 }
  expect found.last()?.basal_area_per_acre == Estimate { mean: 20, standard_error: 0 }
}

// Returns a plot for each count, with that many firs.
fn firs(factor: Factor, counts: [Int]) -> List<Tally> {
  counts.map(count => Tally { factor, trees: List.filled(count, tree("DF", 12)) })
}

// 13 trees at 46.94 on 8 plots are 76.2775 square feet per acre.
test "the same number of trees has the same basal area, whichever plots they're on" {
  counts = each([5, 1, 1, 2, 2, 0, 2, 0], [13, 0, 0, 0, 0, 0, 0, 0])
  expect rows(firs(46.94, counts))[0].basal_area_per_acre.mean == 76.278
}

// Both are 5.8675.
test "basal area that's all on one plot has a standard error equal to its mean" {
  counts = List.filled_by(16, plot => if plot == 6 { 2 } else { 0 })
  expect rows(firs(46.94, counts))[0].basal_area_per_acre
    == Estimate { mean: 5.868, standard_error: 5.868 }
}

test "the widest spread of basal area that a stand can have is still exact" {
  counts = List.filled_by(10_000, plot => if plot < 200 { tally.max_trees_per_plot } else { 0 })
  expect rows(firs(1_000, counts))[0].basal_area_per_acre
    == Estimate { mean: 10_000, standard_error: 700.035 }
}

test "a stand with no trees has a total of zero" {
  zero = Estimate { mean: 0, standard_error: none }
  expect rows([Tally { factor: 20, trees: [] }])
    == [Row { group: tally.all_trees, count: 0, trees_per_acre: zero, basal_area_per_acre: zero }]
}

test "the most trees per acre that a plot can have still fit in a row" {
  trees = List.filled(tally.max_trees_per_plot, tree("DF", 0.01))
  found = rows([Tally { factor: 1_000, trees }, Tally { factor: 0.01, trees: [] }])
  expect 458_366_236_104 < found[0].trees_per_acre.mean < 458_366_236_105
}

// Few species and classes, so that generated trees often share a row.
type Species = fir | hemlock | cedar
type SmallDiameter = Decimal(2) where 0 < it <= 16
data DrawnPlot { factor: Factor, trees: List<(Species, SmallDiameter)> } where trees.size <= 20

// The model below is written from the spec's words, and calls nothing in the code.
fn model_includes(group: Group, counted: Tree) -> Bool {
  inches = F64(counted.diameter)
  if group.species is some(species) and species != counted.species { return false }
  if group.class is some(class) { F64(class - 1) <= inches < F64(class + 1) } else { true }
}

fn model_basal_area(counted: Tree) -> F64 {
  radius = F64(counted.diameter) / 24.0
  3.141592653589793 * radius * radius
}

fn expect_estimate(found: Estimate, per_plot: [F64]) {
  n = F64(per_plot.size)
  expect_near(found.mean, per_plot.sum() / n)
  if per_plot.size == 1 {
    expect found.standard_error is none
    return
  }

  // The sample variance is half the mean squared difference between two plots.
  variance = per_plot.sum(a => per_plot.sum(b => (a - b) * (a - b))) / (2.0 * n * (n - 1.0))
  expect_near(found.standard_error else panic("it has no standard error"), (variance / n).sqrt())
}

fn expect_near(found: estimate.Figure, exact: F64) {
  expect (F64(found) - exact).abs() <= 0.000_501 + exact * 1e-12
}

test "a table matches a plain model" (first: DrawnPlot, others: List<DrawnPlot>) {
  plots = ([first] + others).map(drawn => Tally {
    factor: drawn.factor,
    trees: drawn.trees.map(((species, inches)) => tree(species.name, Diameter.units(inches.units))),
  })

  found = rows(plots)

  var expected_rows = 0
  for species in Species.all.map<Text?>(each => each.name) + [none] {
    for class in List.filled_by<Int?>(9, i => i * 2) + [none] {
      group = Group { species, class }
      count = plots.sum(plot => plot.trees.count(each => model_includes(group, each)))
      if count == 0 and (species is not none or class is not none) { continue }
      expected_rows += 1

      var trees_per_acre = List<F64>(), basal_areas = List<F64>()
      for plot in plots {
        trees = plot.trees.filter(each => model_includes(group, each))
        trees_per_acre.push(trees.sum(each => F64(plot.factor) / model_basal_area(each)))
        basal_areas.push(F64(plot.factor) * F64(trees.size))
      }

      group_row = found.first_where(each => each.group == group) else panic("a row is missing")
      expect group_row.count == count
      expect_estimate(group_row.trees_per_acre, trees_per_acre)
      expect_estimate(group_row.basal_area_per_acre, basal_areas)
    }
  }

  expect found.size == expected_rows
}
