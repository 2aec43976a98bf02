import ./drawn_plots { DrawnPlot }
import ./table_model { PlainPlot, PlainTree, ShownRow }
import ./tally { Diameter, Factor, Tree }

fn tree(species: Str, diameter: Diameter) -> Tree { Tree { species, diameter } }

test "rows go by species and class, with each total after its parts" {
  trees = [tree("WH", 8), tree("DF", 100), tree("DF", 20)]
  expect rows([Tally { factor: 20, trees }]).map(each => each.group) == [
    Group { species: "DF", class: 20 },
    Group { species: "DF", class: 100 },
    Group { species: "DF", class: none },
    Group { species: "WH", class: 8 },
    Group { species: "WH", class: none },
    Group { species: none, class: 8 },
    Group { species: none, class: 20 },
    Group { species: none, class: 100 },
    tally.all_trees,
  ]
}

test "a total's standard error isn't the sum of its parts'" {
  found = rows([
    Tally { factor: 20, trees: [tree("DF", 12)] },
    Tally { factor: 20, trees: [tree("WH", 12)] },
  ])
  expect found[0].basal_area_per_acre == Estimate { mean: 10, standard_error: 10 }
  expect found.last()?.basal_area_per_acre == Estimate { mean: 20, standard_error: 0 }
}

// Returns a plot for each count, with that many firs.
fn firs(factor: Factor, counts: [Int]) -> List<Tally> {
  counts.map(count => Tally { factor, trees: List.filled(count, tree("DF", 12)) })
}

// 13 trees at 46.94 on 8 plots are 76.2775 square feet per acre.
test "the same number of trees has the same basal area, whichever plots they're on" {
  counts = each([5, 1, 1, 2, 2, 0, 2, 0], [13, 0, 0, 0, 0, 0, 0, 0])
  expect rows(firs(46.94, counts))[0].basal_area_per_acre.mean == 76.278
}

// Both are 5.8675.
test "basal area that's all on one plot has a standard error equal to its mean" {
  counts = List.filled_by(16, plot => if plot == 6 { 2 } else { 0 })
  expect rows(firs(46.94, counts))[0].basal_area_per_acre
    == Estimate { mean: 5.868, standard_error: 5.868 }
}

test "the widest spread of basal area that a stand can have is still exact" {
  counts = List.filled_by(10_000, plot => if plot < 200 { tally.max_trees_per_plot } else { 0 })
  expect rows(firs(1_000, counts))[0].basal_area_per_acre
    == Estimate { mean: 10_000, standard_error: 700.035 }
}

test "a stand with no trees has a total of zero" {
  zero = Estimate { mean: 0, standard_error: none }
  expect rows([Tally { factor: 20, trees: [] }])
    == [Row { group: tally.all_trees, count: 0, trees_per_acre: zero, basal_area_per_acre: zero }]
}

test "the most trees per acre that a plot can have still fit in a row" {
  trees = List.filled(tally.max_trees_per_plot, tree("DF", 0.01))
  found = rows([Tally { factor: 1_000, trees }, Tally { factor: 0.01, trees: [] }])
  expect 458_366_236_104 < found[0].trees_per_acre.mean < 458_366_236_105
}

// This finds a tree's class from the spec's words, and calls nothing in the code.
fn plain_plot(drawn: DrawnPlot) -> PlainPlot {
  trees = drawn.trees.map(((species, diameter)) => {
    inches = F64(diameter)
    var class = 0
    while inches >= F64(class + 1) { class += 2 }
    PlainTree { species: species.name, inches, class }
  })

  PlainPlot { factor: F64(drawn.factor), trees }
}

fn Row.shown(self) -> ShownRow {
  ShownRow {
    species: @group.species,
    diameter_class: @group.class,
    trees_counted: @count,
    trees_per_acre: F64(@trees_per_acre.mean),
    trees_per_acre_se: @trees_per_acre.standard_error.map(figure => F64(figure)),
    basal_area_per_acre: F64(@basal_area_per_acre.mean),
    basal_area_per_acre_se: @basal_area_per_acre.standard_error.map(figure => F64(figure)),
  }
}

test "a table matches a plain model" (first: DrawnPlot, others: List<DrawnPlot>) {
  drawn = [first] + others
  found = rows(drawn.map(plot => plot.tally())).map(each => each.shown())

  // The thinnest trees stand for billions on an acre.
  table_model.expect_stand_rows(found, drawn.map(plain_plot), relative_error: 1e-12)
}
