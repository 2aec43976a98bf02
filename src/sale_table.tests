import ./drawn_plots { DrawnPlot }
import ./tally { Diameter, Factor, Tree }

const fir = Tree { species: "DF", diameter: 12 }
const hemlock = Tree { species: "WH", diameter: 20 }

// Returns a stand with a plot for each count, which has that many of the tree.
fn stand_of(acres: Acres, factor: Factor, counts: [Int], tree: Tree = fir) -> Stand {
  plots = counts.map(count => Tally { factor, trees: List.filled(count, tree) })
  Stand { name: "even", acres, plots }
}

// A row's figures, in the order of a sheet's columns.
fn Row.figures(self) -> Text {
  (trees, area) = (@trees.per_acre, @basal_area.per_acre)
  "{@count} {trees.mean} {shown(trees.standard_error)} {area.mean} {shown(area.standard_error)} "
    + "{@trees.total} {@basal_area.total} "
    + "{shown(@trees.error_percent)} {shown(@basal_area.error_percent)}"
}

fn shown(figure: Figure?) -> Text { figure.map(known => "{known}") else "null" }

fn total_of(stands: [Stand]) -> Text { rows(stands).last()?.figures() else panic("it has no rows") }

fn ridge() -> List<Stand> {
  mixed = [Tally { factor: 40, trees: [fir, hemlock] }, Tally { factor: 40, trees: [hemlock; 3] }]
  [stand_of(30, 20, [2, 1, 0]), Stand { name: "mixed", acres: 10, plots: mixed }]
}

test "stands weigh as much as their acres, and count as zero where they lack a row's trees" {
  found = rows(ridge())
  expect found.size == 7
  expect found[0].figures() == "4 25.465 12.732 20.000 10.000 1019 800.000 159.100 159.100"
  expect found[2].figures() == "4 9.167 4.584 20.000 10.000 367 800.000 159.100 159.100"
  expect found[6].figures() == "8 34.632 11.170 40.000 10.000 1385 1600.000 102.628 79.550"
}

test "a stand with a single plot leaves no standard error, even in rows that it has no tree in" {
  stands = ridge() + [stand_of(2.5, 20, [1])]
  expect total_of(stands) == "9 34.093 null 38.824 null 1449 1650.000 null null"
  for found in rows(stands) { expect found.figures().count("null") == 4 }
}

// These are 76.2775 square feet per acre, and 533.9425 in all.
test "a figure is rounded once, and a tie goes up" {
  expect total_of([stand_of(7, 46.94, [5, 1, 1, 2, 2, 0, 2, 0])])
    == "13 97.120 33.766 76.278 26.520 680 533.943 82.226 82.226"
}

// The standard error is a sixteenth of the mean, and t is 12.706, so both are 79.4125.
test "an error percent that ends in a half rounds up" (
  acres: Acres,
  factor: Factor,
  diameter: Diameter,
) {
  times = each(1, 29)
  stand = stand_of(acres, factor, [17 * times, 15 * times], Tree { ..fir, diameter })
  expect total_of([stand]).ends_with(" 79.413 79.413")
}

test "a sale with no trees has a total of zero, and no error percents" {
  expect rows([stand_of(5, 20, [0, 0])]).map(found => found.figures())
    == ["0 0.000 0.000 0.000 0.000 0 0.000 null null"]
}

test "the largest figures that a sale can have still fit in a row" {
  twig = Tree { ..fir, diameter: 0.01 }
  densest = rows(List.filled(100, stand_of(10_000, 1_000, [500], twig)))[0]
  expect densest.trees.total / 1_000_000 == 916_732_472_209
  expect densest.basal_area.total == 500_000_000_000

  counts = List.filled_by(10_000, plot => if plot < 200 { 500 } else { 0 })
  expect total_of([stand_of(10_000, 1_000, counts)])
    == "100000 12732.395 891.312 10000.000 700.035 127323954 100000000.000 13.721 13.721"
}

data DrawnStand { acres: Acres, plots: List<DrawnPlot> } where 1 <= plots.size <= 8

fn DrawnStand.stand(self) -> Stand {
  Stand { name: "drawn", acres: @acres, plots: @plots.map(plot => plot.tally()) }
}

test "a sale of one stand has that stand's rows" (drawn: DrawnStand) {
  stand = drawn.stand()
  own = stand_table.rows(stand.plots)
  expect own.map(row => (row.group, row.count, row.trees_per_acre, row.basal_area_per_acre))
    == rows([stand]).map(row => (row.group, row.count, row.trees.per_acre, row.basal_area.per_acre))
}

test "a stand weighs no more for having more plots" (first: DrawnStand, second: DrawnStand) {
  (one, other) = (first.stand(), second.stand())
  doubled = Stand { ..one, plots: one.plots + one.plots }
  expect rows([one, other]).map(found => (found.basal_area.per_acre.mean, found.basal_area.total))
    == rows([doubled, other]).map(found => (found.basal_area.per_acre.mean, found.basal_area.total))
}
