test "a diameter on a boundary goes to the upper class" {
  expect diameter_class(10.99) == 10
  expect diameter_class(11) == 12
  expect diameter_class(12) == 12
  expect diameter_class(12.99) == 12
  expect diameter_class(13) == 14
}

test "the smallest and largest diameters have classes" {
  expect diameter_class(0.01) == 0
  expect diameter_class(1) == 2
  expect diameter_class(500) == 500
}

test "trees per acre match the cruiser's tables" {
  expect trees_per_acre(10, 10).to_fixed(2) == "18.33"
  expect trees_per_acre(20, 12).to_fixed(2) == "25.46"
  expect trees_per_acre(40, 24).to_fixed(2) == "12.73"
}

test "a plot's trees add up by species and class, and into the totals" {
  trees = [("DF", Diameter.units(1200)), ("DF", Diameter.units(1100)), ("WH", Diameter.units(1200))]
  tally = Tally {
    factor: 20,
    trees: trees.map(((species, diameter)) => Tree { species, diameter }),
  }

  shares = tally.shares()
  expect shares.size == 6

  firs = shares[Group { species: "DF", class: 12 }]
  expect firs.count == 2 and firs.basal_area_per_acre == 40

  // 25.46 and 30.31, and not twice the midpoint's
  expect firs.trees_per_acre.to_fixed(2) == "55.77"
  expect shares[all_trees].trees_per_acre.to_fixed(2) == "81.23"
}

test "trees per acre times basal area adds up to the factor times the count" (
  factor: Factor,
  diameters: List<Diameter>,
) {
  // Each tree is a species of its own, so that its share can be told from the others'.
  trees = List.filled_by(min(diameters.size, max_trees_per_plot), i => Tree {
    species: "{i}",
    diameter: diameters[i],
  })

  shares = Tally { factor, trees }.shares()

  var total = 0.0
  for tree in trees {
    square_feet = 0.005454153912 * F64(tree.diameter) * F64(tree.diameter)
    total += shares[Group { species: tree.species, class: none }].trees_per_acre * square_feet
  }

  expected = F64(factor) * F64(trees.size)
  expect (total - expected).abs() <= expected * 1e-9
}
