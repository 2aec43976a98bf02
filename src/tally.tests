test "a diameter on a boundary goes to the upper class" {
  expect diameter_class(10.99) == 10
  expect diameter_class(11) == 12
  expect diameter_class(12) == 12
  expect diameter_class(12.99) == 12
  expect diameter_class(13) == 14
}

test "the smallest and largest diameters have classes" {
  expect diameter_class(0.01) == 0
  expect diameter_class(1) == 2
  expect diameter_class(500) == 500
}

test "trees per acre match the cruiser's tables" {
  expect trees_per_acre(10, 10).to_fixed(2) == "18.33"
  expect trees_per_acre(20, 12).to_fixed(2) == "25.46"
  expect trees_per_acre(40, 24).to_fixed(2) == "12.73"
}
