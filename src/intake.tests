import ./state { PlotNumber }
import ./tally { Tally, Tree }

fn upload_of(stand: Str, plot: PlotNumber, tree_count: Size) -> Upload {
  trees = List.filled(tree_count, Tree { species: "DF", diameter: 12 })
  Upload { stand, plot, tally: Tally { factor: 20, trees } }
}

const now = Moment.epoch()

test "a full stand refuses a new plot but not a resend, until a plot is withdrawn" {
  quotas = each(Quotas { plots_per_stand: 2 }, Quotas { trees_per_stand: 6 })
  var state = State {}
  expect receive(edit state, ("t1", 1), upload_of("north", 1, 3), now, quotas) == :saved
  expect receive(edit state, ("t2", 1), upload_of("north", 2, 3), now, quotas) == :saved

  third = upload_of("north", 3, 1)
  expect receive(edit state, ("t1", 2), third, now, quotas) == :refused(:stand_full)
  expect receive(edit state, ("t1", 1), upload_of("north", 1, 3), now, quotas) == :resent
  expect receive(edit state, ("t1", 3), upload_of("south", 1, 3), now, quotas) == :saved

  expect state.uploads.update(("t1", 1), saved => { saved.is_withdrawn = true })
  expect receive(edit state, ("t1", 2), third, now, quotas) == :saved
}

test "a full device doesn't stop another, and its withdrawn uploads still count" {
  quotas = each(Quotas { uploads_per_device: 2 }, Quotas { trees_per_device: 6 })
  var state = State {}
  expect receive(edit state, ("t1", 1), upload_of("north", 1, 3), now, quotas) == :saved
  expect receive(edit state, ("t1", 2), upload_of("south", 1, 3), now, quotas) == :saved
  expect state.uploads.update(("t1", 1), saved => { saved.is_withdrawn = true })

  third = upload_of("east", 1, 1)
  expect receive(edit state, ("t1", 3), third, now, quotas) == :refused(:device_full)
  expect receive(edit state, ("t2", 3), third, now, quotas) == :saved
}
