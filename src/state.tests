// These break the rules on purpose. The routes never do, so nothing else would notice a weak one.
// A fake change can't have a device's key, so main.tests tries that rule on a server.

fn saved_plot(plot: PlotNumber, is_withdrawn: Bool = false) -> SavedUpload {
  upload = Upload { stand: "north", plot, tally: Tally { factor: 20, trees: [] } }
  SavedUpload { upload, received_at: Moment.epoch(), is_withdrawn }
}

// Returns whether the rules allow someone with this role to make this edit. The device "t1" has
// upload 1, which counts, and upload 2, which is withdrawn.
fn is_allowed(role: Int, make_edit: fn(edit State)) -> Bool {
  var before = State {}
  before.uploads.insert(("t1", 1), saved_plot(1))
  before.uploads.insert(("t1", 2), saved_plot(2, is_withdrawn: true))
  var after = copy before, tx = saved_state.fake_tx("t1", Moment.epoch(), role)
  make_edit(edit after)
  saved_state.run_rules(before, after, edit tx)
  tx.broken_rule is none
}

test "the office can withdraw a saved upload, and nobody else can" {
  withdrawn = saved_plot(1, is_withdrawn: true)
  expect is_allowed(office_role, state => state.uploads.put(("t1", 1), withdrawn))
  expect not is_allowed(0, state => state.uploads.put(("t1", 1), withdrawn))
}

test "nobody can undo a withdrawal" {
  expect not is_allowed(each(0, office_role), state => state.uploads.put(("t1", 2), saved_plot(2)))
}

test "nobody can remove or alter a saved upload, even one that's withdrawn" {
  role = each(0, office_role)
  id: UploadId = ("t1", each(1, 2))
  expect not is_allowed(role, state => state.uploads.remove(id))
  expect not is_allowed(role, state => state.uploads.put(id, saved_plot(3)))
  expect not is_allowed(role, state => state.uploads.put(id, saved_plot(3, is_withdrawn: true)))
}

test "neither the office's role nor a device's name is enough to save an upload" {
  role = each(0, office_role)
  expect not is_allowed(role, state => state.uploads.insert(("t1", 3), saved_plot(3)))
}
