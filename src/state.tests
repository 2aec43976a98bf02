// These break the rules on purpose. The routes never do, so nothing else would notice a weak one.

fn saved_plot(plot: PlotNumber) -> SavedUpload {
  upload = Upload { stand: "north", plot, tally: Tally { factor: 20, trees: [] } }
  SavedUpload { upload, received_at: Moment.epoch() }
}

// Returns whether the rules allow this edit, to a State that has upload 1 from the device "t1".
fn is_allowed(make_edit: fn(edit State)) -> Bool {
  var before = State {}
  before.uploads.insert(("t1", 1), saved_plot(1))
  var after = copy before, tx = saved_state.fake_tx("office", Moment.epoch())
  make_edit(edit after)
  saved_state.run_rules(before, after, edit tx)
  tx.broken_rule is none
}

test "a saved upload can be withdrawn, but not removed or altered" {
  withdrawn = SavedUpload { ..saved_plot(1), is_withdrawn: true }
  expect is_allowed(state => state.uploads.put(("t1", 1), withdrawn))
  altered = SavedUpload { ..saved_plot(2), is_withdrawn: true }
  expect not is_allowed(state => state.uploads.put(("t1", 1), altered))
  expect is_allowed(state => state.uploads.insert(("t1", 2), saved_plot(2)))
  expect not is_allowed(state => state.uploads.remove(("t1", 1)))
  expect not is_allowed(state => state.uploads.put(("t1", 1), saved_plot(2)))
}
