// These break the rules on purpose. The routes never do, so nothing else would notice a weak one.
// A fake change can't have a device's key, so scenes/access.tests tries that rule on a server.

fn saved_plot(plot: PlotNumber, is_withdrawn: Bool = false) -> SavedUpload {
  upload = Upload { stand: "north", plot, tally: Tally { factor: 20, trees: [] } }
  SavedUpload { upload, received_at: Moment.epoch(), is_withdrawn }
}

// Returns whether the rules allow someone with this role to make this edit. The device "t1" has
// upload 1, which counts, and upload 2, which is withdrawn.
fn is_allowed(role: Int, make_edit: fn(edit State)) -> Bool {
  var before = State {}
  before.uploads.insert(("t1", 1), saved_plot(1))
  before.uploads.insert(("t1", 2), saved_plot(2, is_withdrawn: true))
  var after = copy before, tx = saved_state.fake_tx("t1", Moment.epoch(), role)
  make_edit(edit after)
  saved_state.run_rules(before, after, edit tx)
  tx.broken_rule is none
}

test "the office can withdraw a saved upload, and nobody else can" {
  withdrawn = saved_plot(1, is_withdrawn: true)
  expect is_allowed(office_role, state => state.uploads.put(("t1", 1), withdrawn))
  expect not is_allowed(0, state => state.uploads.put(("t1", 1), withdrawn))
}

test "nobody can undo a withdrawal" {
  expect not is_allowed(each(0, office_role), state => state.uploads.put(("t1", 2), saved_plot(2)))
}

test "nobody can remove or alter a saved upload, even one that's withdrawn" {
  role = each(0, office_role)
  id: UploadId = ("t1", each(1, 2))
  expect not is_allowed(role, state => state.uploads.remove(id))
  expect not is_allowed(role, state => state.uploads.put(id, saved_plot(3)))
  expect not is_allowed(role, state => state.uploads.put(id, saved_plot(3, is_withdrawn: true)))
}

test "neither the office's role nor a device's name is enough to save an upload" {
  role = each(0, office_role)
  expect not is_allowed(role, state => state.uploads.insert(("t1", 3), saved_plot(3)))
}

// Returns whether the rules let the office replace a sale with `after`, or remove it if that's
// none.
fn may_become(before: Sale, after: Sale?) -> Bool {
  var old_state = State {}, new_state = State {}
  old_state.sales.put("ridge", before)
  new_state = copy old_state
  if after is some(sale) {
    new_state.sales.put("ridge", sale)
  } else {
    new_state.sales.remove("ridge")
  }

  var tx = saved_state.fake_tx("office", Moment.epoch(), office_role)
  saved_state.run_rules(old_state, new_state, edit tx)
  tx.broken_rule is none
}

fn closed_with(uploads: [UploadId], closed_at: Moment = Moment.epoch()) -> Sale {
  Sale {
    stands: [SaleStand { stand: "north", acres: 30 }],
    closing: Closing { closed_at, stands: [CruisedStand { stand: "north", acres: 30, uploads }] },
  }
}

test "an open sale can be closed or removed, and nobody can change one that's closed" {
  closed = closed_with([("t1", 1)])
  open = Sale { ..closed, closing: none }
  expect may_become(open, closed) and may_become(open, none)

  expect not may_become(closed, none) and not may_become(closed, open)
  expect not may_become(closed, closed_with([("t1", 2)]))
  expect not may_become(closed, closed_with([("t1", 1)], Moment.epoch() + 1s))
  aliases: Aliases = [Alias { code: "PSME", species: "DF" }]
  with_aliases = closed.closing.map(closing => Closing { ..closing, aliases })
  expect not may_become(closed, Sale { ..closed, closing: with_aliases })
  expect not may_become(closed, Sale { ..closed, stands: [SaleStand { stand: "north", acres: 1 }] })
}
