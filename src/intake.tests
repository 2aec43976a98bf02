import ./state { PlotNumber }
import ./tally { Tally, Tree }

fn upload_of(stand: Str, plot: PlotNumber, tree_count: Size) -> Upload {
  trees = List.filled(tree_count, Tree { species: "DF", diameter: 12 })
  Upload { stand, plot, tally: Tally { factor: 20, trees } }
}

const now = Moment.epoch()

test "a full stand refuses a new plot but not a resend, until a plot is withdrawn" {
  quotas = each(Quotas { plots_per_stand: 2 }, Quotas { trees_per_stand: 6 })
  var state = State {}
  expect receive(edit state, ("t1", 1), upload_of("north", 1, 3), now, quotas) == :saved
  expect receive(edit state, ("t2", 1), upload_of("north", 2, 3), now, quotas) == :saved

  third = upload_of("north", 3, 1)
  expect receive(edit state, ("t1", 2), third, now, quotas) == :refused(:stand_full)
  expect receive(edit state, ("t1", 1), upload_of("north", 1, 3), now, quotas) == :resent
  expect receive(edit state, ("t1", 3), upload_of("south", 1, 3), now, quotas) == :saved

  expect state.uploads.update(("t1", 1), saved => { saved.is_withdrawn = true })
  expect receive(edit state, ("t1", 2), third, now, quotas) == :saved
}

test "a full device doesn't stop another, and its withdrawn uploads still count" {
  quotas = each(Quotas { uploads_per_device: 2 }, Quotas { trees_per_device: 6 })
  var state = State {}
  expect receive(edit state, ("t1", 1), upload_of("north", 1, 3), now, quotas) == :saved
  expect receive(edit state, ("t1", 2), upload_of("south", 1, 3), now, quotas) == :saved
  expect state.uploads.update(("t1", 1), saved => { saved.is_withdrawn = true })

  third = upload_of("east", 1, 1)
  expect receive(edit state, ("t1", 3), third, now, quotas) == :refused(:device_full)
  expect receive(edit state, ("t2", 3), third, now, quotas) == :saved
}

// Few of each, and small quotas, so that drawn uploads often meet and reach them. One name begins
// with the other, which a walk by prefix would confuse.
type Prefixed = t1 | t10
type Few = Int where 0 <= it <= 3
data Drawn { device: Prefixed, sequence: Few, stand: Prefixed, plot: Few, trees: Few }
type Step = send(Drawn) | withdraw(Few)
data Kept { sent: Drawn, counts: Bool = true }

const small = Quotas {
  plots_per_stand: 2,
  trees_per_stand: 4,
  uploads_per_device: 3,
  trees_per_device: 5,
}

fn model_outcome(model: [Kept], sent: Drawn) -> Outcome {
  own = model.filter(kept => kept.sent.device == sent.device).map(kept => kept.sent)
  if own.first_where(earlier => earlier.sequence == sent.sequence) is some(earlier) {
    return if earlier == sent { :resent } else { :refused(:sequence_reused) }
  }

  plots = model.filter(kept => kept.counts and kept.sent.stand == sent.stand).map(kept => kept.sent)
  if plots.any(other => other.plot == sent.plot) { return :refused(:plot_taken) }
  if plots.size == 2 or plots.sum(other => other.trees) + sent.trees > 4 {
    return :refused(:stand_full)
  }

  if own.size == 3 or own.sum(other => other.trees) + sent.trees > 5 {
    return :refused(:device_full)
  }

  :saved
}

// The claims take the store's totals of trees as they come, so this is what checks those.
test "what becomes of each upload matches a plain list" (steps: List<Step>) {
  var state = State {}, model = List<Kept>()
  for step in steps {
    match step {
      :send(sent) => {
        upload = upload_of(sent.stand.name, sent.plot, sent.trees)
        outcome = receive(edit state, (sent.device.name, sent.sequence), upload, now, small)
        expect outcome == model_outcome(model, sent)
        if outcome is :saved { model.push(Kept { sent }) }
      }
      :withdraw(at) => if at < model.size {
        id = (Text(model[at].sent.device.name), model[at].sent.sequence)
        expect state.uploads.update(id, saved => { saved.is_withdrawn = true })
        model[at].counts = false
      }
    }
  }
}
