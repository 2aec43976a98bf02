// Drawn runs of requests, in which the server has to agree with the plain models at every step.
import json
import server/scenarios { TestClient, power_loss, start }
import /src/cruise_model { Device, Model, Number, Outcome, Sent, ShownTable, Stand }
import /src/main { with_server }
import /src/sale_model { ShownSale }
import /src/table_model
import ./helpers/replies { outcome_in, sheet_lines }
import ./helpers/requests {
  add_tablet, aliases_body, drawn_trees, log_in, put_aliases, upload_body,
}

with scenarios

// A number picks one of the uploads that were sent earlier, whether it was saved or refused.
type Action =
  | send(Sent)
  | resend(u8)
  | withdraw(u8)
  | replace_key(Device)
  | alias(cruise_model.Aliases)
  | lose_power

type Actions = List<Action> where it.size <= 16

// Every run begins with some uploads, so that its actions have plots to meet.
type FirstUploads = List<Sent> where 1 <= it.size <= 6

test "any run of uploads, resends and withdrawals matches a plain model" (
  first: FirstUploads,
  actions: Actions,
) {
  set_time_limit(5m)
  with_server(() => {
    office = log_in()
    var tablets = Device.all.map(device => add_tablet(office, device.path))
    var model = Model {}, history = List<Sent>()
    for action in first.map(sent => Action.send(sent)) + actions {
      match action {
        :send(sent) => {
          history.push(sent)
          expect send_drawn(tablets, sent, in_other_case: false) == model.upload(sent)
        }
        :resend(pick) => {
          sent = history[Int(pick) % history.size]
          expect send_drawn(tablets, sent, in_other_case: true) == model.upload(sent)
        }
        :withdraw(pick) => {
          sent = history[Int(pick) % history.size]
          reply = office.delete("/devices/{sent.device.path}/uploads/{sent.sequence.value}")
          expect reply.status() == model.withdraw(sent.device, sent.sequence)
        }
        :replace_key(device) => {
          expect office.delete("/devices/{device.path}/key").status() == 204
          expect tablets[Int(device)].get("/uploads/progress").status() == 401
          tablets[Int(device)] = add_tablet(office, device.path)
        }
        :alias(aliases) => expect_alias_put(office, edit model, aliases)
        :lose_power => {
          power_loss()
          start([])
        }
      }

      for stand in Stand.all { expect_stand(office, stand, model) }
    }

    for device in Device.all {
      highest = tablets[Int(device)].get("/uploads/progress").json_at("highest_sequence")
      expect highest.to_int() == model.highest_sequence(device)
    }

    listed = office.get("/stands")
    stands = Stand.all.filter(stand => not model.plots(stand).is_empty())
    expect listed.int_at("items.size") == stands.size
    for i, stand in stands {
      expect listed.text_at("items.{i}.stand") == stand.path
      expect listed.int_at("items.{i}.plots") == model.plots(stand).size
    }
  })
}

type SaleAction =
  | send(Sent)
  | withdraw(Device, Number)
  | put(sale_model.Stands)
  | remove
  | close
  | alias(cruise_model.Aliases)
  | lose_power

type SaleActions = List<SaleAction> where it.size <= 12

// Every run begins with a sale and two or three plots in each stand, so that most have errors.
type FirstPlots = List<Sent> where 4 <= it.size <= 6

test "any run of uploads, withdrawals and changes to a sale matches a plain model" (
  first: FirstPlots,
  stands: sale_model.Stands,
  actions: SaleActions,
) {
  set_time_limit(5m)
  with_server(() => {
    office = log_in()
    tablets = Device.all.map(device => add_tablet(office, device.path))
    var model = Model {}, sale = sale_model.Sale {}
    for i, drawn in first {
      number = Number.all[i / 2]
      sent = Sent {
        ..drawn,
        device: Device.all[i % 2],
        sequence: number,
        stand: Stand.all[i % 2],
        plot: number,
      }

      expect send_drawn(tablets, sent, in_other_case: false) == model.upload(sent)
    }

    for action in [SaleAction.put(stands)] + actions {
      match action {
        :send(sent) => expect send_drawn(tablets, sent, in_other_case: false) == model.upload(sent)
        :withdraw(device, sequence) => {
          reply = office.delete("/devices/{device.path}/uploads/{sequence.value}")
          expect reply.status() == model.withdraw(device, sequence)
        }
        :put(sent) => expect outcome_in(office.put("/sales/s", sent.body())) == sale.put(sent)
        :remove => expect outcome_in(office.delete("/sales/s")) == sale.remove()
        :close => expect outcome_in(office.post("/sales/s/close", "")) == sale.close(model)
        :alias(aliases) => expect_alias_put(office, edit model, aliases)
        :lose_power => {
          power_loss()
          start([])
        }
      }

      expect_sale(office, sale, model)
    }

    for stand in Stand.all { expect_stand(office, stand, model) }
  })
}

// A tablet may write the same upload's names in the other case.
fn send_drawn(tablets: [TestClient], sent: Sent, in_other_case: Bool) -> Outcome {
  stand = if in_other_case { sent.stand.path.upper_ascii() } else { Text(sent.stand.path) }
  trees = drawn_trees(sent, in_other_case)
  body = upload_body(sent.sequence.value, sent.plot.value, trees, stand, "{sent.gauge.factor}")
  outcome_in(tablets[Int(sent.device)].post("/uploads", body))
}

fn expect_alias_put(office: TestClient, edit model: Model, aliases: cruise_model.Aliases) {
  typed = aliases.map(alias => (alias.code.code.lower_ascii(), " {alias.species.code}"))
  expect put_aliases(office, typed).status() == model.put_aliases(aliases)
  shown = model.aliases.map(alias => (Text(alias.code.code), Text(alias.species.code)))
  expect office.get("/species/aliases").body == aliases_body(shown.sorted())
}

// Expects a stand's list of plots, its table and its sheet to show just the model's plots.
fn expect_stand(office: TestClient, stand: Stand, model: Model) {
  plots = model.plots(stand)
  listed = office.get("/stands/{stand.path}/plots")
  expect listed.int_at("items.size") == plots.size
  for i, sent in plots {
    expect listed.int_at("items.{i}.plot") == sent.plot.value
    expect listed.text_at("items.{i}.device") == sent.device.path
    expect listed.int_at("items.{i}.sequence") == sent.sequence.value
  }

  as_json = office.get("/stands/{stand.path}/table")
  as_sheet = office.get("/stands/{stand.path}/table.csv")
  if plots.is_empty() {
    expect as_json.status() == 404 and as_sheet.status() == 404
    return
  }

  shown = json.decode_strict<ShownTable>(as_json.body)
  expect shown.stand == stand.path and shown.plots == plots.size
  table_model.expect_stand_rows(shown.rows, model.table_plots(stand))
  expect sheet_lines(as_sheet.body)[1..] == shown.sheet_lines()
}

fn expect_sale(office: TestClient, sale: sale_model.Sale, model: Model) {
  view = office.get("/sales/s")
  if sale.stands is none {
    expect view.status() == 404
  } else {
    expect (view.json_at("closed_at") == "null") == (sale.at_closing is none)
    expect view.json_at("out_of_date") == "{sale.is_out_of_date(model)}"
  }

  as_json = office.get("/sales/s/table")
  as_sheet = office.get("/sales/s/table.csv")
  for reply in [as_json, as_sheet] { expect outcome_in(reply) == sale.table_outcome(model) }
  if as_json.status() != 200 { return }

  shown = json.decode_strict<ShownSale>(as_json.body)
  sale.expect_table(shown, model)
  expect sheet_lines(as_sheet.body)[1..] == shown.sheet_lines()
}
