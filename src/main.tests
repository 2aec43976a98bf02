// These tests run the real server on a simulated network, disk and clock.
import json
import tasks
import server/access_test { Customer }
import server/request_search
import server/scenarios {
  TestClient, anonymous, kill, main_host, power_loss, read_file_bytes, remove_file, send_sigterm,
  start, stored_rows, write_file,
}
import server/two_worlds
import server/verbs { Verbs }
import ./cruise_model { Device, Model, Number, Sent, ShownTable, Stand }
import ./earlier_release
import ./sale_model { Outcome, ShownSale }
import ./scenes/helpers/replies {
  Subject, bad_length, outcome_in, problem_in, sheet_lines, species_totals, table_and_sheet,
  table_lines,
}
import ./scenes/helpers/requests {
  add_tablet, aliases_body, cruise, drawn_trees, log_in, put_aliases, sale_body, tree, trees_of,
  upload_body,
}
import ./scenes/helpers/samples { cruise_north, fir_codes, fir_codes_shown, latin_codes }
import ./spellings { Pieces }
import ./state { PlotNumber, SavedUpload, Sequence, Upload }
import ./tally { Diameter, Factor, Tally }

with scenarios

const office_settings: [Str] = ["OFFICE_NAME=office", "OFFICE_PASSWORD=tall timber sale"]

pub fn with_server(scene: fn()) { scenarios.run(main, settings: office_settings, scene) }

// A number picks one of the uploads that were sent earlier, whether it was saved or refused.
type Action =
  | send(Sent)
  | resend(u8)
  | withdraw(u8)
  | replace_key(Device)
  | alias(cruise_model.Aliases)
  | lose_power

type Actions = List<Action> where it.size <= 16

// Every run begins with some uploads, so that its actions have plots to meet.
type FirstUploads = List<Sent> where 1 <= it.size <= 6

test "any run of uploads, resends and withdrawals matches a plain model" (
  first: FirstUploads,
  actions: Actions,
) {
  set_time_limit(5m)
  with_server(() => {
    office = log_in()
    var tablets = Device.all.map(device => add_tablet(office, device.path))
    var model = Model {}, history = List<Sent>()
    for action in first.map(sent => Action.send(sent)) + actions {
      match action {
        :send(sent) => {
          history.push(sent)
          expect send_drawn(tablets, sent, in_other_case: false) == model.upload(sent)
        }
        :resend(pick) => {
          sent = history[Int(pick) % history.size]
          expect send_drawn(tablets, sent, in_other_case: true) == model.upload(sent)
        }
        :withdraw(pick) => {
          sent = history[Int(pick) % history.size]
          reply = office.delete("/devices/{sent.device.path}/uploads/{sent.sequence.value}")
          expect reply.status() == model.withdraw(sent.device, sent.sequence)
        }
        :replace_key(device) => {
          expect office.delete("/devices/{device.path}/key").status() == 204
          expect tablets[Int(device)].get("/uploads/progress").status() == 401
          tablets[Int(device)] = add_tablet(office, device.path)
        }
        :alias(aliases) => expect_alias_put(office, edit model, aliases)
        :lose_power => {
          power_loss()
          start([])
        }
      }

      for stand in Stand.all { expect_stand(office, stand, model) }
    }

    for device in Device.all {
      highest = tablets[Int(device)].get("/uploads/progress").json_at("highest_sequence")
      expect highest.to_int() == model.highest_sequence(device)
    }

    listed = office.get("/stands")
    stands = Stand.all.filter(stand => not model.plots(stand).is_empty())
    expect listed.int_at("items.size") == stands.size
    for i, stand in stands {
      expect listed.text_at("items.{i}.stand") == stand.path
      expect listed.int_at("items.{i}.plots") == model.plots(stand).size
    }
  })
}

// A tablet may write the same upload's names in the other case.
fn send_drawn(tablets: [TestClient], sent: Sent, in_other_case: Bool) -> Outcome {
  stand = if in_other_case { sent.stand.path.upper_ascii() } else { Text(sent.stand.path) }
  trees = drawn_trees(sent, in_other_case)
  body = upload_body(sent.sequence.value, sent.plot.value, trees, stand, "{sent.gauge.factor}")
  outcome_in(tablets[Int(sent.device)].post("/uploads", body))
}

fn expect_alias_put(office: TestClient, edit model: Model, aliases: cruise_model.Aliases) {
  typed = aliases.map(alias => (alias.code.code.lower_ascii(), " {alias.species.code}"))
  expect put_aliases(office, typed).status() == model.put_aliases(aliases)
  shown = model.aliases.map(alias => (Text(alias.code.code), Text(alias.species.code)))
  expect office.get("/species/aliases").body == aliases_body(shown.sorted())
}

// Expects a stand's list of plots, its table and its sheet to show just the model's plots.
fn expect_stand(office: TestClient, stand: Stand, model: Model) {
  plots = model.plots(stand)
  listed = office.get("/stands/{stand.path}/plots")
  expect listed.int_at("items.size") == plots.size
  for i, sent in plots {
    expect listed.int_at("items.{i}.plot") == sent.plot.value
    expect listed.text_at("items.{i}.device") == sent.device.path
    expect listed.int_at("items.{i}.sequence") == sent.sequence.value
  }

  as_json = office.get("/stands/{stand.path}/table")
  as_sheet = office.get("/stands/{stand.path}/table.csv")
  if plots.is_empty() {
    expect as_json.status() == 404 and as_sheet.status() == 404
    return
  }

  shown = json.decode_strict<ShownTable>(as_json.body)
  expect shown.stand == stand.path and shown.plots == plots.size
  cruise_model.expect_rows(shown.rows, plots.map(plot => model.without_codes(plot)))
  expect sheet_lines(as_sheet.body)[1..] == shown.sheet_lines()
}

type SaleAction =
  | send(Sent)
  | withdraw(Device, Number)
  | put(sale_model.Stands)
  | remove
  | close
  | alias(cruise_model.Aliases)
  | lose_power

type SaleActions = List<SaleAction> where it.size <= 12

// Every run begins with a sale and two or three plots in each stand, so that most have errors.
type FirstPlots = List<Sent> where 4 <= it.size <= 6

test "any run of uploads, withdrawals and changes to a sale matches a plain model" (
  first: FirstPlots,
  stands: sale_model.Stands,
  actions: SaleActions,
) {
  set_time_limit(5m)
  with_server(() => {
    office = log_in()
    tablets = Device.all.map(device => add_tablet(office, device.path))
    var model = Model {}, sale = sale_model.Sale {}
    for i, drawn in first {
      number = Number.all[i / 2]
      sent = Sent {
        ..drawn,
        device: Device.all[i % 2],
        sequence: number,
        stand: Stand.all[i % 2],
        plot: number,
      }

      expect send_drawn(tablets, sent, in_other_case: false) == model.upload(sent)
    }

    for action in [SaleAction.put(stands)] + actions {
      match action {
        :send(sent) => expect send_drawn(tablets, sent, in_other_case: false) == model.upload(sent)
        :withdraw(device, sequence) => {
          reply = office.delete("/devices/{device.path}/uploads/{sequence.value}")
          expect reply.status() == model.withdraw(device, sequence)
        }
        :put(sent) => expect outcome_in(office.put("/sales/s", sent.body())) == sale.put(sent)
        :remove => expect outcome_in(office.delete("/sales/s")) == sale.remove()
        :close => expect outcome_in(office.post("/sales/s/close", "")) == sale.close(model)
        :alias(aliases) => expect_alias_put(office, edit model, aliases)
        :lose_power => {
          power_loss()
          start([])
        }
      }

      expect_sale(office, sale, model)
    }

    for stand in Stand.all { expect_stand(office, stand, model) }
  })
}

fn expect_sale(office: TestClient, sale: sale_model.Sale, model: Model) {
  view = office.get("/sales/s")
  if sale.stands is none {
    expect view.status() == 404
  } else {
    expect (view.json_at("closed_at") == "null") == (sale.at_closing is none)
    expect view.json_at("out_of_date") == "{sale.is_out_of_date(model)}"
  }

  as_json = office.get("/sales/s/table")
  as_sheet = office.get("/sales/s/table.csv")
  for reply in [as_json, as_sheet] { expect outcome_in(reply) == sale.table_outcome(model) }
  if as_json.status() != 200 { return }

  shown = json.decode_strict<ShownSale>(as_json.body)
  sale.expect_table(shown, model)
  expect sheet_lines(as_sheet.body)[1..] == shown.sheet_lines()
}

fn cruise_m(tablet: TestClient) {
  cruise(tablet, "m", factor: "20", first: 1, ["DF DF", "DF WH", "PSME PSME", "202 PSME:16"])
}

fn set_up_creek(office: TestClient, tablet: TestClient) {
  cruise(tablet, "n", factor: "40", first: 11, ["Psme DF", "PSME TSHE:20"])
  expect office.put("/sales/creek", sale_body([("m", "30"), ("n", "10")])).status() == 201
}

test "a species' codes count as that species, for as long as they're in the list" {
  with_server(() => {
    office = log_in()
    tablet = add_tablet(office, "t1")
    cruise_m(tablet)
    apart = table_lines(office, :stand("m"))
    as_tallied = table_and_sheet(office, :stand("m"))
    expect apart.size == 13 and apart[3] == "DF,All classes,4,3,19.099,12.190,15.000,9.574"
    expect apart[12] == "All species,All classes,4,8,44.070,4.098,40.000,0.000"
    plots = office.get("/stands/m/plots").body

    _ = put_aliases(office, fir_codes)
    together = table_lines(office, :stand("m"))
    expect together[..3] == [
      "DF,12,4,6,38.197,7.351,30.000,5.774",
      "DF,16,4,1,3.581,3.581,5.000,5.000",
      "DF,All classes,4,7,41.778,6.039,35.000,5.000",
    ]
    expect together[3..] == apart[7..]
    expect office.get("/stands/m/plots").body == plots
    expect plots.contains(`"species":"PSME"`) and plots.contains(`"species":"202"`)

    set_up_creek(office, tablet)
    expect table_lines(office, :stand("n"))[1] == "DF,All classes,2,3,76.394,25.465,60.000,20.000"
    creek = table_lines(office, :sale("creek"))
    expect creek.size == 11
    expect Set.of(creek.map(line => Text(line.cut(',').0))).keys()
      == ["DF", "TSHE", "WH", "All species"]
    expect creek[2]
      == "DF,All classes,6,10,50.432,7.813,41.250,6.250,40.00,2017,1650.000,43.005,42.061"

    expect put_aliases(office, [("202", "PSME"), ("PSME", "DF")]).status() == 400
    kill()
    start([])
    expect table_lines(office, :stand("m")) == together

    _ = put_aliases(office, [("tshe", "western  hemlock")])
    expect table_and_sheet(office, :stand("m")) == as_tallied
    renamed = table_lines(office, :stand("n"))
    expect renamed.size == 9
    expect renamed[1] == "DF,All classes,2,1,25.465,25.465,20.000,20.000"
    expect renamed[3] == "PSME,All classes,2,2,50.930,0.000,40.000,0.000"
    expect renamed[5] == "WESTERN HEMLOCK,All classes,2,1,9.167,9.167,20.000,20.000"

    _ = put_aliases(office, [])
    expect table_lines(office, :stand("n"))
      == renamed.map(line => line.replace("WESTERN HEMLOCK", "TSHE"))
  })
}

// A dotless i only takes up its accent the second time that it's spelled.
test "a code meets its trees however each is written, and its species can't be a formula" {
  with_server(() => {
    office = log_in()
    trees = trees_of(["\u{feff}red\u{a0}oak", "\u{131}\u{301}", "weiße esche"])
    _ = add_tablet(office, "t1").post("/uploads", upload_body(1, plot: 1, trees))
    codes = ["Red  Oak\u{200b}", "\u{131}\u{301}", "WEISSE ESCHE"]
    _ = put_aliases(office, codes.map(code => (Text(code), "=a1")))
    expect species_totals(office) == [("=A1", 3)]
    expect sheet_lines(office.get("/stands/north/table.csv").body)[1]
      == "'=A1,12,1,3,76.394,,60.000,"
  })
}

test "a resend is compared with the species that was sent, whatever the aliases are" {
  with_server(() => {
    office = log_in()
    tablet = add_tablet(office, "t1")
    _ = put_aliases(office, fir_codes)
    as_fir = upload_body(1, plot: 1, [tree("DF")])
    as_code = upload_body(1, plot: 1, [tree("PSME")])
    expect tablet.post("/uploads", as_code).status() == 201
    for aliases in [fir_codes, []] {
      _ = put_aliases(office, aliases)
      expect tablet.post("/uploads", as_code).status() == 200
      expect outcome_in(tablet.post("/uploads", as_fir)) == (409, "sequence_reused")
    }
  })
}

// Sends the plots by turns to two stands, and makes a sale of those, all named after the crew.
fn cruise_as(office: TestClient, crew: Str, plots: [Sent]) {
  tablet = add_tablet(office, crew)
  for i, drawn in plots {
    body = upload_body(i, plot: i, drawn_trees(drawn), "{crew}-{i % 2}", "{drawn.gauge.factor}")
    expect tablet.post("/uploads", body).status() == 201
  }

  _ = office.put("/sales/{crew}", sale_body([("{crew}-0", "33.33"), ("{crew}-1", "2.5")]))
}

fn all_lines(office: TestClient, crew: Str) -> List<Text> {
  subjects: List<Subject> = [:stand("{crew}-0"), :stand("{crew}-1"), :sale(crew)]
  subjects.flat_map(subject => table_lines(office, subject))
}

test "codes get just the figures of a crew that wrote their species, and change no overall row" (
  plots: FirstPlots,
  target: cruise_model.Species,
  has_two_codes: Bool,
) {
  set_time_limit(5m)
  codes = cruise_model.Species.all.filter(each => each != target)
  aliases = codes[..if has_two_codes { 2 } else { 1 }].map(code => cruise_model.Alias {
    code,
    species: target,
  })

  with_server(() => {
    office = log_in()
    model = Model { aliases }
    cruise_as(office, "coded", plots)
    cruise_as(office, "plain", plots.map(plot => model.without_codes(plot)))
    (apart, as_written) = (all_lines(office, "coded"), all_lines(office, "plain"))

    _ = put_aliases(office, aliases.map(alias => (Text(alias.code.code), Text(target.code))))
    together = all_lines(office, "coded")
    expect together == as_written
    expect together.filter(line => line.starts_with("All species,"))
      == apart.filter(line => line.starts_with("All species,"))
  })
}

test "of two lists that race with a closing, one wins, and the sale has one moment's" {
  with_server(() => {
    office = log_in()
    tablet = add_tablet(office, "t1")
    cruise_m(tablet)
    set_up_creek(office, tablet)
    lists = [fir_codes, latin_codes, []]
    tables = lists.map(aliases => {
      _ = put_aliases(office, aliases)
      office.get("/sales/creek/table").body
    })

    replies = simulate(only: [], () => tasks.map_index(4, i => match i {
      0 | 1 => put_aliases(office, lists[i])
      2 => office.post("/sales/creek/close", "")
      else => office.get("/sales/creek/table")
    }))

    expect replies.all(reply => reply.status() == 200)
    expect replies[0].body == fir_codes_shown and replies[1].body == aliases_body(latin_codes)
    expect [replies[0].body, replies[1].body].has(office.get("/species/aliases").body)
    reported = table_and_sheet(office, :sale("creek"))
    expect tables.has(reported.0) and tables.has(replies[3].body)

    _ = put_aliases(office, [("DF", "FIR")])
    expect table_and_sheet(office, :sale("creek")) == reported
  })
}

// Servers that differ from the real one in their routes. A careless one has a route that someone
// might add, which saves whatever any caller asks it to.
type OtherServer = earlier | careless

fn serve(other: OtherServer) {
  with saved_state.Store = database.open() {
    members.add_admin_from_env("OFFICE_NAME", "OFFICE_PASSWORD", database, role: office_role)
    http_config = http.Config { staff_role: office_role }
    http.serve(
      "127.0.0.1",
      8090,
      http_config,
      sign_in,
      http.coded_errors,
      router => match other {
        :earlier => {
          accounts.add_routes(edit router)
          devices.add_routes(edit router)
          sales.add_routes(edit router)
          earlier_release.add_routes(edit router)
        }
        :careless => {
          add_routes(edit router)
          router.with(http.Options { caller_kinds: ["_", "team_key"] }, group => {
            group.write("PUT /careless/:device/:plot/:status", save_carelessly)
          })
        }
      },
      store: database.upkeep(),
    )
  }
}

// Runs the other server that the setting SERVER names, or else the real one.
fn chosen_main() -> u8 {
  other = OtherServer.from_name(Env.get("SERVER") else "") else return main()
  serve(other) catch _ { return 1 }
  0
}

fn with_other_server(other: OtherServer, scene: fn()) {
  choice = "SERVER={other.name}"
  scenarios.run(chosen_main, settings: office_settings + [choice[..]], scene)
}

// Starts today's release on the other server's data.
fn upgrade() { start(["SERVER=real"]) }

// Two plots of the stand "old", each with a species that has nothing to be seen.
fn old_uploads() -> List<Text> {
  [
    upload_body(1, plot: 1, [tree("\u{200b}")], stand: "old"),
    upload_body(2, plot: 2, [tree("DF"), tree("\u{ad}", "20")], stand: "old"),
  ]
}

test "an unseen species that the first release saved can be resent, even once it's withdrawn" {
  with_other_server(:earlier, () => {
    office = log_in()
    tablet = add_tablet(office, "t1")
    for body in old_uploads() { expect tablet.post("/uploads", body).status() == 201 }

    upgrade()
    lines = table_lines(office, :stand("old"))
    expect lines.has(",All classes,2,2,17.316,8.149,20.000,0.000")
    expect lines.last() == "All species,All classes,2,3,30.048,4.584,30.000,10.000"
    for i, body in old_uploads() {
      again = tablet.post("/uploads", body)
      expect again.status() == 200 and again.body == "\{\"device\":\"t1\",\"sequence\":{i + 1}}"
    }

    expect table_lines(office, :stand("old")) == lines

    expect office.delete("/devices/t1/uploads/1").status() == 204
    expect tablet.post("/uploads", old_uploads()[0]).status() == 200
    plots = office.get("/stands/old/plots")
    expect plots.int_at("items.size") == 1 and plots.int_at("items.0.plot") == 2
  })
}

data OldUpload {
  plot: PlotNumber,
  factor: Factor,
  trees: List<(Pieces, Diameter)>,
  withdrawn: Bool,
} where trees.size <= 3

fn OldUpload.body(self, sequence: Sequence) -> Text {
  trees = @trees.map(((pieces, diameter)) => tree(spellings.text_of(pieces), "{diameter}"))
  upload_body(sequence, @plot, trees, stand: "Old-{sequence}", factor: "{@factor}")
}

type OldUploads = List<OldUpload> where it.size <= 12

test "whatever an earlier release acknowledged, its resend gets 200 and changes nothing" (
  drawn: OldUploads,
) {
  set_time_limit(5m)
  with_other_server(:earlier, () => {
    office = log_in()
    tablet = add_tablet(office, "t1")
    statuses = List.filled_by(drawn.size, i => tablet.post("/uploads", drawn[i].body(i)).status())

    upgrade()
    for i, old_upload in drawn {
      was_saved = statuses[i] == 201
      if was_saved and old_upload.withdrawn {
        expect office.delete("/devices/t1/uploads/{i}").status() == 204
      }

      saved = stored_rows("uploads")
      expect tablet.post("/uploads", old_upload.body(i)).status()
        == if was_saved { 200 } else { 400 }
      expect stored_rows("uploads") == saved
    }
  })
}

test "an unseen species is refused in anything but a resend, ahead of any 409" {
  with_other_server(:earlier, () => {
    office = log_in()
    (one, two) = (add_tablet(office, "t1"), add_tablet(office, "t2"))
    for body in old_uploads() { expect one.post("/uploads", body).status() == 201 }

    upgrade()
    saved = stored_rows("uploads")
    for (tablet, body, at) in [
      (one, upload_body(3, plot: 3, [tree("\u{200b}")], stand: "old"), 0),
      (one, upload_body(3, plot: 3, trees_of(["DF", "\u{0}", "\u{ad}"]), stand: "old"), 1),
      (one, upload_body(1, plot: 1, [tree("\u{200b}", "13")], stand: "old"), 0),
      (one, upload_body(1, plot: 1, [tree("\u{200c}")], stand: "old"), 0),
      (two, old_uploads()[0], 0),
    ] {
      expect problem_in(tablet.post("/uploads", body)) == ("trees[{at}].species", bad_length)
    }

    reused = one.post("/uploads", upload_body(2, plot: 2, stand: "old"))
    expect outcome_in(reused) == (409, "sequence_reused")
    expect stored_rows("uploads") == saved
  })
}

test "a copy of a stopped server's data has the same sheet, keys and resends" {
  with_other_server(:earlier, () => {
    office = log_in()
    tablet = add_tablet(office, "t1")
    for body in old_uploads() { expect tablet.post("/uploads", body).status() == 201 }
    upgrade()
    expect office.delete("/devices/t1/uploads/1").status() == 204
    sheet = office.get("/stands/old/table.csv").body

    send_sigterm()
    for path in main_host().edit_disk(disk => disk.files.keys()) {
      name = path.strip_prefix("data/") else continue
      write_file("backup/{name}", read_file_bytes(path) else panic("it was just listed"))
      remove_file(path)
    }

    start(["DATA=backup", "DATA_THERE=1"])
    expect office.get("/stands/old/table.csv").body == sheet
    expect tablet.post("/uploads", old_uploads()[1]).status() == 200
  })
}

test "an alias that an earlier release saved still shows and counts, though it's now too long" {
  with_other_server(:earlier, () => {
    office = log_in()
    tablet = add_tablet(office, "t1")
    (long, shown) = ("ß".repeat(60), "S".repeat(120))
    expect tablet.post("/uploads", upload_body(1, plot: 1, [tree(long)])).status() == 201
    expect put_aliases(office, [(shown, "ASH")]).status() == 200
    _ = office.put("/sales/sold", sale_body([("north", "30")]))
    expect office.post("/sales/sold/close", "").status() == 200
    reported = table_and_sheet(office, :sale("sold"))
    expect table_lines(office, :sale("sold"))[0].starts_with("ASH,12,")

    upgrade()
    expect tablet.post("/uploads", upload_body(2, plot: 2, [tree(long)])).status() == 201
    expect problem_in(put_aliases(office, [(shown, "ASH")])) == ("aliases[0].code", bad_length)
    expect office.get("/species/aliases").body == aliases_body([(shown, "ASH")])
    expect species_totals(office) == [("ASH", 2)]

    expect put_aliases(office, []).status() == 200
    expect species_totals(office) == [(shown, 2)]
    expect table_and_sheet(office, :sale("sold")) == reported
  })
}

test "only a tablet can upload, and it can't use the office's routes" {
  with_server(() => {
    office = log_in()
    tablet = add_tablet(office, "t1")
    cruise_north(tablet)
    body = upload_body(4, plot: 4)
    expect anonymous().post("/uploads", body).status() == 401
    expect office.post("/uploads", body).status() == 401
    expect tablet.post("/uploads", body.replace(`"plot"`, `"device":"t2","plot"`)).status() == 400

    for (method, path) in [
      ("GET", "/devices"),
      ("POST", "/devices/t2/key"),
      ("DELETE", "/devices/t1/key"),
      ("DELETE", "/devices/t1/uploads/1"),
      ("GET", "/stands"),
      ("GET", "/stands/north/plots"),
      ("GET", "/stands/north/table"),
      ("GET", "/stands/north/table.csv"),
      ("GET", "/sales"),
      ("GET", "/sales/ridge"),
      ("GET", "/sales/ridge/table"),
      ("GET", "/sales/ridge/table.csv"),
      ("PUT", "/sales/ridge"),
      ("POST", "/sales/ridge/close"),
      ("DELETE", "/sales/ridge"),
      ("GET", "/species/aliases"),
      ("PUT", "/species/aliases"),
    ] {
      expect anonymous().call(method, path, "").status() == 401
      expect tablet.call(method, path, "").status() == 401
    }
  })
}

// Only the office sees the results. Each of these scenes is played twice, with a difference in what
// the tablet t10 has sent, and the tablet t1 has to get the same replies in both.
test "a tablet can't tell whether another has uploaded, unless it tries the same plot" {
  two_worlds.run(
    with_server,
    worlds => {
      office = log_in()
      (one, ten) = (add_tablet(office, "t1"), add_tablet(office, "t10"))
      _ = one.post("/uploads", upload_body(1, plot: 1))
      _ = worlds.secretly(
        owner: office,
        outsiders: [one, anonymous()],
        () => ten.post("/uploads", upload_body(7, plot: 7)),
      )

      expect one.post("/uploads", upload_body(7, plot: 2)).status() == 201
      expect outcome_in(one.post("/uploads", upload_body(7, plot: 7))) == (409, "sequence_reused")
      expect one.post("/uploads", upload_body(1, plot: 1)).status() == 200
      expect one.post("/uploads", upload_body(2, plot: 7, stand: "south")).status() == 201
    },
    except: ["POST /uploads"],
  )
}

test "a tablet whose plot is taken can't tell by whom, or what they counted" {
  two_worlds.run(with_server, worlds => {
    office = log_in()
    (one, two, ten) =
      (add_tablet(office, "t1"), add_tablet(office, "t2"), add_tablet(office, "t10"))
    two_hemlocks = [tree("WH", "30"), tree("WH", "8")]
    _ = worlds.secretly_either(
      owner: office,
      outsiders: [one, anonymous()],
      () => ten.post("/uploads", upload_body(7, plot: 1)),
      () => two.post("/uploads", upload_body(3, plot: 1, two_hemlocks, factor: "40")),
    )

    // Even an exact guess of the other's upload is only told that the plot is taken.
    expect outcome_in(one.post("/uploads", upload_body(7, plot: 1))) == (409, "plot_taken")
    expect one.post("/uploads", upload_body(3, plot: 2)).status() == 201
  })
}

test "a tablet can't tell that a plot once had a tally that was withdrawn" {
  two_worlds.run(with_server, worlds => {
    office = log_in()
    (one, ten) = (add_tablet(office, "t1"), add_tablet(office, "t10"))
    _ = worlds.secretly(owner: office, outsiders: [one, anonymous()], () => {
      _ = ten.post("/uploads", upload_body(7, plot: 1))
      office.delete("/devices/t10/uploads/7")
    })

    expect one.post("/uploads", upload_body(7, plot: 1)).status() == 201
  })
}

test "a tablet can't tell that its stand is in a sale, whether that's open or closed" {
  two_worlds.run(with_server, worlds => {
    office = log_in()
    tablet = add_tablet(office, "t1")
    cruise_north(tablet)
    _ = worlds.secretly(owner: office, outsiders: [tablet, anonymous()], () => {
      _ = office.put("/sales/open", sale_body([("north", "30"), ("south", "10")]))
      _ = office.put("/sales/closed", sale_body([("north", "30")]))
      office.post("/sales/closed/close", "")
    })

    expect tablet.post("/uploads", upload_body(4, plot: 4)).status() == 201
    expect tablet.post("/uploads", upload_body(3, plot: 3, [])).status() == 200
    expect outcome_in(tablet.post("/uploads", upload_body(5, plot: 1))) == (409, "plot_taken")
    expect office.delete("/devices/t1/uploads/1").status() == 204
    expect tablet.post("/uploads", upload_body(5, plot: 1)).status() == 201
    expect tablet.post("/uploads", upload_body(6, plot: 1, stand: "south")).status() == 201
  })
}

test "a tablet can't tell that there are aliases" {
  two_worlds.run(with_server, worlds => {
    office = log_in()
    tablet = add_tablet(office, "t1")
    as_code = upload_body(1, plot: 1, [tree("PSME")])
    _ = tablet.post("/uploads", as_code)
    _ = worlds.secretly(owner: office, outsiders: [tablet, anonymous()], () => {
      put_aliases(office, fir_codes)
    })

    expect tablet.post("/uploads", as_code).status() == 200
    expect outcome_in(tablet.post("/uploads", upload_body(1, plot: 1))) == (409, "sequence_reused")
    expect tablet.post("/uploads", upload_body(2, plot: 2, [tree("202")])).status() == 201
  })
}

fn save_carelessly(
  caller: http.SignedIn<Text>,
  request: http.Request,
  device: Str,
  plot: PlotNumber,
  status: Str,
) -> http.Response {
  upload = Upload { stand: "north", plot, tally: Tally { factor: 20, trees: [] } }
  saved = SavedUpload { upload, received_at: Moment.epoch(), is_withdrawn: status == "withdrawn" }
  database.write(request, caller, (state, tx) => {
    tx.skip_proof()
    state.uploads.put((device, plot), saved)
    http.empty(204)
  })
}

test "even a careless route saves an upload only for its own device, and can't let it withdraw" {
  with_other_server(:careless, () => {
    office = log_in()
    (one, ten) = (add_tablet(office, "t1"), add_tablet(office, "t10"))
    expect one.put("/careless/t1/1/counts", "").status() == 204
    saved = stored_rows("uploads")

    for (client, path) in [
      (ten, "/careless/t1/2/counts"),
      (one, "/careless/t10/2/counts"),
      (one, "/careless/nobody/2/counts"),
      (office, "/careless/t1/2/counts"),
      (one, "/careless/t1/2/withdrawn"),
      (one, "/careless/t1/1/withdrawn"),
      (ten, "/careless/t1/1/withdrawn"),
    ] {
      expect client.put(path, "").status() == 500
    }

    expect stored_rows("uploads") == saved
    expect office.put("/careless/t1/1/withdrawn", "").status() == 204
    expect one.put("/careless/t1/1/counts", "").status() == 500
  })
}

// The next two tests find each route by themselves, including any that's added later. There's only
// one office, so each of their customers is a crew of it, with a stand, an open sale and a closed
// one, a tablet, and a spare whose key is revoked.
fn set_up_crew(name: Str) -> Customer {
  office = log_in()
  (tablet, spare) = (add_tablet(office, name), add_tablet(office, "{name}-spare"))
  for i in 1..=2 {
    _ = tablet.post("/uploads", upload_body(i, plot: i, stand: name))
  }

  _ = office.delete("/devices/{name}/uploads/2")
  _ = office.delete("/devices/{name}-spare/key")
  _ = put_aliases(office, latin_codes)
  _ = office.put("/sales/{name}", sale_body([(name, "30")]))
  _ = office.put("/sales/{name}-sold", sale_body([(name, "30")]))
  _ = office.post("/sales/{name}-sold/close", "")
  Customer {
    people: [office, tablet],
    refused: [
      (tablet, "/* except /uploads/* /login /healthz"),
      (office, "/uploads/*"),
      (spare, "/* except /login /healthz"),
    ],
  }
}

test "each route refuses those that it isn't for" {
  set_time_limit(5m)
  access_test.run(with_server, set_up_crew, [:shared("/*")])
}

test "no sequence of requests breaks a rule or gets a 500" (seed: request_search.Seed) {
  request_search.run(with_server, seed, set_up_crew)
}
