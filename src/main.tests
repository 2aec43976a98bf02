// These tests run the real server on a simulated network, disk and clock.
import server/access_test { Customer }
import server/request_search
import server/scenarios {
  anonymous, main_host, read_file_bytes, remove_file, send_sigterm, start, stored_rows, write_file,
}
import server/two_worlds
import server/verbs { Verbs }
import ./earlier_release
import ./scenes/helpers/replies {
  bad_length, outcome_in, problem_in, species_totals, table_and_sheet, table_lines,
}
import ./scenes/helpers/requests {
  add_tablet, aliases_body, log_in, put_aliases, sale_body, tree, trees_of, upload_body,
}
import ./scenes/helpers/samples { cruise_north, fir_codes, latin_codes }
import ./spellings { Pieces }
import ./state { PlotNumber, SavedUpload, Sequence, Upload }
import ./tally { Diameter, Factor, Tally }

with scenarios

const office_settings: [Str] = ["OFFICE_NAME=office", "OFFICE_PASSWORD=tall timber sale"]

pub fn with_server(scene: fn()) { scenarios.run(main, settings: office_settings, scene) }

// Servers that differ from the real one in their routes. A careless one has a route that someone
// might add, which saves whatever any caller asks it to.
type OtherServer = earlier | careless

fn serve(other: OtherServer) {
  with saved_state.Store = database.open() {
    members.add_admin_from_env("OFFICE_NAME", "OFFICE_PASSWORD", database, role: office_role)
    http_config = http.Config { staff_role: office_role }
    http.serve(
      "127.0.0.1",
      8090,
      http_config,
      sign_in,
      http.coded_errors,
      router => match other {
        :earlier => {
          accounts.add_routes(edit router)
          devices.add_routes(edit router)
          sales.add_routes(edit router)
          earlier_release.add_routes(edit router)
        }
        :careless => {
          add_routes(edit router)
          router.with(http.Options { caller_kinds: ["_", "team_key"] }, group => {
            group.write("PUT /careless/:device/:plot/:status", save_carelessly)
          })
        }
      },
      store: database.upkeep(),
    )
  }
}

// Runs the other server that the setting SERVER names, or else the real one.
fn chosen_main() -> u8 {
  other = OtherServer.from_name(Env.get("SERVER") else "") else return main()
  serve(other) catch _ { return 1 }
  0
}

fn with_other_server(other: OtherServer, scene: fn()) {
  choice = "SERVER={other.name}"
  scenarios.run(chosen_main, settings: office_settings + [choice[..]], scene)
}

// Starts today's release on the other server's data.
fn upgrade() { start(["SERVER=real"]) }

// Two plots of the stand "old", each with a species that has nothing to be seen.
fn old_uploads() -> List<Text> {
  [
    upload_body(1, plot: 1, [tree("\u{200b}")], stand: "old"),
    upload_body(2, plot: 2, [tree("DF"), tree("\u{ad}", "20")], stand: "old"),
  ]
}

test "an unseen species that the first release saved can be resent, even once it's withdrawn" {
  with_other_server(:earlier, () => {
    office = log_in()
    tablet = add_tablet(office, "t1")
    for body in old_uploads() { expect tablet.post("/uploads", body).status() == 201 }

    upgrade()
    lines = table_lines(office, :stand("old"))
    expect lines.has(",All classes,2,2,17.316,8.149,20.000,0.000")
    expect lines.last() == "All species,All classes,2,3,30.048,4.584,30.000,10.000"
    for i, body in old_uploads() {
      again = tablet.post("/uploads", body)
      expect again.status() == 200 and again.body == "\{\"device\":\"t1\",\"sequence\":{i + 1}}"
    }

    expect table_lines(office, :stand("old")) == lines

    expect office.delete("/devices/t1/uploads/1").status() == 204
    expect tablet.post("/uploads", old_uploads()[0]).status() == 200
    plots = office.get("/stands/old/plots")
    expect plots.int_at("items.size") == 1 and plots.int_at("items.0.plot") == 2
  })
}

data OldUpload {
  plot: PlotNumber,
  factor: Factor,
  trees: List<(Pieces, Diameter)>,
  withdrawn: Bool,
} where trees.size <= 3

fn OldUpload.body(self, sequence: Sequence) -> Text {
  trees = @trees.map(((pieces, diameter)) => tree(spellings.text_of(pieces), "{diameter}"))
  upload_body(sequence, @plot, trees, stand: "Old-{sequence}", factor: "{@factor}")
}

type OldUploads = List<OldUpload> where it.size <= 12

test "whatever an earlier release acknowledged, its resend gets 200 and changes nothing" (
  drawn: OldUploads,
) {
  set_time_limit(5m)
  with_other_server(:earlier, () => {
    office = log_in()
    tablet = add_tablet(office, "t1")
    statuses = List.filled_by(drawn.size, i => tablet.post("/uploads", drawn[i].body(i)).status())

    upgrade()
    for i, old_upload in drawn {
      was_saved = statuses[i] == 201
      if was_saved and old_upload.withdrawn {
        expect office.delete("/devices/t1/uploads/{i}").status() == 204
      }

      saved = stored_rows("uploads")
      expect tablet.post("/uploads", old_upload.body(i)).status()
        == if was_saved { 200 } else { 400 }
      expect stored_rows("uploads") == saved
    }
  })
}

test "an unseen species is refused in anything but a resend, ahead of any 409" {
  with_other_server(:earlier, () => {
    office = log_in()
    (one, two) = (add_tablet(office, "t1"), add_tablet(office, "t2"))
    for body in old_uploads() { expect one.post("/uploads", body).status() == 201 }

    upgrade()
    saved = stored_rows("uploads")
    for (tablet, body, at) in [
      (one, upload_body(3, plot: 3, [tree("\u{200b}")], stand: "old"), 0),
      (one, upload_body(3, plot: 3, trees_of(["DF", "\u{0}", "\u{ad}"]), stand: "old"), 1),
      (one, upload_body(1, plot: 1, [tree("\u{200b}", "13")], stand: "old"), 0),
      (one, upload_body(1, plot: 1, [tree("\u{200c}")], stand: "old"), 0),
      (two, old_uploads()[0], 0),
    ] {
      expect problem_in(tablet.post("/uploads", body)) == ("trees[{at}].species", bad_length)
    }

    reused = one.post("/uploads", upload_body(2, plot: 2, stand: "old"))
    expect outcome_in(reused) == (409, "sequence_reused")
    expect stored_rows("uploads") == saved
  })
}

test "a copy of a stopped server's data has the same sheet, keys and resends" {
  with_other_server(:earlier, () => {
    office = log_in()
    tablet = add_tablet(office, "t1")
    for body in old_uploads() { expect tablet.post("/uploads", body).status() == 201 }
    upgrade()
    expect office.delete("/devices/t1/uploads/1").status() == 204
    sheet = office.get("/stands/old/table.csv").body

    send_sigterm()
    for path in main_host().edit_disk(disk => disk.files.keys()) {
      name = path.strip_prefix("data/") else continue
      write_file("backup/{name}", read_file_bytes(path) else panic("it was just listed"))
      remove_file(path)
    }

    start(["DATA=backup", "DATA_THERE=1"])
    expect office.get("/stands/old/table.csv").body == sheet
    expect tablet.post("/uploads", old_uploads()[1]).status() == 200
  })
}

test "an alias that an earlier release saved still shows and counts, though it's now too long" {
  with_other_server(:earlier, () => {
    office = log_in()
    tablet = add_tablet(office, "t1")
    (long, shown) = ("ß".repeat(60), "S".repeat(120))
    expect tablet.post("/uploads", upload_body(1, plot: 1, [tree(long)])).status() == 201
    expect put_aliases(office, [(shown, "ASH")]).status() == 200
    _ = office.put("/sales/sold", sale_body([("north", "30")]))
    expect office.post("/sales/sold/close", "").status() == 200
    reported = table_and_sheet(office, :sale("sold"))
    expect table_lines(office, :sale("sold"))[0].starts_with("ASH,12,")

    upgrade()
    expect tablet.post("/uploads", upload_body(2, plot: 2, [tree(long)])).status() == 201
    expect problem_in(put_aliases(office, [(shown, "ASH")])) == ("aliases[0].code", bad_length)
    expect office.get("/species/aliases").body == aliases_body([(shown, "ASH")])
    expect species_totals(office) == [("ASH", 2)]

    expect put_aliases(office, []).status() == 200
    expect species_totals(office) == [(shown, 2)]
    expect table_and_sheet(office, :sale("sold")) == reported
  })
}

test "only a tablet can upload, and it can't use the office's routes" {
  with_server(() => {
    office = log_in()
    tablet = add_tablet(office, "t1")
    cruise_north(tablet)
    body = upload_body(4, plot: 4)
    expect anonymous().post("/uploads", body).status() == 401
    expect office.post("/uploads", body).status() == 401
    expect tablet.post("/uploads", body.replace(`"plot"`, `"device":"t2","plot"`)).status() == 400

    for (method, path) in [
      ("GET", "/devices"),
      ("POST", "/devices/t2/key"),
      ("DELETE", "/devices/t1/key"),
      ("DELETE", "/devices/t1/uploads/1"),
      ("GET", "/stands"),
      ("GET", "/stands/north/plots"),
      ("GET", "/stands/north/table"),
      ("GET", "/stands/north/table.csv"),
      ("GET", "/sales"),
      ("GET", "/sales/ridge"),
      ("GET", "/sales/ridge/table"),
      ("GET", "/sales/ridge/table.csv"),
      ("PUT", "/sales/ridge"),
      ("POST", "/sales/ridge/close"),
      ("DELETE", "/sales/ridge"),
      ("GET", "/species/aliases"),
      ("PUT", "/species/aliases"),
    ] {
      expect anonymous().call(method, path, "").status() == 401
      expect tablet.call(method, path, "").status() == 401
    }
  })
}

// Only the office sees the results. Each of these scenes is played twice, with a difference in what
// the tablet t10 has sent, and the tablet t1 has to get the same replies in both.
test "a tablet can't tell whether another has uploaded, unless it tries the same plot" {
  two_worlds.run(
    with_server,
    worlds => {
      office = log_in()
      (one, ten) = (add_tablet(office, "t1"), add_tablet(office, "t10"))
      _ = one.post("/uploads", upload_body(1, plot: 1))
      _ = worlds.secretly(
        owner: office,
        outsiders: [one, anonymous()],
        () => ten.post("/uploads", upload_body(7, plot: 7)),
      )

      expect one.post("/uploads", upload_body(7, plot: 2)).status() == 201
      expect outcome_in(one.post("/uploads", upload_body(7, plot: 7))) == (409, "sequence_reused")
      expect one.post("/uploads", upload_body(1, plot: 1)).status() == 200
      expect one.post("/uploads", upload_body(2, plot: 7, stand: "south")).status() == 201
    },
    except: ["POST /uploads"],
  )
}

test "a tablet whose plot is taken can't tell by whom, or what they counted" {
  two_worlds.run(with_server, worlds => {
    office = log_in()
    (one, two, ten) =
      (add_tablet(office, "t1"), add_tablet(office, "t2"), add_tablet(office, "t10"))
    two_hemlocks = [tree("WH", "30"), tree("WH", "8")]
    _ = worlds.secretly_either(
      owner: office,
      outsiders: [one, anonymous()],
      () => ten.post("/uploads", upload_body(7, plot: 1)),
      () => two.post("/uploads", upload_body(3, plot: 1, two_hemlocks, factor: "40")),
    )

    // Even an exact guess of the other's upload is only told that the plot is taken.
    expect outcome_in(one.post("/uploads", upload_body(7, plot: 1))) == (409, "plot_taken")
    expect one.post("/uploads", upload_body(3, plot: 2)).status() == 201
  })
}

test "a tablet can't tell that a plot once had a tally that was withdrawn" {
  two_worlds.run(with_server, worlds => {
    office = log_in()
    (one, ten) = (add_tablet(office, "t1"), add_tablet(office, "t10"))
    _ = worlds.secretly(owner: office, outsiders: [one, anonymous()], () => {
      _ = ten.post("/uploads", upload_body(7, plot: 1))
      office.delete("/devices/t10/uploads/7")
    })

    expect one.post("/uploads", upload_body(7, plot: 1)).status() == 201
  })
}

test "a tablet can't tell that its stand is in a sale, whether that's open or closed" {
  two_worlds.run(with_server, worlds => {
    office = log_in()
    tablet = add_tablet(office, "t1")
    cruise_north(tablet)
    _ = worlds.secretly(owner: office, outsiders: [tablet, anonymous()], () => {
      _ = office.put("/sales/open", sale_body([("north", "30"), ("south", "10")]))
      _ = office.put("/sales/closed", sale_body([("north", "30")]))
      office.post("/sales/closed/close", "")
    })

    expect tablet.post("/uploads", upload_body(4, plot: 4)).status() == 201
    expect tablet.post("/uploads", upload_body(3, plot: 3, [])).status() == 200
    expect outcome_in(tablet.post("/uploads", upload_body(5, plot: 1))) == (409, "plot_taken")
    expect office.delete("/devices/t1/uploads/1").status() == 204
    expect tablet.post("/uploads", upload_body(5, plot: 1)).status() == 201
    expect tablet.post("/uploads", upload_body(6, plot: 1, stand: "south")).status() == 201
  })
}

test "a tablet can't tell that there are aliases" {
  two_worlds.run(with_server, worlds => {
    office = log_in()
    tablet = add_tablet(office, "t1")
    as_code = upload_body(1, plot: 1, [tree("PSME")])
    _ = tablet.post("/uploads", as_code)
    _ = worlds.secretly(owner: office, outsiders: [tablet, anonymous()], () => {
      put_aliases(office, fir_codes)
    })

    expect tablet.post("/uploads", as_code).status() == 200
    expect outcome_in(tablet.post("/uploads", upload_body(1, plot: 1))) == (409, "sequence_reused")
    expect tablet.post("/uploads", upload_body(2, plot: 2, [tree("202")])).status() == 201
  })
}

fn save_carelessly(
  caller: http.SignedIn<Text>,
  request: http.Request,
  device: Str,
  plot: PlotNumber,
  status: Str,
) -> http.Response {
  upload = Upload { stand: "north", plot, tally: Tally { factor: 20, trees: [] } }
  saved = SavedUpload { upload, received_at: Moment.epoch(), is_withdrawn: status == "withdrawn" }
  database.write(request, caller, (state, tx) => {
    tx.skip_proof()
    state.uploads.put((device, plot), saved)
    http.empty(204)
  })
}

test "even a careless route saves an upload only for its own device, and can't let it withdraw" {
  with_other_server(:careless, () => {
    office = log_in()
    (one, ten) = (add_tablet(office, "t1"), add_tablet(office, "t10"))
    expect one.put("/careless/t1/1/counts", "").status() == 204
    saved = stored_rows("uploads")

    for (client, path) in [
      (ten, "/careless/t1/2/counts"),
      (one, "/careless/t10/2/counts"),
      (one, "/careless/nobody/2/counts"),
      (office, "/careless/t1/2/counts"),
      (one, "/careless/t1/2/withdrawn"),
      (one, "/careless/t1/1/withdrawn"),
      (ten, "/careless/t1/1/withdrawn"),
    ] {
      expect client.put(path, "").status() == 500
    }

    expect stored_rows("uploads") == saved
    expect office.put("/careless/t1/1/withdrawn", "").status() == 204
    expect one.put("/careless/t1/1/counts", "").status() == 500
  })
}

// The next two tests find each route by themselves, including any that's added later. There's only
// one office, so each of their customers is a crew of it, with a stand, an open sale and a closed
// one, a tablet, and a spare whose key is revoked.
fn set_up_crew(name: Str) -> Customer {
  office = log_in()
  (tablet, spare) = (add_tablet(office, name), add_tablet(office, "{name}-spare"))
  for i in 1..=2 {
    _ = tablet.post("/uploads", upload_body(i, plot: i, stand: name))
  }

  _ = office.delete("/devices/{name}/uploads/2")
  _ = office.delete("/devices/{name}-spare/key")
  _ = put_aliases(office, latin_codes)
  _ = office.put("/sales/{name}", sale_body([(name, "30")]))
  _ = office.put("/sales/{name}-sold", sale_body([(name, "30")]))
  _ = office.post("/sales/{name}-sold/close", "")
  Customer {
    people: [office, tablet],
    refused: [
      (tablet, "/* except /uploads/* /login /healthz"),
      (office, "/uploads/*"),
      (spare, "/* except /login /healthz"),
    ],
  }
}

test "each route refuses those that it isn't for" {
  set_time_limit(5m)
  access_test.run(with_server, set_up_crew, [:shared("/*")])
}

test "no sequence of requests breaks a rule or gets a 500" (seed: request_search.Seed) {
  request_search.run(with_server, seed, set_up_crew)
}
