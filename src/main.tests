// These tests run the real server on a simulated network, disk and clock.
import server/access_test { Customer }
import server/request_search
import server/scenarios { anonymous, start, stored_rows }
import server/two_worlds
import server/verbs { Verbs }
import ./earlier_release
import ./scenes/helpers/replies { outcome_in }
import ./scenes/helpers/requests { add_tablet, log_in, put_aliases, sale_body, tree, upload_body }
import ./scenes/helpers/samples { cruise_north, fir_codes, latin_codes }
import ./state { PlotNumber, SavedUpload, Upload }
import ./tally { Tally }

with scenarios

const office_settings: [Str] = ["OFFICE_NAME=office", "OFFICE_PASSWORD=tall timber sale"]

pub fn with_server(scene: fn()) { scenarios.run(main, settings: office_settings, scene) }

// Servers that differ from the real one in their routes. A careless one has a route that someone
// might add, which saves whatever any caller asks it to.
pub type OtherServer = earlier | careless

fn serve(other: OtherServer) {
  with saved_state.Store = database.open() {
    members.add_admin_from_env("OFFICE_NAME", "OFFICE_PASSWORD", database, role: office_role)
    http_config = http.Config { staff_role: office_role }
    http.serve(
      "127.0.0.1",
      8090,
      http_config,
      sign_in,
      http.coded_errors,
      router => match other {
        :earlier => {
          accounts.add_routes(edit router)
          devices.add_routes(edit router)
          sales.add_routes(edit router)
          earlier_release.add_routes(edit router)
        }
        :careless => {
          add_routes(edit router)
          router.with(http.Options { caller_kinds: ["_", "team_key"] }, group => {
            group.write("PUT /careless/:device/:plot/:status", save_carelessly)
          })
        }
      },
      store: database.upkeep(),
    )
  }
}

// Runs the other server that the setting SERVER names, or else the real one.
fn chosen_main() -> u8 {
  other = OtherServer.from_name(Env.get("SERVER") else "") else return main()
  serve(other) catch _ { return 1 }
  0
}

pub fn with_other_server(other: OtherServer, scene: fn()) {
  choice = "SERVER={other.name}"
  scenarios.run(chosen_main, settings: office_settings + [choice[..]], scene)
}

// Starts today's release on the other server's data.
pub fn upgrade() { start(["SERVER=real"]) }

test "only a tablet can upload, and it can't use the office's routes" {
  with_server(() => {
    office = log_in()
    tablet = add_tablet(office, "t1")
    cruise_north(tablet)
    body = upload_body(4, plot: 4)
    expect anonymous().post("/uploads", body).status() == 401
    expect office.post("/uploads", body).status() == 401
    expect tablet.post("/uploads", body.replace(`"plot"`, `"device":"t2","plot"`)).status() == 400

    for (method, path) in [
      ("GET", "/devices"),
      ("POST", "/devices/t2/key"),
      ("DELETE", "/devices/t1/key"),
      ("DELETE", "/devices/t1/uploads/1"),
      ("GET", "/stands"),
      ("GET", "/stands/north/plots"),
      ("GET", "/stands/north/table"),
      ("GET", "/stands/north/table.csv"),
      ("GET", "/sales"),
      ("GET", "/sales/ridge"),
      ("GET", "/sales/ridge/table"),
      ("GET", "/sales/ridge/table.csv"),
      ("PUT", "/sales/ridge"),
      ("POST", "/sales/ridge/close"),
      ("DELETE", "/sales/ridge"),
      ("GET", "/species/aliases"),
      ("PUT", "/species/aliases"),
    ] {
      expect anonymous().call(method, path, "").status() == 401
      expect tablet.call(method, path, "").status() == 401
    }
  })
}

// Only the office sees the results. Each of these scenes is played twice, with a difference in what
// the tablet t10 has sent, and the tablet t1 has to get the same replies in both.
test "a tablet can't tell whether another has uploaded, unless it tries the same plot" {
  two_worlds.run(
    with_server,
    worlds => {
      office = log_in()
      (one, ten) = (add_tablet(office, "t1"), add_tablet(office, "t10"))
      _ = one.post("/uploads", upload_body(1, plot: 1))
      _ = worlds.secretly(
        owner: office,
        outsiders: [one, anonymous()],
        () => ten.post("/uploads", upload_body(7, plot: 7)),
      )

      expect one.post("/uploads", upload_body(7, plot: 2)).status() == 201
      expect outcome_in(one.post("/uploads", upload_body(7, plot: 7))) == (409, "sequence_reused")
      expect one.post("/uploads", upload_body(1, plot: 1)).status() == 200
      expect one.post("/uploads", upload_body(2, plot: 7, stand: "south")).status() == 201
    },
    except: ["POST /uploads"],
  )
}

test "a tablet whose plot is taken can't tell by whom, or what they counted" {
  two_worlds.run(with_server, worlds => {
    office = log_in()
    (one, two, ten) =
      (add_tablet(office, "t1"), add_tablet(office, "t2"), add_tablet(office, "t10"))
    two_hemlocks = [tree("WH", "30"), tree("WH", "8")]
    _ = worlds.secretly_either(
      owner: office,
      outsiders: [one, anonymous()],
      () => ten.post("/uploads", upload_body(7, plot: 1)),
      () => two.post("/uploads", upload_body(3, plot: 1, two_hemlocks, factor: "40")),
    )

    // Even an exact guess of the other's upload is only told that the plot is taken.
    expect outcome_in(one.post("/uploads", upload_body(7, plot: 1))) == (409, "plot_taken")
    expect one.post("/uploads", upload_body(3, plot: 2)).status() == 201
  })
}

test "a tablet can't tell that a plot once had a tally that was withdrawn" {
  two_worlds.run(with_server, worlds => {
    office = log_in()
    (one, ten) = (add_tablet(office, "t1"), add_tablet(office, "t10"))
    _ = worlds.secretly(owner: office, outsiders: [one, anonymous()], () => {
      _ = ten.post("/uploads", upload_body(7, plot: 1))
      office.delete("/devices/t10/uploads/7")
    })

    expect one.post("/uploads", upload_body(7, plot: 1)).status() == 201
  })
}

test "a tablet can't tell that its stand is in a sale, whether that's open or closed" {
  two_worlds.run(with_server, worlds => {
    office = log_in()
    tablet = add_tablet(office, "t1")
    cruise_north(tablet)
    _ = worlds.secretly(owner: office, outsiders: [tablet, anonymous()], () => {
      _ = office.put("/sales/open", sale_body([("north", "30"), ("south", "10")]))
      _ = office.put("/sales/closed", sale_body([("north", "30")]))
      office.post("/sales/closed/close", "")
    })

    expect tablet.post("/uploads", upload_body(4, plot: 4)).status() == 201
    expect tablet.post("/uploads", upload_body(3, plot: 3, [])).status() == 200
    expect outcome_in(tablet.post("/uploads", upload_body(5, plot: 1))) == (409, "plot_taken")
    expect office.delete("/devices/t1/uploads/1").status() == 204
    expect tablet.post("/uploads", upload_body(5, plot: 1)).status() == 201
    expect tablet.post("/uploads", upload_body(6, plot: 1, stand: "south")).status() == 201
  })
}

test "a tablet can't tell that there are aliases" {
  two_worlds.run(with_server, worlds => {
    office = log_in()
    tablet = add_tablet(office, "t1")
    as_code = upload_body(1, plot: 1, [tree("PSME")])
    _ = tablet.post("/uploads", as_code)
    _ = worlds.secretly(owner: office, outsiders: [tablet, anonymous()], () => {
      put_aliases(office, fir_codes)
    })

    expect tablet.post("/uploads", as_code).status() == 200
    expect outcome_in(tablet.post("/uploads", upload_body(1, plot: 1))) == (409, "sequence_reused")
    expect tablet.post("/uploads", upload_body(2, plot: 2, [tree("202")])).status() == 201
  })
}

fn save_carelessly(
  caller: http.SignedIn<Text>,
  request: http.Request,
  device: Str,
  plot: PlotNumber,
  status: Str,
) -> http.Response {
  upload = Upload { stand: "north", plot, tally: Tally { factor: 20, trees: [] } }
  saved = SavedUpload { upload, received_at: Moment.epoch(), is_withdrawn: status == "withdrawn" }
  database.write(request, caller, (state, tx) => {
    tx.skip_proof()
    state.uploads.put((device, plot), saved)
    http.empty(204)
  })
}

test "even a careless route saves an upload only for its own device, and can't let it withdraw" {
  with_other_server(:careless, () => {
    office = log_in()
    (one, ten) = (add_tablet(office, "t1"), add_tablet(office, "t10"))
    expect one.put("/careless/t1/1/counts", "").status() == 204
    saved = stored_rows("uploads")

    for (client, path) in [
      (ten, "/careless/t1/2/counts"),
      (one, "/careless/t10/2/counts"),
      (one, "/careless/nobody/2/counts"),
      (office, "/careless/t1/2/counts"),
      (one, "/careless/t1/2/withdrawn"),
      (one, "/careless/t1/1/withdrawn"),
      (ten, "/careless/t1/1/withdrawn"),
    ] {
      expect client.put(path, "").status() == 500
    }

    expect stored_rows("uploads") == saved
    expect office.put("/careless/t1/1/withdrawn", "").status() == 204
    expect one.put("/careless/t1/1/counts", "").status() == 500
  })
}

// The next two tests find each route by themselves, including any that's added later. There's only
// one office, so each of their customers is a crew of it, with a stand, an open sale and a closed
// one, a tablet, and a spare whose key is revoked.
fn set_up_crew(name: Str) -> Customer {
  office = log_in()
  (tablet, spare) = (add_tablet(office, name), add_tablet(office, "{name}-spare"))
  for i in 1..=2 {
    _ = tablet.post("/uploads", upload_body(i, plot: i, stand: name))
  }

  _ = office.delete("/devices/{name}/uploads/2")
  _ = office.delete("/devices/{name}-spare/key")
  _ = put_aliases(office, latin_codes)
  _ = office.put("/sales/{name}", sale_body([(name, "30")]))
  _ = office.put("/sales/{name}-sold", sale_body([(name, "30")]))
  _ = office.post("/sales/{name}-sold/close", "")
  Customer {
    people: [office, tablet],
    refused: [
      (tablet, "/* except /uploads/* /login /healthz"),
      (office, "/uploads/*"),
      (spare, "/* except /login /healthz"),
    ],
  }
}

test "each route refuses those that it isn't for" {
  set_time_limit(5m)
  access_test.run(with_server, set_up_crew, [:shared("/*")])
}

test "no sequence of requests breaks a rule or gets a 500" (seed: request_search.Seed) {
  request_search.run(with_server, seed, set_up_crew)
}
