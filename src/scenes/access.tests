// Who may use each route.
import server/access_test { Customer }
import server/request_search
import server/scenarios { anonymous, stored_rows }
import /src/main { with_other_server, with_server }
import ./helpers/requests { add_tablet, log_in, put_aliases, sale_body, upload_body }
import ./helpers/samples { cruise_north, latin_codes }

with scenarios

test "only a tablet can upload, and it can't use the office's routes" {
  with_server(() => {
    office = log_in()
    tablet = add_tablet(office, "t1")
    cruise_north(tablet)
    body = upload_body(4, plot: 4)
    expect anonymous().post("/uploads", body).status() == 401
    expect office.post("/uploads", body).status() == 401
    expect tablet.post("/uploads", body.replace(`"plot"`, `"device":"t2","plot"`)).status() == 400

    for (method, path) in [
      ("GET", "/devices"),
      ("POST", "/devices/t2/key"),
      ("DELETE", "/devices/t1/key"),
      ("DELETE", "/devices/t1/uploads/1"),
      ("GET", "/stands"),
      ("GET", "/stands/north/plots"),
      ("GET", "/stands/north/table"),
      ("GET", "/stands/north/table.csv"),
      ("GET", "/sales"),
      ("GET", "/sales/ridge"),
      ("GET", "/sales/ridge/table"),
      ("GET", "/sales/ridge/table.csv"),
      ("PUT", "/sales/ridge"),
      ("POST", "/sales/ridge/close"),
      ("DELETE", "/sales/ridge"),
      ("GET", "/species/aliases"),
      ("PUT", "/species/aliases"),
    ] {
      expect anonymous().call(method, path, "").status() == 401
      expect tablet.call(method, path, "").status() == 401
    }
  })
}

test "even a careless route saves an upload only for its own device, and can't let it withdraw" {
  with_other_server(:careless, () => {
    office = log_in()
    (one, ten) = (add_tablet(office, "t1"), add_tablet(office, "t10"))
    expect one.put("/careless/t1/1/counts", "").status() == 204
    saved = stored_rows("uploads")

    for (client, path) in [
      (ten, "/careless/t1/2/counts"),
      (one, "/careless/t10/2/counts"),
      (one, "/careless/nobody/2/counts"),
      (office, "/careless/t1/2/counts"),
      (one, "/careless/t1/2/withdrawn"),
      (one, "/careless/t1/1/withdrawn"),
      (ten, "/careless/t1/1/withdrawn"),
    ] {
      expect client.put(path, "").status() == 500
    }

    expect stored_rows("uploads") == saved
    expect office.put("/careless/t1/1/withdrawn", "").status() == 204
    expect one.put("/careless/t1/1/counts", "").status() == 500
  })
}

// The next two tests find each route by themselves, including any that's added later. There's only
// one office, so each of their customers is a crew of it, with a stand, an open sale and a closed
// one, a tablet, and a spare whose key is revoked.
fn set_up_crew(name: Str) -> Customer {
  office = log_in()
  (tablet, spare) = (add_tablet(office, name), add_tablet(office, "{name}-spare"))
  for i in 1..=2 {
    _ = tablet.post("/uploads", upload_body(i, plot: i, stand: name))
  }

  _ = office.delete("/devices/{name}/uploads/2")
  _ = office.delete("/devices/{name}-spare/key")
  _ = put_aliases(office, latin_codes)
  _ = office.put("/sales/{name}", sale_body([(name, "30")]))
  _ = office.put("/sales/{name}-sold", sale_body([(name, "30")]))
  _ = office.post("/sales/{name}-sold/close", "")
  Customer {
    people: [office, tablet],
    refused: [
      (tablet, "/* except /uploads/* /login /healthz"),
      (office, "/uploads/*"),
      (spare, "/* except /login /healthz"),
    ],
  }
}

test "each route refuses those that it isn't for" {
  set_time_limit(5m)
  access_test.run(with_server, set_up_crew, [:shared("/*")])
}

test "no sequence of requests breaks a rule or gets a 500" (seed: request_search.Seed) {
  request_search.run(with_server, seed, set_up_crew)
}
