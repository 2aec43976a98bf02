// These tests run the real server on a simulated network, disk and clock.
import server/scenarios { TestClient, anonymous, as_user, kill, start, wait }

with scenarios

fn with_server(scene: fn()) {
  scenarios.run(main, settings: ["OFFICE_NAME=office", "OFFICE_PASSWORD=tall timber sale"], scene)
}

fn log_in() -> TestClient {
  as_user("office")
    .with_login(anonymous().post("/login", `{"name":"office","password":"tall timber sale"}`))
}

test "a device gets one key, whatever case its name is in, even after a crash" {
  with_server(() => {
    office = log_in()
    issued = office.post("/devices/Tablet-1/key", "")
    expect issued.status() == 201 and issued.text_at("device") == "tablet-1"
    expect issued.text_at("key").starts_with("key_")

    kill()
    start([])
    expect office.post("/devices/TABLET-1/key", "").status() == 409
  })
}

test "a key takes a login, and the password too if the login is old" {
  with_server(() => {
    expect anonymous().post("/devices/t1/key", "").status() == 401
    office = log_in()
    wait(11m)
    expect office.post("/devices/t1/key", "").status() == 403
    expect office.post("/devices/t1/key", `{"password":"tall timber sale"}`).status() == 201
  })
}
