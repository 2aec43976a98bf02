// The office's login, and the tablets' keys.
import json
import server/scenarios { Reply, anonymous, as_user, kill, start, wait }
import /src/main { with_server }
import ./helpers/replies { outcome_in, problem_in }
import ./helpers/requests { add_tablet, issue_key, log_in, upload_body }
import ./helpers/samples { cruise_n }

with scenarios

test "a device gets one key, whatever case its name is in, even after a crash" {
  with_server(() => {
    office = log_in()
    issued = office.post("/devices/Tablet-1/key", "")
    expect issued.status() == 201 and issued.text_at("device") == "tablet-1"
    expect issued.text_at("key").starts_with("key_")

    kill()
    start([])
    expect outcome_in(office.post("/devices/TABLET-1/key", "")) == (409, "too_many_keys")
  })
}

test "a key takes a login, and the password too if the login is old" {
  with_server(() => {
    expect anonymous().post("/devices/t1/key", "").status() == 401
    office = log_in()
    wait(11m)
    expect office.post("/devices/t1/key", "").status() == 403
    expect office.post("/devices/t1/key", `{"password":"tall timber sale"}`).status() == 201
  })
}

test "a second key is refused with what to do about it, and the first still works" {
  with_server(() => {
    office = log_in()
    tablet = add_tablet(office, "t1")
    refused = office.post("/devices/t1/key", "")
    expect outcome_in(refused) == (409, "too_many_keys")
    expect refused.text_at("message") == "this device already has a key, so revoke that one first"
    expect tablet.post("/uploads", upload_body(1, plot: 1)).status() == 201

    expect office.delete("/devices/t1/key").status() == 204
    expect office.post("/devices/t1/key", "").status() == 201
  })
}

// These refusals come from libraries, whose words may be meant for a programmer.
test "no refusal about an account or a key names a setting in the code" {
  with_server(() => {
    office = log_in()
    once = office.with_header("idempotency-key", "a-key-that-is-used-twice")
    expect once.post("/devices/t1/key", "").status() == 201
    var refusals: List<Reply> = [
      once.post("/devices/t1/key", ""),
      office.post("/devices/t1/key", ""),
      office.get("/uploads/progress"),
      anonymous().get("/devices"),
    ]
    for weak in ["short", "password", "x".repeat(5_000), "x".repeat(70_000)] {
      body = json.object().put("password", "tall timber sale").put("new_password", weak).finish()
      refusals.push(office.put("/password", body))
    }

    wait(11m)
    refusals.push(office.post("/devices/t2/key", ""))
    refusals.push(office.post("/devices/t1/key", `{"password":"tall timber sale"}`))
    refusals.push(office.post("/devices/t2/key", `{"password":"a wrong guess"}`))
    refusals.push(anonymous().post("/login", `{"name":"office","password":"a wrong guess"}`))
    for reply in refusals {
      expect 400 <= reply.status() < 500 and not reply.text_at("message").contains("_")
    }
  })
}

test "a revoked key stops at once, and the device's next key can't save an upload twice" {
  with_server(() => {
    office = log_in()
    (lost, other) = (add_tablet(office, "t1"), add_tablet(office, "t2"))
    expect lost.post("/uploads", upload_body(7, plot: 1)).status() == 201
    expect office.delete("/devices/T1/key").status() == 204
    expect office.delete("/devices/t3/key").status() == 404
    expect lost.post("/uploads", upload_body(8, plot: 2)).status() == 401
    expect other.post("/uploads", upload_body(1, plot: 3)).status() == 201

    listed = office.get("/devices")
    expect listed.json_at("items.0.has_key") == "false"
    expect listed.int_at("items.0.highest_sequence") == 7
    expect listed.json_at("items.1.has_key") == "true"

    expect add_tablet(office, "t1").post("/uploads", upload_body(7, plot: 1)).status() == 200
    expect office.get("/stands/north/table").int_at("plots") == 2
  })
}

test "a new password ends the office's sessions, but not the tablets' keys" {
  with_server(() => {
    office = log_in()
    tablet = add_tablet(office, "t1")
    changed = log_in()
      .put("/password", `{"password":"tall timber sale","new_password":"second growth cedar"}`)
    expect office.get("/devices").status() == 401
    expect office.with_login(changed).get("/devices").status() == 200
    expect tablet.post("/uploads", upload_body(1, plot: 1)).status() == 201
  })
}

test "logging out ends just that session" {
  with_server(() => {
    (office, second) = (log_in(), log_in())
    tablet = add_tablet(office, "t1")
    expect second.post("/logout", "").status() == 204
    expect second.get("/stands").status() == 401
    expect office.get("/stands").status() == 200
    expect tablet.get("/uploads/progress").status() == 200
  })
}

fn try_login(name: Str, password: Str) -> Reply {
  anonymous().post("/login", json.object().text("name", name).text("password", password).finish())
}

test "the settings add an account under a new name, but don't change a password" {
  with_server(() => {
    cruise_n(add_tablet(log_in(), "t1"))
    start(["OFFICE_NAME=office", "OFFICE_PASSWORD=second growth cedar"])
    expect try_login("office", "tall timber sale").status() == 200
    expect try_login("office", "second growth cedar").status() == 401

    start(["OFFICE_NAME=annex", "OFFICE_PASSWORD=second growth cedar"])
    annex = as_user("annex").with_login(try_login("annex", "second growth cedar"))
    expect annex.get("/stands").json_at("items") == `[{"stand":"n","plots":2}]`
    expect try_login("office", "tall timber sale").status() == 200
  })
}

test "the office pages through devices by name, up to 200 at a time" {
  with_server(() => {
    office = log_in()
    for device in ["t1", "t2", "t10"] { _ = issue_key(office, device) }

    first = office.get("/devices?limit=2")
    expect first.int_at("items.size") == 2
    expect first.text_at("items.0.device") == "t1" and first.text_at("items.1.device") == "t10"
    second = office.get("/devices?limit=2&from={first.text_at("next")}")
    expect second.int_at("items.size") == 1 and second.text_at("items.0.device") == "t2"
    expect second.json_at("next") == "null"

    for limit in [0, 201] {
      expect problem_in(office.get("/devices?limit={limit}")).0 == "limit"
    }
  })
}
