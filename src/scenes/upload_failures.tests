// Uploads that are cut off or race, or that meet a crash or a bad disk.
import tasks
import server/fakes
import server/scenarios { anonymous, power_loss, set_disk_fault, start, wait }
import /src/main { with_server }
import ./helpers/replies { outcome_in }
import ./helpers/requests { add_tablet, issue_key, log_in, upload_body }

with scenarios

// An upload as it goes over the wire.
fn raw_upload(key: Str, body: Str) -> Text {
  "POST /uploads HTTP/1.1\r\nHost: 127.0.0.1\r\nConnection: close\r\n"
    + "Authorization: Bearer {key}\r\nContent-Type: application/json\r\n"
    + "Content-Length: {body.size}\r\n\r\n{body}"
}

test "a tablet that loses its signal partway through an upload sends it again" {
  with_server(() => {
    office = log_in()
    request = raw_upload(issue_key(office, "t1"), upload_body(1, plot: 1))
    for size in 1..request.size by 7 {
      (reply, _) = fakes.send_request(8090, request[..size], half_close: true, read_delay_ms: 0)
      expect reply != "refused" and not reply.starts_with("HTTP/1.1 2")
    }

    expect office.get("/stands/north/table").status() == 404

    for status in [201, 200] {
      (reply, _) = fakes.send_request(8090, request, half_close: false, read_delay_ms: 5_000)
      expect reply.starts_with("HTTP/1.1 {status}")
    }

    expect office.get("/stands/north/table").int_at("rows.0.trees_counted") == 1
  })
}

test "of several copies that arrive together, just one is saved" {
  with_server(() => {
    office = log_in()
    tablet = add_tablet(office, "t1")
    statuses = simulate(only: [], () => {
      tasks.map_index(3, _ => tablet.post("/uploads", upload_body(1, plot: 1)).status())
    })

    expect statuses.sorted() == [200, 200, 201]
    expect office.get("/stands/north/table").int_at("rows.0.trees_counted") == 1
  })
}

test "of two tablets that send one plot together, just one is saved" {
  with_server(() => {
    office = log_in()
    tablets = [add_tablet(office, "t1"), add_tablet(office, "t2")]
    outcomes = simulate(only: [], () => {
      tasks.map_index(2, i => outcome_in(tablets[i].post("/uploads", upload_body(1, plot: 1))))
    })

    expect outcomes.has((201, none)) and outcomes.has((409, "plot_taken"))
    expect office.get("/stands/north/table").int_at("plots") == 1
  })
}

// Each run has a different fault: a crash, a power loss, a full disk or a failed sync.
test "whatever fails, an acknowledged tally is kept and a resend isn't counted twice" {
  with_server(() => {
    office = log_in()
    tablet = add_tablet(office, "t1")
    replies = simulate(() => tasks.map_index(3, i => tablet.post("/uploads", upload_body(i, i))))

    for i, reply in replies {
      status = tablet.post("/uploads", upload_body(i, i)).status()
      expect status == 200 or (status == 201 and reply.end is not :status(201))
    }

    power_loss()
    start([])
    shown = office.get("/stands/north/table")
    expect shown.int_at("plots") == 3 and shown.int_at("rows.0.trees_counted") == 3
  })
}

// A resend saves nothing itself, so its 200 mustn't get ahead of the first copy's save.
test "whatever fails, a resend is acknowledged only once its tally is safe" {
  with_server(() => {
    tablet = add_tablet(log_in(), "t1")
    body = upload_body(1, plot: 1)
    replies = simulate(() => tasks.map_index(3, _ => tablet.post("/uploads", body)))

    power_loss()
    start([])
    if replies.any(reply => reply.end is :status(200) | :status(201)) {
      expect tablet.post("/uploads", body).status() == 200
    }
  })
}

test "whatever fails, an acknowledged withdrawal or revocation stays done" {
  with_server(() => {
    office = log_in()
    tablet = add_tablet(office, "t1")
    expect tablet.post("/uploads", upload_body(1, plot: 1)).status() == 201
    replies = simulate(() => tasks.map_index(3, i => match i {
      0 => office.delete("/devices/t1/uploads/1")
      1 => office.delete("/devices/t1/key")
      else => tablet.post("/uploads", upload_body(1, plot: 1))
    }))

    power_loss()
    start([])
    if replies[0].end is :status(204) { expect office.get("/stands/north/table").status() == 404 }
    if replies[1].end is :status(204) { expect tablet.get("/uploads/progress").status() == 401 }
  })
}

test "only a new upload shows that nothing can be saved" {
  with_server(() => {
    tablet = add_tablet(log_in(), "t1")
    expect tablet.post("/uploads", upload_body(1, plot: 1)).status() == 201

    set_disk_fault(:full)
    expect tablet.post("/uploads", upload_body(2, plot: 2)).status() == 507
    expect anonymous().get("/healthz").status() == 200
    expect tablet.get("/uploads/progress").status() == 200
    expect tablet.post("/uploads", upload_body(1, plot: 1)).status() == 200

    set_disk_fault(:ok)
    wait(1m)
    expect tablet.post("/uploads", upload_body(2, plot: 2)).status() == 201
  })
}
