// Closing a sale, which fixes its table and its sheet for good.
import codec
import sha256
import tasks
import server/scenarios { power_loss, start, wait }
import /src/main { with_server }
import ./helpers/replies { is_out_of_date, outcome_in, sheet_lines, table_and_sheet, table_lines }
import ./helpers/requests { add_tablet, cruise, log_in, put_aliases, sale_body, upload_body }
import ./helpers/samples { fir_codes, latin_codes, ridge_body, set_up_ridge }

with scenarios

test "a closed sale keeps its table through a late upload, withdrawals and a restart" {
  with_server(() => {
    office = log_in()
    tablet = add_tablet(office, "t1")
    set_up_ridge(office, tablet)
    reported = table_and_sheet(office, :sale("ridge"))
    expect office.post("/sales/ridge-2/close", "").status() == 404

    closed = office.post("/sales/Ridge/close", "")
    expect closed.status() == 200 and closed.text_at("closed_at").starts_with("2027-03-01T09:")
    expect closed.body == office.get("/sales/ridge").body and not is_out_of_date(office, "ridge")

    cruise(tablet, "a", factor: "20", first: 4, ["WH"])
    expect office.get("/stands/a/table").int_at("plots") == 4
    expect table_and_sheet(office, :sale("ridge")) == reported and is_out_of_date(office, "ridge")
    expect office.put("/sales/ridge-2", ridge_body).status() == 201
    expect table_lines(office, :sale("ridge-2")).last()
      == "All species,All classes,6,9,31.576,8.562,40.000,7.906,40.00,1263,1600.000,75.272,54.866"

    expect office.delete("/devices/t1/uploads/4").status() == 204
    expect not is_out_of_date(office, "ridge")

    for i in [11, 12] {
      expect office.delete("/devices/t1/uploads/{i}").status() == 204
    }

    wait(1h)
    power_loss()
    start([])
    expect office.get("/stands/b/table").status() == 404
    expect outcome_in(office.get("/sales/ridge-2/table")) == (409, "stand_not_cruised")
    expect table_and_sheet(office, :sale("ridge")) == reported and is_out_of_date(office, "ridge")

    again = office.post("/sales/ridge/close", "")
    expect again.status() == 200 and again.body == closed.body.replace("false", "true")
    expect office.get("/sales").json_at("items.0") == again.body
    expect outcome_in(office.put("/sales/ridge", ridge_body)) == (409, "sale_closed")
    expect outcome_in(office.delete("/sales/ridge")) == (409, "sale_closed")
    expect office.put("/sales/ridge", sale_body([])).status() == 400
    expect table_and_sheet(office, :sale("ridge")) == reported
  })
}

test "a plot that's replaced puts a closed sale out of date, but a resend or another stand doesn't" {
  with_server(() => {
    office = log_in()
    tablet = add_tablet(office, "t1")
    set_up_ridge(office, tablet)
    _ = office.post("/sales/ridge/close", "")

    cruise(tablet, "a-2", factor: "20", first: 21, ["DF"])
    expect tablet.post("/uploads", upload_body(2, plot: 2, stand: "a")).status() == 200
    expect not is_out_of_date(office, "ridge")

    _ = office.delete("/devices/t1/uploads/2")
    expect tablet.post("/uploads", upload_body(22, plot: 2, stand: "a")).status() == 201
    expect is_out_of_date(office, "ridge")
  })
}

test "a closed sale keeps the aliases that it was closed with, or the lack of them" {
  with_server(() => {
    office = log_in()
    tablet = add_tablet(office, "t1")
    set_up_ridge(office, tablet)
    ridge = table_and_sheet(office, :sale("ridge"))
    _ = office.post("/sales/ridge/close", "")

    cruise(tablet, "m", factor: "20", first: 21, ["DF PSME", "202 WH"])
    _ = office.put("/sales/creek", sale_body([("m", "30")]))
    _ = put_aliases(office, fir_codes)
    creek = table_and_sheet(office, :sale("creek"))
    expect not creek.0.contains("PSME")
    _ = office.post("/sales/creek/close", "")

    for aliases in [fir_codes, latin_codes, []] {
      expect put_aliases(office, aliases).status() == 200
      power_loss()
      start([])
      for (sale, reported) in [("ridge", ridge), ("creek", creek)] {
        expect office.post("/sales/{sale}/close", "").status() == 200
        expect table_and_sheet(office, :sale(sale)) == reported and not is_out_of_date(office, sale)
      }
    }
  })
}

// The hashes are of what the release before aliases gave for these trees, with each written as its
// species. If this fails, don't change them: closed sales have to keep the old way (NOTES.md, 11).
test "a closed sale's table and sheet are byte for byte those of earlier releases" {
  with_server(() => {
    office = log_in()
    tablet = add_tablet(office, "t1")
    cruise(tablet, "a", factor: "46.94", first: 1, ["=weiße:11 =weiße:12.99", "PSME:13", ""])
    cruise(tablet, "b", factor: "20", first: 11, ["DF:13 202:14.5", "\u{feff}=Weisse"])
    _ = put_aliases(office, fir_codes)
    _ = office.put("/sales/ridge", ridge_body)
    _ = office.post("/sales/ridge/close", "")

    (as_json, as_sheet) = table_and_sheet(office, :sale("ridge"))
    expect sheet_lines(as_sheet).last()
      == "All species,All classes,5,6,51.339,26.618,42.705,20.479,40.00,2054,1708.200,164.979,152.590"
    expect codec.hex(sha256.sha256(as_json))
      == "abe516005a21c0b65a75c44b07c19ff73197f4085950701c71dbd313df638d2b"
    expect codec.hex(sha256.sha256(as_sheet))
      == "845423b3984409be771253ba85d4425675c77c517fe8f5bb0e2884fb27475d64"
  })
}

test "a sale that's closed amid other changes is fixed as it was at one moment" {
  with_server(() => {
    office = log_in()
    tablet = add_tablet(office, "t1")
    set_up_ridge(office, tablet)
    replies = simulate(only: [], () => tasks.map_index(4, i => match i {
      0 | 1 => office.post("/sales/ridge/close", "")
      2 => office.put("/sales/ridge", sale_body([("a", "30"), ("b", "20")]))
      else => tablet.post("/uploads", upload_body(4, plot: 4, stand: "a"))
    }))

    expect replies[0].text_at("closed_at") == replies[1].text_at("closed_at")
    expect replies[0].json_at("stands") == replies[1].json_at("stands")
    was_replaced = replies[2].status() == 200
    expect was_replaced or outcome_in(replies[2]) == (409, "sale_closed")

    shown = office.get("/sales/ridge/table")
    expect shown.json_at("acres") == if was_replaced { "50.00" } else { "40.00" }
    expect shown.int_at("plots") == if is_out_of_date(office, "ridge") { 5 } else { 6 }
  })
}

// The second close saves nothing itself, so its 200 mustn't get ahead of the first one's save.
test "whatever fails, a sale whose closing is acknowledged stays closed, with the same table" {
  with_server(() => {
    office = log_in()
    tablet = add_tablet(office, "t1")
    set_up_ridge(office, tablet)
    reported = table_and_sheet(office, :sale("ridge"))
    replies = simulate(() => tasks.map_index(2, _ => office.post("/sales/ridge/close", "")))

    power_loss()
    start([])
    for reply in replies {
      if reply.end is :status(200) { expect office.get("/sales/ridge").body == reply.body }
    }

    expect office.post("/sales/ridge/close", "").status() == 200
    expect office.delete("/devices/t1/uploads/1").status() == 204
    expect table_and_sheet(office, :sale("ridge")) == reported
  })
}
