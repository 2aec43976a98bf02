// Making and listing sales, and the table of one that's open.
import server/scenarios { power_loss, start }
import /src/main { with_server }
import ./helpers/replies { outcome_in, problem_in, sheet_lines, table_lines }
import ./helpers/requests { add_tablet, cruise, log_in, sale_body }
import ./helpers/samples { cruise_north, ridge_body, set_up_ridge }

with scenarios

test "a sale is made, replaced and removed, whatever case its names are in" {
  with_server(() => {
    office = log_in()
    made = office.put("/sales/Ridge", ridge_body)
    expect made.status() == 201
    expect made.body
      == `{"sale":"ridge","stands":[{"stand":"a","acres":30.00},{"stand":"b","acres":10.00}],`
        + `"closed_at":null,"out_of_date":false}`

    power_loss()
    start([])
    expect office.get("/sales/RIDGE").body == made.body

    cruise_north(add_tablet(office, "t1"))
    replaced = office.put("/sales/ridge", sale_body([("north", "10000")]))
    expect replaced.status() == 200 and replaced.int_at("stands.size") == 1
    expect office.get("/sales/ridge").body == replaced.body

    expect office.delete("/sales/Ridge").status() == 204
    expect office.delete("/sales/ridge").status() == 404
    expect office.get("/sales/ridge").status() == 404
    expect office.get("/stands/north/table").int_at("plots") == 3
  })
}

test "a sale that's out of range is refused whole" {
  with_server(() => {
    office = log_in()
    many = List.filled_by<(Text, Text)>(101, i => ("s{i}", "0.01"))
    for body in [
      "\{}",
      sale_body([]),
      sale_body(many),
      sale_body([("a", "1"), ("b", "1"), ("A", "2")]),
      sale_body([("a/b", "1")]),
      sale_body([("a", "0")]),
      sale_body([("a", "-1")]),
      sale_body([("a", "10000.01")]),
      sale_body([("a", "1.005")]),
    ] {
      expect office.put("/sales/bad", body).status() == 400
    }

    for name in ["a.b", "x".repeat(65)] {
      expect office.put("/sales/{name}", ridge_body).status() == 400
      expect office.get("/sales/{name}").status() == 404
    }

    expect office.get("/sales/bad").status() == 404
    expect office.put("/sales/bad", sale_body(many[..100])).status() == 201
  })
}

test "a refused sale names the field that's at fault, and its own name comes first" {
  with_server(() => {
    office = log_in()
    twice = sale_body([("n", "10"), ("N", "10")])
    for (name, field, message) in [
      ("x", "stands", "stands: can't have a stand twice"),
      ("a.b", "sale", "sale: must be 1 to 64 letters, digits, hyphens or underscores"),
    ] {
      refused = office.put("/sales/{name}", twice)
      expect problem_in(refused).0 == field and refused.text_at("message") == message
    }

    expect office.get("/sales").int_at("items.size") == 0
  })
}

test "a bad name is refused in the same words in a sale's path as in its body" {
  with_server(() => {
    office = log_in()
    (_, in_path) = problem_in(office.put("/sales/a.b", ridge_body))
    expect problem_in(office.put("/sales/x", sale_body([("a.b", "1")])))
      == ("stands[0].stand", in_path)
  })
}

test "the office pages through sales by name" {
  with_server(() => {
    office = log_in()
    expect office.get("/sales").body == `{"items":[],"next":null}`
    for name in ["ridge-2", "one", "Ridge", "bare"] { _ = office.put("/sales/{name}", ridge_body) }

    first = office.get("/sales?limit=3")
    expect first.int_at("items.size") == 3
    for i, name in ["bare", "one", "ridge"] { expect first.text_at("items.{i}.sale") == name }
    second = office.get("/sales?limit=3&from={first.text_at("next")}")
    expect second.body == `{"items":[` + office.get("/sales/ridge-2").body + `],"next":null}`
  })
}

test "a sale's table and sheet match those that were worked out by hand" {
  with_server(() => {
    office = log_in()
    set_up_ridge(office, add_tablet(office, "t1"))

    as_json = office.get("/sales/Ridge/table")
    expect as_json.int_at("rows.size") == 7
    expect as_json.body.starts_with(
      `{"sale":"ridge","acres":40.00,"plots":5,"stands":[{"stand":"a","acres":30.00,"plots":3},`
        + `{"stand":"b","acres":10.00,"plots":2}],"rows":[{"species":"DF","diameter_class":12,`
    )
    expect as_json.json_at("rows.6")
      == `{"species":null,"diameter_class":null,"trees_counted":8,`
        + `"trees_per_acre":34.632,"trees_per_acre_se":11.170,`
        + `"basal_area_per_acre":40.000,"basal_area_per_acre_se":10.000,`
        + `"total_trees":1385,"total_basal_area":1600.000,`
        + `"trees_error_percent":102.628,"basal_area_error_percent":79.550}`

    as_sheet = office.get("/sales/Ridge/table.csv")
    expect as_sheet.header("content-type").starts_with("text/csv")
    expect as_sheet.header("content-disposition").contains("ridge-sale-table.csv")
    expect sheet_lines(as_sheet.body) == [
      "Species,Diameter class (in),Plots in sale,Trees counted,Trees per acre,Trees per acre SE,"
        + "Basal area (sq ft per acre),Basal area SE,Sale acres,Total trees,"
        + "Total basal area (sq ft),Trees error (% at 95%),Basal area error (% at 95%)",
      "DF,12,5,4,25.465,12.732,20.000,10.000,40.00,1019,800.000,159.100,159.100",
      "DF,All classes,5,4,25.465,12.732,20.000,10.000,40.00,1019,800.000,159.100,159.100",
      "WH,20,5,4,9.167,4.584,20.000,10.000,40.00,367,800.000,159.100,159.100",
      "WH,All classes,5,4,9.167,4.584,20.000,10.000,40.00,367,800.000,159.100,159.100",
      "All species,12,5,4,25.465,12.732,20.000,10.000,40.00,1019,800.000,159.100,159.100",
      "All species,20,5,4,9.167,4.584,20.000,10.000,40.00,367,800.000,159.100,159.100",
      "All species,All classes,5,8,34.632,11.170,40.000,10.000,40.00,1385,1600.000,102.628,79.550",
    ]
    for path in ["table", "table.csv"] { expect office.get("/sales/a/{path}").status() == 404 }
  })
}

test "a sale has no table until each stand has a plot, and then no errors until each has two" {
  with_server(() => {
    office = log_in()
    tablet = add_tablet(office, "t1")
    set_up_ridge(office, tablet)
    _ = office.put("/sales/wide", sale_body([("z", "1"), ("a", "30"), ("b", "10"), ("C", "2.5")]))
    for (method, path) in [("GET", "table"), ("GET", "table.csv"), ("POST", "close")] {
      refused = office.call(method, "/sales/wide/{path}", "")
      expect outcome_in(refused) == (409, "stand_not_cruised")
      expect refused.text_at("message") == "stand c has no plots"
    }

    expect office.get("/sales/wide").json_at("closed_at") == "null"
    _ = office.put("/sales/wide", sale_body([("a", "30"), ("b", "10"), ("c", "2.5")]))
    cruise(tablet, "c", factor: "20", first: 21, ["DF"])
    expect table_lines(office, :sale("wide")).last()
      == "All species,All classes,6,9,34.093,,38.824,,42.50,1449,1650.000,,"
    expect office.get("/sales/wide/table").body.count(`_se":null`) == 14
    expect office.get("/sales/wide/table").body.count(`_percent":null`) == 14

    expect office.put("/sales/wide", sale_body([("a", "10000")])).status() == 200
    expect office.get("/sales/wide/table").json_at("rows.3.total_basal_area") == "200000.000"
  })
}

test "a sale of one stand has its figures, even if it has no trees" {
  with_server(() => {
    office = log_in()
    tablet = add_tablet(office, "t1")
    plots = ["DF DF DF DF DF", "DF", "DF", "DF DF", "DF DF", "", "DF DF", ""]
    cruise(tablet, "d", factor: "46.94", first: 1, plots)
    cruise(tablet, "e", factor: "20", first: 11, ["", ""])
    _ = office.put("/sales/one", sale_body([("d", "7")]))
    _ = office.put("/sales/bare", sale_body([("e", "5")]))

    own = "All species,All classes,8,13,97.120,33.766,76.278,26.520"
    expect table_lines(office, :stand("d")).last() == own
    expect table_lines(office, :sale("one")).last() == "{own},7.00,680,533.943,82.226,82.226"
    expect table_lines(office, :sale("bare"))
      == ["All species,All classes,2,0,0.000,0.000,0.000,0.000,5.00,0,0.000,,"]
  })
}
