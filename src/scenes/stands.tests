// A stand's table and sheet, and the lists of stands and plots.
import csv
import server/scenarios
import /src/main { with_server }
import ./helpers/replies { sheet_lines }
import ./helpers/requests { add_tablet, log_in, tree, upload_body }
import ./helpers/samples { cruise_north }

with scenarios

test "a stand's table matches one that was worked out by hand" {
  with_server(() => {
    office = log_in()
    tablet = add_tablet(office, "t1")
    cruise_north(tablet)
    expect tablet.post("/uploads", upload_body(4, plot: 1, stand: "north-2")).status() == 201

    reply = office.get("/stands/North/table")
    expect reply.text_at("stand") == "north" and reply.int_at("plots") == 3
    expect reply.int_at("rows.size") == 7
    expect reply.contains(
      `{"species":"DF","diameter_class":12,"trees_counted":3,`
        + `"trees_per_acre":35.567,"trees_per_acre_se":17.838,`
        + `"basal_area_per_acre":26.667,"basal_area_per_acre_se":13.333}`
    )
    expect reply.contains(
      `{"species":null,"diameter_class":null,"trees_counted":4,`
        + `"trees_per_acre":42.799,"trees_per_acre_se":22.730,`
        + `"basal_area_per_acre":33.333,"basal_area_per_acre_se":17.638}`
    )
    expect office.get("/stands/nor/table").status() == 404
  })
}

test "a stand has no standard errors until it has a second plot" {
  with_server(() => {
    office = log_in()
    tablet = add_tablet(office, "t1")
    for _ in 0..2 { _ = tablet.post("/uploads", upload_body(1, plot: 1)) }
    single = office.get("/stands/north/table")
    expect single.json_at("rows.0.trees_per_acre_se") == "null"
    expect single.json_at("rows.0.basal_area_per_acre_se") == "null"

    _ = tablet.post("/uploads", upload_body(2, plot: 2))
    expect office.get("/stands/north/table").contains(`"trees_per_acre_se":0.000,`)
  })
}

test "the office downloads a stand's table as a sheet" {
  with_server(() => {
    office = log_in()
    cruise_north(add_tablet(office, "t1"))
    reply = office.get("/stands/north/table.csv")
    expect reply.header("content-type").starts_with("text/csv")
    expect reply.header("content-disposition").contains("north-stand-table.csv")
    expect sheet_lines(reply.body) == [
      "Species,Diameter class (in),Plots in stand,Trees counted,Trees per acre,Trees per acre SE,"
        + "Basal area (sq ft per acre),Basal area SE",
      "DF,12,3,3,35.567,17.838,26.667,13.333",
      "DF,All classes,3,3,35.567,17.838,26.667,13.333",
      "WH,14,3,1,7.233,7.233,6.667,6.667",
      "WH,All classes,3,1,7.233,7.233,6.667,6.667",
      "All species,12,3,3,35.567,17.838,26.667,13.333",
      "All species,14,3,1,7.233,7.233,6.667,6.667",
      "All species,All classes,3,4,42.799,22.730,33.333,17.638",
    ]
    expect office.get("/stands/south/table.csv").status() == 404
  })
}

test "a single plot's sheet has blank standard errors, and a species can't be a formula" {
  with_server(() => {
    office = log_in()
    _ = add_tablet(office, "t1").post("/uploads", upload_body(1, plot: 1, [tree("=A1")]))
    lines = sheet_lines(office.get("/stands/north/table.csv").body)
    expect lines[1] == "'=A1,12,1,1,25.465,,20.000,"
  })
}

// The proofs stop at the cells that the sheet's writer is given.
test "an awkward species and the largest figures read back from the sheet as from the JSON" {
  with_server(() => {
    office = log_in()
    tablet = add_tablet(office, "t1")
    trees = [tree("FIR, \"RED\"\nTOP", "0.01")]
    _ = tablet.post("/uploads", upload_body(1, plot: 1, trees, factor: "1000"))
    _ = tablet.post("/uploads", upload_body(2, plot: 2, []))

    as_json = office.get("/stands/north/table")
    cells = csv.rows(office.get("/stands/north/table.csv").body, ',')[1]
    expect cells[0] == "FIR, \"RED\" TOP" and as_json.text_at("rows.0.species") == cells[0]
    expect cells[1..].join(" ") == "0 2 1 916732472.209 916732472.209 500.000 500.000"
    expect as_json.contains(`"trees_per_acre":916732472.209,"trees_per_acre_se":916732472.209,`)
  })
}

test "the office pages through stands, and sees who sent each plot" {
  with_server(() => {
    office = log_in()
    expect office.get("/stands").body == `{"items":[],"next":null}`
    tablet = add_tablet(office, "t1")
    cruise_north(tablet)
    _ = tablet.post("/uploads", upload_body(4, plot: 1, stand: "north-2"))
    _ = tablet.post("/uploads", upload_body(5, plot: 1, stand: "east"))
    _ = office.delete("/devices/t1/uploads/1")

    expect office.get("/stands?limit=2").body
      == `{"items":[{"stand":"east","plots":1},{"stand":"north","plots":2}],"next":"north"}`
    expect office.get("/stands?limit=1&from=north").body
      == `{"items":[{"stand":"north-2","plots":1}],"next":null}`

    first = office.get("/stands/north/plots?limit=1")
    expect first.int_at("items.0.plot") == 2 and first.text_at("items.0.device") == "t1"
    expect first.contains(`"basal_area_factor":40.00,"trees":[{"species":"DF","diameter":12.00}]`)
    second = office.get("/stands/north/plots?limit=1&from={first.text_at("next")}")
    expect second.int_at("items.0.sequence") == 3 and second.json_at("next") == "null"
  })
}

test "a stand that doesn't exist has an empty list of plots, but no table" {
  with_server(() => {
    office = log_in()
    plots = office.get("/stands/none/plots")
    expect plots.status() == 200 and plots.int_at("items.size") == 0
    expect office.get("/stands/none/table").status() == 404
  })
}
