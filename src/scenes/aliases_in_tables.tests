// What aliases do to the tables of stands and sales.
import tasks
import server/scenarios { TestClient, kill, start }
import /src/cruise_model { Model, Sent }
import /src/main { with_server }
import ./helpers/replies {
  Subject, outcome_in, sheet_lines, species_totals, table_and_sheet, table_lines,
}
import ./helpers/requests {
  add_tablet, aliases_body, cruise, drawn_trees, log_in, put_aliases, sale_body, tree, trees_of,
  upload_body,
}
import ./helpers/samples { fir_codes, fir_codes_shown, latin_codes }

with scenarios

fn cruise_m(tablet: TestClient) {
  cruise(tablet, "m", factor: "20", first: 1, ["DF DF", "DF WH", "PSME PSME", "202 PSME:16"])
}

fn set_up_creek(office: TestClient, tablet: TestClient) {
  cruise(tablet, "n", factor: "40", first: 11, ["Psme DF", "PSME TSHE:20"])
  expect office.put("/sales/creek", sale_body([("m", "30"), ("n", "10")])).status() == 201
}

test "a species' codes count as that species, for as long as they're in the list" {
  with_server(() => {
    office = log_in()
    tablet = add_tablet(office, "t1")
    cruise_m(tablet)
    apart = table_lines(office, :stand("m"))
    as_tallied = table_and_sheet(office, :stand("m"))
    expect apart.size == 13 and apart[3] == "DF,All classes,4,3,19.099,12.190,15.000,9.574"
    expect apart[12] == "All species,All classes,4,8,44.070,4.098,40.000,0.000"
    plots = office.get("/stands/m/plots").body

    _ = put_aliases(office, fir_codes)
    together = table_lines(office, :stand("m"))
    expect together[..3] == [
      "DF,12,4,6,38.197,7.351,30.000,5.774",
      "DF,16,4,1,3.581,3.581,5.000,5.000",
      "DF,All classes,4,7,41.778,6.039,35.000,5.000",
    ]
    expect together[3..] == apart[7..]
    expect office.get("/stands/m/plots").body == plots
    expect plots.contains(`"species":"PSME"`) and plots.contains(`"species":"202"`)

    set_up_creek(office, tablet)
    expect table_lines(office, :stand("n"))[1] == "DF,All classes,2,3,76.394,25.465,60.000,20.000"
    creek = table_lines(office, :sale("creek"))
    expect creek.size == 11
    expect Set.of(creek.map(line => Text(line.cut(',').0))).keys()
      == ["DF", "TSHE", "WH", "All species"]
    expect creek[2]
      == "DF,All classes,6,10,50.432,7.813,41.250,6.250,40.00,2017,1650.000,43.005,42.061"

    expect put_aliases(office, [("202", "PSME"), ("PSME", "DF")]).status() == 400
    kill()
    start([])
    expect table_lines(office, :stand("m")) == together

    _ = put_aliases(office, [("tshe", "western  hemlock")])
    expect table_and_sheet(office, :stand("m")) == as_tallied
    renamed = table_lines(office, :stand("n"))
    expect renamed.size == 9
    expect renamed[1] == "DF,All classes,2,1,25.465,25.465,20.000,20.000"
    expect renamed[3] == "PSME,All classes,2,2,50.930,0.000,40.000,0.000"
    expect renamed[5] == "WESTERN HEMLOCK,All classes,2,1,9.167,9.167,20.000,20.000"

    _ = put_aliases(office, [])
    expect table_lines(office, :stand("n"))
      == renamed.map(line => line.replace("WESTERN HEMLOCK", "TSHE"))
  })
}

// A dotless i only takes up its accent the second time that it's spelled.
test "a code meets its trees however each is written, and its species can't be a formula" {
  with_server(() => {
    office = log_in()
    trees = trees_of(["\u{feff}red\u{a0}oak", "\u{131}\u{301}", "weiße esche"])
    _ = add_tablet(office, "t1").post("/uploads", upload_body(1, plot: 1, trees))
    codes = ["Red  Oak\u{200b}", "\u{131}\u{301}", "WEISSE ESCHE"]
    _ = put_aliases(office, codes.map(code => (Text(code), "=a1")))
    expect species_totals(office) == [("=A1", 3)]
    expect sheet_lines(office.get("/stands/north/table.csv").body)[1]
      == "'=A1,12,1,3,76.394,,60.000,"
  })
}

test "a resend is compared with the species that was sent, whatever the aliases are" {
  with_server(() => {
    office = log_in()
    tablet = add_tablet(office, "t1")
    _ = put_aliases(office, fir_codes)
    as_fir = upload_body(1, plot: 1, [tree("DF")])
    as_code = upload_body(1, plot: 1, [tree("PSME")])
    expect tablet.post("/uploads", as_code).status() == 201
    for aliases in [fir_codes, []] {
      _ = put_aliases(office, aliases)
      expect tablet.post("/uploads", as_code).status() == 200
      expect outcome_in(tablet.post("/uploads", as_fir)) == (409, "sequence_reused")
    }
  })
}

// Each of the two stands gets two or three.
type CrewPlots = List<Sent> where 4 <= it.size <= 6

// Sends the plots by turns to two stands, and makes a sale of those, all named after the crew.
fn cruise_as(office: TestClient, crew: Str, plots: [Sent]) {
  tablet = add_tablet(office, crew)
  for i, drawn in plots {
    body = upload_body(i, plot: i, drawn_trees(drawn), "{crew}-{i % 2}", "{drawn.gauge.factor}")
    expect tablet.post("/uploads", body).status() == 201
  }

  _ = office.put("/sales/{crew}", sale_body([("{crew}-0", "33.33"), ("{crew}-1", "2.5")]))
}

fn all_lines(office: TestClient, crew: Str) -> List<Text> {
  subjects: List<Subject> = [:stand("{crew}-0"), :stand("{crew}-1"), :sale(crew)]
  subjects.flat_map(subject => table_lines(office, subject))
}

test "codes get just the figures of a crew that wrote their species, and change no overall row" (
  plots: CrewPlots,
  target: cruise_model.Species,
  has_two_codes: Bool,
) {
  set_time_limit(5m)
  codes = cruise_model.Species.all.filter(each => each != target)
  aliases = codes[..if has_two_codes { 2 } else { 1 }].map(code => cruise_model.Alias {
    code,
    species: target,
  })

  with_server(() => {
    office = log_in()
    model = Model { aliases }
    cruise_as(office, "coded", plots)
    cruise_as(office, "plain", plots.map(plot => model.without_codes(plot)))
    (apart, as_written) = (all_lines(office, "coded"), all_lines(office, "plain"))

    _ = put_aliases(office, aliases.map(alias => (Text(alias.code.code), Text(target.code))))
    together = all_lines(office, "coded")
    expect together == as_written
    expect together.filter(line => line.starts_with("All species,"))
      == apart.filter(line => line.starts_with("All species,"))
  })
}

test "of two lists that race with a closing, one wins, and the sale has one moment's" {
  with_server(() => {
    office = log_in()
    tablet = add_tablet(office, "t1")
    cruise_m(tablet)
    set_up_creek(office, tablet)
    lists = [fir_codes, latin_codes, []]
    tables = lists.map(aliases => {
      _ = put_aliases(office, aliases)
      office.get("/sales/creek/table").body
    })

    replies = simulate(only: [], () => tasks.map_index(4, i => match i {
      0 | 1 => put_aliases(office, lists[i])
      2 => office.post("/sales/creek/close", "")
      else => office.get("/sales/creek/table")
    }))

    expect replies.all(reply => reply.status() == 200)
    expect replies[0].body == fir_codes_shown and replies[1].body == aliases_body(latin_codes)
    expect [replies[0].body, replies[1].body].has(office.get("/species/aliases").body)
    reported = table_and_sheet(office, :sale("creek"))
    expect tables.has(reported.0) and tables.has(replies[3].body)

    _ = put_aliases(office, [("DF", "FIR")])
    expect table_and_sheet(office, :sale("creek")) == reported
  })
}
