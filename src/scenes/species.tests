// How a table spells species, and which spellings share their rows.
import server/scenarios
import /src/main { with_server }
import /src/spellings { Kind, Spelling }
import ./helpers/replies { outcome_in, sheet_lines, species_totals, table_lines }
import ./helpers/requests { add_tablet, cruise, log_in, tree, trees_of, upload_body }
import ./helpers/samples { cruise_n, ridge_body }

with scenarios

// A species list that's loaded from a file can begin with a byte-order mark, and a name that's
// pasted from a web page can hold a no-break space.
test "species that read the same share their rows" {
  with_server(() => {
    office = log_in()
    tablet = add_tablet(office, "t1")
    for plot, species in ["red oak", "\u{feff}red oak", "red\u{a0}oak", "red  oak\u{200b}"] {
      body = upload_body(plot, plot, [tree(species)])
      expect tablet.post("/uploads", body).status() == 201
      expect tablet.post("/uploads", body).status() == 200
    }

    expect table_lines(office, :stand("north")) == [
      "RED OAK,12,4,4,25.465,0.000,20.000,0.000",
      "RED OAK,All classes,4,4,25.465,0.000,20.000,0.000",
      "All species,12,4,4,25.465,0.000,20.000,0.000",
      "All species,All classes,4,4,25.465,0.000,20.000,0.000",
    ]
  })
}

test "the spaces inside a species count in the list of plots and in a resend, but not in a table" {
  with_server(() => {
    office = log_in()
    tablet = add_tablet(office, "t1")
    cruise_n(tablet)
    plots = office.get("/stands/n/plots")
    expect plots.text_at("items.1.trees.0.species") == "RED  OAK"
    expect plots.text_at("items.1.trees.1.species") == "RED OAK"

    lines = table_lines(office, :stand("n"))
    expect lines.has("RED OAK,12,2,2,25.465,25.465,20.000,20.000")
    expect lines.last() == "All species,All classes,2,4,42.781,8.149,40.000,0.000"

    respaced = upload_body(2, plot: 2, [tree("red oak"), tree("Red oak")], stand: "n")
    expect outcome_in(tablet.post("/uploads", respaced)) == (409, "sequence_reused")
  })
}

type Spellings = List<Spelling> where it.size <= 40

test "however its species are written, a table has each under one name" (trees: Spellings) {
  with_server(() => {
    office = log_in()
    body = upload_body(1, plot: 1, trees_of(trees.map(spelling => spelling.text())))
    expect add_tablet(office, "t1").post("/uploads", body).status() == 201

    totals = Kind.all.map(kind => (Text(kind.shown), trees.count(each => each.kind == kind)))
    expect species_totals(office) == totals.filter(((_, count)) => count > 0)
  })
}

test "no space or unseen character in Unicode makes a new species" {
  run_as_written()
  with_server(() => {
    office = log_in()
    tablet = add_tablet(office, "t1")
    names = spellings.space_chars.map(c => "{c}red{c}{c}oak{c}")
      + spellings.unseen_chars.map(c => "{c}r{c}ed {c} oak{c}")

    var plot = 0
    for some_names in names.chunks(500) {
      plot += 1
      expect tablet.post("/uploads", upload_body(plot, plot, trees_of(some_names))).status() == 201
    }

    expect species_totals(office) == [("RED OAK", names.size)]
  })
}

test "the sheet marks a species that looks like a number, but not one that looks like a date" {
  with_server(() => {
    office = log_in()
    body = upload_body(1, plot: 1, trees_of(["012", "MAR12"]))
    expect add_tablet(office, "t1").post("/uploads", body).status() == 201
    lines = sheet_lines(office.get("/stands/north/table.csv").body)
    expect lines[1] == "'012,12,1,1,25.465,,20.000," and lines[3] == "MAR12,12,1,1,25.465,,20.000,"
  })
}

test "a species has one row however a sale's stands spell it, and can't be a formula" {
  with_server(() => {
    office = log_in()
    tablet = add_tablet(office, "t1")
    cruise(tablet, "a", factor: "20", first: 1, ["=a1"])
    cruise(tablet, "b", factor: "20", first: 2, ["\u{feff}=A1"])
    _ = office.put("/sales/ridge", ridge_body)
    lines = sheet_lines(office.get("/sales/ridge/table.csv").body)
    expect lines.size == 5 and lines[1] == "'=A1,12,2,2,25.465,,20.000,,40.00,1019,800.000,,"
  })
}
