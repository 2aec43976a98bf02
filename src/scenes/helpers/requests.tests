// How the office and the tablets sign in, and the bodies that they send.
import json
import server/scenarios { Reply, TestClient, anonymous, as_user }
import /src/cruise_model { Sent }

pub fn log_in() -> TestClient {
  as_user("office")
    .with_login(anonymous().post("/login", `{"name":"office","password":"tall timber sale"}`))
}

pub fn issue_key(office: TestClient, device: Str) -> Text {
  office.post("/devices/{device}/key", "").text_at("key")
}

pub fn add_tablet(office: TestClient, device: Str) -> TestClient {
  as_user(device).with_header("authorization", "Bearer {issue_key(office, device)}")
}

// Returns a tree's JSON. Its diameter is text, as a factor is below, so that a test can send one
// that's out of range or written another way.
pub fn tree(species: Str, diameter: Str = "12") -> Text {
  json.object().text("species", species).raw("diameter", diameter).finish()
}

pub fn trees_of(species: [Text]) -> List<Text> { species.map(name => tree(name)) }

const one_fir: List<Text> = [tree("DF")]

pub fn upload_body(
  sequence: Int,
  plot: Int,
  trees: [Text] = one_fir,
  stand: Str = "north",
  factor: Str = "20",
) -> Text {
  json.object()
    .put("sequence", sequence)
    .text("stand", stand)
    .put("plot", plot)
    .raw("basal_area_factor", factor)
    .raw_list("trees", trees)
    .finish()
}

// Each plot is a list of species. A WH is 20 inches and any other is 12, unless it's written with
// its diameter, as in "DF:16". Plots are numbered from `first`, and have those sequence numbers
// too.
pub fn cruise(tablet: TestClient, stand: Str, factor: Str, first: Int, plots: [Str]) {
  for i, plot in plots {
    trees = plot.words().map(word => {
      (species, inches) = word.cut(':')
      tree(species, inches else if species == "WH" { "20" } else { "12" })
    })

    body = upload_body(first + i, plot: first + i, trees, stand, factor)
    expect tablet.post("/uploads", body).status() == 201
  }
}

pub fn drawn_trees(sent: Sent, in_other_case: Bool = false) -> List<Text> {
  sent.trees.map(((species, trunk)) => {
    code = if in_other_case { " {species.code.lower_ascii()}" } else { Text(species.code) }
    tree(code, "{trunk.inches}")
  })
}

// Each stand comes with its acres.
pub fn sale_body(stands: [(Text, Text)]) -> Text {
  items = stands.map(((stand, acres)) => "\{\"stand\":\"{stand}\",\"acres\":{acres}}")
  "\{\"stands\":[{items.join(",")}]}"
}

// Each code comes with its species.
pub fn aliases_body(aliases: [(Text, Text)]) -> Text {
  items = aliases.map(((code, species)) => {
    json.object().put("code", code).put("species", species).finish()
  })

  "\{\"aliases\":[{items.join(",")}]}"
}

pub fn put_aliases(office: TestClient, aliases: [(Text, Text)]) -> Reply {
  office.put("/species/aliases", aliases_body(aliases))
}
