// The stands, sales and aliases that the tests of several subjects begin with.
import server/scenarios { TestClient }
import ./requests { cruise, tree, upload_body }

// Three plots, one of them empty and one with another gauge.
pub fn cruise_north(tablet: TestClient) {
  for body in [
    upload_body(1, plot: 1, [tree("DF", "12.0"), tree("df ", "11"), tree("WH", "13.0")]),
    upload_body(2, plot: 2, factor: "40"),
    upload_body(3, plot: 3, []),
  ] {
    expect tablet.post("/uploads", body).status() == 201
  }
}

// Two plots of the stand "n", the second with one species that's spaced in two ways.
pub fn cruise_n(tablet: TestClient) {
  for body in [
    upload_body(1, plot: 1, [tree("DF"), tree("WH", "20")], stand: "n"),
    upload_body(2, plot: 2, [tree("red  oak"), tree("Red oak")], stand: "n"),
  ] {
    expect tablet.post("/uploads", body).status() == 201
  }
}

pub const ridge_body = `{"stands":[{"stand":"B","acres":10},{"stand":"a","acres":30}]}`

pub fn set_up_ridge(office: TestClient, tablet: TestClient) {
  cruise(tablet, "a", factor: "20", first: 1, ["DF DF", "DF", ""])
  cruise(tablet, "b", factor: "40", first: 11, ["DF WH", "WH WH WH"])
  expect office.put("/sales/Ridge", ridge_body).status() == 201
}

pub const fir_codes: List<(Text, Text)> = [(" psme", "df"), ("202", "DF")]

pub const fir_codes_shown =
  `{"aliases":[{"code":"202","species":"DF"},{"code":"PSME","species":"DF"}]}`

// Together, these and `fir_codes` would make a circle.
pub const latin_codes: List<(Text, Text)> = [("DF", "PSME"), ("WH", "TSHE")]
