// Reads the server's replies, in the forms that the tests compare.
import json
import server/scenarios { Reply, TestClient }
import /src/cruise_model { Outcome, ShownTable }
import /src/sale_model { ShownSale }

pub fn outcome_in(reply: Reply) -> Outcome {
  (reply.status(), if reply.status() >= 400 { reply.text_at("error") } else { none })
}

// Returns the field that a 400 names, and what it says of it.
pub fn problem_in(reply: Reply) -> (Text, Text) {
  expect reply.status() == 400 and reply.text_at("error") == "bad_request"
  field = reply.text_at("field")
  (field, reply.text_at("message").trim_prefix("{field}: "))
}

pub const bad_length = "must be 1 to 60 characters"

// Whose table it is.
pub type Subject = stand(Text) | sale(Text)

fn Subject.table_path(self) -> Text {
  match self {
    :stand(name) => "/stands/{name}/table"
    :sale(name) => "/sales/{name}/table"
  }
}

pub fn table_and_sheet(office: TestClient, subject: Subject) -> (Text, Text) {
  as_json = office.get(subject.table_path())
  as_sheet = office.get("{subject.table_path()}.csv")
  expect as_json.status() == 200 and as_sheet.status() == 200
  (as_json.body, as_sheet.body)
}

// Returns the lines of a downloaded sheet, without its byte-order mark or quotes.
pub fn sheet_lines(sheet: Str) -> List<Text> {
  sheet.trim_prefix("\u{feff}").replace(`"`, "").lines().map(line => Text(line))
}

// Returns a line for each row of a table, which its JSON and its sheet have to agree on.
pub fn table_lines(office: TestClient, subject: Subject) -> List<Text> {
  (as_json, as_sheet) = table_and_sheet(office, subject)
  lines = match subject {
    :stand(_) => json.decode_strict<ShownTable>(as_json).sheet_lines()
    :sale(_) => json.decode_strict<ShownSale>(as_json).sheet_lines()
  }

  expect sheet_lines(as_sheet)[1..] == lines
  lines
}

// Returns each species in the table of the stand "north", and how many trees it has.
pub fn species_totals(office: TestClient) -> List<(Text, Int)> {
  shown = json.decode_strict<ShownTable>(office.get("/stands/north/table").body)
  totals = shown.rows.filter(row => row.diameter_class is none)
  totals.filter_map(row => (try row.species, row.trees_counted))
}

pub fn is_out_of_date(office: TestClient, sale: Str) -> Bool {
  json.decode<Bool>(office.get("/sales/{sale}").json_at("out_of_date"))
}
