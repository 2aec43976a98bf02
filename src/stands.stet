// The office's routes for stands and their tables.
import csv
import error
import json { Json }
import server/http { Request, Response, Staff }
import server/sheets
import server/verbs { Verbs }
import ./estimate { Figure }
import ./names { Name }
import ./paging { Page, PageQuery }
import ./stand_table { Row }
import ./state { database, PlotNumber, Sequence, State }
import ./tally { Factor, Tree }

pub fn add_routes(edit router: http.Router<Text>) {
  router.read("GET /stands", list_stands)
  router.read("GET /stands/:stand/plots", list_plots)

  // A stand that's at its quotas can have a table of 200,000 rows.
  router.with(http.Options { cpu: 20s, memory: 1 << 30 }, group => {
    group.read("GET /stands/:stand/table", show_table)
    group.read("GET /stands/:stand/table.csv", download_table)
  })
}

data StandView is Json { stand: Text, plots: Int }

// A stand has no row of its own, so this skips from one stand's plots to the next's.
fn list_stands(_: Staff<Text>, request: Request, query: PageQuery) -> Page<StandView> {
  database.read(request, state => {
    var items = List<StandView>(), last = copy query.from
    while stand_after(state, last) is some(stand) {
      if items.size == query.limit { return Page { items, next: last } }
      plots = state.uploads.all_by(it => it.plot).under(stand).count()
      items.push(StandView { stand, plots })
      last = stand
    }

    Page { items, next: none }
  })
}

fn stand_after(state: State, stand: Text) -> Text? {
  state.uploads.all_by(it => it.plot).after(stand).limit(1).values().first()?.upload.stand
}

data PlotView is Json {
  plot: PlotNumber,
  device: Text,
  sequence: Sequence,
  received_at: Moment,
  basal_area_factor: Factor,
  trees: List<Tree>,
}

fn list_plots(_: Staff<Text>, request: Request, stand: Name, query: PageQuery) -> Page<PlotView> {
  database.read(request, state => {
    plots = state.uploads.all_by(it => it.plot).under(names.canonical(stand))
    page = plots.page(query.from, query.limit, ((device, sequence), saved) => PlotView {
      plot: saved.upload.plot,
      device,
      sequence,
      received_at: saved.received_at,
      basal_area_factor: saved.upload.tally.factor,
      trees: saved.upload.tally.trees,
    })

    Page { items: page.items, next: page.next }
  })
}

// A species or a class that's none marks a total.
data TableRow {
  species: Text?,
  diameter_class: Int?,
  trees_counted: Int,
  trees_per_acre: Figure,
  trees_per_acre_se: Figure?,
  basal_area_per_acre: Figure,
  basal_area_per_acre_se: Figure?,
}

TableRow is Json { writes_null = true }

data Table is Json { stand: Text, plots: Int, rows: List<TableRow> }

fn table_row(row: Row) -> TableRow {
  TableRow {
    species: row.group.species,
    diameter_class: row.group.class,
    trees_counted: row.count,
    trees_per_acre: row.trees_per_acre.mean,
    trees_per_acre_se: row.trees_per_acre.standard_error,
    basal_area_per_acre: row.basal_area_per_acre.mean,
    basal_area_per_acre_se: row.basal_area_per_acre.standard_error,
  }
}

// The plots are read in the order of their numbers, so the order that they arrived in can't affect
// the rounding.
fn table_of(state: State, stand: Name) -> Table {
  name = names.canonical(stand)
  plots = state.uploads.all_by(it => it.plot).under(name).map(row => row.value().upload.tally)
  if plots.is_empty() { fail error.not_found("that stand has no plots") }
  Table { stand: name, plots: plots.size, rows: stand_table.rows(plots).map(table_row) }
}

// The JSON is written inside the read, where a long table doesn't hold up other requests.
fn show_table(_: Staff<Text>, request: Request, stand: Name) -> Response {
  database.read(request, state => http.json_of(200, table_of(state, stand)))
}

fn download_table(_: Staff<Text>, request: Request, stand: Name) -> Response {
  database.read(request, state => {
    found = table_of(state, stand)
    sheets.download("{found.stand}-stand-table.csv", sheet_of(found))
  })
}

// A sheet for people keeps a spreadsheet from running a species' name as a formula.
fn sheet_of(found: Table) -> csv.Writer {
  var sheet = csv.Writer.for_people(',', [:words])
  sheet.write_row([
    "Species",
    "Diameter class (in)",
    "Plots in stand",
    "Trees counted",
    "Trees per acre",
    "Trees per acre SE",
    "Basal area (sq ft per acre)",
    "Basal area SE",
  ])

  for row in found.rows {
    sheet.write_row([
      row.species else "All species",
      if row.diameter_class is some(class) { "{class}" } else { "All classes" },
      "{found.plots}",
      "{row.trees_counted}",
      "{row.trees_per_acre}",
      blank_if_none(row.trees_per_acre_se),
      "{row.basal_area_per_acre}",
      blank_if_none(row.basal_area_per_acre_se),
    ])
  }

  sheet
}

fn blank_if_none(figure: Figure?) -> Text {
  if figure is some(known) { "{known}" } else { "" }
}
