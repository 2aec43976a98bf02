// A sale's table as the office gets it, from the saved uploads to the JSON and the sheet.
import csv
import error
import format { Flat }
import json { Json }
import ./estimate { Figure }
import ./report
import ./sale_table { Row }
import ./stand_table
import ./state { CruisedStand, Sale, SaleStand, State }
import ./weighted { Acres, Area }

const max_plots = 10_000
const max_trees = 100_000

// Returns each stand with the uploads that count in it now, or fails if they can't make a table.
pub fn cruised(state: State, stands: [SaleStand]) -> List<CruisedStand> {
  if stands.first_where(each => plots_in(state, each.stand) == 0) is some(bare) {
    // A stand's name is plain, so it's safe in a message and in the log.
    message = error.any_text("stand {bare.stand} has no plots")
    fail error.conflict(message, code: "stand_not_cruised")
  }

  plots = stands.sum(each => plots_in(state, each.stand))
  trees = stands.sum(each => state.uploads.sum_by(it => it.stand_trees, each.stand))
  if plots > max_plots or trees > max_trees {
    fail error.conflict("that sale has too many plots or trees", code: "sale_too_large")
  }

  stands.map(each => CruisedStand {
    stand: each.stand,
    acres: each.acres,
    uploads: report.uploads_of(state, each.stand),
  })
}

fn plots_in(state: State, stand: Text) -> Int {
  state.uploads.count_by(it => it.stand_trees, stand)
}

pub fn is_out_of_date(state: State, sale: Sale) -> Bool {
  closing = sale.closing else return false

  // Counting first keeps this quick, however much the stands have grown.
  closing.stands.any(each => {
    plots_in(state, each.stand) != each.uploads.size
      or report.uploads_of(state, each.stand) != each.uploads
  })
}

pub data TableRow {
  per_acre: Flat<report.TableRow>,
  total_trees: Int,
  total_basal_area: Figure,
  trees_error_percent: Figure?,
  basal_area_error_percent: Figure?,
}

pub TableRow is Json { writes_null = true }

pub data TableStand { stand: Text, acres: Acres, plots: Int }

pub data Table {
  sale: Text,
  acres: Area,
  plots: Int,
  stands: List<TableStand>,
  rows: List<TableRow>,
}

pub Table is Json

fn table_row(row: Row) -> TableRow {
  per_acre = stand_table.Row {
    group: row.group,
    count: row.count,
    trees_per_acre: row.trees.per_acre,
    basal_area_per_acre: row.basal_area.per_acre,
  }

  TableRow {
    per_acre: Flat(report.table_row(per_acre)),
    total_trees: row.trees.total,
    total_basal_area: row.basal_area.total,
    trees_error_percent: row.trees.error_percent,
    basal_area_error_percent: row.basal_area.error_percent,
  }
}

pub fn table_of(state: State, name: Str, sale: Sale) -> Table {
  stands = sale.closing?.stands else cruised(state, sale.stands)
  tallied = stands.map(each => sale_table.Stand {
    acres: each.acres,
    plots: report.tallies_of(state, each.uploads),
  })

  Table {
    sale: name,
    acres: sale_table.acres_of(tallied),
    plots: stands.sum(each => each.uploads.size),
    stands: stands.map(each => TableStand {
      stand: each.stand,
      acres: each.acres,
      plots: each.uploads.size,
    }),
    rows: sale_table.rows(tallied).map(table_row),
  }
}

pub fn json_of(found: Table) -> Text { json.encode(found) }

const headings: List<Text> = report.headings.map(heading => heading.replace("in stand", "in sale"))
  + [
    "Sale acres",
    "Total trees",
    "Total basal area (sq ft)",
    "Trees error (% at 95%)",
    "Basal area error (% at 95%)",
  ]

pub fn sheet_of(found: Table) -> csv.Writer {
  var sheet = csv.Writer.for_people(',', [:words])
  sheet.write_row(headings)
  for row in found.rows { sheet.write_row(cells_of(row, found.plots, found.acres)) }

  sheet
}

fn cells_of(row: TableRow, plots: Int, acres: Area) -> List<Text> {
  report.cells_of(row.per_acre.value, plots) + [
    "{acres}",
    "{row.total_trees}",
    "{row.total_basal_area}",
    report.blank_if_none(row.trees_error_percent),
    report.blank_if_none(row.basal_area_error_percent),
  ]
}
