// A sale's table as the office gets it, from the saved uploads to the JSON and the sheet.
import csv
import error
import format { Flat }
import json { Json }
import ./estimate { Figure }
import ./report
import ./sale_table { Row }
import ./stand_plots { counts_in }
import ./stand_table
import ./state { Aliases, CruisedStand, Sale, SaleStand, SaleStands, State, UploadId }
import ./weighted { Acres, Area }

const max_plots = 10_000
const max_trees = 100_000

// Returns each stand with the uploads that count in it now, or fails if they can't make a table.
pub fn cruised(state: State, stands: SaleStands) -> List<CruisedStand> {
  claim if succeeds { is_cruise_of(result, state, stands) }

  // No plot is counted in two stands.
  claim if succeeds {
    every at in 0..result.size {
      every earlier in 0..at {
        every id: UploadId {
          not (result[at].uploads.has(id) and result[earlier].uploads.has(id))
        }
      }
    }
  }

  check_sizes(stands.map(each => StandSize {
    stand: each.stand,
    plots: plots_in(state, each.stand),
    trees: state.uploads.sum_by(it => it.stand_trees, each.stand),
  }))

  stands.map(each => CruisedStand {
    stand: each.stand,
    acres: each.acres,
    uploads: stand_plots.uploads_of(state, each.stand),
  })
}

// Each stand keeps its acres, and has its uploads that aren't withdrawn, each once, and no others.
pub spec fn is_cruise_of(found: [CruisedStand], state: State, stands: [SaleStand]) -> Bool {
  found.size == stands.size and every at, each in stands {
    found[at].stand == each.stand
      and found[at].acres == each.acres
      and found[at].uploads.all_distinct(id => id)
      and is_current(found[at], state)
  }
}

spec fn is_current(cruise: CruisedStand, state: State) -> Bool {
  every id: UploadId { cruise.uploads.has(id) == counts_in(state, id, cruise.stand) }
}

data StandSize { stand: Text, plots: Int, trees: Int }

fn check_sizes(sizes: [StandSize]) {
  claim succeeds
    == (sizes.all(each => each.plots != 0)
      and sizes.sum(each => each.plots) <= 10_000
      and sizes.sum(each => each.trees) <= 100_000)

  if sizes.first_where(each => each.plots == 0) is some(bare) {
    // A stand's name is plain, so it's safe in a message and in the log.
    message = error.any_text("stand {bare.stand} has no plots")
    fail error.conflict(message, code: "stand_not_cruised")
  }

  if sizes.sum(each => each.plots) > max_plots or sizes.sum(each => each.trees) > max_trees {
    fail error.conflict("that sale has too many plots or trees", code: "sale_too_large")
  }
}

fn plots_in(state: State, stand: Text) -> Int {
  state.uploads.count_by(it => it.stand_trees, stand)
}

pub fn is_out_of_date(state: State, sale: Sale) -> Bool {
  // An open sale never is, and a closed one is whenever its stands' uploads have changed.
  claim if sale.closing is none { not result }
  claim if sale.closing is some(closing) and not result {
    every each in closing.stands { is_current(each, state) }
  }

  closing = sale.closing else return false

  // Counting first keeps this quick, however much the stands have grown.
  closing.stands.any(each => {
    plots_in(state, each.stand) != each.uploads.size
      or stand_plots.uploads_of(state, each.stand) != each.uploads
  })
}

pub data TableRow {
  per_acre: Flat<report.TableRow>,
  total_trees: Int,
  total_basal_area: Figure,
  trees_error_percent: Figure?,
  basal_area_error_percent: Figure?,
}

pub TableRow is Json { writes_null = true }

pub data TableStand { stand: Text, acres: Acres, plots: Int }

pub data Table {
  sale: Text,
  acres: Area,
  plots: Int,
  stands: List<TableStand>,
  rows: List<TableRow>,
}

pub Table is Json

fn table_row(row: Row) -> TableRow {
  per_acre = stand_table.Row {
    group: row.group,
    count: row.count,
    trees_per_acre: row.trees.per_acre,
    basal_area_per_acre: row.basal_area.per_acre,
  }

  TableRow {
    per_acre: Flat(report.table_row(per_acre)),
    total_trees: row.trees.total,
    total_basal_area: row.basal_area.total,
    trees_error_percent: row.trees.error_percent,
    basal_area_error_percent: row.basal_area.error_percent,
  }
}

pub fn table_of(state: State, name: Str, sale: Sale) -> Table {
  stands = sale.closing?.stands else cruised(state, sale.stands)
  aliases = sale.closing?.aliases else state.aliases()
  table_from(name, stands, tallied_in(state, stands, aliases))
}

fn tallied_in(state: State, stands: [CruisedStand], aliases: Aliases) -> List<sale_table.Stand> {
  claim result.size == stands.size
  claim every at, each in stands {
    result[at].acres == each.acres
      and result[at].plots == stand_plots.tallies_of(state, each.uploads, aliases)
  }

  stands.map(each => sale_table.Stand {
    acres: each.acres,
    plots: stand_plots.tallies_of(state, each.uploads, aliases),
  })
}

fn table_from(name: Str, stands: [CruisedStand], tallied: [sale_table.Stand]) -> Table {
  Table {
    sale: name,
    acres: sale_table.acres_of(tallied),
    plots: stands.sum(each => each.uploads.size),
    stands: stands.map(each => TableStand {
      stand: each.stand,
      acres: each.acres,
      plots: each.uploads.size,
    }),
    rows: sale_table.rows(tallied).map(table_row),
  }
}

// Proves that a closed sale has the same table in any later state, whatever its aliases.
// State.rules keeps the sale as it is, and each saved upload too, but for its being withdrawn.
// Nothing calls this.
pub fn closed_table_never_changes(then: State, later: State, name: Str, sale: Sale) -> Bool {
  claim if sale.closing is not none and keeps_uploads(then, later) { succeeds and result }

  table_of(then, name, sale) == table_of(later, name, sale)
}

spec fn keeps_uploads(then: State, later: State) -> Bool {
  every id: UploadId {
    if then.uploads.row(id) is some(saved) { later.uploads.row(id)?.upload == saved.upload }
  }
}

pub fn json_of(found: Table) -> Text { json.encode(found) }

const headings: List<Text> = report.headings.map(heading => heading.replace("in stand", "in sale"))
  + [
    "Sale acres",
    "Total trees",
    "Total basal area (sq ft)",
    "Trees error (% at 95%)",
    "Basal area error (% at 95%)",
  ]

pub fn sheet_of(found: Table) -> csv.Writer {
  // Under its headings, it has a line for each row, in order.
  claim csv.Writer.write_row.calls.size == found.rows.size + 1
  claim before csv.Writer.write_row(_, cells) {
    line = csv.Writer.write_row.calls.size
    if line == 0 {
      cells == headings
    } else {
      line <= found.rows.size and is_line_for(cells, found.rows[line - 1], found.plots, found.acres)
    }
  }

  var sheet = csv.Writer.for_people(',', [:words])
  sheet.write_row(headings)
  for row in found.rows { sheet.write_row(cells_of(row, found.plots, found.acres)) }

  sheet
}

fn cells_of(row: TableRow, plots: Int, acres: Area) -> List<Text> {
  claim is_line_for(result, row, plots, acres)

  report.cells_of(row.per_acre.value, plots) + [
    "{acres}",
    "{row.total_trees}",
    "{row.total_basal_area}",
    report.blank_if_none(row.trees_error_percent),
    report.blank_if_none(row.basal_area_error_percent),
  ]
}

spec fn is_line_for(cells: [Text], row: TableRow, plots: Int, acres: Area) -> Bool {
  cells.size == 13
    and report.is_line_for(cells[..8], row.per_acre.value, plots)
    and Area.read(cells[8]) == acres
    and cells[9].to_int() == row.total_trees
    and report.shows(cells[10], row.total_basal_area)
    and report.shows(cells[11], row.trees_error_percent)
    and report.shows(cells[12], row.basal_area_error_percent)
}
