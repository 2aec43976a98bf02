// A sale's table as the office gets it, in JSON and as a sheet.
import format { Flat }
import json { Json }
import ./estimate { Figure }
import ./report
import ./sale_plots
import ./sale_table { Row, Stand }
import ./sheet { AsSheet }
import ./stand_plots
import ./state { Aliases, CruisedStand, Sale, State, UploadId }
import ./weighted { Acres, Area }

pub data TableRow {
  per_acre: Flat<report.TableRow>,
  total_trees: Int,
  total_basal_area: Figure,
  trees_error_percent: Figure?,
  basal_area_error_percent: Figure?,
}

pub TableRow is Json { writes_null = true }

pub data TableStand { stand: Text, acres: Acres, plots: Int }

pub data Table {
  sale: Text,
  acres: Area,
  plots: Int,
  stands: List<TableStand>,
  rows: List<TableRow>,
}

pub Table is Json

fn table_row(row: Row) -> TableRow {
  TableRow {
    per_acre: Flat(
      report.table_row(row.group, row.count, row.trees.per_acre, row.basal_area.per_acre)
    ),
    total_trees: row.trees.total,
    total_basal_area: row.basal_area.total,
    trees_error_percent: row.trees.error_percent,
    basal_area_error_percent: row.basal_area.error_percent,
  }
}

pub fn table_of(state: State, name: Str, sale: Sale) -> Table {
  stands = sale.closing?.stands else sale_plots.stands_with_uploads(state, sale.stands)
  aliases = sale.closing?.aliases else state.aliases()
  table_of_stands(name, stands_with_tallies(state, stands, aliases))
}

fn stands_with_tallies(state: State, stands: [CruisedStand], aliases: Aliases) -> List<Stand> {
  claim result.size == stands.size
  claim every at, each in stands {
    result[at].name == each.stand
      and result[at].acres == each.acres
      and result[at].plots == stand_plots.tallies_of(state, each.uploads, aliases)
  }

  stands.map(each => Stand {
    name: each.stand,
    acres: each.acres,
    plots: stand_plots.tallies_of(state, each.uploads, aliases),
  })
}

fn table_of_stands(name: Str, stands: [Stand]) -> Table {
  Table {
    sale: name,
    acres: sale_table.acres_of(stands),
    plots: stands.sum(each => each.plots.size),
    stands: stands.map(each => TableStand {
      stand: each.name,
      acres: each.acres,
      plots: each.plots.size,
    }),
    rows: sale_table.rows(stands).map(table_row),
  }
}

// Proves that a closed sale has the same table in any later state, whatever its aliases.
// State.rules keeps the sale as it is, and each saved upload too, but for its being withdrawn.
// Nothing calls this.
pub fn closed_table_never_changes(then: State, later: State, name: Str, sale: Sale) -> Bool {
  claim if sale.closing is not none and keeps_uploads(then, later) { succeeds and result }

  table_of(then, name, sale) == table_of(later, name, sale)
}

spec fn keeps_uploads(then: State, later: State) -> Bool {
  every id: UploadId {
    if then.uploads.row(id) is some(saved) { later.uploads.row(id)?.upload == saved.upload }
  }
}

pub fn json_of(found: Table) -> Text { json.encode(found) }

pub Table is AsSheet {
  Row = TableRow

  // Closed sales' sheets have these, so they can't be reworded as a stand's can (NOTES.md, 11).
  headings = [
    "Species",
    "Diameter class (in)",
    "Plots in sale",
    "Trees counted",
    "Trees per acre",
    "Trees per acre SE",
    "Basal area (sq ft per acre)",
    "Basal area SE",
    "Sale acres",
    "Total trees",
    "Total basal area (sq ft)",
    "Trees error (% at 95%)",
    "Basal area error (% at 95%)",
  ]

  fn sheet_rows(self) -> [TableRow] {
    claim result == @rows

    @rows
  }

  fn cells_of(self, row: TableRow) -> List<Text> {
    report.cells_of(row.per_acre.value, @plots) + [
      "{@acres}",
      "{row.total_trees}",
      "{row.total_basal_area}",
      report.blank_if_none(row.trees_error_percent),
      report.blank_if_none(row.basal_area_error_percent),
    ]
  }

  spec fn is_line_for(self, cells: [Text], row: TableRow) -> Bool {
    cells.size == 13
      and report.is_line_for(cells[..8], row.per_acre.value, @plots)
      and Area.read(cells[8]) == @acres
      and cells[9].to_int() == row.total_trees
      and report.shows(cells[10], row.total_basal_area)
      and report.shows(cells[11], row.trees_error_percent)
      and report.shows(cells[12], row.basal_area_error_percent)
  }
}
