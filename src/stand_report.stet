// A stand's table as the office gets it, in JSON and as a sheet.
import error
import json { Json }
import ./estimate { Estimate }
import ./names { Name }
import ./report { TableRow }
import ./sheet { AsSheet }
import ./stand_plots { counts_in, tallies_of, uploads_of }
import ./stand_table { Row }
import ./state { State, UploadId }
import ./tally { Group }

pub data Table { stand: Text, plots: Int, rows: List<TableRow> }
pub Table is Json

pub fn table_of(state: State, stand: Name) -> Table {
  spec canonical = stand.lower_ascii()
  claim succeeds == any id: UploadId { counts_in(state, id, canonical) }
  claim if succeeds {
    tallies = tallies_of(state, uploads_of(state, canonical), state.aliases())
    result.stand == canonical
      and result.plots == tallies.size
      and result.rows.map(row => as_read(row)) == stand_table.rows(tallies)
  }

  name = names.canonical(stand)
  plots = tallies_of(state, uploads_of(state, name), state.aliases())
  if plots.is_empty() { fail error.not_found("that stand has no plots") }
  Table { stand: name, plots: plots.size, rows: stand_table.rows(plots).map(table_row) }
}

fn table_row(row: Row) -> TableRow {
  report.table_row(row.group, row.count, row.trees_per_acre, row.basal_area_per_acre)
}

// A row as a reader of the table takes it.
spec fn as_read(row: TableRow) -> Row {
  Row {
    group: Group { species: row.species, class: row.diameter_class },
    count: row.trees_counted,
    trees_per_acre: Estimate { mean: row.trees_per_acre, standard_error: row.trees_per_acre_se },
    basal_area_per_acre: Estimate {
      mean: row.basal_area_per_acre,
      standard_error: row.basal_area_per_acre_se,
    },
  }
}

pub fn json_of(found: Table) -> Text {
  // A reader gets every figure, and finds the same ones missing.
  claim json.try_decode<Table>(result) == found

  json.encode(found)
}

pub Table is AsSheet {
  Row = TableRow

  headings = [
    "Species",
    "Diameter class (in)",
    "Plots in stand",
    "Trees counted",
    "Trees per acre",
    "Trees per acre SE",
    "Basal area (sq ft per acre)",
    "Basal area SE",
  ]

  fn sheet_rows(self) -> [TableRow] {
    claim result == @rows

    @rows
  }

  fn cells_of(self, row: TableRow) -> List<Text> { report.cells_of(row, @plots) }

  spec fn is_line_for(self, cells: [Text], row: TableRow) -> Bool {
    report.is_line_for(cells, row, @plots)
  }
}
