// A stand's table as the office gets it, from the saved uploads to the JSON and the sheet.
import csv
import error
import json { Json }
import ./estimate { Estimate, Figure }
import ./names { Name }
import ./stand_plots { counts_in, tallies_of, uploads_of }
import ./stand_table { Row }
import ./state { State, UploadId }
import ./tally { Group }

// A species or a class that's none marks a total.
pub data TableRow {
  species: Text?,
  diameter_class: Int?,
  trees_counted: Int,
  trees_per_acre: Figure,
  trees_per_acre_se: Figure?,
  basal_area_per_acre: Figure,
  basal_area_per_acre_se: Figure?,
}

pub TableRow is Json { writes_null = true }

pub data Table { stand: Text, plots: Int, rows: List<TableRow> }
pub Table is Json

pub fn table_row(row: Row) -> TableRow {
  TableRow {
    species: row.group.species,
    diameter_class: row.group.class,
    trees_counted: row.count,
    trees_per_acre: row.trees_per_acre.mean,
    trees_per_acre_se: row.trees_per_acre.standard_error,
    basal_area_per_acre: row.basal_area_per_acre.mean,
    basal_area_per_acre_se: row.basal_area_per_acre.standard_error,
  }
}

// A row as a reader of the table takes it.
spec fn TableRow.as_read(self) -> Row {
  Row {
    group: Group { species: @species, class: @diameter_class },
    count: @trees_counted,
    trees_per_acre: Estimate { mean: @trees_per_acre, standard_error: @trees_per_acre_se },
    basal_area_per_acre: Estimate {
      mean: @basal_area_per_acre,
      standard_error: @basal_area_per_acre_se,
    },
  }
}

pub fn table_of(state: State, stand: Name) -> Table {
  spec canonical = stand.lower_ascii()
  claim succeeds == any id: UploadId { counts_in(state, id, canonical) }
  claim if succeeds {
    tallies = tallies_of(state, uploads_of(state, canonical), state.aliases())
    result.stand == canonical
      and result.plots == tallies.size
      and result.rows.map(row => row.as_read()) == stand_table.rows(tallies)
  }

  name = names.canonical(stand)
  plots = tallies_of(state, uploads_of(state, name), state.aliases())
  if plots.is_empty() { fail error.not_found("that stand has no plots") }
  Table { stand: name, plots: plots.size, rows: stand_table.rows(plots).map(table_row) }
}

pub fn json_of(found: Table) -> Text {
  // A reader gets every figure, and finds the same ones missing.
  claim json.try_decode<Table>(result) == found

  json.encode(found)
}

pub const headings: List<Text> = [
  "Species",
  "Diameter class (in)",
  "Plots in stand",
  "Trees counted",
  "Trees per acre",
  "Trees per acre SE",
  "Basal area (sq ft per acre)",
  "Basal area SE",
]

// A sheet for people keeps a spreadsheet from running a species' name as a formula.
pub fn sheet_of(found: Table) -> csv.Writer {
  // Under its headings, it has a line for each row, in order.
  claim csv.Writer.write_row.calls.size == found.rows.size + 1
  claim before csv.Writer.write_row(_, cells) {
    line = csv.Writer.write_row.calls.size
    if line == 0 {
      cells == headings
    } else {
      line <= found.rows.size and is_line_for(cells, found.rows[line - 1], found.plots)
    }
  }

  var sheet = csv.Writer.for_people(',', [:words])
  sheet.write_row(headings)
  for row in found.rows { sheet.write_row(cells_of(row, found.plots)) }

  sheet
}

pub fn cells_of(row: TableRow, plots: Int) -> List<Text> {
  claim is_line_for(result, row, plots)

  [
    row.species else "All species",
    if row.diameter_class is some(class) { "{class}" } else { "All classes" },
    "{plots}",
    "{row.trees_counted}",
    "{row.trees_per_acre}",
    blank_if_none(row.trees_per_acre_se),
    "{row.basal_area_per_acre}",
    blank_if_none(row.basal_area_per_acre_se),
  ]
}

pub spec fn is_line_for(cells: [Text], row: TableRow, plots: Int) -> Bool {
  cells.size == 8
    and cells[0] == (row.species else "All species")
    and cells[1].to_int() == row.diameter_class
    and cells[2].to_int() == plots
    and cells[3].to_int() == row.trees_counted
    and shows(cells[4], row.trees_per_acre)
    and shows(cells[5], row.trees_per_acre_se)
    and shows(cells[6], row.basal_area_per_acre)
    and shows(cells[7], row.basal_area_per_acre_se)
}

// A cell reads back as its figure, and is blank if there's none.
pub spec fn shows(cell: Str, figure: Figure?) -> Bool {
  if figure is none { cell == "" } else { Figure.read(cell) == figure }
}

pub fn blank_if_none(figure: Figure?) -> Text {
  if figure is some(known) { "{known}" } else { "" }
}
