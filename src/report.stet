// A stand's table as the office gets it, from the saved uploads to the JSON and the sheet.
import csv
import error
import json { Json }
import ./estimate { Figure }
import ./names { Name }
import ./stand_table { Row }
import ./state { State }

// A species or a class that's none marks a total.
pub data TableRow {
  species: Text?,
  diameter_class: Int?,
  trees_counted: Int,
  trees_per_acre: Figure,
  trees_per_acre_se: Figure?,
  basal_area_per_acre: Figure,
  basal_area_per_acre_se: Figure?,
}

pub TableRow is Json { writes_null = true }

pub data Table { stand: Text, plots: Int, rows: List<TableRow> }
pub Table is Json

fn table_row(row: Row) -> TableRow {
  TableRow {
    species: row.group.species,
    diameter_class: row.group.class,
    trees_counted: row.count,
    trees_per_acre: row.trees_per_acre.mean,
    trees_per_acre_se: row.trees_per_acre.standard_error,
    basal_area_per_acre: row.basal_area_per_acre.mean,
    basal_area_per_acre_se: row.basal_area_per_acre.standard_error,
  }
}

// The plots are read in the order of their numbers, so the order that they arrived in can't affect
// the rounding.
pub fn table_of(state: State, stand: Name) -> Table {
  name = names.canonical(stand)
  plots = state.uploads.all_by(it => it.plot).under(name).map(row => row.value().upload.tally)
  if plots.is_empty() { fail error.not_found("that stand has no plots") }
  Table { stand: name, plots: plots.size, rows: stand_table.rows(plots).map(table_row) }
}

// A sheet for people keeps a spreadsheet from running a species' name as a formula.
pub fn sheet_of(found: Table) -> csv.Writer {
  var sheet = csv.Writer.for_people(',', [:words])
  sheet.write_row([
    "Species",
    "Diameter class (in)",
    "Plots in stand",
    "Trees counted",
    "Trees per acre",
    "Trees per acre SE",
    "Basal area (sq ft per acre)",
    "Basal area SE",
  ])

  for row in found.rows {
    sheet.write_row([
      row.species else "All species",
      if row.diameter_class is some(class) { "{class}" } else { "All classes" },
      "{found.plots}",
      "{row.trees_counted}",
      "{row.trees_per_acre}",
      blank_if_none(row.trees_per_acre_se),
      "{row.basal_area_per_acre}",
      blank_if_none(row.basal_area_per_acre_se),
    ])
  }

  sheet
}

fn blank_if_none(figure: Figure?) -> Text {
  if figure is some(known) { "{known}" } else { "" }
}
