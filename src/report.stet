// What the reports of a stand and of a sale have in common: a row's figures per acre, as they're
// shown in the JSON and in the sheet.
import json { Json }
import ./estimate { Estimate, Figure }
import ./tally { Group }

// A species or a class that's none marks a total.
pub data TableRow {
  species: Text?,
  diameter_class: Int?,
  trees_counted: Int,
  trees_per_acre: Figure,
  trees_per_acre_se: Figure?,
  basal_area_per_acre: Figure,
  basal_area_per_acre_se: Figure?,
}

pub TableRow is Json { writes_null = true }

pub fn table_row(group: Group, count: Int, trees: Estimate, basal_area: Estimate) -> TableRow {
  TableRow {
    species: group.species,
    diameter_class: group.class,
    trees_counted: count,
    trees_per_acre: trees.mean,
    trees_per_acre_se: trees.standard_error,
    basal_area_per_acre: basal_area.mean,
    basal_area_per_acre_se: basal_area.standard_error,
  }
}

pub fn cells_of(row: TableRow, plots: Int) -> List<Text> {
  claim is_line_for(result, row, plots)

  [
    row.species else "All species",
    if row.diameter_class is some(class) { "{class}" } else { "All classes" },
    "{plots}",
    "{row.trees_counted}",
    "{row.trees_per_acre}",
    blank_if_none(row.trees_per_acre_se),
    "{row.basal_area_per_acre}",
    blank_if_none(row.basal_area_per_acre_se),
  ]
}

pub spec fn is_line_for(cells: [Text], row: TableRow, plots: Int) -> Bool {
  cells.size == 8
    and cells[0] == (row.species else "All species")
    and cells[1].to_int() == row.diameter_class
    and cells[2].to_int() == plots
    and cells[3].to_int() == row.trees_counted
    and shows(cells[4], row.trees_per_acre)
    and shows(cells[5], row.trees_per_acre_se)
    and shows(cells[6], row.basal_area_per_acre)
    and shows(cells[7], row.basal_area_per_acre_se)
}

// A cell reads back as its figure, and is blank if there's none.
pub spec fn shows(cell: Str, figure: Figure?) -> Bool {
  if figure is none { cell == "" } else { Figure.read(cell) == figure }
}

pub fn blank_if_none(figure: Figure?) -> Text {
  if figure is some(known) { "{known}" } else { "" }
}
