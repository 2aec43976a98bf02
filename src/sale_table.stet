// A sale's table: the rows of a stand table, over several stands.
import ./estimate { Figure }
import ./stand_table
import ./student
import ./tally { Group, Tally }
import ./weighted { Acres, Area, Figures, Part, Whole }

pub data Stand { acres: Acres, plots: List<Tally> } where not plots.is_empty()

pub data Row { group: Group, count: Int, trees: Figures<Int>, basal_area: Figures<Figure> }

// Returns a row for each group that has a tree in any stand, in the order of a stand's table.
pub fn rows(stands: [Stand]) -> List<Row> {
  require not stands.is_empty()

  whole = Whole { acres: acres_of(stands), t: t_for(stands) }
  var table_rows = parts_by_group(stands).map((group, parts) => row(group, parts, whole))
  table_rows.sort_by(each => stand_table.position(each.group))
  table_rows
}

pub fn acres_of(stands: [Stand]) -> Area { Area.units(stands.sum(stand => stand.acres.units)) }

fn t_for(stands: [Stand]) -> Figure? {
  if stands.any(stand => stand.plots.size == 1) { return none }
  student.t_95(stands.sum(stand => stand.plots.size) - stands.size)
}

fn parts_by_group(stands: [Stand]) -> Map<Group, List<Part>> {
  var found = Map<Group, List<Part>>()
  for stand in stands {
    for group, shares in stand_table.shares_by_group(stand.plots) {
      part = Part { acres: stand.acres, plots: stand.plots.size, shares }
      found.get_or_insert(group, []).push(part)
    }
  }

  found
}

fn row(group: Group, parts: [Part], whole: Whole) -> Row {
  Row {
    group,
    count: parts.sum(part => part.shares.sum(share => share.count)),
    trees: weighted.trees(parts, whole),
    basal_area: weighted.basal_area(parts, whole),
  }
}
