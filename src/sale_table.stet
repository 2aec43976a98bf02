// A sale's table: the rows of a stand table, over several stands.
import ./estimate { Figure }
import ./stand_table
import ./student
import ./tally { Group, Share, Tally }
import ./weighted { Acres, Area, Figures, Part, Whole }

pub data Stand { name: Text, acres: Acres, plots: List<Tally> } where not plots.is_empty()

pub data Row { group: Group, count: Int, trees: Figures<Int>, basal_area: Figures<Figure> }

// Returns a row for each group that has a tree in any stand, in the order of a stand's table.
pub fn rows(stands: [Stand]) -> List<Row> {
  require not stands.is_empty()

  // Each plot's trees are counted once in each row that they belong in.
  claim every row in result { row.count == tallied(stands, row.group) }
  claim every group: Group {
    if tallied(stands, group) > 0 {
      any row in result { row.group == group }
    }
  }

  claim result.all_distinct(row => row.group)

  // One stand with a single plot leaves no standard errors. Otherwise they're all there.
  claim every row in result {
    has_errors(row, not stands.any(stand => stand.plots.size == 1))
  }

  whole = Whole { acres: acres_of(stands), t: t_for(stands) }
  var table_rows = parts_by_group(stands).map((group, parts) => row(group, parts, whole))
  table_rows.sort_by(each => stand_table.position(each.group))
  table_rows
}

spec fn tallied(stands: [Stand], group: Group) -> Int {
  stands.sum(stand => stand_table.tallied(stand.plots, group))
}

spec fn has_errors(row: Row, is_expected: Bool) -> Bool {
  weighted.has_errors(row.trees, is_expected) and weighted.has_errors(row.basal_area, is_expected)
}

pub fn acres_of(stands: [Stand]) -> Area { Area.units(stands.sum(stand => stand.acres.units)) }

fn t_for(stands: [Stand]) -> Figure? {
  if stands.any(stand => stand.plots.size == 1) { return none }
  student.t_95(stands.sum(stand => stand.plots.size) - stands.size)
}

fn parts_by_group(stands: [Stand]) -> Map<Group, List<Part>> {
  claim every group: Group { count_of(parts_in(result, group)) == tallied(stands, group) }

  var found = Map<Group, List<Part>>()
  for stand in stands {
    add_stand(edit found, stand, stand_table.shares_by_group(stand.plots))
  }

  found
}

fn add_stand(edit found: Map<Group, List<Part>>, stand: Stand, by_group: Map<Group, List<Share>>) {
  claim every group: Group {
    count_of(parts_in(found, group))
      == count_of(parts_in(old found, group)) + stand_table.counted(by_group, group)
  }

  for group, shares in by_group {
    found.get_or_insert(group, [])
      .push(Part { acres: stand.acres, plots: stand.plots.size, shares })
  }
}

spec fn parts_in(found: Map<Group, List<Part>>, group: Group) -> [Part] {
  if found.get(group) is some(parts) { parts } else { [] }
}

spec fn count_of(parts: [Part]) -> Int { parts.sum(part => part.shares.sum(share => share.count)) }

fn row(group: Group, parts: [Part], whole: Whole) -> Row {
  claim result.group == group and result.count == count_of(parts)
  claim has_errors(result, whole.t is not none)

  Row {
    group,
    count: parts.sum(part => part.shares.sum(share => share.count)),
    trees: weighted.trees(parts, whole),
    basal_area: weighted.basal_area(parts, whole),
  }
}
