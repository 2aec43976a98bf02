// A stand table: trees and basal area per acre, by species and diameter class.
import ./estimate { Estimate }
import ./tally { Group, Share, Tally }

pub data Row {
  group: Group,
  count: Int,  // The trees that were counted, on all of the plots.
  trees_per_acre: Estimate,
  basal_area_per_acre: Estimate,
}

// Returns a row for each group that has a tree, in the order of species and then class, with each
// total after what it adds up. The stand's total comes last, and is there even if it's zero.
pub fn rows(plots: [Tally]) -> List<Row> {
  require not plots.is_empty()

  // A single plot has no standard errors, and more plots have them all.
  claim every row in result {
    (row.trees_per_acre.standard_error is none) == (plots.size == 1)
      and (row.basal_area_per_acre.standard_error is none) == (plots.size == 1)
  }

  var shares_by_group = Map<Group, List<Share>>()
  shares_by_group[tally.all_trees] = []
  for plot in plots {
    for group, share in plot.shares() { shares_by_group.get_or_insert(group, []).push(share) }
  }

  var table_rows = shares_by_group.map((group, shares) => row(group, shares, plots.size))
  table_rows.sort_by(each => position(each.group))
  table_rows
}

// A total has a standard error of its own, since those of its parts don't add up.
fn row(group: Group, shares: [Share], plots: Int) -> Row {
  Row {
    group,
    count: shares.sum(share => share.count),
    trees_per_acre: estimate.estimate(shares.map(share => share.trees_per_acre), plots),
    basal_area_per_acre: estimate.estimate(
      shares.map(share => F64(share.basal_area_per_acre)),
      plots,
    ),
  }
}

fn position(group: Group) -> (Bool, Text, Bool, Int) {
  (group.species is none, group.species else "", group.class is none, group.class else 0)
}
