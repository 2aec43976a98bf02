// A stand table: trees and basal area per acre, by species and diameter class.
part proofs/stand_table

import ./estimate { Estimate, have_same_sums, is_estimate_of, is_exact_estimate_of, without_zeros }
import ./tally { Group, Share, Tally }

pub data Row {
  group: Group,
  count: Int,  // The trees that were counted, on all of the plots.
  trees_per_acre: Estimate,
  basal_area_per_acre: Estimate,
}

// Returns a row for each group that has a tree, in the order of species and then class, with each
// total after what it adds up. The stand's total comes last, and is there even if it's zero.
pub fn rows(plots: [Tally]) -> List<Row> {
  require not plots.is_empty()

  // A single plot has no standard errors, and more plots have them all.
  claim every row in result {
    (row.trees_per_acre.standard_error is none) == (plots.size == 1)
      and (row.basal_area_per_acre.standard_error is none) == (plots.size == 1)
  }

  // No tree is left out of a row that it belongs in, or counted in one twice.
  claim every row in result { row.count == tallied(plots, row.group) }
  claim every group: Group {
    if tallied(plots, group) > 0 {
      any row in result { row.group == group }
    }
  }

  // No group has two rows. The stand's total is always there, and no other row is without trees.
  claim result.all_distinct(row => row.group)
  claim any row in result { row.group == tally.all_trees }
  claim every row in result { row.count > 0 or row.group == tally.all_trees }

  // A row's figures are over all of the stand's plots, with a zero for each that lacks its trees.
  claim every row in result { has_right_figures(row, plots) }

  var table_rows = shares_by_group(plots).map((group, shares) => row(group, shares, plots.size))
  prove table_rows.all_distinct(each => each.group)
  table_rows.sort_by(each => position(each.group))
  table_rows
}

pub spec fn tallied(plots: [Tally], group: Group) -> Int { plots.sum(plot => plot.count_in(group)) }

pub spec fn has_right_figures(row: Row, plots: [Tally]) -> Bool {
  is_estimate_of(row.trees_per_acre, trees_per_acre_by_plot(plots, row.group))
    and is_exact_estimate_of(row.basal_area_per_acre, basal_area_by_plot(plots, row.group))
}

spec fn trees_per_acre_by_plot(plots: [Tally], group: Group) -> [F64] {
  plots.map(plot => plot.trees_per_acre_in(group))
}

spec fn basal_area_by_plot(plots: [Tally], group: Group) -> [Int] {
  plots.map(plot => plot.basal_area_in(group))
}

// Gives each group its shares on the plots where it has a tree.
pub fn shares_by_group(plots: [Tally]) -> Map<Group, List<Share>> {
  claim every group: Group { counted(result, group) == tallied(plots, group) }
  claim every group: Group { are_shares_of(shares_in(result, group), plots, group) }
  claim result.has(tally.all_trees)
  claim every group: Group {
    if result.has(group) { group == tally.all_trees or tallied(plots, group) > 0 }
  }

  var found = Map<Group, List<Share>>()
  found[tally.all_trees] = []
  for at, plot in plots {
    invariant every group: Group { are_shares_of(shares_in(found, group), plots[..at], group) }

    spec before = found
    shares = plot.shares()
    add_plot(edit found, shares)
    prove every group: Group {
      are_shares_of(shares_in(found, group), plots[..at + 1], group)
    } by {
      one_more_plot(shares_in(before, group), plots, at, group, shares.get(group))
    }
  }

  found
}

fn add_plot(edit found: Map<Group, List<Share>>, shares: Map<Group, Share>) {
  claim every group: Group {
    counted(found, group) == counted(old found, group) + (shares.get(group)?.count else 0)
  }

  claim every group: Group {
    found.has(group) == ((old found).has(group) or shares.has(group))
  }

  claim every group: Group {
    identical(shares_in(found, group), with_share(shares_in(old found, group), shares.get(group)))
  }

  for group, share in shares { found.get_or_insert(group, []).push(share) }
}

pub spec fn counted(found: Map<Group, List<Share>>, group: Group) -> Int {
  if found.get(group) is some(shares) { shares.sum(share => share.count) } else { 0 }
}

// A total has a standard error of its own, since those of its parts don't add up.
fn row(group: Group, shares: [Share], plots: Int) -> Row {
  claim result.group == group and result.count == shares.sum(share => share.count)
  claim every tallies: List<Tally> {
    if tallies.size == plots and are_shares_of(shares, tallies, group) {
      has_right_figures(result, tallies)
    }
  }

  Row {
    group,
    count: shares.sum(share => share.count),
    trees_per_acre: estimate.estimate(shares.map(share => share.trees_per_acre), plots),
    basal_area_per_acre: estimate.estimate_exactly(
      shares.map(share => share.basal_area_per_acre.units),
      plots,
    ),
  }
}

pub fn position(group: Group) -> (Bool, Text, Bool, Int) {
  (group.species is none, group.species else "", group.class is none, group.class else 0)
}
