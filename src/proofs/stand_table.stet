// Why a group's shares, which leave out the plots that lack its trees, give the figures for all.
part of stand_table

// Whether `shares` stands for the group's amounts on all of the plots, though it has no zeros.
spec fn are_shares_of(shares: [Share], plots: [Tally], group: Group) -> Bool {
  identical(
    shares.map(share => share.trees_per_acre),
    without_zeros(trees_per_acre_by_plot(plots, group)),
  )
    and have_same_sums(
      shares.map(share => share.basal_area_per_acre.units),
      basal_area_by_plot(plots, group),
    )
}

spec fn shares_in(found: Map<Group, List<Share>>, group: Group) -> [Share] {
  if found.get(group) is some(shares) { shares } else { [] }
}

spec fn with_share(shares: [Share], share: Share?) -> [Share] {
  if share is some(next) { shares + [next] } else { shares }
}

// `share` is the group's on the plot `at`, if it has a tree there.
proof fn one_more_plot(shares: [Share], plots: [Tally], at: Int, group: Group, share: Share?) {
  require 0 <= at < plots.size, are_shares_of(shares, plots[..at], group)
  require (share?.count else 0) == plots[at].count_in(group)
  require identical(share?.trees_per_acre else 0.0, plots[at].trees_per_acre_in(group))
  require if share is some(next) { tally.is_share_of(next, plots[at].factor) }
  claim are_shares_of(with_share(shares, share), plots[..at + 1], group)

  prove identical(plots[..at + 1], plots[..at] + [plots[at]])
  prove identical(
    trees_per_acre_by_plot(plots[..at + 1], group),
    trees_per_acre_by_plot(plots[..at], group) + [plots[at].trees_per_acre_in(group)],
  )
  prove identical(
    basal_area_by_plot(plots[..at + 1], group),
    basal_area_by_plot(plots[..at], group) + [plots[at].basal_area_in(group)],
  )
}

pub spec fn differ_only_in_species(one: [Tally], other: [Tally]) -> Bool {
  one.size == other.size and every at, plot in one { tally.differ_only_in_species(plot, other[at]) }
}

// The rows for all species are the same, whatever species the trees are given.
pub proof fn species_change_no_overall_row(one: [Tally], other: [Tally], row: Row) {
  require not one.is_empty(), differ_only_in_species(one, other), row.group.species is none
  claim if rows(one) returns first {
    if rows(other) returns second {
      if first.has(row) { second.has(row) }
    }
  }

  same_amounts(one, other, row.group)
  prove every twin: Row {
    if twin.group == row.group and has_right_figures(row, one) and has_right_figures(twin, other) {
      twin.trees_per_acre == row.trees_per_acre
        and twin.basal_area_per_acre == row.basal_area_per_acre
    }
  } by {
    estimate.exact_estimate_is_unique(
      row.basal_area_per_acre,
      twin.basal_area_per_acre,
      basal_area_by_plot(one, row.group),
    )
  }
}

proof fn same_amounts(one: [Tally], other: [Tally], group: Group) {
  require differ_only_in_species(one, other), group.species is none
  claim tallied(one, group) == tallied(other, group)
  claim identical(trees_per_acre_by_plot(one, group), trees_per_acre_by_plot(other, group))
  claim identical(basal_area_by_plot(one, group), basal_area_by_plot(other, group))

  if one.is_empty() { return }
  last = one.size - 1
  same_amounts(one[..last], other[..last], group)
  tally.species_change_no_total(one[last], other[last], group)
  prove identical(other, other[..last] + [other[last]])
}
