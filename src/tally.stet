// One plot's tally, and what its trees stand for on an acre.
import math { pi }

// A tree's diameter at breast height, in inches.
pub type Diameter = Decimal(2) where 0 < it <= 500

pub type SquareFeet = Decimal(2)

// A gauge's basal area factor: the square feet per acre that each counted tree stands for.
pub type Factor = SquareFeet where 0 < it <= 1_000

pub data Tree { species: Text, diameter: Diameter }

pub const max_trees_per_plot = 500

// The trees that were counted from one plot center. There may be none.
pub data Tally { factor: Factor, trees: List<Tree> } where trees.size <= max_trees_per_plot

// Returns the two-inch class, as its even midpoint. The 12-inch class is from 11.00 to 12.99.
pub fn diameter_class(diameter: Diameter) -> Int {
  // The diameter is in this class, and in no other.
  claim every class: Int { is_in_class(diameter, class) == (class == result) }

  // One that's on a boundary, which is an odd number of inches, goes to the class above it.
  claim if diameter.units % 200 == 100 { result * 100 > diameter.units }

  (diameter.units + 100) / 200 * 2
}

// A diameter's units are hundredths of an inch.
spec fn is_in_class(diameter: Diameter, class: Int) -> Bool {
  class % 2 == 0 and (class - 1) * 100 <= diameter.units < (class + 1) * 100
}

// Returns how many trees per acre one counted tree stands for.
pub fn trees_per_acre(factor: Factor, diameter: Diameter) -> F64 {
  // Together they have the factor's basal area, whatever their size.
  claim (result * circle_area(F64(diameter) / 12.0) - F64(factor)).abs() <= F64(factor) * 1e-12
  claim result > 0.0

  F64(factor) / basal_area(diameter)
}

spec fn circle_area(width: F64) -> F64 { pi * (width / 2.0) * (width / 2.0) }

// On a plot, trees per acre times basal area per tree adds up to the factor times the count.
pub proof fn basal_area_adds_up(factor: Factor, trees: [Tree]) {
  require trees.size <= max_trees_per_plot

  claim (summed_basal_area(factor, trees) - F64(factor) * F64(trees.size)).abs()
    <= F64(factor) * F64(trees.size) * 1e-11

  last = trees.last() else return
  earlier = trees[..trees.size - 1]
  basal_area_adds_up(factor, earlier)
  part = trees_per_acre(factor, last.diameter) * circle_area(F64(last.diameter) / 12.0)
  prove identical(summed_basal_area(factor, trees), summed_basal_area(factor, earlier) + part)
  error_stays_small(summed_basal_area(factor, earlier), part, F64(factor), earlier.size)
}

proof fn error_stays_small(sum: F64, part: F64, factor: F64, count: Int) {
  require 0 <= count < max_trees_per_plot, 0.009 <= factor <= 1001.0
  require (sum - factor * F64(count)).abs() <= factor * F64(count) * 1e-11
  require (part - factor).abs() <= factor * 1e-12
  claim (sum + part - factor * F64(count + 1)).abs() <= factor * F64(count + 1) * 1e-11
}

spec fn summed_basal_area(factor: Factor, trees: [Tree]) -> F64 {
  trees.sum(tree => trees_per_acre(factor, tree.diameter) * circle_area(F64(tree.diameter) / 12.0))
}

// The area of a trunk's cross-section, in square feet.
fn basal_area(diameter: Diameter) -> F64 {
  inches = F64(diameter)
  pi * inches * inches / 576.0
}

// The trees that one row of a stand table is about. A field that's none takes them all, so a group
// can be a species' total, a class's total or the stand's.
pub data Group { species: Text?, class: Int? }

pub const all_trees = Group { species: none, class: none }

pub spec fn is_in_group(tree: Tree, group: Group) -> Bool {
  (group.species is none or group.species == tree.species)
    and (group.class is none or group.class == diameter_class(tree.diameter))
}

// What the trees of one group stand for on one plot. The basal area is exact.
pub data Share { count: Int = 0, trees_per_acre: F64 = 0.0, basal_area_per_acre: SquareFeet = 0 }

// What a group comes to on one plot. Each of these is zero if it has no tree there.
pub spec fn Tally.count_in(self, group: Group) -> Int {
  @trees.count(tree => is_in_group(tree, group))
}

pub spec fn Tally.trees_per_acre_in(self, group: Group) -> F64 { expanded(@factor, @trees, group) }

// This is in hundredths of a square foot, as a factor's units are.
pub spec fn Tally.basal_area_in(self, group: Group) -> Int { @factor.units * @count_in(group) }

spec fn expanded(factor: Factor, trees: [Tree], group: Group) -> F64 {
  trees.filter(tree => is_in_group(tree, group)).sum(tree => trees_per_acre(factor, tree.diameter))
}

pub spec fn differ_only_in_species(one: Tally, other: Tally) -> Bool {
  one.factor == other.factor and have_same_diameters(one.trees, other.trees)
}

spec fn have_same_diameters(one: [Tree], other: [Tree]) -> Bool {
  one.size == other.size and every at, tree in one { other[at].diameter == tree.diameter }
}

// A group of all species comes to the same on a plot, whatever species its trees are given.
pub proof fn species_change_no_total(one: Tally, other: Tally, group: Group) {
  require differ_only_in_species(one, other), group.species is none
  claim one.count_in(group) == other.count_in(group)
  claim identical(one.trees_per_acre_in(group), other.trees_per_acre_in(group))

  same_diameters_same_total(one.factor, one.trees, other.trees, group)
}

proof fn same_diameters_same_total(factor: Factor, one: [Tree], other: [Tree], group: Group) {
  require have_same_diameters(one, other), group.species is none
  claim one.count(tree => is_in_group(tree, group)) == other.count(tree => is_in_group(tree, group))
  claim identical(expanded(factor, one, group), expanded(factor, other, group))

  if one.is_empty() { return }
  last = one.size - 1
  same_diameters_same_total(factor, one[..last], other[..last], group)
  prove identical(one, one[..last] + [one[last]])
  prove identical(other, other[..last] + [other[last]])
}

// Returns the share of each group that has a tree on this plot.
pub fn Tally.shares(self) -> Map<Group, Share> {
  // Each tree is counted once in every group that it's in, and in no other.
  claim every group: Group { (result.get(group)?.count else 0) == @count_in(group) }

  // A group's trees per acre are the sum of what each of its trees stands for.
  claim every group: Group {
    identical(result.get(group)?.trees_per_acre else 0.0, @trees_per_acre_in(group))
  }

  claim every _, share in result { is_share_of(share, @factor) }

  var shares = Map<Group, Share>()
  for at, tree in @trees {
    invariant every group: Group {
      (shares.get(group)?.count else 0) == @trees[..at].count(each => is_in_group(each, group))
    }

    invariant every group: Group {
      identical(shares.get(group)?.trees_per_acre else 0.0, expanded(@factor, @trees[..at], group))
    }

    invariant every _, share in shares { is_share_of(share, @factor) }

    class = diameter_class(tree.diameter)
    add_tree(edit shares, Group { species: tree.species, class }, @factor, tree)
    add_tree(edit shares, Group { species: tree.species, class: none }, @factor, tree)
    add_tree(edit shares, Group { species: none, class }, @factor, tree)
    add_tree(edit shares, all_trees, @factor, tree)
  }

  shares
}

// A share has some trees, and its basal area is the factor times their count.
pub spec fn is_share_of(share: Share, factor: Factor) -> Bool {
  share.count > 0
    and share.trees_per_acre > 0.0
    and share.basal_area_per_acre.units == factor.units * share.count
}

fn add_tree(edit shares: Map<Group, Share>, group: Group, factor: Factor, tree: Tree) {
  claim if every _, share in old shares { is_share_of(share, factor) } {
    every _, share in shares { is_share_of(share, factor) }
  }

  edit share = shares.get_or_insert(group, Share {})
  share.count += 1
  share.trees_per_acre += trees_per_acre(factor, tree.diameter)
  share.basal_area_per_acre += factor
}
