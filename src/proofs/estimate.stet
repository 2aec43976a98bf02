// Why leaving the zeros out of a sum of floats doesn't change a bit of it.
part of estimate

proof fn zeros_add_nothing(amounts: [F64]) {
  claim identical(without_zeros(amounts).sum(), amounts.sum())
  claim identical(amounts.sum() + 0.0, amounts.sum())

  last = amounts.last() else return
  earlier = amounts[..amounts.size - 1]
  zeros_add_nothing(earlier)
  zero_changes_no_sum(earlier.sum(), last)
}

// Adding zero changes only a negative zero, and a sum that starts from zero never is one.
proof fn zero_changes_no_sum(sum: F64, next: F64) {
  require identical(sum + 0.0, sum)
  claim identical(sum + next + 0.0, sum + next)
}

// Only one estimate is the true one, rounded.
pub proof fn exact_estimate_is_unique(one: Estimate, other: Estimate, amounts: [Int]) {
  require is_exact_estimate_of(one, amounts), is_exact_estimate_of(other, amounts)
  require not amounts.is_empty()
  claim one == other

  n = amounts.size
  total = amounts.sum()
  scatter = n * amounts.sum(amount => amount * amount) - total * total
  prove one == other by {
    nearest_root_is_unique(
      one.standard_error?.units else 0,
      other.standard_error?.units else 0,
      100 * scatter,
      n * n * (n - 1),
    )
  }
}

proof fn nearest_root_is_unique(one: Int, other: Int, top: Int, bottom: Int) {
  claim if bottom > 0
      and is_nearest_root(one, top, bottom)
      and is_nearest_root(other, top, bottom) {
    one == other
  }
}
