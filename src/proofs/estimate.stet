// Why leaving the zeros out of a sum of floats doesn't change a bit of it.
part of estimate

proof fn zeros_add_nothing(amounts: [F64]) {
  claim identical(without_zeros(amounts).sum(), amounts.sum())
  claim identical(amounts.sum() + 0.0, amounts.sum())

  last = amounts.last() else return
  earlier = amounts[..amounts.size - 1]
  zeros_add_nothing(earlier)
  zero_changes_no_sum(earlier.sum(), last)
}

// Adding zero changes only a negative zero, and a sum that starts from zero never is one.
proof fn zero_changes_no_sum(sum: F64, next: F64) {
  require identical(sum + 0.0, sum)
  claim identical(sum + next + 0.0, sum + next)
}
