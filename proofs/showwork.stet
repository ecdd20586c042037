part of showwork

// Whatever equals the running total combined with the next quantity is the next running total.
proof fn one_more_combined(
  start: Int,
  operator: Operator,
  quantities: [Quantity],
  at: Size,
  total: Ratio,
) {
  require at < quantities.size, total.equals(all_combined(start, operator, quantities[..at]))

  spec next = quantities[at].ratio()
  claim every outcome: Ratio {
    if outcome.equals(total.combined(operator, next)) {
      outcome.equals(all_combined(start, operator, quantities[..at + 1]))
    }
  }

  before = all_combined(start, operator, quantities[..at])
  if total.combined(operator, next).bottom != 0 {
    fraction.equal_operands(operator, total, next, before, next)
  }
}
