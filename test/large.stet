// Explains calculations that are far longer than a person would read, and far deeper than a stack.

import showwork { Quantity, constant, from_int, input, sum }

fn check(answer: Quantity, step_count: Int, last_line: Str) {
  explanation = answer.explain()
  text = "{explanation}"
  if explanation.steps.size != step_count or not text.ends_with(last_line) {
    panic("got {explanation.steps.size} steps, which end in {text.last_bytes(300)}")
  }
}

fn long_invoice() {
  items = List.filled_by(200_000, n => input("item {n}", "{n}.99"))
  check(sum(items), 18_182, "= 20000098000.00")
}

fn long_timesheet() {
  rate = input("rate", "$85.00/h")
  charges = List.filled_by(50_000, n => input("job {n}", "{n}.5 h").times(rate))
  check(sum(charges).times(input("tax rate", "8.25%")), 10_000, "= $8,765,625,000.00")
}

// Every share has the same value, and needs more than its cents. Every fee is half a cent that its
// share can't reach.
fn equal_shares() {
  shares = List.filled_by(30_000, n => {
    input("bill {n}", "$1").divided_by(from_int(3)).named("share {n}")
  })

  fees = List.filled_by(shares.size, n => shares[n].times(constant("0.375")).named("fee {n}"))
  check(sum(fees), 62_728, "= $3,750.00")
}

fn deep_nesting() {
  var nested = input("x", "0")
  for _ in 0..200_000 { nested = from_int(1).minus(nested) }
  check(nested, 18_182, "= 0")
}

fn running_maximum() {
  var highest = from_int(0)
  for n in 0..20_000 {
    highest = highest.at_least(from_int(n).divided_by(from_int(7)))
  }

  check(highest, 40_000, "answer before the minimum is less than step 39998.")
}

// The balances are from Python's fractions. On three days of the century, there's nothing to round.
fn daily_interest() {
  rate = input("yearly rate", "0.05").divided_by(constant("365")).named("daily rate")
  var rounded = input("deposit", "1000.00"), unrounded = rounded
  for day in 0..36_500 {
    rounded = rounded.plus(rounded.times(rate).rounded(2, :half_even)).named("day {day}")
  }

  for day in 0..1825 {
    unrounded = unrounded.plus(unrounded.times(rate)).named("day {day}")
  }

  check(rounded, 109_495, "= 148334.96")
  check(unrounded, 1826, "≈ 1284.00")
}

fn main() {
  long_invoice()
  long_timesheet()
  equal_shares()
  deep_nesting()
  running_maximum()
  daily_interest()
}
