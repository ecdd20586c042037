// Any operation on a long fraction and a short one takes time in step with the long one's digits.
// A running total or product that's never rounded is a chain of these.

import showwork { Quantity, constant, from_int, product }

type Operation = plus | minus | times | divided_by | cap | minimum

fn Operation.of(self, a: Quantity, b: Quantity) -> Quantity {
  match self {
    :plus => a.plus(b)
    :minus => a.minus(b)
    :times => a.times(b)
    :divided_by => a.divided_by(b)
    :cap => a.at_most(b)
    :minimum => a.at_least(b)
  }
}

// Its numerator and denominator each have about 2^doublings digits.
fn long_fraction(doublings: Size) -> Quantity {
  var power = from_int(10).divided_by(from_int(11))
  for _ in 0..doublings { power = product([power, power]) }
  power.plus(from_int(1))
}

data Shape { operation: Operation, other: Text, is_long_first: Bool }

// This takes in rounding the result and printing it.
fn Shape.time_with(self, long: Quantity) -> Duration {
  short = constant(@other)
  (a, b) = if @is_long_first { (long, short) } else { (short, long) }
  start = Clock.monotonic()
  for _ in 0..5 {
    outcome = @operation.of(a, b)
    _ = "{outcome} {outcome.rounded(2, :half_up)}"
  }

  Clock.monotonic() - start
}

// With 32 times the digits, work that grows as their square takes 32 times as long for each. A busy
// machine can slow any one try, so there are several.
fn Shape.scales(self, long: Quantity, longer: Quantity) -> Bool {
  for _ in 0..5 {
    if @time_with(longer) < @time_with(long) * 32 * 4 { return true }
  }

  false
}

fn main() {
  (long, longer) = (long_fraction(12), long_fraction(17))
  var slow = List<Shape>()
  for operation in Operation.all {
    for other in ["3", "1.21", "-1.10007"] {
      for is_long_first in [true, false] {
        shape = Shape { operation, other, is_long_first }
        if not shape.scales(long, longer) { slow.push(shape) }
      }
    }
  }

  if not slow.is_empty() {
    panic("the time for each digit grows with their number in {slow}")
  }
}
