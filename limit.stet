// Caps and minimums.

import ./fraction { Fraction, Ratio }

internal type Limit = cap | minimum

// Whether the bound takes the amount's place. On a tie it doesn't.
internal fn Limit.applies(self, amount: Fraction, bound: Fraction) -> Bool {
  claim result == @is_passed(amount.ratio(), bound.ratio())

  match self {
    :cap => amount.compare(bound) > 0
    :minimum => amount.compare(bound) < 0
  }
}

internal spec fn Limit.is_passed(self, amount: Ratio, bound: Ratio) -> Bool {
  match self {
    :cap => bound.is_below(amount)
    :minimum => amount.is_below(bound)
  }
}

// What an amount comes to under this limit.
internal spec fn Limit.outcome(self, amount: Ratio, bound: Ratio) -> Ratio {
  if @is_passed(amount, bound) { bound } else { amount }
}
