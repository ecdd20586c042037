// Caps and minimums.

import ./fraction { Fraction, Ratio }

internal type Limit = cap | minimum

// Whether the bound takes the amount's place. On a tie it doesn't.
internal fn Limit.applies(self, amount: Fraction, bound: Fraction) -> Bool {
  match self {
    :cap => amount.compare(bound) > 0
    :minimum => amount.compare(bound) < 0
  }
}

// What an amount comes to under this limit.
internal spec fn Limit.outcome(self, amount: Ratio, bound: Ratio) -> Ratio {
  is_beyond = match self {
    :cap => bound.is_below(amount)
    :minimum => amount.is_below(bound)
  }

  if is_beyond { bound } else { amount }
}
