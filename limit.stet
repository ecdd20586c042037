// Caps and minimums.

import ./fraction { Fraction }

internal type Limit = cap | minimum

// Whether the bound takes the amount's place. On a tie it doesn't.
internal fn Limit.applies(self, amount: Fraction, bound: Fraction) -> Bool {
  match self {
    :cap => amount.compare(bound) > 0
    :minimum => amount.compare(bound) < 0
  }
}
