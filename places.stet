// The places that a number must keep, whatever digits are then chosen for it.

import ./figure { Figure, fits_in }
import ./fraction { Fraction, Operator }
import ./measure { Measure }
import ./node { Node }

internal const cent_places = 2

// In any unit, a product or a quotient keeps at most this many of its operands' written places. So
// 3.10 × 5 is 15.50, but 19.90 × 0.5000 isn't 9.9500.
const max_written_in_product = 2

// What a quantity's history says of its places. Each operation has a function below, except for
// naming, which hands them on as they are.
internal type Places {
  // It was written with these, or rounded to them, or has them from its operands, so that a total
  // shows as 25.00. The zeros that money gains aren't counted, since they mustn't pass on.
  pub readonly written: Size,

  // If it's money that the program gave, these are the fewest that show it exactly.
  pub readonly given: Size? = none,

  // It's money that the program rounded to more than two places.
  is_finely_rounded: Bool = false,
}

internal fn Places.of_constant(number: Figure, measure: Measure) -> Places {
  given = if measure.unit.is_money() { number.needed_places() } else { none }
  Places { written: number.places, given }
}

internal fn Places.of_percent(number: Places) -> Places {
  Places { written: max(number.written, Measure.percent().hidden_places()) }
}

// Arithmetic makes a new amount, which is neither given nor rounded, even if it's just times 1.
internal fn Places.of_arithmetic(left: Places, operator: Operator, right: Places) -> Places {
  most = max(left.written, right.written)
  written = if operator is :plus | :minus { most } else { min(most, max_written_in_product) }
  Places { written }
}

internal fn Places.of_rounding(places: Size, measure: Measure) -> Places {
  Places { written: places, is_finely_rounded: places > cent_places and measure.unit.is_money() }
}

// A limit hands on the places of the side that it chose, which on a tie is the amount.
internal fn Places.of_limit(chosen: Node, other: Node, measure: Measure) -> Places {
  // Only `given` can also come from the other side of a tie, so that $1 ÷ 8, capped at $0.125,
  // doesn't print as $0.13. A rounding of that side isn't handed on.
  given = chosen.places.given
    else if other.exact == chosen.exact { other.places.given } else { none }
  Places {
    written: max(chosen.places.written, measure.hidden_places()),  // A plain 0 may become 0%.
    given,
    is_finely_rounded: chosen.places.is_finely_rounded,
  }
}

// Whether it's money that was worked out, and so is printed by itself to the cent.
internal fn Places.are_cents(self, measure: Measure) -> Bool {
  @given is none and not @is_finely_rounded and measure.unit.is_money()
}

// Returns the places that it's filled out to with zeros. Money that was given drops the zeros that
// it was written with, but not those that it was rounded to.
internal fn Places.least(self, measure: Measure) -> Size {
  exact = @given else @written
  places = if @is_finely_rounded { max(exact, @written) } else { exact }
  if measure.unit.has_cents() { max(places, cent_places) } else { places }
}
