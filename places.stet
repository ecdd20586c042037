// The places that a number must keep, whatever digits are then chosen for it. They come from its
// own history (`Places`), and from how an explanation goes on to round it (`Roundings`).
// `Number.new` puts the two together, and the choice of digits goes by that.

import ./figure { Figure, fits_in }
import ./fraction { Fraction, Operator }
import ./measure { Measure }
import ./node { Node }

internal const cent_places = 2

// In any unit, a product or a quotient keeps at most this many of its operands' written places. So
// 3.10 × 5 is 15.50, but 19.90 × 0.5000 isn't 9.9500.
const max_written_in_product = 2

// What a quantity's history says of its places. Each operation has a function below, except for
// naming, which hands them on as they are.
internal type Places {
  // It was written with these, or rounded to them, or has them from its operands, so that a total
  // shows as 25.00. The zeros that money gains aren't counted, since they mustn't pass on.
  pub readonly written: Size,

  // If it's money that the program gave, these are the fewest that show it exactly.
  pub readonly given: Size? = none,

  // It's money that the program rounded to more than two places.
  is_finely_rounded: Bool = false,
}

internal fn Places.of_constant(number: Figure, measure: Measure) -> Places {
  given = if measure.unit.is_money() { number.needed_places() } else { none }
  Places { written: number.places, given }
}

internal fn Places.of_percent(number: Places) -> Places {
  Places { written: max(number.written, Measure.percent().hidden_places()) }
}

// Arithmetic makes a new amount, which is neither given nor rounded, even if it's just times 1.
internal fn Places.of_arithmetic(left: Places, operator: Operator, right: Places) -> Places {
  most = max(left.written, right.written)
  written = if operator is :plus | :minus { most } else { min(most, max_written_in_product) }
  Places { written }
}

internal fn Places.of_rounding(places: Size, measure: Measure) -> Places {
  Places { written: places, is_finely_rounded: places > cent_places and measure.unit.is_money() }
}

// A limit hands on the places of the side that it chose, which on a tie is the amount.
internal fn Places.of_limit(chosen: Node, other: Node, measure: Measure) -> Places {
  // Only `given` can also come from the other side of a tie, so that $1 ÷ 8, capped at $0.125,
  // doesn't print as $0.13. A rounding of that side isn't handed on.
  given = chosen.places.given
    else if other.exact == chosen.exact { other.places.given } else { none }
  Places {
    written: max(chosen.places.written, measure.hidden_places()),  // A plain 0 may become 0%.
    given,
    is_finely_rounded: chosen.places.is_finely_rounded,
  }
}

// Whether it's money that was worked out, and wasn't rounded to more than two places.
internal spec fn prints_in_cents(node: Node) -> Bool {
  node.measure.unit.is_money() and node.places.given is none and not node.places.is_finely_rounded
}

// Returns the places that it's filled out to with zeros. Money that was given drops the zeros that
// it was written with, but not those that it was rounded to.
fn Places.filled(self, measure: Measure) -> Size {
  exact = @given else @written
  places = if @is_finely_rounded { max(exact, @written) } else { exact }
  if measure.unit.has_cents() { max(places, cent_places) } else { places }
}

// The roundings of one quantity that an explanation covers. Its own history can't tell of them,
// since they came later.
internal type Roundings {
  folded_places: Size = 0,  // The most places of any that changed nothing, and so was left out.
  is_any_shown: Bool = false,
}

internal fn Roundings.new() -> Roundings { Roundings {} }

internal fn Roundings.add_folded(edit self, places: Size) {
  @folded_places = max(@folded_places, places)
}

internal fn Roundings.add_shown(edit self) { @is_any_shown = true }

internal fn Roundings.add_all(edit self, other: Roundings) {
  @add_folded(other.folded_places)
  if other.is_any_shown { @add_shown() }
}

// A quantity that's to be displayed, with all that it must keep there.
internal type Number {
  pub readonly node: Frozen<Node>,
  pub readonly least_places: Size,    // It has these even if they're zeros.
  pub readonly rounded_places: Size,  // It has these unless they're zeros at its end.
  pub readonly is_in_cents: Bool,     // It's cut to two places, unless a step needs more.
}
  // What the program gave is exact, and has its zeros.
  claim if @node.is_given() {
    @least_places >= @node.places.filled(@node.measure) and fits_in(@node.exact, @least_places)
  }

// `step_places` is what the number's own step rounds to, if it has a step that rounds.
internal fn Number.new(
  take node: Frozen<Node>,
  roundings: Roundings,
  step_places: Size = 0,
) -> Number {
  // A rounding that was folded keeps a number exact, but adds no zeros. So $1,234.57 × 8.25% is
  // $101.852025, and not $101.85, whether it's then rounded to six places or to eight.
  rounded_places = max(step_places, roundings.folded_places)

  // Two places would hide what was given, what it was rounded to, or what it's rounded from.
  needs_more = node.places.given is not none
    or node.places.is_finely_rounded
    or rounded_places > cent_places
    or roundings.is_any_shown
  is_in_cents = not needs_more and node.measure.unit.is_money()
  least_places = if is_in_cents {
    cent_places
  } else {
    max(step_places, node.places.filled(node.measure))
  }

  proof if node.is_given() {
    figure.fits_in_more(node.exact, node.places.given else node.places.written, least_places)
  }

  Number { node, least_places, rounded_places, is_in_cents }
}

internal fn Number.is_money(self) -> Bool { @node.measure.unit.is_money() }
