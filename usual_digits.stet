// The digits that one number has when no step needs more of it.

import ./figure { Figure, fits_in }
import ./node { Node }
import ./places { Number, Roundings, prints_in_cents }

// An approximate number has at least this many significant digits, and this many places.
const min_approximate_digits = 4
const min_approximate_places = 2

// A number that would be exact with this many more places gets them, unless it's shown to the cent.
// That also keeps a result from being displayed at a tie, such as 0.125 as 0.13, which approximate
// operands might never reach.
const spare_places = 3

// Returns the figure for a quantity that's printed by itself.
internal fn usual_figure(node: Frozen<Node>) -> Figure {
  claim result.is_rounding_of(node.exact, :half_up)
  claim if prints_in_cents(node) { result.places == 2 }
  claim if node.measure.unit.has_cents() { result.places >= 2 }
  claim if node.is_given() { result.ratio().equals(node.exact.ratio()) }

  number = Number(node, Roundings())
  if number.is_in_cents { return Figure.of(node.exact, number.least_places) }
  Figure.of(node.exact, snap_to_exact(number, usual_places(node)))
}

// Returns the places that a number has if it's approximate.
internal fn usual_places(node: Node) -> Size {
  value = node.exact
  if value.numerator.is_zero() { return node.places.written }

  // Ten bits are more than three digits, so this skips only places that are leading zeros.
  leading_bits = value.denominator.magnitude.bit_length() - value.numerator.magnitude.bit_length()
  fewest = max(min_approximate_places + node.measure.hidden_places(), node.places.written)
  var places = max(fewest, leading_bits * 3 / 10)
  while Figure.of(value, places).digit_count() < min_approximate_digits { places += 1 }
  places
}

// Returns the places that show a number exactly, if that takes few more than `wanted`, or fewer.
// Otherwise it returns `wanted`. Either way, the number has the places that it must keep.
internal fn snap_to_exact(number: Number, wanted: Size) -> Size {
  claim result >= number.least_places
  claim if number.node.is_given() { fits_in(number.node.exact, result) }

  value = number.node.exact
  longer = Figure.of(value, wanted + if number.is_in_cents { 0 } else { spare_places })
  places =
    max(number.least_places, if longer.is_exactly(value) { longer.needed_places() } else { wanted })
  proof figure.fits_in_more(value, number.least_places, places)
  places
}
