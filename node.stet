// The record of a calculation: each operation, with its exact result and the operations it used.

import sha256 { Sha256 }
import ./figure { fits_in, rounds_to }
import ./fraction { Fraction, Operator }
import ./limit { Limit }
import ./measure { Measure }
import ./name { Name }
import ./places { Places }

internal type Kind =
  | constant
  | input(Name)
  | named(Name)
  | as_percent
  | arithmetic(Operator)
  | limited(Limit)  // The operands are the amount and the bound.
  | rounded(Size, Round)

// A hash of a node's whole history. Comparing two histories part by part would take exponential
// time where they share steps.
internal type Digest = [u8; 32]

internal type Node {
  pub readonly kind: Kind,
  pub readonly operands: List<Frozen<Node>>,
  pub readonly exact: Fraction,
  pub readonly measure: Measure,
  pub readonly places: Places,
  pub readonly digest: Digest,
}
  // The history is true: each value is what its operation gives.
  claim @kind.gives(@operands, @exact, @places.written)

  // So is each unit and percent sign, and unlike things were never added, subtracted or compared.
  claim @kind.gives_measure(@operands, @measure)

  // Money that the program gave has places that show it exactly.
  claim @kind.gives_places(@operands, @exact, @measure, @places)

spec fn Kind.gives(self, operands: [Frozen<Node>], value: Fraction, places: Size) -> Bool {
  match (self, operands) {
    (:constant | :input(_), []) => fits_in(value, places)
    (:named(_) | :as_percent, [a]) => value == a.exact
    (:arithmetic(operator), [a, b]) =>
      value.ratio().equals(a.exact.ratio().combined(operator, b.exact.ratio()))
    (:limited(limit), [a, b]) =>
      value.ratio().equals(limit.outcome(a.exact.ratio(), b.exact.ratio()))
    (:rounded(to, rounding), [a]) => rounds_to(a.exact.ratio(), to, rounding, value.ratio())
    else => false
  }
}

internal spec fn Kind.gives_measure(self, operands: [Frozen<Node>], measure: Measure) -> Bool {
  match (self, operands) {
    (:constant | :input(_), []) => true
    (:named(_) | :rounded(_, _), [a]) => measure == a.measure
    (:as_percent, [a]) => measure.is_percent and measure.unit == a.measure.unit
    (:arithmetic(:times), [a, b]) =>
      not measure.is_percent and measure.unit.is_product_of(a.measure.unit, b.measure.unit)
    (:arithmetic(:divided_by), [a, b]) =>
      not measure.is_percent and a.measure.unit.is_product_of(measure.unit, b.measure.unit)
    (:arithmetic(:plus | :minus) | :limited(_), [a, b]) => a.fits(b) and is_common(measure, a, b)
    else => false
  }
}

spec fn Kind.gives_places(
  self,
  operands: [Frozen<Node>],
  value: Fraction,
  measure: Measure,
  places: Places,
) -> Bool {
  (places.given is not none) == (measure.unit.is_money() and @gives_given_amount(operands, value))
    and if places.given is some(given) { fits_in(value, given) }
}

// An amount that the program gave is still that amount after a name or a limit hands it on.
spec fn Kind.gives_given_amount(self, operands: [Frozen<Node>], value: Fraction) -> Bool {
  match self {
    :constant | :input(_) => true
    :named(_) | :limited(_) =>
      operands.any(operand => operand.exact == value and operand.places.given is not none)
    :as_percent | :arithmetic(_) | :rounded(_, _) => false
  }
}

// Whether the program gave this number, and so has to see it exactly.
internal spec fn Node.is_given(self) -> Bool {
  @kind is :constant | :input(_) or @places.given is not none
}

internal spec fn Node.fits_anything(self) -> Bool {
  @exact.numerator.value() == 0 and @measure.unit.is_empty() and not @measure.is_percent
}

// Whether the two may be added, subtracted or compared.
internal spec fn Node.fits(self, other: Node) -> Bool {
  @measure.unit == other.measure.unit or @fits_anything() or other.fits_anything()
}

// Whether this is what a sum, a difference or a limit of the two should be written with.
internal spec fn is_common(measure: Measure, a: Node, b: Node) -> Bool {
  if a.fits_anything() { return measure == b.measure }
  if b.fits_anything() { return measure == a.measure }
  measure.unit == a.measure.unit
    and measure.is_percent == (a.measure.is_percent and b.measure.is_percent)
}

internal fn record(
  take kind: Kind,
  take operands: List<Frozen<Node>>,
  take exact: Fraction,
  take measure: Measure,
  places: Places,
) -> Frozen<Node> {
  proved require kind.gives(operands, exact, places.written), kind.gives_measure(operands, measure)
  proved require kind.gives_places(operands, exact, measure, places)

  var hash = Sha256.new()
  if kind is :arithmetic(operator) { hash.add(operator.symbol) } else { hash.add("{kind}\n") }

  // For any other node, these follow from its kind and its operands.
  if operands.is_empty() {
    hash.add("{exact} {places.written}")
    if not measure.is_plain() { hash.add(" {measure.unit} {measure.is_percent}") }
  }

  for operand in operands { hash.add(operand.digest) }
  Frozen.of(Node { kind, operands, exact, measure, places, digest: hash.digest() })
}

internal fn Node.name(self) -> Name? {
  match @kind {
    :input(label) | :named(label) => label
    :constant | :as_percent | :arithmetic(_) | :limited(_) | :rounded(_, _) => none
  }
}

internal fn Node.is_plain_zero(self) -> Bool { @measure.is_plain() and @exact.numerator.is_zero() }

// Returns what a sum, a difference or a limit of the two is written with, or none if they're
// unlike.
internal fn Node.common_measure(self, other: Node) -> Measure? {
  claim (result is not none) == @fits(other)
  claim if result is some(measure) { is_common(measure, self, other) }

  if @is_plain_zero() { return other.measure }
  if other.is_plain_zero() or @measure == other.measure { return @measure }

  // One is a percent, and the other is a plain number.
  if @measure.unit == other.measure.unit { Measure.plain() } else { none }
}
