// Decimal numbers as a reader sees them, where 18.40 and 18.4 are different figures.

part proofs/figure

import big { Integer }
import ./fraction { Fraction, Ratio }

// `units` counts in the last place, so 18.40 has 1840 units and 2 places.
internal data Figure { units: Integer, places: Size }

internal spec fn Figure.ratio(self) -> Ratio {
  Ratio { top: @units.value(), bottom: big.power(10, @places) }
}

internal spec fn ratios_of(figures: [Figure]) -> [Ratio] { figures.map(figure => figure.ratio()) }

// Whether this figure is `value`, rounded to the figure's places as `rounding` says.
internal spec fn Figure.is_rounding_of(self, value: Fraction, rounding: Round) -> Bool {
  scaled = value.numerator.value() * big.power(10, @places)
  big.is_rounded_quotient(@units.value(), scaled, value.denominator.value(), rounding)
}

// Whether this many places show a value exactly.
internal spec fn fits_in(value: Fraction, places: Size) -> Bool {
  value.numerator.value() * big.power(10, places) % value.denominator.value() == 0
}

// Zeros can be added to a figure that's exact.
internal proof fn fits_in_more(value: Fraction, fewer: Size, more: Size) {
  require fewer <= more
  claim if fits_in(value, fewer) { fits_in(value, more) }
  decreases more

  if fewer < more and fits_in(value, fewer) { fits_in_more(value, fewer, more - 1) }
}

// A value that fits in some places is shown exactly by those or more.
internal proof fn exact_if_it_fits(shown: Figure, value: Fraction, places: Size) {
  require shown.is_rounding_of(value, :half_up), shown.places >= places
  claim if fits_in(value, places) { shown.ratio().equals(value.ratio()) }

  fits_in_more(value, places, shown.places)
}

// A figure that's exact has enough places.
internal proof fn exact_figure_fits(shown: Figure, value: Fraction) {
  claim if shown.ratio().equals(value.ratio()) { fits_in(value, shown.places) }
}

// Whether the text has only digits, apart from one point at most and a sign at its start.
internal spec fn is_plain_decimal(text: [u8]) -> Bool {
  text.any(c => c.is_digit())
    and text.count_of('.') <= 1
    and every at, c in text { c.is_digit() or c == '.' or (at == 0 and c is '+' | '-') }
}

// What a reader takes a plain decimal to mean.
internal spec fn written_ratio(text: [u8]) -> Ratio {
  magnitude = value_of_digits(text.filter(c => c.is_digit()), 10)
  Ratio {
    top: if text.first() == '-' { -magnitude } else { magnitude },
    bottom: big.power(10, written_places(text)),
  }
}

internal spec fn written_places(text: [u8]) -> Int {
  if text.find('.') is some(point) { text.size - point - 1 } else { 0 }
}

internal spec fn Figure.is_written_as(self, text: [u8]) -> Bool {
  is_plain_decimal(text) and @places == written_places(text) and @ratio() == written_ratio(text)
}

fn power_of_ten(places: Size) -> Integer {
  claim result.value() == big.power(10, places)

  Integer.from_int(10).pow(places)
}

internal fn Figure.from_int(number: Int) -> Figure {
  Figure { units: Integer.from_int(number), places: 0 }
}

// Reads a plain decimal, such as "-18.40". An exponent is refused, since a few bytes such as
// "1e9999999999" would stand for more digits than memory holds.
internal fn Figure.read(text: Str) -> Figure? {
  claim (result is not none) == is_plain_decimal(text)
  claim if result is some(figure) { figure.is_written_as(text) }

  is_negative = text.starts_with("-")
  sign_size = if is_negative or text.starts_with("+") { 1 } else { 0 }
  (whole, after_point) = text[sign_size..].cut('.')
  fraction = after_point else ""
  digits = whole + fraction
  proof read_in_parts(
    text,
    text.bytes[..sign_size],
    whole,
    if after_point is none { "" } else { "." },
    fraction,
  )
  magnitude = try big.Nat.parse_decimal(digits, digits.size)
  Figure { units: Integer.from_sign_and_magnitude(is_negative, magnitude), places: fraction.size }
}

internal fn Figure.of(value: Fraction, places: Size, rounding: Round = :half_up) -> Figure {
  claim result.places == places and result.is_rounding_of(value, rounding)
  claim if fits_in(value, places) { result.ratio().equals(value.ratio()) }

  scaled = value.numerator.mul(power_of_ten(places))
  units = scaled.div_rounded(value.denominator, rounding) else panic("a denominator isn't 0")
  Figure { units, places }
}

internal fn Figure.value(self) -> Fraction {
  claim result.ratio().equals(@ratio()) and fits_in(result, @places)

  Fraction.of(@units, power_of_ten(@places))
}

internal fn round(value: Fraction, places: Size, rounding: Round) -> Fraction {
  claim rounds_to(value.ratio(), places, rounding, result.ratio())

  rounded = Figure.of(value, places, rounding)
  outcome = rounded.value()
  proof exact_division(
    outcome.numerator.value() * big.power(10, places),
    outcome.denominator.value(),
    rounded.units.value(),
  )
  outcome
}

internal fn Figure.is_exactly(self, value: Fraction) -> Bool {
  claim result == @ratio().equals(value.ratio())

  @units.mul(value.denominator).compare(value.numerator.mul(power_of_ten(@places))) == 0
}

// Returns -1, 0 or 1 as this figure is less than, equal to or greater than `other`.
internal fn Figure.compare(self, other: Figure) -> Int {
  claim (result == -1) == @ratio().is_below(other.ratio())
  claim (result == 1) == other.ratio().is_below(@ratio())

  @units.mul(power_of_ten(other.places)).compare(other.units.mul(power_of_ten(@places)))
}

// Counts the digits from the first one that isn't 0.
internal fn Figure.digit_count(self) -> Size { @units.magnitude.decimal().size }

// Counts the places up to the last one that isn't 0.
internal fn Figure.needed_places(self) -> Size {
  claim every value: Fraction {
    if @ratio().equals(value.ratio()) { fits_in(value, result) }
  }

  // The stride grows, for the rare figure that ends in thousands of zeros.
  var shorter = self, stride: Size = min(1, @places)
  while stride > 0 {
    invariant shorter.ratio().equals(@ratio()) and stride <= shorter.places

    division = shorter.units.div_rem_truncated(power_of_ten(stride)) else never
    if division.remainder.is_zero() {
      proof powers_multiply(shorter.places - stride, stride)
      shorter = Figure { units: division.quotient, places: shorter.places - stride }
      stride = min(2 * stride, shorter.places)
    } else {
      stride /= 2
    }
  }

  prove every value: Fraction {
    if @ratio().equals(value.ratio()) { fits_in(value, shorter.places) }
  } by {
    exact_figure_fits(shorter, value)
  }

  shorter.places
}

pub Figure is Shown {
  fn text(self) -> Text {
    claim @is_written_as(result)

    sign = if @units.negative { "-" } else { "" }
    digits = @units.magnitude.decimal().pad_start(@places + 1, '0')
    point = digits.size - @places
    proof digits_spell(self, digits)
    if @places == 0 { "{sign}{digits}" } else { "{sign}{digits[..point]}.{digits[point..]}" }
  }
}

// Whether `outcome` is a whole number of units in the last place, and the number of them that
// `rounding` chooses for `amount`.
internal spec fn rounds_to(amount: Ratio, places: Size, rounding: Round, outcome: Ratio) -> Bool {
  scale = big.power(10, places)
  outcome.bottom > 0 and {
    units = outcome.top * scale / outcome.bottom
    units * outcome.bottom == outcome.top * scale
      and big.is_rounded_quotient(units, amount.top * scale, amount.bottom, rounding)
  }
}

// Equal ratios round alike.
internal proof fn rounding_carries(
  a: Ratio,
  b: Ratio,
  places: Size,
  rounding: Round,
  outcome: Ratio,
) {
  require a.equals(b), a.bottom > 0, b.bottom > 0, rounds_to(a, places, rounding, outcome)
  claim rounds_to(b, places, rounding, outcome)

  scale = big.power(10, places)
  units = outcome.top * scale / outcome.bottom
  same_quotient(units, a.top * scale, a.bottom, b.top * scale, b.bottom, rounding)
}

proof fn same_quotient(units: Int, a: Int, b: Int, c: Int, d: Int, rounding: Round) {
  require a * d == c * b, b > 0, d > 0, big.is_rounded_quotient(units, a, b, rounding)
  claim big.is_rounded_quotient(units, c, d, rounding)

  prove (a < 0) == (c < 0)
}

proof fn powers_multiply(a: Size, b: Size) {
  claim big.power(10, a + b) == big.power(10, a) * big.power(10, b)
  decreases b

  if b > 0 { powers_multiply(a, b - 1) }
}

proof fn exact_division(dividend: Int, divisor: Int, quotient: Int) {
  require divisor > 0, dividend == quotient * divisor
  claim dividend / divisor == quotient
}
