// What a number is written with: a unit, a percent sign or neither.

part proofs/measure

import big
import ./figure { Figure, is_plain_decimal, written_places, written_ratio }
import ./fraction { Fraction, Ratio }
import ./unit { Unit, is_money_sign, money_signs }

internal data Measure { unit: Unit, is_percent: Bool } where unit.is_empty() or not is_percent

internal fn Measure.of(take unit: Unit) -> Measure { Measure { unit, is_percent: false } }

internal fn Measure.plain() -> Measure { Measure.of(Unit.empty()) }

internal fn Measure.percent() -> Measure { Measure { unit: Unit.empty(), is_percent: true } }

// Reads a unit by itself, or a percent sign.
internal fn Measure.read(text: Str) -> Measure? {
  if text == "%" { Measure.percent() } else { Measure.of(try Unit.read(text)) }
}

internal fn Measure.is_plain(self) -> Bool { @unit.is_empty() and not @is_percent }

// Inside the package, figures and places are always those of the bare number, so 8.25% is 0.0825
// with 4 places. This returns how many of them aren't shown as places.
internal fn Measure.hidden_places(self) -> Size {
  if @is_percent { 2 } else { 0 }
}

// Returns the bare number that these digits stand for.
internal fn Measure.bare(self, take shown: Figure) -> Figure {
  Figure { ..shown, places: shown.places + @hidden_places() }
}

spec fn ends_digits(c: u8) -> Bool { c is ' ' | '/' | '%' }

spec fn end_of_digits(text: [u8]) -> Int { text.find_where(c => ends_digits(c)) else text.size }

// Leaves out a money sign and commas.
spec fn undecorated(text: [u8]) -> [u8] { text.filter(c => c is '0'..='9' | '.' | '+' | '-') }

// The decimal that a reader sees in a number, which is "-1250.00" in "-$1,250.00/m^2".
spec fn decimal_in(text: [u8]) -> [u8] {
  opaque

  undecorated(text[..end_of_digits(text)])
}

internal spec fn has_percent_sign(text: [u8]) -> Bool {
  opaque

  text.get(end_of_digits(text)) == '%'
}

internal spec fn bare_places(text: [u8]) -> Int {
  written_places(decimal_in(text)) + if has_percent_sign(text) { 2 } else { 0 }
}

// The bare number that a reader takes a number to mean.
internal spec fn shown_ratio(text: [u8]) -> Ratio {
  Ratio { top: written_ratio(decimal_in(text)).top, bottom: big.power(10, bare_places(text)) }
}

internal spec fn shows(text: [u8], number: Figure) -> Bool {
  is_plain_decimal(decimal_in(text))
    and number.places == bare_places(text)
    and number.ratio() == shown_ratio(text)
}

// Whether the text is `value`, rounded to as many places as the text has.
internal spec fn is_rounded_text(text: [u8], value: Fraction) -> Bool {
  shown = shown_ratio(text)
  is_plain_decimal(decimal_in(text))
    and big.is_rounded_quotient(
      shown.top,
      value.numerator.value() * shown.bottom,
      value.denominator.value(),
      :half_up,
    )
}

// Writes a bare number as a reader sees it, such as "-$1,250.00/h" or "8.25%".
internal fn Measure.write(self, number: Figure) -> Text {
  require number.places >= @hidden_places()
  claim shows(result, number) and has_percent_sign(result) == @is_percent
  claim not result.starts_with("≈")

  decimal = "{Figure { ..number, places: number.places - @hidden_places() }}"
  proof {
    plain_head(decimal)
    seen_in_parts(decimal, "")
  }

  if @is_plain() { return decimal }
  prefix = @unit.prefix()
  head = if prefix.is_empty() { decimal } else { as_money(decimal, prefix) }
  suffix = if @is_percent { "%" } else { @unit.suffix() }
  proof seen_in_parts(head, suffix)
  head + suffix
}

fn as_money(decimal: Str, money_sign: Str) -> Text {
  proved require is_plain_decimal(decimal), is_money_sign(money_sign)
  claim is_head(result, decimal) and not result.starts_with("≈")

  (sign, whole, rest) = pieces(decimal)
  grouped = in_thousands(whole)
  proof money_head(sign, money_sign, grouped, whole, rest)
  "{sign}{money_sign}{grouped}{rest}"
}

// This does what the standard library's `Str.with_commas` does, with a claim that it leaves the
// digits alone.
fn in_thousands(digits: Str) -> Text {
  proved require every c in digits.bytes { c.is_digit() }
  claim is_head(result, digits)

  var text = ""
  for at, digit in digits.bytes {
    if at > 0 and (digits.size - at) % 3 == 0 { text.push(',') }
    text.push(digit)
  }

  text
}

// Cuts a number after its plus or minus, and before its point.
fn pieces(text: Str) -> (Str, Str, Str) {
  start = if text.starts_with("-") or text.starts_with("+") { 1 } else { 0 }
  point = text.find_or_end('.')
  (text[..start], text[start..point], text[point..])
}

// A bare number, and what it was written with.
internal data Reading { number: Figure, measure: Measure }

const after_digits = ascii_set(" /%")

// Reads what `write` writes, with or without its commas.
internal fn read_number(text: Str) -> Reading? {
  claim if result is some(reading) {
    shows(text, reading.number) and reading.measure.is_percent == has_percent_sign(text)
  }

  claim (result is some(reading) and reading.measure.is_plain()) == is_plain_decimal(text)

  proof if is_plain_decimal(text) {
    plain_head(text)
    seen_in_parts(text, "")
  }

  if Figure.read(text) is some(number) { return Reading { number, measure: Measure.plain() } }

  end = text.find_in(after_digits) else text.size
  (head, suffix) = (text[..end], text[end..])
  proof { seen_in_parts(head, suffix) }

  if suffix.starts_with("%") {
    if suffix != "%" { return none }
    measure = Measure.percent()
    return Reading { number: measure.bare(try Figure.read(head)), measure }
  }

  prefix = money_signs.first_where(sign => head.contains(sign)) else ""
  number = try if prefix.is_empty() { Figure.read(head) } else { read_money(head, prefix) }
  Reading { number, measure: Measure.of(try Unit.read_around(prefix, suffix)) }
}

fn read_money(text: Str, money_sign: Str) -> Figure? {
  proved require is_money_sign(money_sign)
  claim if result is some(number) { number.is_written_as(undecorated(text)) }

  (sign, middle, rest) = pieces(text)
  whole = try middle.strip_prefix(money_sign)
  digits = whole.replace(",", "")
  if not digits.bytes.all(c => c.is_digit()) { return none }

  // A comma anywhere else, as in $1,25 or $0,125, may have been meant as a decimal point.
  if whole != digits and (whole != in_thousands(digits) or whole.starts_with("0")) { return none }
  proof {
    if is_plain_decimal(sign.bytes + digits.bytes + rest.bytes) {
      money_head(sign, money_sign, whole, digits, rest)
    }
  }

  Figure.read("{sign}{digits}{rest}")
}
