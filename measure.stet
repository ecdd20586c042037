// What a number is written with: a unit, a percent sign or neither.

import ./figure { Figure }
import ./unit { Unit, money_signs }

internal data Measure { unit: Unit, is_percent: Bool } where unit.is_empty() or not is_percent

internal fn Measure.of(take unit: Unit) -> Measure { Measure { unit, is_percent: false } }

internal fn Measure.plain() -> Measure { Measure.of(Unit.empty()) }

internal fn Measure.percent() -> Measure { Measure { unit: Unit.empty(), is_percent: true } }

// Reads a unit by itself, or a percent sign.
internal fn Measure.read(text: Str) -> Measure? {
  if text == "%" { Measure.percent() } else { Measure.of(try Unit.read(text)) }
}

internal fn Measure.is_plain(self) -> Bool { @unit.is_empty() and not @is_percent }

// Inside the package, figures and places are always those of the bare number, so 8.25% is 0.0825
// with 4 places. This returns how many of them aren't shown as places.
internal fn Measure.hidden_places(self) -> Size {
  if @is_percent { 2 } else { 0 }
}

// Returns the bare number that these digits stand for.
internal fn Measure.bare(self, take shown: Figure) -> Figure {
  Figure { ..shown, places: shown.places + @hidden_places() }
}

// Writes a bare number as a reader sees it, such as "-$1,250.00/h" or "8.25%".
internal fn Measure.write(self, number: Figure) -> Text {
  require number.places >= @hidden_places()

  if @is_plain() { return "{number}" }
  if @is_percent {
    return "{Figure { ..number, places: number.places - @hidden_places() }}%"
  }

  prefix = @unit.prefix()
  head = if prefix.is_empty() { "{number}" } else { as_money("{number}", prefix) }
  head + @unit.suffix()
}

fn as_money(decimal: Str, money_sign: Str) -> Text {
  (sign, whole, rest) = pieces(decimal)
  "{sign}{money_sign}{whole.with_commas()}{rest}"
}

// Cuts a number after its plus or minus, and before its point.
fn pieces(text: Str) -> (Str, Str, Str) {
  start = if text.starts_with("-") or text.starts_with("+") { 1 } else { 0 }
  point = text.find_or_end('.')
  (text[..start], text[start..point], text[point..])
}

// A bare number, and what it was written with.
internal data Reading { number: Figure, measure: Measure }

const after_digits = ascii_set(" /%")

// Reads what `write` writes, with or without its commas.
internal fn read_number(text: Str) -> Reading? {
  if Figure.read(text) is some(number) { return Reading { number, measure: Measure.plain() } }

  end = text.find_in(after_digits) else text.size
  (head, suffix) = (text[..end], text[end..])
  if suffix == "%" {
    measure = Measure.percent()
    return Reading { number: measure.bare(try Figure.read(head)), measure }
  }

  prefix = money_signs.first_where(sign => head.contains(sign)) else ""
  number = try if prefix.is_empty() { Figure.read(head) } else { read_money(head, prefix) }
  Reading { number, measure: Measure.of(try Unit.read_around(prefix, suffix)) }
}

fn read_money(text: Str, money_sign: Str) -> Figure? {
  (sign, middle, rest) = pieces(text)
  whole = try middle.strip_prefix(money_sign)
  digits = whole.replace(",", "")
  if not digits.bytes.all(c => c.is_digit()) { return none }

  // A comma anywhere else, as in $1,25 or $0,125, may have been meant as a decimal point.
  if whole != digits and (whole != digits.with_commas() or whole.starts_with("0")) { return none }
  Figure.read("{sign}{digits}{rest}")
}
