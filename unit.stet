// Units, such as $/h or h·kW: how they multiply and cancel, and how they're written.

import big { Integer }
import unicode
import ./accent { is_accent }

internal const money_signs: List<Text> = ["$", "€", "£", "¥"]

const signs_with_cents: List<Text> = ["$", "€", "£"]

internal spec fn is_money_sign(text: [u8]) -> Bool {
  text == "$" or text == "€" or text == "£" or text == "¥"
}

// A part below the fraction line has a negative power. An Int wouldn't do for that, since squaring
// 1 m a few dozen times would overflow it.
data Part { name: Text, power: Integer }

// The parts are in order of their names, with each name once and no power of 0, so `==` compares
// units. A number with no unit has no parts.
internal type Unit { parts: List<Part> }

internal fn Unit.empty() -> Unit { Unit { parts: [] } }

internal fn Unit.is_empty(self) -> Bool { @parts.is_empty() }

// This is negative for a part below the line, and 0 for one that the unit doesn't have.
internal spec fn Unit.power_of(self, name: Text) -> Int {
  opaque

  claim if @is_empty() { result == 0 }

  total_power(@parts, name)
}

spec fn total_power(parts: [Part], name: Text) -> Int {
  parts.sum(part => if part.name == name { part.power.value() } else { 0 })
}

// Multiplies the parts together.
fn Unit.of(parts: [Part]) -> Unit {
  claim every name: Text { result.power_of(name) == total_power(parts, name) }

  in_order = parts.sorted_by(each => each.name[..])
  var merged = List<Part>()
  for at, part in in_order {
    invariant every name: Text {
      total_power(merged, name) == total_power(in_order[..at], name)
    }

    var power = part.power
    if merged.last() is some(last) and last.name == part.name {
      power = power.add(last.power)
      _ = merged.pop()
    }

    if not power.is_zero() { merged.push(Part { name: part.name, power }) }
  }

  Unit { parts: merged }
}

internal spec fn Unit.is_product_of(self, a: Unit, b: Unit) -> Bool {
  every name: Text { @power_of(name) == a.power_of(name) + b.power_of(name) }
}

internal fn Unit.times(self, other: Unit) -> Unit {
  claim result.is_product_of(self, other)

  if other.is_empty() { return copy self }
  Unit.of(copy @parts + other.parts)
}

internal fn Unit.divided_by(self, other: Unit) -> Unit {
  claim @is_product_of(result, other)

  if other.is_empty() { return self }
  Unit.of(@parts + other.parts.map(part => part.inverse()))
}

fn Part.inverse(self) -> Part { Part { name: @name, power: @power.neg() } }

fn Part.is_above(self) -> Bool { not @power.negative }

// Whether it's written with a / or a ·.
internal fn Unit.is_compound(self) -> Bool {
  @parts.size > 1 or @parts.any(part => not part.is_above())
}

// Returns the money sign that goes before a number's digits, or "" if none does.
internal fn Unit.prefix(self) -> Text {
  claim result.is_empty() or (is_money_sign(result) and not @is_empty())

  signs = @parts.filter(part => part.is_above() and money_signs.has(part.name))
  if signs is [sign] and sign.power.to_int() == 1 { sign.name } else { "" }
}

// Whether $, € or £ goes before a number's digits.
internal fn Unit.has_cents(self) -> Bool { not @is_empty() and signs_with_cents.has(@prefix()) }

// Whether the whole unit is $, € or £.
internal fn Unit.is_money(self) -> Bool { @parts.size == 1 and @has_cents() }

// Returns what goes after a number's digits, such as " h·kW" or "/day".
internal fn Unit.suffix(self) -> Text {
  claim result.is_empty() or result[0] is ' ' | '/'

  prefix = @prefix()
  rest = written(@parts.filter(part => part.name != prefix))
  if rest.is_empty() or rest.starts_with("/") { rest } else { " {rest}" }
}

// Reads the unit of a number from what's before and after its digits.
internal fn Unit.read_around(prefix: Str, suffix: Str) -> Unit? {
  claim if result is some(unit) and unit.is_empty() { prefix.is_empty() and suffix.is_empty() }

  rest = try Unit.read(suffix.trim_prefix(" "))
  if suffix.starts_with(" ") != rest.parts.any(part => part.is_above()) { return none }
  unit = try Unit.of_distinct((try Unit.read(prefix)).parts + rest.parts)
  if unit.prefix() == prefix { unit } else { none }
}

// Reads a unit as it's printed by itself, with each side's parts in any order.
internal fn Unit.read(text: Str) -> Unit? {
  claim if result is some(unit) and unit.is_empty() { text.is_empty() }

  var parts = List<Part>()
  for at, piece in text.split('/').list() {
    if at > 0 {
      parts.push((try Part.read(piece)).inverse())
    } else if not piece.is_empty() {
      for factor in piece.split_text("·") { parts.push(try Part.read(factor)) }
    }
  }

  Unit.of_distinct(parts)
}

// A part that's written twice, as in "h/h", is more likely a slip than a way to write no unit.
fn Unit.of_distinct(parts: [Part]) -> Unit? {
  unit = Unit.of(parts)
  if unit.parts.size == parts.size { unit } else { none }
}

// Accents are normalized, so that they can't make two parts that look the same.
fn Part.read(text: Str) -> Part? {
  (word, exponent) = text.cut('^')
  name = unicode.nfc(word)
  if not money_signs.has(name) and not is_word(name) { return none }
  digits = exponent else return Part { name, power: Integer.from_int(1) }
  if digits == "1" or digits.starts_with("0") { return none }
  Part { name, power: (try big.Nat.parse_decimal(digits, digits.size)).to_integer() }
}

// Some letters are invisible, and would make a unit that a reader can't see.
fn is_word(text: Str) -> Bool {
  text.chars.first() is some(first) and unicode.is_letter(first) and text.chars.all(c => {
    (unicode.is_letter(c) or is_accent(c)) and not unicode.is_default_ignorable(c)
  })
}

// Prints as "$/h", "h·kW" or "/day", and as nothing if it's empty.
pub Unit is Shown {
  fn text(self) -> Text { written(@parts) }
}

fn written(parts: [Part]) -> Text {
  var text = parts.filter(part => part.is_above()).map(part => part.written()).join("·")
  for part in parts {
    if not part.is_above() { text.add("/{part.written()}") }
  }

  text
}

fn Part.written(self) -> Text {
  size = @power.abs()
  if size.to_int() == 1 { @name } else { "{@name}^{size}" }
}
