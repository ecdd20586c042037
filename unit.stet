// Units, such as $/h or h·kW: how they multiply and cancel, and how they're written.

import big { Integer }
import unicode

const money_signs: List<Text> = ["$", "€", "£", "¥"]

// A part below the fraction line has a negative power. An Int wouldn't do for that, since squaring
// 1 m a few dozen times would overflow it.
data Part { name: Text, power: Integer }

// The parts are in order of their names, with each name once and no power of 0, so `==` compares
// units. A number with no unit has no parts.
internal type Unit { parts: List<Part> }

internal fn Unit.empty() -> Unit { Unit { parts: [] } }

internal fn Unit.is_empty(self) -> Bool { @parts.is_empty() }

// Multiplies the parts together.
fn Unit.of(parts: [Part]) -> Unit {
  var merged = List<Part>()
  for part in parts.sorted_by(each => each.name[..]) {
    var power = part.power
    if merged.last() is some(last) and last.name == part.name {
      power = power.add(last.power)
      _ = merged.pop()
    }

    if not power.is_zero() { merged.push(Part { name: part.name, power }) }
  }

  Unit { parts: merged }
}

internal fn Unit.times(self, other: Unit) -> Unit { Unit.of(@parts + other.parts) }

internal fn Unit.divided_by(self, other: Unit) -> Unit {
  Unit.of(@parts + other.parts.map(part => part.inverse()))
}

fn Part.inverse(self) -> Part { Part { name: @name, power: @power.neg() } }

fn Part.is_above(self) -> Bool { not @power.negative }

// Reads a unit as it's printed by itself, with each side's parts in any order.
internal fn Unit.read(text: Str) -> Unit? {
  var parts = List<Part>()
  for at, piece in text.split('/').list() {
    if at > 0 {
      parts.push((try Part.read(piece)).inverse())
    } else if not piece.is_empty() {
      for factor in piece.split_text("·") { parts.push(try Part.read(factor)) }
    }
  }

  // A part that's written twice, as in "h/h", is more likely a slip than a way to write no unit.
  unit = Unit.of(parts)
  if unit.parts.size == parts.size { unit } else { none }
}

// Accents are normalized, so that they can't make two parts that look the same.
fn Part.read(text: Str) -> Part? {
  (written, exponent) = text.cut('^')
  name = unicode.nfc(written)
  if not money_signs.has(name) and not is_word(name) { return none }
  digits = exponent else return Part { name, power: Integer.from_int(1) }
  if digits == "1" or digits.starts_with("0") { return none }
  Part { name, power: (try big.Nat.parse_decimal(digits, digits.size)).to_integer() }
}

// Some letters are invisible, and would make a unit that a reader can't see.
fn is_word(text: Str) -> Bool {
  text.chars.first() is some(first) and unicode.is_letter(first) and text.chars.all(c => {
    is_accent = unicode.category(c) is :nonspacing_mark | :spacing_mark
    (unicode.is_letter(c) or is_accent) and not unicode.is_default_ignorable(c)
  })
}

// Prints as "$/h", "h·kW" or "/day", and as nothing if it's empty.
pub Unit is Shown {
  fn text(self) -> Text {
    var text = @parts.filter(part => part.is_above()).map(part => part.written()).join("·")
    for part in @parts {
      if not part.is_above() { text.add("/{part.written()}") }
    }

    text
  }
}

fn Part.written(self) -> Text {
  size = @power.abs()
  if size.to_int() == 1 { @name } else { "{@name}^{size}" }
}
