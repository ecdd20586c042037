// Numbers with units and percent signs, for checking the package without using any of its code.

import ./school { Number, calculate, greater, lesser, places_in, read_number, round }

// No power is 0.
pub data Measured { number: Number, powers: Map<Text, Int> = Map(), is_percent: Bool = false }

const money_signs: List<Text> = ["$", "£", "¥", "€"]

// Returns the sign, the digits and the point of a printed number, and then what follows them.
fn cut_after_digits(text: Str) -> (Text, Str) {
  end = text.find_in(ascii_set(" /%")) else text.size
  var digits = text[..end].replace(",", "")
  for sign in money_signs { digits = digits.replace(sign, "") }
  (digits, text[end..])
}

pub fn decimal_in(text: Str) -> Text { cut_after_digits(text).0 }

pub fn places_shown(text: Str) -> Size { places_in(decimal_in(text)) }

pub fn has_cents(text: Str) -> Bool {
  ["$", "€", "£"].any(sign => text.trim_prefix("-").starts_with(sign))
}

// Returns how an input or a constant is shown. With $, € or £ before its digits it has at least two
// places, and an amount of money has no zeros after those.
pub fn as_given(text: Str) -> Text {
  if not has_cents(text) { return text }
  rest = cut_after_digits(text).1
  number = if rest.is_empty() { text.without_trailing_zeros() } else { text.trim_suffix(rest) }
  zeros = match places_shown(number) {
    0 => ".00"
    1 => "0"
    else => ""
  }

  "{number}{zeros}{rest}"
}

// Reads a printed number, and checks that it's printed in the one right way.
pub fn read_measured(text: Str) -> Measured? {
  (digits, rest) = cut_after_digits(text)
  number = try read_number(digits)
  if text == "{digits}%" {
    return Measured { number: calculate(number, "÷", try read_number("100")), is_percent: true }
  }

  var measured = Measured { number }
  for sign in money_signs {
    if text.trim_prefix("-").starts_with(sign) { measured.powers[sign] = 1 }
  }

  for at, side in rest.trim().split('/').list() {
    for part in side.split_text("·").filter(part => not part.is_empty()) {
      (name, exponent) = part.cut('^')
      power = try (exponent else "1").to_int()
      measured.powers[name] = if at == 0 { power } else { -power }
    }
  }

  expect text == measured.printed_with(digits)
  measured
}

fn Measured.printed_with(self, digits: Str) -> Text {
  names = @powers.keys().sorted_by(name => name.char_list())
  var above = names.filter(name => @powers[name] > 0), text = Text(digits)
  if above.filter(name => money_signs.has(name)) is [sign] and @powers[sign] == 1 {
    minus = if digits.starts_with("-") { "-" } else { "" }
    text = "{minus}{sign}{digits.trim_prefix("-").with_commas()}"
    above.retain(name => name != sign)
  }

  for at, name in above + names.filter(name => @powers[name] < 0) {
    text.add(if @powers[name] < 0 { "/" } else if at == 0 { " " } else { "·" })
    text.add(if @powers[name].abs() == 1 { name } else { "{name}^{@powers[name].abs()}" })
  }

  text
}

pub fn Measured.is_written_like(self, other: Measured) -> Bool {
  @powers == other.powers and @is_percent == other.is_percent
}

pub fn Measured.is_money(self) -> Bool {
  ["$", "€", "£"].any(sign => @powers == Map.of_pairs([(Text(sign), 1)]))
}

fn Measured.is_plain_zero(self) -> Bool {
  @number.top.is_zero() and @powers.is_empty() and not @is_percent
}

// The operation is a symbol, "cap" or "minimum". This returns none if it would mix unlike things.
pub fn combine(a: Measured, operation: Str, b: Measured) -> Measured? {
  number = match operation {
    "cap" => lesser(a.number, b.number)
    "minimum" => greater(a.number, b.number)
    else => calculate(a.number, operation, b.number)
  }

  if operation is "×" | "÷" {
    var powers = a.powers
    for name, power in b.powers {
      powers.get_or_insert(name, 0) += if operation == "×" { power } else { -power }
    }

    return Measured { number, powers: powers.filter((_, power) => power != 0) }
  }

  if a.is_plain_zero() { return Measured { ..b, number } }
  if b.is_plain_zero() { return Measured { ..a, number } }
  if a.powers != b.powers { return none }
  Measured { number, powers: a.powers, is_percent: a.is_percent and b.is_percent }
}

pub fn Measured.rounded(self, places: Size, rounding: Round) -> Measured {
  scale = read_number(if @is_percent { "100" } else { "1" }) else panic("these are numbers")
  shown = round(calculate(@number, "×", scale), places, rounding)
  Measured { ..self, number: calculate(shown, "÷", scale) }
}
