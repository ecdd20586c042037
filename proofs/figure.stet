part of figure

// What a text means, given its sign, the parts on each side of its first point, and that point.
proof fn read_in_parts(text: [u8], sign: [u8], whole: [u8], point: [u8], fraction: [u8]) {
  require text == sign + whole + point + fraction, not whole.has('.')
  require sign == text[..if text.first() is some('+' | '-') { 1 } else { 0 }]
  require point == "." or point.size + fraction.size == 0

  spec digits = whole + fraction
  claim is_plain_decimal(text) == (digits.size > 0 and every c in digits { c.is_digit() })
  claim written_places(text) == fraction.size
  claim if is_plain_decimal(text) { text.filter(c => c.is_digit()) == digits }

  start = sign.size + whole.size + point.size
  prove every at, c in whole { text[sign.size + at] == c }
  prove every at, c in fraction { text[start + at] == c }
  prove text.count_of('.') == point.size + fraction.count_of('.')
  prove text.filter(c => c.is_digit()) == digits.filter(c => c.is_digit())

  if is_plain_decimal(text) { filter_all(digits, c => c.is_digit()) }
}

proof fn leading_zeros_add_nothing(count: Int, digits: [u8]) {
  claim value_of_digits(repeated_byte('0', count) + digits, 10) == value_of_digits(digits, 10)
  decreases (digits.size, max(count, 0))

  if digits.size > 0 {
    leading_zeros_add_nothing(count, digits[..digits.size - 1])
  } else if count > 0 {
    leading_zeros_add_nothing(count - 1, digits)
  }
}

// A figure's padded digits spell it, once they have its sign and its point.
proof fn digits_spell(figure: Figure, digits: [u8]) {
  require digits == decimal(figure.units.magnitude.value()).pad_start(figure.places + 1, '0')
  require digits.size > figure.places

  spec sign = if figure.units.negative { "-".bytes } else { "".bytes }
  spec whole = digits[..digits.size - figure.places]
  spec point = if figure.places == 0 { "".bytes } else { ".".bytes }
  spec fraction = digits[digits.size - figure.places..]
  claim figure.is_written_as(sign + whole + point + fraction)

  text = sign + whole + point + fraction
  magnitude = figure.units.magnitude.value()
  leading_zeros_add_nothing(figure.places + 1 - decimal(magnitude).char_count(), decimal(magnitude))
  read_in_parts(text, sign, whole, point, fraction)
}
