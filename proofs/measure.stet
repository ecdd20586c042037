part of measure

// Whether this can start a number, and has that decimal in it.
spec fn is_head(head: [u8], decimal: [u8]) -> Bool {
  undecorated(head) == decimal and every c in head { not ends_digits(c) }
}

proof fn plain_head(decimal: [u8]) {
  require is_plain_decimal(decimal)
  claim is_head(decimal, decimal)
}

// A money sign and commas leave the same decimal.
proof fn money_head(sign: [u8], money_sign: [u8], grouped: [u8], whole: [u8], rest: [u8]) {
  require is_money_sign(money_sign), is_plain_decimal(sign + whole + rest)
  require undecorated(grouped) == undecorated(whole)
  claim undecorated(sign + money_sign + grouped + rest) == sign + whole + rest

  filter_none(money_sign, c => c is '0'..='9' | '.' | '+' | '-')
}

// What follows the digits can't be taken for more of them.
proof fn seen_in_parts(head: [u8], suffix: [u8]) {
  require every c in head { not ends_digits(c) }
  require suffix.is_empty() or ends_digits(suffix[0])
  claim decimal_in(head + suffix) == undecorated(head)
  claim has_percent_sign(head + suffix) == (suffix.first() == '%')
}
