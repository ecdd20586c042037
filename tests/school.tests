// Fractions as they're taught in school, for checking the package without using any of its code.

import big { Integer }

pub data Number { top: Integer, bottom: Integer }

pub fn ratio(top: Integer, bottom: Integer) -> Number {
  expect not bottom.is_zero()
  common = top.magnitude.gcd(bottom.magnitude).to_integer().mul_int(bottom.sign())
  Number { top: floor(top, common), bottom: floor(bottom, common) }
}

fn floor(top: Integer, bottom: Integer) -> Integer {
  (top.div_rem_floor(bottom) else panic("division by zero")).quotient
}

fn ten_to(places: Size) -> Integer { Integer.from_int(10).pow(places) }

pub fn places_in(text: Str) -> Size { text.cut('.').1?.size else 0 }

pub fn read_number(text: Str) -> Number? {
  ratio(try Integer.parse_decimal(text.replace(".", "")), ten_to(places_in(text)))
}

pub fn calculate(a: Number, symbol: Str, b: Number) -> Number {
  match symbol {
    "+" => ratio(a.top.mul(b.bottom).add(b.top.mul(a.bottom)), a.bottom.mul(b.bottom))
    "-" => ratio(a.top.mul(b.bottom).sub(b.top.mul(a.bottom)), a.bottom.mul(b.bottom))
    "×" => ratio(a.top.mul(b.top), a.bottom.mul(b.bottom))
    "÷" => ratio(a.top.mul(b.bottom), a.bottom.mul(b.top))
    else => panic("unknown operator {symbol}")
  }
}

pub fn order(a: Number, b: Number) -> Int { calculate(a, "-", b).top.sign() }

pub fn lesser(a: Number, b: Number) -> Number {
  if order(a, b) < 0 { a } else { b }
}

pub fn greater(a: Number, b: Number) -> Number {
  if order(a, b) > 0 { a } else { b }
}

pub fn round(number: Number, places: Size, rounding: Round) -> Number {
  scaled = number.top.mul(ten_to(places))
  below = floor(scaled, number.bottom)
  left_over = scaled.sub(below.mul(number.bottom))
  past_half = left_over.mul_int(2).compare(number.bottom)
  is_positive = scaled.sign() > 0
  goes_up = not left_over.is_zero() and match rounding {
    :ceiling => true
    :floor => false
    :up => is_positive
    :down => not is_positive
    :half_up => past_half > 0 or (past_half == 0 and is_positive)
    :half_down => past_half > 0 or (past_half == 0 and not is_positive)
    :half_even => past_half > 0 or (past_half == 0 and below.magnitude.is_odd())
  }

  ratio(if goes_up { below.add_int(1) } else { below }, ten_to(places))
}

test "the model rounds as the standard library does" (top: i16, bottom: u8, rounding: Round) {
  expected = Int(top).mul_div(1, bottom, rounding) else return
  number = ratio(Integer.from_int(top), Integer.from_int(bottom))
  expect round(number, 0, rounding).top.to_int() == expected
}
