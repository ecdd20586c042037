fn fraction(top: Int, bottom: Int) -> Fraction {
  require bottom != 0

  Fraction.of(Integer.from_int(top), Integer.from_int(bottom))
}

test "a fraction is in lowest terms, with its sign on top" {
  expect "{fraction(14, -4)}" == "-7/2"
  expect "{fraction(-6, -2)}" == "3"
  expect fraction(0, -5) == fraction(0, 1)
}

test "the four operations are exact" {
  third = fraction(1, 3)
  expect third.apply(:plus, fraction(1, 6)) == fraction(1, 2)
  expect third.apply(:minus, fraction(1, 2)) == fraction(-1, 6)
  expect third.apply(:times, fraction(3, 1)) == fraction(1, 1)
  expect third.apply(:divided_by, fraction(-2, 9)) == fraction(-3, 2)
  expect third.apply(:divided_by, fraction(0, 1)) is none
}

test "a product can outgrow an Int" {
  most = fraction(Int.max_value(), 1)
  square = most.apply(:times, most) else panic("only a division has no result")
  expect "{square}" == "85070591730234615847396907784232501249"
}

test "`==` agrees with compare" (a: i8, b: i8, c: i8, d: i8) {
  if b == 0 or d == 0 { return }
  expect (fraction(a, b) == fraction(c, d)) == (fraction(a, b).compare(fraction(c, d)) == 0)
  expect fraction(Int(a) * d, Int(b) * d) == fraction(a, b)
}

test "each operation gives its result in lowest terms" {
  operator = each(Operator.all)
  fractions = List.filled_by(25 * 12, at => fraction(at % 25 - 12, 1 + at / 25))
  for a in fractions {
    for b in fractions {
      outcome = a.apply(operator, b) else continue
      expect outcome == Fraction.of(outcome.numerator, outcome.denominator)
    }
  }
}
