import showwork { Problem, constant, from_decimal, from_int, input, product, sum }
import ./helpers { over }

type Yen = Decimal(0)
type Usd = Decimal(2)
type Rate = Decimal(4)
type Ether = Decimal(18)

test "nothing is lost along the way" {
  expect input("a", "0.1").plus(input("b", "0.2")).value() == constant("0.3").value()
  third = from_int(1).divided_by(from_int(3)).named("third")
  expect "{third.value()}" == "1/3"
  expect "{third.times(from_int(3)).minus(from_int(1)).value()}" == "0"
}

test "a quantity that's printed by itself is marked, unless it's exact" {
  expect "{over("10", "3")}" == "≈ 3.333"
  expect "{over("-10", "3")}" == "≈ -3.333"
  expect "{over("1", "30000")}" == "≈ 0.00003333"
  expect "{over("2.9999999", "3")}" == "≈ 1.000"
  expect "{over("-10", "4")}" == "-2.5"
  expect "{over("1", "128")}" == "0.0078125"
}

test "a sum or a product takes any number of quantities" {
  numbers = [constant("1.5"), from_int(-2), from_int(4)]
  expect "{sum(numbers).value()} {product(numbers).value()}" == "7/2 -12"
  expect "{sum([]).value()} {product([]).value()}" == "0 1"
}

test "a sum and a product take in every term" (numbers: List<i8>) {
  quarters = numbers.map(number => from_int(number).divided_by(from_int(4)))
  expect sum(quarters).times(from_int(4)).value() == from_int(numbers.sum(n => Int(n))).value()

  var expected = 1
  for number in numbers.first_items(8) { expected *= number }
  expect product(numbers.first_items(8).map(n => from_int(n))).value() == from_int(expected).value()
}

test "a cap takes the lesser side, and a minimum the greater" (a: Int, b: Int) {
  expect from_int(a).at_most(from_int(b)).value() == from_int(min(a, b)).value()
  expect from_int(a).at_least(from_int(b)).value() == from_int(max(a, b)).value()
}

test "rounding agrees with the standard library's" (top: i32, bottom: i16, rounding: Round) {
  if bottom == 0 { return }
  quotient = from_int(top).divided_by(from_int(bottom))
  expect quotient.rounded(2, rounding).to_decimal<Usd>() == Usd.from_ratio(top, bottom, rounding)
}

test "later steps use the rounded value" {
  share = from_int(100).divided_by(from_int(3)).rounded(2, :half_up)
  expect share.times(from_int(3)).to_decimal<Usd>() == 99.99
}

fn check_decimal<D: Decimal>(number: D) {
  quantity = from_decimal(number)
  expect "{quantity}" == number.text()
  expect quantity.value() == constant(number.text()).value()
  expect quantity.to_decimal<D>() == number
}

test "a Decimal keeps its value and its places, and comes back as it went in" (units: Int) {
  check_decimal(Yen.units(units))
  check_decimal(Usd.units(units))
  check_decimal(Rate.units(units))
  check_decimal(Ether.units(units))
}

test "an answer can go into a Decimal with other places, if it fits" {
  amount = constant("12.50")
  expect amount.to_decimal<Rate>() == 12.5
  expect amount.to_decimal<Yen>() is none
  expect amount.to_decimal<Ether>() is none
}

test "an answer that a Decimal can't hold isn't rounded to fit" {
  expect constant(each("0.005", "100000000000000000000")).to_decimal<Usd>() is none
}

test "a problem says what went wrong" {
  problems: List<Problem> = [
    :not_a_number("1,50"),
    :bad_name("a\nb"),
    :duplicate_name("tax"),
    :division_by_zero,
    :unlike_units("$", "h"),
    :unlike_units("", "$/h"),
    :percent_of_unit("$"),
  ]

  expect problems.map(problem => "{problem}") == [
    `"1,50" isn't a number such as -18.40, $85.00/h, 12 m^2 or 8.25%`,
    "a name can't be blank, or have a control character, = or ≈",
    "two different quantities are both named tax",
    "a quantity was divided by zero",
    "a number in $ and a number in h can't be added, subtracted or compared",
    "a number with no unit and a number in $/h can't be added, subtracted or compared",
    "a number in $ can't be shown as a percent",
  ]
}

test "bad input is refused" {
  expect input("price", "1,50") fails :not_a_number("1,50")
  expect input("a = b", "1") fails :bad_name("a = b")
  expect from_int(1).divided_by(constant("0.00")) fails :division_by_zero
}
