// What a program rounded to is on the page, whatever is folded around it.

import showwork { Line, Quantity, constant, from_int, from_int_in, input, product, sum }
import ./helpers { last_checked_step }
import ./measured { places_shown, read_measured }
import ./reader { check_explanation }

test "an order of one item shows what its price was rounded to" {
  price = input("cost", "$2").divided_by(constant("3")).rounded(8, :down)
  charge = each(price.times(constant("1")), product([price])).named("charge")
  expect last_checked_step(charge)
    == "charge ≈ $0.6666666667, rounded to 8 places (toward zero) = $0.66666666"
  expect "{charge}" == "≈ $0.67"
}

test "a number that isn't money shows what it was rounded to" {
  coins = input("paid", "$10000").divided_by(input("price", "$60000/BTC")).rounded(8, :down)
  bought = coins.times(constant("1")).named("bought")
  expect last_checked_step(bought).ends_with(") = 0.16666666 BTC")
  expect "{bought}" == "≈ 0.1667 BTC"
}

test "a step that rounds shows the zeros that it rounded to" {
  (number, result) =
    each(("$0.5000001", "= $0.5000"), ("0.5000001 h", "= 0.5000 h"), ("0.5000001%", "= 0.5000%"))

  expect last_checked_step(input("x", number).rounded(4, :down).rounded(1, :up))
    == "answer = {number}, rounded to 4 places (toward zero) {result}"
}

const units_and_percent: List<Text> = ["$", "£", "$/h", "¥", "BTC", "%", ""]

type Places = Int where 0 <= it <= 20

// Each of these leaves a number that was rounded to `places` as it is.
type Trivial = times_one | over_one | only_factor | only_term | minus_zero | rounded_again

fn Trivial.of(self, number: Quantity, places: Size) -> Quantity {
  // A percent times 1 isn't a percent, so that isn't trivial.
  if number.is_percent() and self is :times_one | :over_one | :only_factor { return number }
  match self {
    :times_one => number.times(from_int(1))
    :over_one => number.divided_by(constant("1.0"))
    :only_factor => product([number])
    :only_term => sum([number])
    :minus_zero => number.minus(constant("0.000"))
    :rounded_again => number.rounded(places, :up)
  }
}

test "any rounding is shown exactly, whatever is folded into its step" (
  top: i16,
  places: Places,
  rounding: Round,
  folded: List<Trivial>,
) {
  for unit in units_and_percent {
    // No quotient by 7 of this has a last digit, so the rounding always changes it.
    amount = from_int_in(7 * Int(top) + 1, unit).divided_by(from_int(7))
    rounded = (if unit == "%" { amount.as_percent() } else { amount }).rounded(places, rounding)
    var result = rounded
    for trivial in folded { result = trivial.of(result, places) }

    // The reader also checks that it looks the same where it's used.
    used = result.named("result").times(from_int(3))
    shown = check_explanation("{used.explain()}")["result"].shown
    expect read_measured(shown) == read_measured("{rounded}") and places_shown(shown) >= places
  }
}

fn tax_to_six_places(subtotal: Str) -> Quantity {
  input("subtotal", subtotal).times(input("rate", "8.25%")).rounded(6, :half_up)
}

test "an amount keeps the places that it was rounded to, whichever side a limit chooses" {
  tax = tax_to_six_places("$1,234.57")
  (limited, last_step) = each(
    (tax.at_most(constant("$100")), "tax = $101.852025, capped at $100.00 = $100.00"),
    (tax.at_most(constant("$200")), "tax = $101.852025, capped at $200.00 = $101.852025"),
    (tax.at_least(constant("$150")), "tax = $101.852025, with a minimum of $150.00 = $150.00"),
  )

  expect last_checked_step(limited.named("tax")) == last_step
  expect limited.explain().steps[0].lines.last() == Line { sign: :equals, text: "$101.852025" }
}

test "so does a number that isn't money" {
  expect last_checked_step(tax_to_six_places("1234.57 kg").at_most(constant("100 kg")))
    == "answer = 101.852025 kg, capped at 100 kg = 100 kg"
}

test "an order of one item shows a price that its rounding didn't change" {
  expect last_checked_step(tax_to_six_places("$1,234.57").times(from_int(1)))
    == "answer = $1,234.57 × 8.25% = $101.852025"
}

type Use = amount_of_cap | amount_of_minimum | cap | minimum | term | name | rounding

fn Use.of(self, number: Quantity, other: Quantity) -> Quantity {
  match self {
    :amount_of_cap => number.at_most(other)
    :amount_of_minimum => number.at_least(other)
    :cap => other.at_most(number)
    :minimum => other.at_least(number)
    :term => number.named("term").plus(other)
    :name => number.named("name")
    :rounding => number.rounded(0, :up)
  }
}

test "a number that was rounded is on the page exactly, even if the rounding changed nothing" (
  units: i32,
  other: i16,
  places: Places,
  use: Use,
  folded: List<Trivial>,
) {
  for unit in units_and_percent {
    quotient = from_int_in(units, unit).divided_by(input("scale", "1{"0".repeat(places)}"))
    amount = if unit == "%" { quotient.as_percent() } else { quotient }
    var rounded = amount.rounded(places, :half_up)
    for trivial in folded { rounded = trivial.of(rounded, places) }

    known = check_explanation("{use.of(rounded, from_int_in(other, unit)).explain()}")
    exact = read_measured("{amount.rounded(places, :half_up)}")
    expect known.any((_, result) => read_measured(result.shown) == exact)
  }
}
