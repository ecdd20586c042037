// A reader sees what a number was rounded from and to, whatever is folded around the rounding.

import showwork { Line, Quantity, constant, from_int, from_int_in, input, product, sum }
import ./helpers { checked_steps, exact_tax, last_checked_step, over }
import ./measured { places_shown, read_measured }
import ./reader { check_explanation }

fn tax_to_six_places(subtotal: Str) -> Quantity {
  input("subtotal", subtotal).times(input("rate", "8.25%")).rounded(6, :half_up)
}

test "an amount that's about to be rounded keeps its places" {
  (places, words, tax) =
    each((2, "2 places", "$6.08"), (0, "a whole number", "$6.00"), (3, "3 places", "$6.079"))
  expect checked_steps([exact_tax().rounded(places, :half_up).named("tax")]) == [
    "tax before rounding = $73.68 × 8.25% = $6.0786",
    "tax = $6.0786, rounded to {words} (halves away from zero) = {tax}",
  ]
}

test "an amount that's about to be rounded has at least two places" {
  fee = each(input("fee", "$7.5"), input("fee", "$7.500"), over("$15", "2"))
  expect checked_steps([fee.rounded(0, :up)]).last()
    == "answer = $7.50, rounded to a whole number (away from zero) = $8.00"
  expect checked_steps([constant("$7.000").plus(constant("$0.5")).rounded(0, :up)])[1]
    == "answer = $7.500, rounded to a whole number (away from zero) = $8.00"
}

test "money that was rounded to more than two places keeps them" {
  expect [0, 2, 3, 5].map(places => "{exact_tax().rounded(places, :half_up).named("tax")}")
    == ["$6.00", "$6.08", "$6.079", "$6.07860"]
}

test "a limit hands on a rounded amount's places, and arithmetic doesn't" {
  tax = exact_tax().rounded(3, :half_up)
  expect "{tax.at_most(constant("$10"))} {constant("$10").at_most(tax)}" == "$6.079 $6.079"
  expect "{tax.at_most(constant("$5.125"))}" == "$5.125"
  expect "{tax.at_most(over("$41", "8"))} {tax.plus(constant("$1"))}" == "≈ $5.13 ≈ $7.08"
  expect "{tax.rounded(2, :down)}" == "$6.07"
}

test "an amount that ties with its limit keeps its own rounding's places, and not the limit's" {
  eighth = over("$1", "8")
  expect "{eighth.rounded(5, :up).at_most(eighth)}" == "$0.12500"
  expect "{eighth.at_most(eighth.rounded(5, :up))}" == "≈ $0.13"
}

test "an amount keeps the places that it was rounded to where it's used" {
  tax = exact_tax().rounded(3, :half_up).named("tax")
  expect checked_steps([tax.plus(constant("$1"))])[2] == "answer = $6.079 + $1.00 ≈ $7.08"
}

test "a step that rounds shows the zeros that it rounded to" {
  (number, result) =
    each(("$0.5000001", "= $0.5000"), ("0.5000001 h", "= 0.5000 h"), ("0.5000001%", "= 0.5000%"))

  expect last_checked_step(input("x", number).rounded(4, :down).rounded(1, :up))
    == "answer = {number}, rounded to 4 places (toward zero) {result}"
}

test "a step that rounds to three places shows them, though its result is a sum of one" {
  expect checked_steps([sum([exact_tax().rounded(3, :up)])])[1]
    == "answer = $6.0786, rounded to 3 places (away from zero) = $6.079"
}

test "an order of one item shows what its price was rounded to" {
  price = input("cost", "$2").divided_by(constant("3")).rounded(8, :down)
  charge = each(price.times(constant("1")), product([price])).named("charge")
  expect last_checked_step(charge)
    == "charge ≈ $0.6666666667, rounded to 8 places (toward zero) = $0.66666666"
  expect "{charge}" == "≈ $0.67"
}

test "a number that isn't money shows what it was rounded to" {
  coins = input("paid", "$10000").divided_by(input("price", "$60000/BTC")).rounded(8, :down)
  bought = coins.times(constant("1")).named("bought")
  expect last_checked_step(bought).ends_with(") = 0.16666666 BTC")
  expect "{bought}" == "≈ 0.1667 BTC"
}

test "rounding that changes nothing is folded, but its places are kept" {
  half = input("bill", "50").divided_by(from_int(2)).rounded(2, :half_up).named("half")
  expect half.explain().steps.map(step => step.lines.map(line => line.text))
    == [["bill ÷ 2", "50 ÷ 2", "25.00"]]
}

test "an amount keeps its places even if rounding to them changed nothing" {
  (a, b) = (input("a", "$1.231").rounded(3, :up), input("b", "$2.341").rounded(3, :up))
  expect checked_steps([each(a.plus(b), sum([a, b]))]) == ["answer = $1.231 + $2.341 ≈ $3.57"]
  expect checked_steps([exact_tax().rounded(4, :up).named("tax")])
    == ["tax = $73.68 × 8.25% = $6.0786"]
}

test "an amount keeps the places that it was rounded to, whichever side a limit chooses" {
  tax = tax_to_six_places("$1,234.57")
  (limited, last_step) = each(
    (tax.at_most(constant("$100")), "tax = $101.852025, capped at $100.00 = $100.00"),
    (tax.at_most(constant("$200")), "tax = $101.852025, capped at $200.00 = $101.852025"),
    (tax.at_least(constant("$150")), "tax = $101.852025, with a minimum of $150.00 = $150.00"),
  )

  expect last_checked_step(limited.named("tax")) == last_step
  expect limited.explain().steps[0].lines.last() == Line { sign: :equals, text: "$101.852025" }
}

test "a number that isn't money keeps the places that it was rounded to when a cap applies" {
  expect last_checked_step(tax_to_six_places("1234.57 kg").at_most(constant("100 kg")))
    == "answer = 101.852025 kg, capped at 100 kg = 100 kg"
}

test "an order of one item shows a price that its rounding didn't change" {
  expect last_checked_step(tax_to_six_places("$1,234.57").times(from_int(1)))
    == "answer = $1,234.57 × 8.25% = $101.852025"
}

test "a rounding that changed nothing is still seen through a percent and a name" {
  part = input("part", "123456789").divided_by(input("whole", "1000000000"))
  (number, result) = each((part.rounded(9, :half_up), "= 12.3456789%"), (part, "≈ 12.35%"))
  share = number.times(constant("1")).as_percent().named("share")
  expect checked_steps([share]) == ["share = 123456789 ÷ 1000000000 {result}"]
  expect share.explain().steps[0].lines[0].text == "part ÷ whole"
}

test "a rounding that changed nothing adds its zeros only once a limit chooses the amount" {
  exact = input("subtotal", "$1,234.57").times(input("rate", "8.25%"))
  tax = exact.rounded(8, :half_up).at_most(constant("$200")).named("tax")
  expect "{tax}" == "$101.85202500"
  expect checked_steps([tax]) == [
    "tax before the cap = $1,234.57 × 8.25% = $101.852025",
    "tax = $101.852025, capped at $200.00 = $101.85202500",
  ]
}

const units_and_percent: List<Text> = ["$", "£", "$/h", "¥", "BTC", "%", ""]

type Places = Int where 0 <= it <= 20

// Each of these leaves a number that was rounded to `places` as it is.
type Trivial = times_one | over_one | only_factor | only_term | minus_zero | rounded_again

fn Trivial.of(self, number: Quantity, places: Size) -> Quantity {
  // A percent times 1 isn't a percent, so that isn't trivial.
  if number.is_percent() and self is :times_one | :over_one | :only_factor { return number }
  match self {
    :times_one => number.times(from_int(1))
    :over_one => number.divided_by(constant("1.0"))
    :only_factor => product([number])
    :only_term => sum([number])
    :minus_zero => number.minus(constant("0.000"))
    :rounded_again => number.rounded(places, :up)
  }
}

test "any rounding is shown exactly, whatever is folded into its step" (
  top: i16,
  places: Places,
  rounding: Round,
  folded: List<Trivial>,
) {
  for unit in units_and_percent {
    // No quotient by 7 of this has a last digit, so the rounding always changes it.
    amount = from_int_in(7 * Int(top) + 1, unit).divided_by(from_int(7))
    rounded = (if unit == "%" { amount.as_percent() } else { amount }).rounded(places, rounding)
    var result = rounded
    for trivial in folded { result = trivial.of(result, places) }

    // The reader also checks that it looks the same where it's used.
    used = result.named("result").times(from_int(3))
    shown = check_explanation("{used.explain()}")["result"].shown
    expect read_measured(shown) == read_measured("{rounded}") and places_shown(shown) >= places
  }
}

type Use = amount_of_cap | amount_of_minimum | cap | minimum | term | name | rounding

fn Use.of(self, number: Quantity, other: Quantity) -> Quantity {
  match self {
    :amount_of_cap => number.at_most(other)
    :amount_of_minimum => number.at_least(other)
    :cap => other.at_most(number)
    :minimum => other.at_least(number)
    :term => number.named("term").plus(other)
    :name => number.named("name")
    :rounding => number.rounded(0, :up)
  }
}

test "a number that was rounded is on the page exactly, even if the rounding changed nothing" (
  units: i32,
  other: i16,
  places: Places,
  use: Use,
  folded: List<Trivial>,
) {
  for unit in units_and_percent {
    quotient = from_int_in(units, unit).divided_by(input("scale", "1{"0".repeat(places)}"))
    amount = if unit == "%" { quotient.as_percent() } else { quotient }
    var rounded = amount.rounded(places, :half_up)
    for trivial in folded { rounded = trivial.of(rounded, places) }

    known = check_explanation("{use.of(rounded, from_int_in(other, unit)).explain()}")
    exact = read_measured("{amount.rounded(places, :half_up)}")
    expect known.any((_, result) => read_measured(result.shown) == exact)
  }
}
