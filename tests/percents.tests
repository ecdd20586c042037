import showwork { Quantity, constant, from_int, input, product, sum }

type Rate = Decimal(4)

test "a percent is its bare number, and has no unit" {
  rate = input("tax rate", "8.25%")
  expect "{rate}" == "8.25%" and rate.is_percent() and rate.unit() == ""
  expect rate.value() == constant("0.0825").value() and rate.to_decimal<Rate>() == 0.0825
}

fn meetings(left: Str, right: Str) -> Text {
  (a, b) = (constant(left), constant(right))
  "{a.plus(b)} {sum([a, b])} {a.minus(b)} {a.at_most(b)} {a.at_least(b)}"
}

test "a sum, a difference or a limit of two percents is a percent" {
  expect meetings("6%", "2.25%") == "8.25% 8.25% 3.75% 2.25% 6%"
  expect meetings("12%", "10%") == "22% 22% 2% 10% 12%"
}

test "a plain zero takes a percent sign, and any other plain number removes it" {
  expect meetings("-5%", "0") == "-5% -5% -5% -5% 0%"
  expect meetings("0", "5%") == "5% 5% -5% 0% 5%"
  expect meetings("1", "8.25%") == "1.0825 1.0825 0.9175 0.0825 1"
}

fn products(a: Quantity, b: Quantity) -> Text {
  "{a.times(b)} {b.times(a)} {a.divided_by(b)} {b.divided_by(a)} {product([a, b])} {product([a])}"
}

test "a product or a quotient gives what the bare number would" {
  (percent, bare) = each(("8.25%", "0.0825"), ("50%", "0.50"), ("100%", "1.00"))
  other = constant(each("1", "200", "$3.00", "10%"))
  expect products(constant(percent), other) == products(constant(bare), other)
}

test "a percent is rounded to the places that it shows" {
  rate = constant("8.25%").plus(from_int(0)).named("rate")
  expect [0, 1, 3].map(places => "{rate.rounded(places, :half_up)}") == ["8%", "8.3%", "8.250%"]
}

test "a tax rate is shown as a percent, and money with its commas" {
  subtotal = input("subtotal", each("$87350.00", "$87,350.00"))
  tax = subtotal.times(input("tax rate", "8.25%")).rounded(2, :half_up).named("tax")
  expect "{tax} {subtotal.plus(tax)}" == "$7,206.38 $94,556.38"
  expect "{tax.explain().steps[0]}" == """
    tax before rounding = subtotal × tax rate
                        = $87,350.00 × 8.25%
                        = $7,206.375
    """
}

test "a step counts a percent's places as they're shown" {
  rate = input("rate", "8.25%")
  expect [0, 1].map(places => rate.rounded(places, :up).explain().steps[0].lines[1].text) == [
    "8.25%, rounded to a whole number (away from zero)",
    "8.25%, rounded to 1 place (away from zero)",
  ]
}

fn third() -> Quantity { input("part", "$1.00").divided_by(input("whole", "$3.00")) }

test "a quantity with no unit can be asked for as a percent" {
  share = third().as_percent()
  expect "{share}" == "≈ 33.33%" and share.value() == third().value()
  expect "{share.rounded(1, :half_up)}" == "33.3%"
  expect share.rounded(1, :half_up).value() == constant("0.333").value()
  expect ["2", "0.5", "0.500", "0", "7%"].map(text => "{constant(text).as_percent()}")
    == ["200%", "50%", "50.0%", "0%", "7%"]
  expect constant(each("$5.00", "$0")).as_percent() fails :percent_of_unit("$")
}

test "an approximate percent has two places as it's shown" {
  expect "{from_int(100).divided_by(from_int(3)).as_percent()}" == "≈ 3333.33%"
}

fn printed_steps(quantity: Quantity) -> Text {
  quantity.explain().steps.map(step => "{step}").join("\n")
}

test "asking for a percent only changes how a step's result is shown" {
  expect printed_steps(third().as_percent().as_percent().named("share")) == """
    share = part ÷ whole
          = $1.00 ÷ $3.00
          ≈ 33.33%
    """
  expect printed_steps(input("half", "0.5").as_percent().named("x")) == "x = half\n  = 0.5\n  = 50%"
  expect "{constant("0.5").as_percent().named("x").explain().inputs[0].number}" == "50%"
}

test "a percent that has no name is still shown as one where it's used" {
  expect printed_steps(third().as_percent().times(constant("$600")).named("cut")) == """
    step 1 = part ÷ whole
           = $1.00 ÷ $3.00
           ≈ 33.333%
    cut = step 1 × $600.00
        ≈ 33.333% × $600.00
        ≈ $200.00
    """
}

test "a number that's rounded before it's a percent shows the places that it was rounded to" {
  expect printed_steps(input("a", "0.126").rounded(2, :up).as_percent().named("b")) == """
    step 1 = a, rounded to 2 places (away from zero)
           = 0.126, rounded to 2 places (away from zero)
           = 0.13
    b = step 1
      = 0.13
      = 13%
    """
}
