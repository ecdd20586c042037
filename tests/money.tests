// Money has two places, and an amount that's worked out is shown to the cent.

import showwork { Input, constant, from_int_in, input }
import ./helpers { checked_steps, exact_tax, over, share }

type Usd = Decimal(2)

test "a pay slip shows its money to the cent" {
  pay = input("hours", "7.5 h").times(input("wage", "$17/h")).named("pay")
  paid = pay.at_most(input("daily limit", "$120")).named("paid")
  expect paid.explain().inputs[2] == Input { name: "daily limit", number: "$120.00" }
  expect "{paid.explain()}" == """
    hours = 7.5 h
    wage = $17.00/h
    daily limit = $120.00

    pay = hours × wage
        = 7.5 h × $17.00/h
        = $127.50

    paid = pay, capped at daily limit
         = $127.50, capped at $120.00
         = $120.00
      The cap applies, because pay is more than daily limit.
    """
}

test "money is filled out with zeros" {
  expect ["$5", "-€1250.5", "£0", "$22.5/h", "€5 h", "£3/¥"].map(text => "{constant(text)}")
    == ["$5.00", "-€1,250.50", "£0.00", "$22.50/h", "€5.00 h", "£3.00/¥"]
  expect "{from_int_in(12, "$")} {over("$90", "4 h")}" == "$12.00 $22.50/h"
}

test "a price isn't cut to two places, and a number with no cents isn't filled out to two" {
  text = each("$0.1432/kWh", "¥1,200", "6 $^2", "5 USD", "2.5", "8.25%", "¥150/$", "4/$", "2 $·€")
  expect "{constant(text)}" == text
  expect "{over("$10", "3 h")} {over("¥1000", "3")}" == "≈ $3.333/h ≈ ¥333.33"
}

test "the zeros that money gains don't pass on to a result that isn't money" {
  expect "{over("$6", "$4")} {over("$90", "$20/h")}" == "1.5 4.5 h"
  expect "{constant("$2").times(constant("¥150/$"))}" == "¥300"
}

test "a plain zero gains no zeros until it's money" {
  due = input("bill", "$40").minus(input("credit", "$55")).at_least(constant("0")).named("due")
  expect "{due.explain().steps[1]}" == """
    due = due before the minimum, with a minimum of 0
        = -$15.00, with a minimum of 0
        = $0.00
      The minimum applies, because due before the minimum is less than 0.
    """
}

test "a step checks by hand to the zeros that its result gains" {
  cut = over("1", "3").named("third").times(constant("$600"))
  expect cut.explain().steps[1].lines.map(line => line.text)
    == ["third × $600.00", "0.33333 × $600.00", "$200.00"]
}

test "money that's worked out prints to the cent, with halves away from zero" {
  expect ["£7.500", "$0.125", "-€0.125", "$0.1249", "$999.995", "-$0.004"].map(
    text => "{over(text, "1")}"
  ) == ["£7.50", "≈ $0.13", "≈ -€0.13", "≈ $0.12", "≈ $1,000.00", "≈ $0.00"]
}

test "showing money to the cent doesn't round its value" {
  expect "{share()} {share().value()}" == "≈ $3.33 10/3" and share().to_decimal<Usd>() is none
}

test "a result is rounded to the cent, and marked if that isn't exact" {
  expect checked_steps([share()]) == ["share = $10.00 ÷ 3 ≈ $3.33"]

  total = input("subtotal", "$73.68").plus(exact_tax().named("tax")).named("total")
  expect checked_steps([total])
    == ["tax = $73.68 × 8.25% ≈ $6.08", "total ≈ $73.68 + $6.08 ≈ $79.76"]
  expect total.value() == constant("79.7586").value()
}

test "an answer that was worked out prints to the cent, even as a limit or within one" {
  expect "{constant("$5").at_most(over("$1", "8"))}" == "≈ $0.13"
  expect "{over("$0.63", "5").at_most(constant("$0.127"))}" == "≈ $0.13"
}
