import showwork { Input, Quantity, constant, from_int, from_int_in, input }

fn over(top: Str, bottom: Str) -> Quantity { constant(top).divided_by(constant(bottom)) }

test "a pay slip shows its money to the cent" {
  pay = input("hours", "7.5 h").times(input("wage", "$17/h")).named("pay")
  paid = pay.at_most(input("daily limit", "$120")).named("paid")
  expect paid.explain().inputs[2] == Input { name: "daily limit", number: "$120.00" }
  expect "{paid.explain()}" == """
    hours = 7.5 h
    wage = $17.00/h
    daily limit = $120.00

    pay = hours × wage
        = 7.5 h × $17.00/h
        = $127.50

    paid = pay, capped at daily limit
         = $127.50, capped at $120.00
         = $120.00
      The cap applies, because pay is more than daily limit.
    """
}

test "money is filled out with zeros" {
  expect ["$5", "-€1250.5", "£0", "$22.5/h", "€5 h", "£3/¥"].map(text => "{constant(text)}")
    == ["$5.00", "-€1,250.50", "£0.00", "$22.50/h", "€5.00 h", "£3.00/¥"]
  expect "{from_int_in(12, "$")} {over("$90", "4 h")}" == "$12.00 $22.50/h"
}

test "a price isn't cut to two places, and other numbers are as they were" {
  text = each("$0.1432/kWh", "¥1,200", "6 $^2", "5 USD", "2.5", "8.25%", "¥150/$", "4/$", "2 $·€")
  expect "{constant(text)}" == text
  expect "{over("$10", "3 h")} {over("¥1000", "3")}" == "≈ $3.333/h ≈ ¥333.33"
}

test "the zeros that money gains don't pass on" {
  expect "{over("$6", "$4")} {over("$90", "$20/h")}" == "1.5 4.5 h"
  expect "{constant("$2").times(constant("¥150/$"))}" == "¥300"
}

test "a plain zero gains no zeros until it's money" {
  due = input("bill", "$40").minus(input("credit", "$55")).at_least(constant("0")).named("due")
  expect "{due.explain().steps[1]}" == """
    due = due before the minimum, with a minimum of 0
        = -$15.00, with a minimum of 0
        = $0.00
      The minimum applies, because due before the minimum is less than 0.
    """
}

test "a step checks by hand to the zeros that its result gains" {
  cut = over("1", "3").named("third").times(constant("$600"))
  expect cut.explain().steps[1].lines.map(line => line.text)
    == ["third × $600.00", "0.33333 × $600.00", "$200.00"]
}

test "amounts that were written differently still differ, though they look the same" {
  expect input("fee", "$5").plus(input("fee", "$5.00")).explain() fails :duplicate_name("fee")
}
