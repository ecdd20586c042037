import showwork { Input, Quantity, constant, explain_all, from_int, from_int_in, input, sum }
import ./helpers { checked_steps, over }
import ./measured { combine, places_shown }
import ./reader { check_explanation }

type Usd = Decimal(2)

test "a pay slip shows its money to the cent" {
  pay = input("hours", "7.5 h").times(input("wage", "$17/h")).named("pay")
  paid = pay.at_most(input("daily limit", "$120")).named("paid")
  expect paid.explain().inputs[2] == Input { name: "daily limit", number: "$120.00" }
  expect "{paid.explain()}" == """
    hours = 7.5 h
    wage = $17.00/h
    daily limit = $120.00

    pay = hours × wage
        = 7.5 h × $17.00/h
        = $127.50

    paid = pay, capped at daily limit
         = $127.50, capped at $120.00
         = $120.00
      The cap applies, because pay is more than daily limit.
    """
}

test "money is filled out with zeros" {
  expect ["$5", "-€1250.5", "£0", "$22.5/h", "€5 h", "£3/¥"].map(text => "{constant(text)}")
    == ["$5.00", "-€1,250.50", "£0.00", "$22.50/h", "€5.00 h", "£3.00/¥"]
  expect "{from_int_in(12, "$")} {over("$90", "4 h")}" == "$12.00 $22.50/h"
}

test "a price isn't cut to two places, and other numbers are as they were" {
  text = each("$0.1432/kWh", "¥1,200", "6 $^2", "5 USD", "2.5", "8.25%", "¥150/$", "4/$", "2 $·€")
  expect "{constant(text)}" == text
  expect "{over("$10", "3 h")} {over("¥1000", "3")}" == "≈ $3.333/h ≈ ¥333.33"
}

test "the zeros that money gains don't pass on" {
  expect "{over("$6", "$4")} {over("$90", "$20/h")}" == "1.5 4.5 h"
  expect "{constant("$2").times(constant("¥150/$"))}" == "¥300"
}

test "a plain zero gains no zeros until it's money" {
  due = input("bill", "$40").minus(input("credit", "$55")).at_least(constant("0")).named("due")
  expect "{due.explain().steps[1]}" == """
    due = due before the minimum, with a minimum of 0
        = -$15.00, with a minimum of 0
        = $0.00
      The minimum applies, because due before the minimum is less than 0.
    """
}

test "a step checks by hand to the zeros that its result gains" {
  cut = over("1", "3").named("third").times(constant("$600"))
  expect cut.explain().steps[1].lines.map(line => line.text)
    == ["third × $600.00", "0.33333 × $600.00", "$200.00"]
}

test "amounts that were written differently still differ, though they look the same" {
  expect input("fee", "$5").plus(input("fee", "$5.00")).explain() fails :duplicate_name("fee")
}

test "money that's worked out prints to the cent, with halves away from zero" {
  expect ["£7.500", "$0.125", "-€0.125", "$0.1249", "$999.995", "-$0.004"].map(
    text => "{over(text, "1")}"
  ) == ["£7.50", "≈ $0.13", "≈ -€0.13", "≈ $0.12", "≈ $1,000.00", "≈ $0.00"]
}

test "showing money to the cent doesn't round its value" {
  expect "{share()} {share().value()}" == "≈ $3.33 10/3" and share().to_decimal<Usd>() is none
}

fn exact_tax() -> Quantity {
  input("subtotal", "$73.68").times(input("tax rate", "8.25%"))
}

test "money that was rounded to more than two places keeps them" {
  expect [0, 2, 3, 5].map(places => "{exact_tax().rounded(places, :half_up).named("tax")}")
    == ["$6.00", "$6.08", "$6.079", "$6.07860"]
}

test "a limit hands on an amount's places, and arithmetic doesn't" {
  tax = exact_tax().rounded(3, :half_up)
  expect "{tax.at_most(constant("$10"))} {constant("$10").at_most(tax)}" == "$6.079 $6.079"
  expect "{tax.at_most(constant("$5.125"))}" == "$5.125"
  expect "{tax.at_most(over("$41", "8"))} {tax.plus(constant("$1"))}" == "≈ $5.13 ≈ $7.08"
  expect "{tax.rounded(2, :down)}" == "$6.07"
}

fn share() -> Quantity {
  input("bill", "$10").divided_by(constant("3")).named("share")
}

test "a result is rounded to the cent, and marked if that isn't exact" {
  expect checked_steps([share()]) == ["share = $10.00 ÷ 3 ≈ $3.33"]

  total = input("subtotal", "$73.68").plus(exact_tax().named("tax")).named("total")
  expect checked_steps([total])
    == ["tax = $73.68 × 8.25% ≈ $6.08", "total ≈ $73.68 + $6.08 ≈ $79.76"]
  expect total.value() == constant("79.7586").value()
}

test "an amount that's about to be rounded keeps its places" {
  (places, words, tax) =
    each((2, "2 places", "$6.08"), (0, "a whole number", "$6.00"), (3, "3 places", "$6.079"))
  expect checked_steps([exact_tax().rounded(places, :half_up).named("tax")]) == [
    "tax before rounding = $73.68 × 8.25% = $6.0786",
    "tax = $6.0786, rounded to {words} (halves away from zero) = {tax}",
  ]
}

test "an amount that's about to be rounded has at least two places" {
  fee = each(input("fee", "$7.5"), input("fee", "$7.500"), over("$15", "2"))
  expect checked_steps([fee.rounded(0, :up)]).last()
    == "answer = $7.50, rounded to a whole number (away from zero) = $8.00"
  expect checked_steps([constant("$7.000").plus(constant("$0.5")).rounded(0, :up)])[1]
    == "answer = $7.500, rounded to a whole number (away from zero) = $8.00"
}

test "an amount keeps the places that it was rounded to where it's used" {
  tax = exact_tax().rounded(3, :half_up).named("tax")
  expect checked_steps([tax.plus(constant("$1"))])[2] == "answer = $6.079 + $1.00 ≈ $7.08"
}

test "an amount keeps its places even if rounding to them changed nothing" {
  (a, b) = (input("a", "$1.231").rounded(3, :up), input("b", "$2.341").rounded(3, :up))
  expect checked_steps([each(a.plus(b), sum([a, b]))]) == ["answer = $1.231 + $2.341 ≈ $3.57"]
  expect checked_steps([exact_tax().rounded(4, :up).named("tax")])
    == ["tax = $73.68 × 8.25% = $6.0786"]
}

test "a step that rounds to three places shows them, though its result is a sum of one" {
  expect checked_steps([sum([exact_tax().rounded(3, :up)])])[1]
    == "answer = $6.0786, rounded to 3 places (away from zero) = $6.079"
}

test "money gets more places where two wouldn't check by hand" {
  expect checked_steps([share().times(from_int(3))])
    == ["share = $10.00 ÷ 3 ≈ $3.333", "answer ≈ $3.333 × 3 ≈ $10.00"]
  expect checked_steps([share().times(from_int(4))])[1] == "answer ≈ $3.333 × 4 ≈ $13.33"
  expect checked_steps([share().divided_by(from_int(2))])[1] == "answer ≈ $3.33 ÷ 2 ≈ $1.67"
}

test "less than half a cent isn't divided by as if it were nothing" {
  cost = over("$1", "400").named("cost")
  expect checked_steps([cost]) == ["cost = $1.00 ÷ 400 ≈ $0.00"]
  expect checked_steps([constant("$5").divided_by(cost)])[1] == "answer = $5.00 ÷ $0.0025 = 2000"
}

test "money gets more places where two wouldn't show that a cap applies" {
  expect checked_steps([share().at_most(constant("$3.33"))])[1]
    == "answer ≈ $3.333, capped at $3.33 = $3.33"
}

test "places that one amount needs don't reach an equal one" {
  paid = share().at_most(constant("$5")).named("paid")
  ratio = over("10", "3").named("ratio")
  expect checked_steps([paid, ratio, share().times(from_int(1000))]) == [
    "share = $10.00 ÷ 3 ≈ $3.33333",
    "paid ≈ $3.33333, capped at $5.00 ≈ $3.33",
    "ratio = 10 ÷ 3 ≈ 3.333",
    "answer 3 ≈ $3.33333 × 1000 ≈ $3,333.33",
  ]
}

test "half a cent is rounded away from zero if the step can check that way" {
  expect checked_steps([over("-$0.25", "2")]) == ["answer = (-$0.25) ÷ 2 ≈ -$0.13"]
  expect checked_steps([over("1", "14").named("part").times(constant("$1.75"))])[1]
    == "answer ≈ 0.07143 × $1.75 ≈ $0.13"
}

// No number of 3s would bring 0.333… × 0.375 up to 0.125.
test "half a cent shows its third place if the step can't" {
  fee = over("$1", "3").named("third").times(constant("0.375")).named("fee")
  expect checked_steps([fee.plus(constant("$1"))])[1..]
    == ["fee ≈ $0.333 × 0.375 ≈ $0.125", "answer = $0.125 + $1.00 ≈ $1.13"]
}

test "a sum of given amounts shows them exactly, and its result to the cent" {
  total = input("fee", "$0.125").plus(input("postage", "$7.500")).plus(constant("$1.001"))
  expect total.explain().inputs == [
    Input { name: "fee", number: "$0.125", sign: :equals },
    Input { name: "postage", number: "$7.50", sign: :equals },
  ]

  expect "{total.explain()}" == """
    fee = $0.125
    postage = $7.50

    answer = fee + postage + $1.001
           = $0.125 + $7.50 + $1.001
           ≈ $8.63
    """
}

test "an input or a constant shows the places that its value needs" {
  expect "{input("price", "$0.1250").times(from_int(1000)).minus(constant("$5")).explain()}" == """
    price = $0.125

    answer = price × 1000 - $5.00
           = $0.125 × 1000 - $5.00
           = $120.00
    """
  expect checked_steps([constant("$0.125").times(from_int(2))]) == ["answer = $0.125 × 2 = $0.25"]
}

test "a result is never displayed beyond its cap or its minimum" {
  fee = over("$0.63", "5").named("fee")  // This is $0.126.
  expect checked_steps([fee.at_most(constant("$0.125"))])[1]
    == "answer ≈ $0.13, capped at $0.125 = $0.125"
  expect checked_steps([fee.at_least(over("$0.67", "5")), over("$0.67", "5").rounded(2, :up)])[2]
    == "answer 1 ≈ $0.13, with a minimum of $0.134 = $0.134"
  expect checked_steps([fee.at_most(constant("$0.127")), constant("$0.127").times(from_int(10))])[1]
    == "answer 1 = $0.126, capped at $0.127 = $0.126"
}

test "a result that's within its limit is still shown to the cent" {
  expect checked_steps([over("$0.99", "8").at_most(over("$0.61", "5"))])[2]
    == "answer ≈ $0.124, capped at $0.12 ≈ $0.12"
}

// $7.667 × 1.667 would check too.
test "a step's other numbers get more digits before its money does" {
  expect checked_steps([over("$23", "3").named("fee").times(over("5", "3").named("factor"))])[2]
    == "answer ≈ $7.67 × 1.6667 ≈ $12.78"
}

test "only the amounts that a step can't do without get more places" {
  fee = over("$20", "3").named("fee")
  expect checked_steps([share().times(from_int(100)).plus(fee)])[2]
    == "answer ≈ $3.3333 × 100 + $6.67 = $340.00"
  expect checked_steps([sum(["a", "b", "c"].map(name => share().named(name)))]).last()
    == "answer ≈ $3.333 + $3.333 + $3.333 ≈ $10.00"
}

data Share { cents: i16, ways: u8 }

test "money has two places whenever its step checks by hand with two" (
  shares: [Share; 3],
  count: u8,
) {
  [a, b, c] = List.filled_by(3, at => {
    whole = from_int_in(shares[at].cents, "€").divided_by(from_int(100))
    whole.divided_by(from_int(1 + Int(shares[at].ways) % 8)).named("x{at}")
  }) else never

  times = 1 + Int(count) % 3
  total = a.times(input("count", "{times}")).plus(b).minus(c).named("total")
  known = check_explanation("{total.explain()}")
  in_cents = ["x0", "x1", "x2", "total"].map(name => known[name].exact.rounded(2, :half_up))
  product = combine(in_cents[0], "×", known["count"].exact) else panic("any two multiply")
  by_hand = combine(product, "+", in_cents[1]).map(both => combine(both, "-", in_cents[2]))
  expect ["x0", "x1", "x2", "total"].all(name => places_shown(known[name].shown) == 2)
    == (by_hand == in_cents[3])
}

test "a price with a fraction of a cent is shown as it was given" {
  count = input("count", "2")
  charge = input("price", "$1.459").times(count).named("charge")
  expect charge.explain().inputs[0] == Input { name: "price", number: "$1.459", sign: :equals }
  expect "{charge}" == "≈ $2.92"
  expect "{charge.explain()}" == """
    price = $1.459
    count = 2

    charge = price × count
           = $1.459 × 2
           ≈ $2.92
    """
  expect "{constant("$1.459").times(count).named("charge").explain().steps[0]}" == """
    charge = $1.459 × count
           = $1.459 × 2
           ≈ $2.92
    """
}

test "a fee of less than half a cent isn't shown as nothing" {
  expect "{input("calls", "40").times(input("fee", "$0.0001")).named("charge").explain()}" == """
    calls = 40
    fee = $0.0001

    charge = calls × fee
           = 40 × $0.0001
           ≈ $0.00
    """
}

test "a given amount prints by itself with two places, or as many more as it needs" {
  expect ["$0.1250", "-€1250.505", "£7.500", "$5"].map(text => "{constant(text)}")
    == ["$0.125", "-€1,250.505", "£7.50", "$5.00"]
}

test "a given cap or minimum keeps its places when it's the answer" {
  due = input("fee", "$5").at_most(input("limit", "$0.125")).named("due")
  expect checked_steps([due]) == ["due = $5.00, capped at $0.125 = $0.125"] and "{due}" == "$0.125"

  least = input("fee", "$0.05").at_least(input("least", "$0.124")).named("due")
  expect checked_steps([least]) == ["due = $0.05, with a minimum of $0.124 = $0.124"]
  expect "{least}" == "$0.124"
}

test "a given amount keeps its places under a name, or a limit that leaves it alone" {
  price = input("price", "$1.4590").named("list price").at_most(share()).named("paid")
  expect "{price}" == "$1.459"
  expect checked_steps([price]) == [
    "list price = price = $1.459",
    "share = $10.00 ÷ 3 ≈ $3.33",
    "paid ≈ $1.459, capped at $3.33 = $1.459",
  ]
}

test "an amount that just reaches a given limit has that limit's places" {
  (eighth, limit) = (over("$1", "8"), constant("$0.125"))
  expect "{eighth.at_most(limit)} {limit.at_most(eighth)}" == "$0.125 $0.125"
  expect "{eighth.rounded(5, :up).at_most(limit)}" == "$0.12500"
}

test "an answer that was worked out prints to the cent, even as a limit or within one" {
  expect "{constant("$5").at_most(over("$1", "8"))}" == "≈ $0.13"
  expect "{over("$0.63", "5").at_most(constant("$0.127"))}" == "≈ $0.13"
}
