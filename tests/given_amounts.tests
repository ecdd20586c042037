// An amount of money that the program gave is shown exactly.

import showwork { Input, constant, from_int, input, sum }
import ./helpers { checked_steps, over, share }

test "a given amount prints by itself with two places, or as many more as it needs" {
  expect ["$0.1250", "-€1250.505", "£7.500", "$5"].map(text => "{constant(text)}")
    == ["$0.125", "-€1,250.505", "£7.50", "$5.00"]
}

test "an input or a constant shows the places that its value needs" {
  expect "{input("price", "$0.1250").times(from_int(1000)).minus(constant("$5")).explain()}" == """
    price = $0.125

    answer = price × 1000 - $5.00
           = $0.125 × 1000 - $5.00
           = $120.00
    """
  expect checked_steps([constant("$0.125").times(from_int(2))]) == ["answer = $0.125 × 2 = $0.25"]
}

test "a price with a fraction of a cent is shown as it was given" {
  count = input("count", "2")
  charge = input("price", "$1.459").times(count).named("charge")
  expect charge.explain().inputs[0] == Input { name: "price", number: "$1.459", sign: :equals }
  expect "{charge}" == "≈ $2.92"
  expect "{charge.explain()}" == """
    price = $1.459
    count = 2

    charge = price × count
           = $1.459 × 2
           ≈ $2.92
    """
  expect "{constant("$1.459").times(count).named("charge").explain().steps[0]}" == """
    charge = $1.459 × count
           = $1.459 × 2
           ≈ $2.92
    """
}

test "a fee of less than half a cent isn't shown as nothing" {
  expect "{input("calls", "40").times(input("fee", "$0.0001")).named("charge").explain()}" == """
    calls = 40
    fee = $0.0001

    charge = calls × fee
           = 40 × $0.0001
           ≈ $0.00
    """
}

test "a sum of given amounts shows them exactly, and its result to the cent" {
  total = input("fee", "$0.125").plus(input("postage", "$7.500")).plus(constant("$1.001"))
  expect total.explain().inputs == [
    Input { name: "fee", number: "$0.125", sign: :equals },
    Input { name: "postage", number: "$7.50", sign: :equals },
  ]

  expect "{total.explain()}" == """
    fee = $0.125
    postage = $7.50

    answer = fee + postage + $1.001
           = $0.125 + $7.50 + $1.001
           ≈ $8.63
    """
}

test "amounts that were written differently still differ, though they look the same" {
  expect input("fee", "$5").plus(input("fee", "$5.00")).explain() fails :duplicate_name("fee")
}

test "a given amount keeps its places under a name, or a limit that leaves it alone" {
  price = input("price", "$1.4590").named("list price").at_most(share()).named("paid")
  expect "{price}" == "$1.459"
  expect checked_steps([price]) == [
    "list price = price = $1.459",
    "share = $10.00 ÷ 3 ≈ $3.33",
    "paid ≈ $1.459, capped at $3.33 = $1.459",
  ]
}

test "a given cap or minimum keeps its places when it's the answer" {
  due = input("fee", "$5").at_most(input("limit", "$0.125")).named("due")
  expect checked_steps([due]) == ["due = $5.00, capped at $0.125 = $0.125"] and "{due}" == "$0.125"

  least = input("fee", "$0.05").at_least(input("least", "$0.124")).named("due")
  expect checked_steps([least]) == ["due = $0.05, with a minimum of $0.124 = $0.124"]
  expect "{least}" == "$0.124"
}

test "an amount that just reaches a given limit has that limit's places" {
  (eighth, limit) = (over("$1", "8"), constant("$0.125"))
  expect "{eighth.at_most(limit)} {limit.at_most(eighth)}" == "$0.125 $0.125"
  expect "{eighth.rounded(5, :up).at_most(limit)}" == "$0.12500"
}

test "a given amount times 1, or as the one term of a sum, counts as worked out" {
  price = input("price", "$1.459")
  charge = each(price.times(constant("1")), sum([price])).named("charge")
  expect "{charge}" == "≈ $1.46"
  expect "{charge.explain()}" == """
    price = $1.459

    charge = price
           = $1.459
           ≈ $1.46
    """
}
