// An explanation shows money to more than two places just where two would mislead.

import showwork { constant, from_int, from_int_in, input, sum }
import ./helpers { checked_steps, over, share }
import ./measured { combine, places_shown }
import ./reader { check_explanation }

test "money gets more places where two wouldn't check by hand" {
  expect checked_steps([share().times(from_int(3))])
    == ["share = $10.00 ÷ 3 ≈ $3.333", "answer ≈ $3.333 × 3 ≈ $10.00"]
  expect checked_steps([share().times(from_int(4))])[1] == "answer ≈ $3.333 × 4 ≈ $13.33"
  expect checked_steps([share().divided_by(from_int(2))])[1] == "answer ≈ $3.33 ÷ 2 ≈ $1.67"
}

test "less than half a cent isn't divided by as if it were nothing" {
  cost = over("$1", "400").named("cost")
  expect checked_steps([cost]) == ["cost = $1.00 ÷ 400 ≈ $0.00"]
  expect checked_steps([constant("$5").divided_by(cost)])[1] == "answer = $5.00 ÷ $0.0025 = 2000"
}

// $7.667 × 1.667 would check too.
test "a step's other numbers get more digits before its money does" {
  expect checked_steps([over("$23", "3").named("fee").times(over("5", "3").named("factor"))])[2]
    == "answer ≈ $7.67 × 1.6667 ≈ $12.78"
}

test "only the amounts that a step can't do without get more places" {
  fee = over("$20", "3").named("fee")
  expect checked_steps([share().times(from_int(100)).plus(fee)])[2]
    == "answer ≈ $3.3333 × 100 + $6.67 = $340.00"
  expect checked_steps([sum(["a", "b", "c"].map(name => share().named(name)))]).last()
    == "answer ≈ $3.333 + $3.333 + $3.333 ≈ $10.00"
}

test "places that one amount needs don't reach an equal one" {
  paid = share().at_most(constant("$5")).named("paid")
  ratio = over("10", "3").named("ratio")
  expect checked_steps([paid, ratio, share().times(from_int(1000))]) == [
    "share = $10.00 ÷ 3 ≈ $3.33333",
    "paid ≈ $3.33333, capped at $5.00 ≈ $3.33",
    "ratio = 10 ÷ 3 ≈ 3.333",
    "answer 3 ≈ $3.33333 × 1000 ≈ $3,333.33",
  ]
}

test "half a cent is rounded away from zero if the step can check that way" {
  expect checked_steps([over("-$0.25", "2")]) == ["answer = (-$0.25) ÷ 2 ≈ -$0.13"]
  expect checked_steps([over("1", "14").named("part").times(constant("$1.75"))])[1]
    == "answer ≈ 0.07143 × $1.75 ≈ $0.13"
}

// No number of 3s would bring 0.333… × 0.375 up to 0.125.
test "half a cent shows its third place if the step can't check with two" {
  fee = over("$1", "3").named("third").times(constant("0.375")).named("fee")
  expect checked_steps([fee.plus(constant("$1"))])[1..]
    == ["fee ≈ $0.333 × 0.375 ≈ $0.125", "answer = $0.125 + $1.00 ≈ $1.13"]
}

test "money gets more places where two wouldn't show that a cap applies" {
  expect checked_steps([share().at_most(constant("$3.33"))])[1]
    == "answer ≈ $3.333, capped at $3.33 = $3.33"
}

test "a result is never displayed beyond its cap or its minimum" {
  fee = over("$0.63", "5").named("fee")  // This is $0.126.
  expect checked_steps([fee.at_most(constant("$0.125"))])[1]
    == "answer ≈ $0.13, capped at $0.125 = $0.125"
  expect checked_steps([fee.at_least(over("$0.67", "5")), over("$0.67", "5").rounded(2, :up)])[2]
    == "answer 1 ≈ $0.13, with a minimum of $0.134 = $0.134"
  expect checked_steps([fee.at_most(constant("$0.127")), constant("$0.127").times(from_int(10))])[1]
    == "answer 1 = $0.126, capped at $0.127 = $0.126"
}

test "a result that's within its limit is still shown to the cent" {
  expect checked_steps([over("$0.99", "8").at_most(over("$0.61", "5"))])[2]
    == "answer ≈ $0.124, capped at $0.12 ≈ $0.12"
}

data Share { cents: i16, ways: u8 }

test "money has two places whenever its step checks by hand with two" (
  shares: [Share; 3],
  count: u8,
) {
  [a, b, c] = List.filled_by(3, at => {
    whole = from_int_in(shares[at].cents, "€").divided_by(from_int(100))
    whole.divided_by(from_int(1 + Int(shares[at].ways) % 8)).named("x{at}")
  }) else never

  times = 1 + Int(count) % 3
  total = a.times(input("count", "{times}")).plus(b).minus(c).named("total")
  known = check_explanation("{total.explain()}")
  in_cents = ["x0", "x1", "x2", "total"].map(name => known[name].exact.rounded(2, :half_up))
  product = combine(in_cents[0], "×", known["count"].exact) else panic("any two multiply")
  by_hand = combine(product, "+", in_cents[1]).map(both => combine(both, "-", in_cents[2]))
  expect ["x0", "x1", "x2", "total"].all(name => places_shown(known[name].shown) == 2)
    == (by_hand == in_cents[3])
}
