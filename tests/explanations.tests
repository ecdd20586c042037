import showwork { Line, Quantity, constant, explain_all, from_int, input }
import ./helpers { last_checked_step }

fn explained(quantity: Quantity) -> Text { "{quantity.explain()}" }

test "each step shows its formula, its numbers and its result" {
  subtotal = input("price", "19.99").times(input("count", "3")).named("subtotal")
  tax = subtotal.times(input("tax rate", "0.0825")).rounded(2, :half_up).named("tax")
  total = subtotal.plus(tax).named("total")
  expect "{total}" == "64.92"
  expect explained(total) == """
    price = 19.99
    count = 3
    tax rate = 0.0825

    subtotal = price × count
             = 19.99 × 3
             = 59.97

    tax before rounding = subtotal × tax rate
                        = 59.97 × 0.0825
                        = 4.947525

    tax = tax before rounding, rounded to 2 places (halves away from zero)
        = 4.947525, rounded to 2 places (halves away from zero)
        = 4.95

    total = subtotal + tax
          = 59.97 + 4.95
          = 64.92
    """
}

test "a line that isn't exactly true is marked, and a line that repeats is left out" {
  third = from_int(1).divided_by(from_int(3)).named("third")
  whole = third.named("share").times(from_int(3))
  expect "{third} and {whole}" == "≈ 0.3333 and 1"
  expect explained(whole) == """
    third = 1 ÷ 3
          ≈ 0.3333

    share = third
          ≈ 0.3333

    answer = share × 3
           ≈ 0.3333 × 3
           ≈ 1
    """
}

test "a result that's exactly whole checks by hand only to the nearest whole" {
  third = constant("1").divided_by(constant("3")).named("third")
  rest = third.times(constant("3000")).minus(constant("1000")).named("rest")
  expect last_checked_step(rest) == "rest ≈ 0.3333 × 3000 - 1000 ≈ 0"
}

test "a cap or a minimum says which side applied" {
  bound = input("bound", "50")
  notes = ["49", "50.0", "51"].flat_map(number => {
    amount = input("amount", number)
    explain_all([amount.at_most(bound), amount.at_least(bound)]).steps.flat_map(step => step.notes)
  })

  expect notes == [
    "The cap doesn't apply, because amount is less than bound.",
    "The minimum applies, because amount is less than bound.",
    "The cap changes nothing, because amount is the same as bound.",
    "The minimum changes nothing, because amount is the same as bound.",
    "The cap applies, because amount is more than bound.",
    "The minimum doesn't apply, because amount is more than bound.",
  ]
}

test "a cap that barely applies shows by how much" {
  amount = constant("300.0001").divided_by(from_int(3))
  expect explained(amount.at_most(from_int(100)).named("paid")) == """
    paid before the cap = 300.0001 ÷ 3
                        ≈ 100.00003

    paid = paid before the cap, capped at 100
         ≈ 100.00003, capped at 100
         = 100
      The cap applies, because paid before the cap is more than 100.
    """
}

test "several answers share their steps" {
  both = input("a", "2").plus(input("b", "-3"))
  expect "{explain_all([both.times(both), both.minus(from_int(1))])}" == """
    a = 2
    b = -3

    step 1 = a + b
           = 2 + (-3)
           = -1

    answer 1 = step 1 × step 1
             = (-1) × (-1)
             = 1

    answer 2 = step 1 - 1
             = (-1) - 1
             = -2
    """
}

test "there may be nothing to work out" {
  expect "{explain_all([])}" == ""
  expect explained(input("a", "1.50")) == "a = 1.50"
  expect explained(from_int(7)) == "answer = 7"
}

test "a step says when it shows more digits than their own step did" {
  third = from_int(1).divided_by(from_int(3)).named("third")
  step = third.times(constant("10000000000000000")).explain().steps[1]
  expect step.lines[1]
    == Line { sign: :approximately, text: "0.333333333333333333 × 10000000000000000" }
  expect step.notes == ["This step needs more digits of third than are shown above."]
}
