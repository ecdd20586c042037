// What a program rounded to is on the page, whatever is folded around it.

import showwork { Quantity, constant, from_int, input, product }
import ./reader { check_explanation }

// Returns the last step's numbers and its result, once the reader has checked the page.
fn ending(answer: Quantity) -> List<Text> {
  explanation = answer.explain()
  _ = check_explanation("{explanation}")
  step = explanation.steps.last() else panic("there are no steps")
  step.lines.last_items(2).map(line => "{line.sign.symbol} {line.text}")
}

test "an order of one item shows what its price was rounded to" {
  price = input("cost", "$2").divided_by(constant("3")).rounded(8, :down)
  charge = each(price.times(constant("1")), product([price])).named("charge")
  expect ending(charge) == ["≈ $0.6666666667, rounded to 8 places (toward zero)", "= $0.66666666"]
  expect "{charge}" == "≈ $0.67"
}

test "a number that isn't money shows what it was rounded to" {
  coins = input("paid", "$10000").divided_by(input("price", "$60000/BTC")).rounded(8, :down)
  bought = coins.times(constant("1")).named("bought")
  expect ending(bought)[1] == "= 0.16666666 BTC"
  expect "{bought}" == "≈ 0.1667 BTC"
}

test "a step that rounds shows the zeros that it rounded to" {
  (number, result) =
    each(("$0.5000001", "= $0.5000"), ("0.5000001 h", "= 0.5000 h"), ("0.5000001%", "= 0.5000%"))

  expect ending(input("x", number).rounded(4, :down).rounded(1, :up))[1] == result
}
