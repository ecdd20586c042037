import ./showwork { Quantity, constant }
import ./tests/helpers { over }

fn usual(quantity: Quantity) -> Text { "{usual_figure(quantity.node)}" }

test "an approximate number has four digits and two places" {
  expect [over("10", "3"), over("-10000", "3"), over("1", "30000")].map(usual)
    == ["3.333", "-3333.33", "0.00003333"]
}

test "a short number is exact, and keeps the places that it was written with" {
  price = constant("19.90")
  expect [over("1", "128"), over("6", "3"), over("0", "7")].map(usual) == ["0.0078125", "2", "0"]
  expect usual(price.plus(constant("5.1"))) == "25.00"
  expect usual(price.times(constant("0.5000"))) == "9.95"
}

test "a number gets three more places if they make it exact, but not four" {
  expect [over("1", "1024"), over("1", "2048")].map(usual) == ["0.0009765625", "0.0004883"]
}

test "a difference keeps the places of its terms, and a quotient keeps up to two" {
  expect usual(constant("5.125").minus(constant("0.125"))) == "5.000"
  expect usual(over("5.000", "2")) == "2.50"
}
