import ./formula { Term }
import ./graph { flatten }
import ./showwork { Quantity, constant, from_int, input, product, sum }

// Returns each step as "name: formula".
fn formulas(answers: [Quantity]) -> List<Text> {
  page = outline(flatten(answers.map(answer => answer.node)))
  page.steps.map(draft => {
    terms = draft.operands.map(operand => match operand.source {
      :constant => Term { text: "{operand.number.node.exact}" }
      :input(at) => Term { text: "{page.inputs[at].name}" }
      :step(at) => Term { text: "{page.steps[at].name}" }
    })

    "{draft.name}: {draft.formula.written_with(terms, draft.number.node.measure)}"
  })
}

fn a() -> Quantity { input("a", "2.25") }
fn b() -> Quantity { input("b", "3") }

test "arithmetic that has no name and is used once is folded" {
  c = a().plus(b()).times(from_int(5)).named("c")
  expect formulas([c.minus(a()).named("d")]) == ["c: (a + b) × 5", "d: c - a"]
}

test "shared arithmetic gets one step" {
  shared = a().plus(b())
  expect formulas([shared.times(shared).named("c")]) == ["step 1: a + b", "c: step 1 × step 1"]
}

test "neither of two names for the same arithmetic is explained by the other" {
  half = a().divided_by(from_int(2))
  expect formulas([half.named("mine"), half.named("yours")])
    == ["step 1: a ÷ 2", "mine: step 1", "yours: step 1"]
}

test "an amount is named for the result that it's limited or rounded to" {
  fee = a().times(b()).at_least(from_int(1)).at_most(from_int(9)).rounded(0, :up).named("fee")
  expect formulas([fee]) == [
    "fee before the minimum: a × b",
    "fee before the cap: fee before the minimum, with a minimum of 1",
    "fee before rounding: fee before the cap, capped at 9",
    "fee: fee before rounding, rounded to a whole number (away from zero)",
  ]
}

test "of two caps in a row, it's the last that the amount is named for" {
  expect formulas([a().times(b()).at_most(from_int(9)).at_most(b()).named("fee")]) == [
    "step 1: a × b",
    "fee before the cap: step 1, capped at 9",
    "fee: fee before the cap, capped at b",
  ]
}

test "an amount that has other uses isn't named for one of them" {
  amount = a().times(b())
  expect formulas([amount.at_most(b()).named("fee"), amount.plus(a()).named("c")])
    == ["step 1: a × b", "fee: step 1, capped at b", "c: step 1 + a"]
}

test "a limit inside arithmetic gets a step" {
  expect formulas([a().at_most(b().plus(b())).plus(a()).named("c")])
    == ["step 1: b + b", "step 2: a, capped at step 1", "c: step 2 + a"]
}

test "a made-up name is never one that the program used" {
  unseen = each("", "\u{fe0f}")
  taken = [input("c before the cap{unseen}", "1"), input("step 1{unseen}", "1")]
  expect formulas([a().plus(b()).at_most(b()).named("c")] + taken)
    == ["step 2: a + b", "c: step 2, capped at b"]
}

test "a long sum is split into running totals" {
  terms = List.filled_by(25, n => from_int(n + 1))
  expect formulas([sum(terms).named("total")]) == [
    "step 1: 1 + 2 + 3 + 4 + 5 + 6 + 7 + 8 + 9 + 10 + 11 + 12",
    "step 2: step 1 + 13 + 14 + 15 + 16 + 17 + 18 + 19 + 20 + 21 + 22 + 23",
    "total: step 2 + 24 + 25",
  ]
}

test "a name can stand for another, or for what folds to a constant" {
  expect formulas([a().named("c"), sum([from_int(7)]).named("d")]) == ["c: a", "d: 7"]
}

test "a zero that's worked out gets a step if it takes on a unit or a percent sign" {
  (zero, other) = (b().minus(from_int(3)), input("x", each("$5", "5%")))
  expect formulas([other.plus(zero).named("c")]) == ["step 1: b - 3", "c: x + step 1"]
  expect formulas([zero.minus(other).named("c")]) == ["step 1: b - 3", "c: step 1 - x"]
  expect formulas([zero.times(other).named("c")]) == ["c: (b - 3) × x"]
  expect formulas([a().plus(zero).named("c")]) == ["c: a + b - 3"]
}

test "a product that starts with a percent shows only its factors" {
  expect formulas([product([input("rate", "5%"), a(), b()]).named("c")]) == ["c: rate × a × b"]
}
