import ./formula { Term }
import ./graph { flatten }
import ./measure { Measure }
import ./outline { outline }
import ./showwork { Quantity, constant, from_int, input }
import ./tests/helpers { over }

fn workings(answers: [Quantity]) -> List<Working> {
  choose_digits(outline(flatten(answers.map(answer => answer.node)))).steps
}

// Returns each step as "operands: answer".
fn numbers(answers: [Quantity]) -> List<Text> {
  workings(answers).map(working => {
    terms = working.figures.map(shown => Term { text: "{shown}" })
    "{working.formula.written_with(terms, Measure.plain())}: {working.answer_figure}"
  })
}

test "a result shows the digits that a later step needs" {
  rate = over("0.05", "12").named("rate")
  expect numbers([rate]) == ["0.05 ÷ 12: 0.004167"]
  expect numbers([constant("250000").times(rate).named("interest")])
    == ["0.05 ÷ 12: 0.00416667", "250000 × 0.00416667: 1041.67"]
}

test "a shared result looks the same in each step" {
  third = over("1", "3").named("third")
  small = third.times(from_int(4)).named("small")
  large = third.times(from_int(1000)).named("large")
  expect numbers(each([large, small], [small, large])).sorted()
    == ["0.33333 × 1000: 333.33", "0.33333 × 4: 1.333", "1 ÷ 3: 0.33333"]
}

test "an amount shows which side of a rounding boundary it's on" {
  amount = constant("0.125").minus(over("1", "3000000000")).named("amount")
  expect numbers([amount.rounded(2, :half_up).named("due")])[1]
    == "0.1249999997, rounded to 2 places (halves away from zero): 0.12"
}

test "approximate operands can lead to a tie, or to a boundary" {
  third = over("1", "3").named("third")
  expect numbers([third.times(constant("3000.015")).named("tie")])[1]
    == "0.3333333 × 3000.015: 1000.005"
  expect numbers([third.times(constant("7.5")).rounded(0, :half_up).named("whole")])[1..]
    == ["0.3333 × 7.5: 2.5", "2.5, rounded to a whole number (halves away from zero): 3"]
}

test "a difference that nearly cancels gets the digits to divide by" {
  third = over("1", "3").named("third")
  expect numbers([from_int(1).divided_by(third.minus(constant("0.3333"))).named("x")])[1]
    == "1 ÷ (0.33333333333 - 0.3333): 30000.00"
}

test "digits don't pile up along a long chain" {
  growth = over("12.05", "12").named("growth")
  var balance = input("deposit", "1000.00")
  for month in 0..360 { balance = balance.times(growth).named("month {month}") }
  for working in workings([balance]) {
    expect working.answer_figure.digit_count() <= 15
    expect working.figures.all(shown => shown.digit_count() <= 18)
  }
}
