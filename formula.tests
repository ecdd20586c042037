fn figures(texts: [Str]) -> List<Figure> {
  texts.map(text => Figure.read(text) else panic("not a number: {text}"))
}

fn on_left(inner: Operator, outer: Operator) -> Formula {
  :arithmetic(:operation(outer, :operation(inner, :operand(0), :operand(1)), :operand(2)))
}

fn on_right(outer: Operator, inner: Operator) -> Formula {
  :arithmetic(:operation(outer, :operand(0), :operation(inner, :operand(1), :operand(2))))
}

fn Formula.written(self, texts: [Text]) -> Text {
  @written_with(texts.map(text => Term { text }), Measure.plain())
}

const letters: List<Text> = ["a", "b", "c"]

test "parentheses appear where the order of operations needs them" {
  expect on_left(:plus, :minus).written(letters) == "a + b - c"
  expect on_left(:plus, :times).written(letters) == "(a + b) × c"
  expect on_left(:times, :divided_by).written(letters) == "a × b ÷ c"
  expect on_left(:divided_by, :times).written(letters) == "(a ÷ b) × c"
  expect on_right(:plus, :times).written(letters) == "a + b × c"
  expect on_right(:minus, :plus).written(letters) == "a - (b + c)"
  expect on_right(:divided_by, :times).written(letters) == "a ÷ (b × c)"
}

test "a negative number's sign can't be taken for an operator" {
  expect on_left(:minus, :times).written(["1", "-2", "-3"]) == "(1 - (-2)) × (-3)"
}

test "limits and rounding are put in words" {
  expect Formula.limited(:cap).written(letters) == "a, capped at b"
  expect Formula.limited(:minimum).written(letters) == "a, with a minimum of b"
  expect Formula.rounded(0, :floor).written(letters) == "a, rounded to a whole number (downward)"
  expect Formula.rounded(1, :half_even).written(letters) == "a, rounded to 1 place (halves to even)"
}

fn outcome(formula: Formula, texts: [Str]) -> Text? { "{try formula.by_hand(figures(texts))}" }

test "a formula is worked out from its figures" {
  expect outcome(on_right(:minus, :divided_by), ["1", "0.5", "1.50"]) == "2/3"
  expect outcome(on_right(:divided_by, :minus), ["1", "0.5", "0.50"]) is none
  expect outcome(:limited(:cap), ["7", "5"]) == "5"
  expect outcome(:limited(:minimum), ["7", "5"]) == "7"
  expect outcome(:rounded(0, :half_even), ["2.5"]) == "2"
}
