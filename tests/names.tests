// How names appear in an explanation, and when two of them clash.

import showwork { explain_all, from_int, input, sum }

test "a name that needs quotes has them wherever it appears" {
  boards = input("2 × 4", "3.10").times(input("12", "5")).at_most(input("fee (max)", "10"))
  expect "{boards.named("1st order").explain()}" == """
    "2 × 4" = 3.10
    "12" = 5
    "fee (max)" = 10

    "1st order before the cap" = "2 × 4" × "12"
                               = 3.10 × 5
                               = 15.50

    "1st order" = "1st order before the cap", capped at "fee (max)"
                = 15.50, capped at 10
                = 10
      The cap applies, because "1st order before the cap" is more than "fee (max)".
    """
}

test "a name with a hyphen can't be taken for a subtraction" {
  variance = input("squares", "40").divided_by(input("n-1", "4")).named("variance")
  expect variance.explain().steps[0].lines[0].text == `squares ÷ "n-1"`
}

test "an invisible letter can't make a name pass for a number" {
  cost = input("price", "5").times(input("\u{3164}12", "3")).named("cost")
  expect cost.explain().steps[0].lines[0].text == "price × \"\u{3164}12\""
}

test "signs line up under a name of any width" {
  expect "{from_int(1).plus(from_int(2)).named("合計").explain()}" == "合計 = 1 + 2\n     = 3"
}

test "answers with no name are numbered by their positions" {
  a = input("a", "2")
  answers = [a.plus(a), a.times(a).named("square"), a.minus(a)]
  expect explain_all(answers).steps.map(step => step.name) == ["answer 1", "square", "answer 3"]
}

test "two quantities with one name are refused" {
  expect input("a", "1").plus(input("a", "2")).explain() fails :duplicate_name("a")

  a = input("a", "2")
  expect explain_all([a.plus(a).named("b"), a.times(a).named("b")]) fails :duplicate_name("b")
  expect input("answer", "1").plus(a).explain() fails :duplicate_name("answer")
}

test "a sum of one term can't take that term's name" {
  rent = sum([input("rent", "$900")]).named("rent")
  expect "{rent}" == "$900.00"
  expect rent.explain() fails problem
    and "{problem}" == "two different quantities are both named rent"
}

test "a Cyrillic letter that looks like a Latin one makes a different name" {
  explanation = input("fee", "$1").plus(input("f\u{435}e", "$2")).explain()
  expect explanation.inputs.size == 2 and "{explanation}".ends_with("= $3.00")
}
