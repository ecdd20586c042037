import ./showwork { Quantity, constant, from_int, input, product, sum }

// Lists the operations and the names, in order.
fn listed(answers: [Quantity]) -> Text {
  words = flatten(answers.map(answer => answer.node)).filter_map(entry => match entry.node.kind {
    :constant => none
    :input(name) | :named(name) => some("{name}")
    :arithmetic(operator) => some(Text(operator.symbol))
    :as_percent => some(Text("%"))
    :limited(limit) => some("{limit}")
    :rounded(_, _) => some(Text("round"))
  })

  words.join(" ")
}

test "operands come first, and what's unused is left out" {
  a = input("a", "2")
  _ = a.minus(input("unused", "9"))
  expect listed([a.plus(input("b", "3").times(a)).named("c")]) == "a b × + c"
}

test "the same work is listed once, even if it was done twice" {
  first = input("a", "2").times(from_int(3))
  second = input("a", "2").times(from_int(3))
  expect listed([first.plus(second), second]) == "a × +"
}

test "work that only has the same result is kept apart" {
  a = input("a", "2")
  expect listed([a.plus(a), a.times(a), a.times(from_int(2))]) == "a + × ×"
}

test "sharing doesn't take exponential time" {
  set_time_limit(120s)  // It's only slow with --coverage, which also evaluates claims.
  var doubled = input("a", "1")
  for _ in 0..200 { doubled = doubled.plus(doubled) }
  expect flatten([doubled.node]).size == 201
}

test "trivial operations are left out" {
  a = input("a", "2.5")
  one = constant("1.0")
  trivial = product([sum([a, sum([])])]).minus(from_int(0)).divided_by(one).times(one)
  expect listed([trivial.rounded(1, :up)]) == "a"
}

test "operations that only look trivial are kept" {
  a = input("a", "2.5")
  expect listed([from_int(0).minus(a), from_int(1).divided_by(a)]) == "a - ÷"
  expect listed([a.times(input("count", "1")), a.at_most(from_int(9))]) == "a count × cap"
}

test "a trivial operation is left out only if it keeps the unit and the percent sign" {
  (price, rate, zero) = (input("price", "$5"), input("rate", "5%"), input("zero", "0"))
  expect listed([sum([price, constant("$0")]).times(constant("100%")), sum([rate, constant("0%")])])
    == "price rate"
  expect listed([
    price.times(constant("1 h")),
    constant("1 h").times(price),
    price.divided_by(constant("$1")),
  ]) == "price × × ÷"
  expect listed([zero.plus(constant("$0")), constant("0%").plus(zero), zero.minus(constant("0 h"))])
    == "zero + + -"
  expect listed([rate.times(from_int(1)), product([rate]), rate.divided_by(from_int(1))])
    == "rate × × ÷"
}

test "an input of 0 is kept" {
  (a, tip) = (input("a", "2.5"), input("tip", "0"))
  expect listed([a.plus(tip), tip.plus(a), a.minus(tip)]) == "a tip + + -"
}

test "a limit is kept, even if it can't change anything" {
  a = input("a", "2.5")
  expect listed([a.at_least(from_int(0)), a.at_most(a), a.at_least(a)]) == "a minimum cap minimum"
}

test "an invisible character doesn't make a second name" {
  other = each("net pay\u{fe0f}", "net\u{200b} pay", "net \u{2060} pay", "n\u{ad}et pay")
  expect listed([input("net pay", "1"), input(other, "2")]) fails DuplicateName { .. }
}

test "a name can't mean two things" {
  a = input("a", "2")
  other = each(input("a", "3"), input("a", "2.0"), a.plus(a).named("a"))
  expect listed([a, other]) fails DuplicateName { .. }
}
