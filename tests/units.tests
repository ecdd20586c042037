import showwork {
  Input, Quantity, constant, from_decimal_in, from_int, from_int_in, input, product, sum,
}

type Usd = Decimal(2)

test "products and quotients multiply and cancel units" {
  area = constant("3 m").times(constant("4 m"))
  expect "{area}" == "12 m^2"
  expect "{area.times(constant("$18.50/m^2"))}" == "$222.00"
  expect "{constant("€200.00").times(constant("$1.08/€"))}" == "$216.00"
  expect "{constant("12").divided_by(constant("3 day"))}" == "4/day"
  expect "{constant("$6.00").divided_by(constant("$3.00"))}" == "2.00"
  expect "{constant("$2").times(constant("$3"))}" == "6 $^2"
  expect "{product([constant("3 kW"), constant("2 h"), constant("$0.25/h/kW")])}" == "$1.50"
}

test "the order of a unit's parts doesn't matter" {
  rate = constant("$900.00").divided_by(constant("3 room")).divided_by(constant("2 night"))
  expect "{rate}" == "$150.00/night/room"
  expect "{rate.plus(constant("$10.00/room/night"))}" == "$160.00/night/room"
}

test "naming and rounding keep a unit" {
  rate = constant("-$10000").divided_by(constant("3 h")).named("rate")
  expect "{rate}" == "≈ -$3,333.33/h"
  expect "{rate.rounded(0, :floor)}" == "-$3,334.00/h"
}

test "a quantity gives its unit, and its bare number" {
  rate = input("rate", "$1,085.50/h")
  expect rate.value() == constant("1085.5").value() and rate.to_decimal<Usd>() == 1085.5
  expect ["$1/h", "$1", "$1 h", "1/day", "1 kW·h", "1", "1%"].map(text => constant(text).unit())
    == ["$/h", "$", "$·h", "/day", "h·kW", "", ""]
}

test "a number that isn't text can be given a unit" {
  expect ["min", "$", "h·$/day", "/day", "", "%"].map(unit => "{from_int_in(-1200, unit)}")
    == ["-1200 min", "-$1,200.00", "-$1,200.00 h/day", "-1200/day", "-1200", "-1200%"]
  expect from_decimal_in(Usd.units(825), "%").value() == constant("0.0825").value()

  rate = from_decimal_in(Usd.units(8500), "$/h").named("rate")
  expect rate.plus(input("rate", "$85.00/h")).explain().inputs
    == [Input { name: "rate", number: "$85.00/h" }]
}

test "a malformed unit is refused" {
  unit = each("m/", "5", " kg", "$%")
  expect from_int_in(1, unit) fails :not_a_unit(_)
  expect from_decimal_in(Usd.units(1), unit) fails :not_a_unit(_)
}

test "the problem with a malformed unit shows how to write one" {
  expect from_int_in(1, "m/") fails problem
    and "{problem}" == `"m/" isn't a unit such as $/h, h·kW, m^2 or /day`
}

test "a malformed number is refused" {
  text = each(
    "$1,25.00",
    "$0,125",
    "1,250",
    "1,250 kg",
    "$-5",
    "$5%",
    "5kg",
    "5 m^0",
    "5 m/",
    "$",
    "1e5",
  )
  expect constant(text) fails :not_a_number(_)
  expect input("x", text) fails :not_a_number(_)
}

test "a point is always a decimal point, and a comma is only for thousands" {
  price = input("price", "€12.500")
  expect "{price.value()}" == "25/2" and "{price}" == "€12.50"
  expect "{input("price", "€12,500")}" == "€12,500.00"
  expect input("price", each("€12,50", "€12.500,00")) fails :not_a_number(_)
}

type Meeting = plus | minus | cap | minimum | sum

fn Meeting.of(self, a: Quantity, b: Quantity) -> Quantity {
  match self {
    :plus => a.plus(b)
    :minus => a.minus(b)
    :cap => a.at_most(b)
    :minimum => a.at_least(b)
    :sum => sum([a, b])
  }
}

test "unlike things are never added, subtracted or compared" {
  meeting = each(Meeting.all)
  (a, b, left, right) = each(
    ("$5.00", "2 h", "$", "h"),
    ("$5.00", "€5.00", "$", "€"),
    ("90 min", "2 h", "min", "h"),
    ("$5.00", "3", "$", ""),
    ("$5.00", "10%", "$", ""),
    ("$5.00", "0%", "$", ""),
    ("$5.00", "0 h", "$", "h"),
    ("$0", "3", "$", ""),
    ("1 m", "1 m^2", "m", "m^2"),
    ("1 m", "1/m", "m", "/m"),
    ("1 mW", "1 MW", "mW", "MW"),
  )

  expect meeting.of(constant(a), constant(b)) fails :unlike_units(x, y) and x == left and y == right
  expect meeting.of(constant(b), constant(a)) fails :unlike_units(_, _)
}

test "a Cyrillic letter that looks like a Latin one makes a different unit" {
  expect constant("1 day").plus(constant("1 d\u{430}y")) fails :unlike_units("day", "d\u{430}y")
}

test "a list with unlike terms has no sum, even if some of them cancel" {
  expect sum(["$1", "$2", "3 kg"].map(text => constant(text))) fails :unlike_units("$", "kg")
  expect sum(["0", "3", "-3", "$5"].map(text => constant(text))) fails :unlike_units("", "$")
}

test "a plain zero fits anything, and the result takes the other side's unit" {
  meeting = each(Meeting.all)
  zero = each(sum([]), input("tip", "0.00"), from_int(3).minus(from_int(3)))
  expect meeting.of(zero, constant("$5/h")).unit() == "$/h"
  expect meeting.of(constant("$5/h"), zero).unit() == "$/h"
}

test "money can have a minimum of 0, or be added to an empty sum" {
  balance = constant("$40.00").minus(constant("$55.00"))
  expect "{balance}" == "-$15.00"
  expect "{balance.at_least(constant("0"))}" == "$0.00"
  expect "{sum([]).named("parts").plus(constant("$60.00"))}" == "$60.00"
}

test "every number in an explanation shows its unit" {
  hours = input("time", "100 min").divided_by(constant("60 min/h")).named("hours")
  labor = hours.times(input("rate", "$85.00/h")).rounded(2, :half_up).named("labor")
  due = labor.at_most(input("quote", "$140.00")).named("due")
  expect "{due}" == "$140.00"
  expect due.explain().inputs[1] == Input { name: "rate", number: "$85.00/h" }
  expect "{due.explain()}" == """
    time = 100 min
    rate = $85.00/h
    quote = $140.00

    hours = time ÷ (60 min/h)
          = 100 min ÷ (60 min/h)
          ≈ 1.666667 h

    labor before rounding = hours × rate
                          ≈ 1.666667 h × $85.00/h
                          ≈ $141.6667

    labor = labor before rounding, rounded to 2 places (halves away from zero)
          ≈ $141.6667, rounded to 2 places (halves away from zero)
          = $141.67

    due = labor, capped at quote
        = $141.67, capped at $140.00
        = $140.00
      The cap applies, because labor is more than quote.
    """
}

fn lines(quantity: Quantity) -> List<Text> {
  quantity.explain().steps.flat_map(step => step.lines.map(line => line.text))
}

fn quotient(top: Str, bottom: Str) -> Text {
  lines(input("a", top).divided_by(input("b", bottom)))[1]
}

test "a divisor's unit can't be taken for more of the formula" {
  expect quotient("6 m/s", "2 m/s") == "6 m/s ÷ (2 m/s)"
  expect ["2 h·kW", "2/day", "$2 h", "-$2/h"].map(divisor => quotient("6", divisor))
    == ["6 ÷ (2 h·kW)", "6 ÷ (2/day)", "6 ÷ ($2.00 h)", "6 ÷ (-$2.00/h)"]
  expect ["2 m^2", "$2", "2%"].map(divisor => quotient("6", divisor))
    == ["6 ÷ 2 m^2", "6 ÷ $2.00", "6 ÷ 2%"]
  expect lines(from_int(6).divided_by(input("m/s", "2 m/s")))[0] == `6 ÷ "m/s"`
}

test "a limit's note shows a constant as its formula does" {
  balance = constant("$40.00").minus(constant("$55.00")).named("balance")
  expect balance.at_least(constant("0")).explain().steps[1].notes
    == ["The minimum applies, because balance is less than 0."]
  expect balance.at_most(constant("$1000")).explain().steps[1].notes
    == ["The cap doesn't apply, because balance is less than $1,000.00."]
}

test "numbers that differ only in their units are different quantities" {
  (a, b) = each(("5 kg", "5 lb"), ("5", "$5"), ("50%", "0.50"))
  expect input("load", a).times(input("load", b)).explain() fails :duplicate_name("load")
}

test "commas and the order of parts don't make a second quantity" {
  expect input("rate", "$1,250/h/kW").plus(input("rate", "$1250/kW/h")).explain().inputs.size == 1
}

test "multiplying by 1 h isn't trivial" {
  expect "{input("power", "3 kW").times(constant("1 h")).named("energy").explain()}" == """
    power = 3 kW

    energy = power × 1 h
           = 3 kW × 1 h
           = 3 h·kW
    """
}
