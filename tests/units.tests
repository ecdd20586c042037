import showwork { Quantity, constant, from_int, input, product, sum }

type Usd = Decimal(2)

test "products and quotients multiply and cancel units" {
  area = constant("3 m").times(constant("4 m"))
  expect "{area}" == "12 m^2"
  expect "{area.times(constant("$18.50/m^2"))}" == "$222.00"
  expect "{constant("€200.00").times(constant("$1.08/€"))}" == "$216.00"
  expect "{constant("12").divided_by(constant("3 day"))}" == "4/day"
  expect "{constant("$6.00").divided_by(constant("$3.00"))}" == "2.00"
  expect "{constant("$2").times(constant("$3"))}" == "6 $^2"
  expect "{product([constant("3 kW"), constant("2 h"), constant("$0.25/h/kW")])}" == "$1.50"
}

test "the order of a unit's parts doesn't matter" {
  rate = constant("$900.00").divided_by(constant("3 room")).divided_by(constant("2 night"))
  expect "{rate}" == "$150.00/night/room"
  expect "{rate.plus(constant("$10.00/room/night"))}" == "$160.00/night/room"
}

test "naming and rounding keep a unit" {
  rate = constant("-$10000").divided_by(constant("3 h")).named("rate")
  expect "{rate}" == "≈ -$3,333.33/h"
  expect "{rate.rounded(0, :floor)}" == "-$3,334/h"
}

test "a quantity gives its unit, and its bare number" {
  rate = input("rate", "$1,085.50/h")
  expect rate.value() == constant("1085.5").value() and rate.to_decimal<Usd>() == 1085.5
  expect ["$1/h", "$1", "$1 h", "1/day", "1 kW·h", "1", "1%"].map(text => constant(text).unit())
    == ["$/h", "$", "$·h", "/day", "h·kW", "", ""]
}

type Meeting = plus | minus | cap | minimum | sum

fn Meeting.of(self, a: Quantity, b: Quantity) -> Quantity {
  match self {
    :plus => a.plus(b)
    :minus => a.minus(b)
    :cap => a.at_most(b)
    :minimum => a.at_least(b)
    :sum => sum([a, b])
  }
}

test "unlike things are never added, subtracted or compared" {
  meeting = each(Meeting.all)
  (a, b, left, right) = each(
    ("$5.00", "2 h", "$", "h"),
    ("$5.00", "€5.00", "$", "€"),
    ("90 min", "2 h", "min", "h"),
    ("$5.00", "3", "$", ""),
    ("$5.00", "10%", "$", ""),
    ("$5.00", "0%", "$", ""),
    ("$5.00", "0 h", "$", "h"),
    ("$0", "3", "$", ""),
    ("1 m", "1 m^2", "m", "m^2"),
    ("1 m", "1/m", "m", "/m"),
    ("1 mW", "1 MW", "mW", "MW"),
  )

  expect meeting.of(constant(a), constant(b)) fails :unlike_units(x, y) and x == left and y == right
  expect meeting.of(constant(b), constant(a)) fails :unlike_units(_, _)
}

test "a list with unlike terms has no sum, even if some of them cancel" {
  expect sum(["$1", "$2", "3 kg"].map(text => constant(text))) fails :unlike_units("$", "kg")
  expect sum(["0", "3", "-3", "$5"].map(text => constant(text))) fails :unlike_units("", "$")
}

test "a plain zero fits anything, and the result takes the other side's unit" {
  meeting = each(Meeting.all)
  zero = each(sum([]), input("tip", "0.00"), from_int(3).minus(from_int(3)))
  expect meeting.of(zero, constant("$5/h")).unit() == "$/h"
  expect meeting.of(constant("$5/h"), zero).unit() == "$/h"
}

test "money can have a minimum of 0, or be added to an empty sum" {
  balance = constant("$40.00").minus(constant("$55.00"))
  expect "{balance}" == "-$15.00"
  expect "{balance.at_least(constant("0"))}" == "$0"
  expect "{sum([]).named("parts").plus(constant("$60.00"))}" == "$60.00"
}

test "a malformed number is refused" {
  text = each(
    "$1,25.00",
    "$0,125",
    "1,250",
    "1,250 kg",
    "$-5",
    "$5%",
    "5kg",
    "5 m^0",
    "5 m/",
    "$",
    "1e5",
  )
  expect constant(text) fails :not_a_number(_)
  expect input("x", text) fails :not_a_number(_)
}
