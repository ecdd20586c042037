import big { Integer }

fn tidied(text: Str) -> Text? {
  reading = try read_number(text)
  reading.measure.write(reading.number)
}

const printed_forms: List<Text> = [
  "$85.00", "-$5", "100 min", "$85.00/h", "12 m^2", "3 h·kW", "4/day", "$1.08/€", "8.25%", "-0.5%",
  "0%", "1250", "€1,250.12345", "-£123,456,789", "¥999", "€5 h·kW/day", "6 $^2", "1250 $·€",
  "1250 $^2·€", "1250/$", "1250 kg/$", "1250%",
]

test "a number prints as it was written" {
  text = each(printed_forms)
  expect tidied(text) == text
}

test tidied {
  "$87350.00"      => "$87,350.00"
  "$10/room/night" => "$10/night/room"
  "3 kW·h"         => "3 h·kW"
  "+$.1234"        => "$0.1234"
  "-$0.0"          => "$0.0"
  "007. kg"        => "7 kg"
  "+.5%"           => "0.5%"
}

test "a percent is read as its bare number" {
  expect read_number("8.25%")?.number == Figure.read("0.0825")
  expect read_number("50%")?.number == Figure.read("0.50")
}

test "commas are only for the thousands of money" {
  expect read_number(each("$1,25.00", "$0,125", "$01,250", "$1234,567", "$,125", "$1,")) is none
  expect read_number(each("1,250", "1,250 kg", "1,250%", "1,250/$", "1,250 $^2", "$.1,234")) is none
}

test "a money sign has one place" {
  text =
    each("$-5", "$+5", "-$-5", "$ 5", "$$5", "$€5", "5$", "5 $", "5 h·$", "$5 €", "$5 $", "$5/$")
  expect read_number(text) is none
}

test "a number with no digits, a malformed unit or a stray space is refused" {
  expect read_number(each("$5%", "5kg", "5 m^0", "5 m/", "$", "1e5", "", "%", "kg", " kg")) is none
  expect read_number(each("5 ", " 5", "5  m", "5 /day", "5 %", "5%%", "5%/h", "1/3", "$.")) is none
}

type Symbol = dollar | euro | pound | yen | h | m

table spelling(symbol: Symbol) -> Str {
  :dollar => "$"
  :euro   => "€"
  :pound  => "£"
  :yen    => "¥"
  :h      => "h"
  :m      => "m"
}

test "what's written reads back" (units: Int, places: u8, parts: List<(Symbol, Bool)>) {
  var unit = Unit.empty()
  for (symbol, is_above) in parts {
    part = Unit.read(spelling(symbol)) else panic("not a unit: {symbol}")
    unit = if is_above { unit.times(part) } else { unit.divided_by(part) }
  }

  for measure in [Measure.of(unit), Measure.percent()] {
    number = measure.bare(Figure { units: Integer.from_int(units), places })
    expect read_number(measure.write(number)) == Reading { number, measure }
  }
}

test "any short text is refused, or means what it's tidied to" {
  symbols = ["0", "7", "-", ".", ",", " ", "/", "%", "€", "m", "^", "·"]
  var texts: List<Text> = [""]
  for _ in 0..5 {
    texts = texts.flat_map(text => symbols.map(next => "{text}{next}"))
    for text in texts {
      if tidied(text) is some(tidy) { expect read_number(tidy) == read_number(text) }
    }
  }
}
