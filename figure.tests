import decimal

fn figure(text: Str) -> Figure { Figure.read(text) else panic("not a number: {text}") }

test "a figure prints as it was written" {
  text = each("0", "18.40", "-0.005", "1200", "0.000", "123456789012345678901234567890.5")
  expect "{figure(text)}" == text
}

test "loose spellings are tidied" {
  expect ["+5", ".5", "5.", "007", "-0.0"].map(text => "{figure(text)}")
    == ["5", "0.5", "5", "7", "0.0"]
}

test "only plain decimals are read" {
  expect Figure.read(each("", ".", "-", "1,000", " 1", "1.2.3", "1/3", "NaN", "1e3", "1E3")) is none
}

test "short texts are read as the standard library reads them" {
  var texts: List<Text> = [""]
  for _ in 0..5 {
    texts = texts.flat_map(text => ["0", "7", "+", "-", ".", "٣"].map(next => "{text}{next}"))
    for text in texts {
      expect Figure.read(text)?.places == decimal.split(text)?.fraction.size
    }
  }
}

test "a figure's length has no limit" {
  text = "9".repeat(6000)
  expect "{figure(text)}" == text
}

test "what's printed reads back" (units: Int, places: u8) {
  original = Figure { units: Integer.from_int(units), places }
  expect Figure.read("{original}") == original
}

fn rounded(text: Str, rounding: Round) -> Text { "{Figure.of(figure(text).value(), 1, rounding)}" }

test "each way of rounding treats a half as it should" {
  expect Round.all.map(
    rounding => "{rounding} {rounded("0.25", rounding)} {rounded("-0.35", rounding)}"
  )
    == [
      "up 0.3 -0.4",
      "down 0.2 -0.3",
      "ceiling 0.3 -0.3",
      "floor 0.2 -0.4",
      "half_up 0.3 -0.4",
      "half_down 0.2 -0.3",
      "half_even 0.2 -0.4",
    ]
}

test "a figure is exact only if no digit was lost" {
  value = figure("0.125").value()
  expect not Figure.of(value, 2).is_exactly(value)
  expect Figure.of(value, each(3, 4)).is_exactly(value)
}

test "a figure needs its places up to the last that isn't 0" {
  zeros = "0".repeat(each(0, 1, 2, 3, 6, 7, 8, 100, 20_000))
  expect ["0.", "100.", "-1.5", "0.001", "10.0203"].map(
    text => figure("{text}{zeros}").needed_places()
  ) == [0, 0, 1, 3, 4]
}
