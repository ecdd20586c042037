fn shown(text: Str) -> Text? { "{try Name.read(text)}" }

test "ordinary names print as they are" {
  text = each("x", "tax rate", "net_pay", "month 12", "buyer's share", "Größe", "कीमत")
  expect shown(text) == some(Text(text))
}

test "a name that looks like arithmetic is quoted" {
  text = each("12", "2 × 4 lumber", "a - b", "a+b", "fee (net)", "a, capped at b", "-x", "year-end")
  expect shown(text) == "\"{text}\""
}

test "any symbol is enough to get a name quoted" {
  symbol = each(`!#$%&()*+,-/:;<>?@[]^{|}~×÷−–·`.char_list())
  expect shown("a{symbol}b") == "\"a{symbol}b\""
  expect shown(`a"b`) == `"a\"b"`
}

test "a name can't close its own quotes" { expect shown(`12" pipe\`) == `"12\" pipe\\"` }

test "a name can't be blank, or forge a line or a sign" {
  expect Name.read(each("", "  ", "a\nb", "a\u{1b}[2J", "a\u{202e}b", "a = 5", "a≈5")) is none
}

test "a name that's all invisible is blank" {
  expect Name.read(each("\u{200b}", "\u{3164}", "\u{200b} \u{fe0f}")) is none
}

test "a name keeps the invisible characters that shape it" {
  expect shown("🧑\u{200d}🔧") == "\"🧑\u{200d}🔧\""
}

test "names that look the same are the same" {
  expect Name.read(" net \u{a0}pay ") == Name.read("net pay")
  expect Name.read("cafe\u{301}") == Name.read("café")
  expect Name.read("R") != Name.read("r")
}
