// A skeptical reader, who has only the printed text, and checks every line of it.

import codec
import showwork { input }
import unicode
import ./measured {
  Measured, as_given, combine, decimal_in, has_cents, places_shown, read_measured,
}
import ./school { order }

pub data Known {
  exact: Measured,    // This is what the reader has worked out for a name.
  shown: Text,        // This is the figure that the text gave for it.
  terms: List<Text>,  // These are the names and numbers in its formula.
  operations: List<Text>,
}

// Returns what each name comes to. The names are masked.
pub fn check_explanation(text: Str) -> Map<Text, Known> {
  var known = Map<Text, Known>()
  for paragraph in masked(text).split_text("\n\n") {
    rows = paragraph.lines()
    if rows.size > 1 and rows[1].starts_with(" ") {
      check_step(rows, edit known)
      continue
    }

    for row in rows {
      (name, number) = cut_at_equals(row)
      expect not known.has(name)
      exact = number_in(number)
      check_figure(number, exact)
      known[name] = Known { exact, shown: number, terms: [number], operations: [] }
    }
  }

  for name in known.keys() { check_name(name) }
  known
}

// An input is exact, and so is a formula, since its constants are.
fn cut_at_equals(row: Str) -> (Str, Str) {
  [name, rest] = row.split_text(" = ").list() else panic("not a name and an equals sign: {row}")
  (name, rest)
}

fn sign_for(is_exact: Bool) -> Text {
  if is_exact { "=" } else { "≈" }
}

// A person sees no invisible characters, and needs no spaces to see a sum. To them too, a name that
// isn't in quotes has to be neither a number nor a piece of a formula.
fn check_name(name: Str) {
  seen = name.char_list().filter(c => not unicode.is_default_ignorable(c))
  expect seen.first_where(c => c != ' ') is some(first) and not first.is_digit() and first != '.'
  expect not seen.any(c => c is '+' | '-' | '−' | '×' | '*' | '÷' | '/' | '(' | ')' | ',')
}

// Checks a quantity that's printed by itself, given its true value.
pub fn check_quantity(text: Str, exact: Measured) {
  figure = text.trim_prefix("≈ ")
  check_figure(figure, exact)
  expect text.starts_with("≈ ") == (number_in(figure) != exact)
}

// No digit is wrong, and an approximate number has at least 2 places. Unless it's money, it has at
// least 4 significant digits.
fn check_figure(figure: Str, exact: Measured) {
  expect number_in(figure) == exact.rounded(places_shown(figure), :half_up)
  if number_in(figure) != exact {
    expect places_shown(figure) >= 2 and (exact.is_money() or digits_in(figure) >= 4)
  }

  expect not has_cents(figure) or places_shown(figure) >= 2
  check_given_back(figure)
}

// As an input, a printed number has the value and the unit that it shows.
fn check_given_back(figure: Str) {
  given = input("x", figure)
  shown = number_in(figure).number
  expect given.value().numerator == shown.top and given.value().denominator == shown.bottom
  expect "{given}" == as_given(figure)
}

// Counts significant digits.
fn digits_in(figure: Str) -> Size {
  digits = decimal_in(figure)
  digits.bytes[digits.skip(0, ascii_set("-0."))..].count(c => c != '.')
}

// Replaces each quoted name with one word, so that nothing inside it is read as arithmetic. A name
// that's quoted in one place and not in another then counts as two names.
pub fn masked(text: Str) -> Text {
  var output = "", quoted: Text? = none, is_escaped = false
  for c in text.chars {
    if edit quoted is some(name) and (is_escaped or c != '"') {
      is_escaped = c == '\\' and not is_escaped
      if not is_escaped { name.push_char(c) }
    } else if quoted.take() is some(name) {
      output.add("quoted_{codec.hex(name)}")
    } else if c == '"' {
      quoted = ""
    } else {
      output.push_char(c)
    }
  }

  expect quoted is none
  output
}

test masked {
  `a + "1" × b` => "a + quoted_31 × b"
  `"\"" - "\\"` => "quoted_22 - quoted_5c"
}

fn number_in(text: Str) -> Measured { read_measured(text) else panic("not a number: {text}") }

fn check_step(rows: [Str], edit known: Map<Text, Known>) {
  notes = rows.filter(row => row.starts_with("  Th")).map(row => row.trim())
  (name, formula) = cut_at_equals(rows[0])
  lines = rows[1..rows.size - notes.size].map(row => row.trim().cut(' '))
  (sign, last) = lines[lines.size - 1]
  answer = last else panic("a line has a sign and some text")
  (numbers_sign, numbers) = match lines {
    [(first_sign, some(first)), _] => (first_sign, first)
    else => if known.has(formula) { (sign, answer) } else { ("=", formula) }
  }

  // No line or note is repeated.
  texts = [formula][..] + lines.filter_map(line => line.1) + notes
  expect Set.of(texts).size == texts.size

  // Every name was explained before this step, and this one wasn't.
  var names = List<Text>(), figures = List<Text>()
  shown = number_in(answer)
  exact = evaluate(formula, known, edit names).shown_like(shown)
  by_hand = evaluate(numbers, Map(), edit figures).shown_like(shown)
  expect not known.has(name) and names.size == figures.size
  expect names.size <= 12 and operations_in(numbers) == operations_in(formula)

  // Each number is its name's true value to the places shown, and looks as it did above.
  var are_all_exact = true
  for at, used in names {
    value = known.get(used)?.exact else number_in(used)
    check_figure(figures[at], value)
    if number_in(figures[at]) != value { are_all_exact = false }
    is_longer = notes.has("This step needs more digits of {used} than are shown above.")
    above = known.get(used)?.shown else used
    expect if is_longer {
      places_shown(figures[at]) > places_shown(above)
    } else {
      figures[at] == above
    }

    if is_longer { expect digits_in(figures[at]) > 15 }
  }

  check_figure(answer, exact)
  expect shown == by_hand.rounded(places_shown(answer), :half_up)
  expect numbers_sign == sign_for(are_all_exact)
  expect sign == sign_for(shown == by_hand and shown == exact)
  if formula.cut_text(", ").1 is some(words) and words.starts_with("rounded") {
    expect sign == "=" and places_shown(answer) >= rounding_in(words).0
    expect are_all_exact or places_shown(figures[0]) >= rounding_in(words).0 + 2
  }

  for (words, limit, beyond) in [(", capped", "cap", 1), (", with a", "minimum", -1)] {
    if not formula.contains(words) { continue }
    expect notes[0] == verdict(limit, beyond, names, figures)
    expect order(shown.number, number_in(figures[1]).number) != beyond
  }

  known[name] = Known { exact, shown: answer, terms: names, operations: operations_in(formula) }
}

// Any result may have been asked for as a percent. The model knows whether it was.
fn Measured.shown_like(self, other: Measured) -> Measured {
  Measured { ..self, is_percent: other.is_percent }
}

// Each is a symbol, "cap", "minimum" or a rounding, such as "round 2 half_up".
fn operations_in(line: Str) -> List<Text> {
  words = line.cut_text(", ").1
    else return line.split(' ')
      .filter(word => word is "+" | "-" | "×" | "÷")
      .map(word => Text(word))
  if words.starts_with("capped at ") { return ["cap"] }
  if words.starts_with("with a minimum of ") { return ["minimum"] }
  (places, rounding) = rounding_in(words)
  ["round {places} {rounding}"]
}

fn verdict(limit: Str, beyond: Int, names: [Text], figures: [Text]) -> Text {
  side = order(number_in(figures[0]).number, number_in(figures[1]).number)
  effect = if side == beyond {
    "applies"
  } else if side == 0 {
    "changes nothing"
  } else {
    "doesn't apply"
  }

  comparison = ["less than", "the same as", "more than"][side + 1]
  "The {limit} {effect}, because {names[0]} is {comparison} {names[1]}."
}

// Works out a line, and adds the names and numbers that it uses to `terms`.
fn evaluate(line: Str, known: Map<Text, Known>, edit terms: List<Text>) -> Measured {
  (first, rest) = line.cut_text(", ")
  amount = arithmetic(first, known, edit terms)
  words = rest else return amount
  if words.strip_prefix("capped at ") is some(cap) {
    return work_out(amount, "cap", arithmetic(cap, known, edit terms))
  }

  if words.strip_prefix("with a minimum of ") is some(minimum) {
    return work_out(amount, "minimum", arithmetic(minimum, known, edit terms))
  }

  (places, rounding) = rounding_in(words)
  amount.rounded(places, rounding)
}

fn work_out(a: Measured, operation: Str, b: Measured) -> Measured {
  combine(a, operation, b) else panic("{operation} mixes {a.powers} and {b.powers}")
}

fn rounding_in(words: Str) -> (Size, Round) {
  [to, how] = words.trim_prefix("rounded to ").split_text(" (").list() else panic("{words}")
  places = if to == "a whole number" { 0 } else { to.cut(' ').0.to_int() else panic("{to}") }
  rounding: Round = match how {
    "away from zero)" => :up
    "toward zero)" => :down
    "upward)" => :ceiling
    "downward)" => :floor
    "halves away from zero)" => :half_up
    "halves toward zero)" => :half_down
    "halves to even)" => :half_even
    else => panic("unknown rounding: {how}")
  }

  (places, rounding)
}

// Splits at the last of the weakest operators that's outside parentheses.
fn arithmetic(text: Str, known: Map<Text, Known>, edit terms: List<Text>) -> Measured {
  words = text.split(' ').list()
  for symbols in [["+", "-"], ["×", "÷"]] {
    var depth = 0
    for at, word in reverse words {
      depth += word.count(")") - word.count("(")
      if depth == 0 and symbols.has(word) {
        left = arithmetic(words[..at].join(" "), known, edit terms)
        right = words[at + 1..].join(" ")
        if word == "÷" and (right.contains("/") or right.contains("·")) {
          expect right.starts_with("(")
        }

        return work_out(left, word, arithmetic(right, known, edit terms))
      }
    }
  }

  if text.starts_with("(") { return arithmetic(text[1..text.size - 1], known, edit terms) }

  terms.push(text)
  known.get(text)?.exact else read_measured(text) else panic("{text} hasn't been explained")
}
