// Runs generated calculations through both the package and a model, and has the reader check them.

import random
import showwork { Quantity, constant, explain_all, input }
import ./reader { check_explanation, check_quantity, masked }
import ./school { Number, calculate, greater, lesser, read_number, round }

// These make for ties, thirds, trivial steps, near misses and numbers of very different sizes.
const numbers: List<Text> = [
  "3", "1", "0", "7", "0.5", "-1.5", "19.90", "12", "0.3333", "0.0825", "250000", "-0.005",
  "0.000000007", "99.99995", "123456789012345678.9",
]

// Each is a name as it's given and as it should be printed, with a number in place of the #.
const spellings: List<(Text, Text)> = [
  ("item #", "item #"),
  ("#", `"#"`),
  (" year-end  #", "year-end #"),
  ("-#", `"-#"`),
  ("step #", "step #"),
  ("# × 4 lumber", `"# × 4 lumber"`),
  ("合計 #", "合計 #"),
  ("seven - #", `"seven - #"`),
  ("fee (#", `"fee (#"`),
  ("seven, capped at #", `"seven, capped at #"`),
  (`#" pipe\`, `"#\" pipe\\"`),
]

data Label { given: Text, printed: Text }

// Labels with different numbers are different.
fn label(number: Size, style: Size) -> Label {
  (as_given, as_printed) = spellings[style % spellings.size]
  Label {
    given: as_given.replace("#", "{number}"),
    printed: masked(as_printed.replace("#", "{number}")),
  }
}

type Action = input | constant | name | plus | minus | times | divide | cap | minimum | round

// `a` and `b` choose among the earlier results, counting back from the latest.
data Move { action: Action, a: u8, b: u8, rounding: Round }

data Pair { quantity: Quantity, model: Number }

fn given(quantity: Quantity, text: Str) -> Pair {
  Pair { quantity, model: read_number(text) else panic("not a number: {text}") }
}

fn make(move: Move, pairs: [Pair], name: Str) -> Pair? {
  a = pairs[pairs.size - 1 - Int(move.a) % pairs.size]
  b = pairs[pairs.size - 1 - Int(move.b) % pairs.size]
  number = numbers[Int(move.b) % numbers.size]
  places = Int(move.b) % 5
  (quantity, model) = match move.action {
    :input => return given(input(name, number), number)
    :constant => return given(constant(number), number)
    :name => (a.quantity.named(name), a.model)
    :plus => (a.quantity.plus(b.quantity), calculate(a.model, "+", b.model))
    :minus => (a.quantity.minus(b.quantity), calculate(a.model, "-", b.model))
    :times => (a.quantity.times(b.quantity), calculate(a.model, "×", b.model))
    :divide if b.model.top.is_zero() => {
      expect a.quantity.divided_by(b.quantity) fails :division_by_zero
      return none
    }
    :divide => (a.quantity.divided_by(b.quantity), calculate(a.model, "÷", b.model))
    :cap => (a.quantity.at_most(b.quantity), lesser(a.model, b.model))
    :minimum => (a.quantity.at_least(b.quantity), greater(a.model, b.model))
    :round => (a.quantity.rounded(places, move.rounding), round(a.model, places, move.rounding))
  }

  Pair { quantity, model }
}

// Repeated squaring would outgrow memory, so a longer result is checked but isn't used again.
const max_bits = 400

// Explains every `spacing`th result, counting back from the last.
fn check_moves(moves: [Move], spacing: Int) {
  var pairs: List<Pair> = [given(constant("3"), "3"), given(input("seven", "7"), "7")]
  for at, move in moves {
    pair = make(move, pairs, label(at, at + move.a).given) else continue
    value = pair.quantity.value()
    expect value.numerator == pair.model.top and value.denominator == pair.model.bottom
    check_quantity("{pair.quantity}", pair.model)
    bits = value.numerator.magnitude.bit_length() + value.denominator.magnitude.bit_length()
    if bits <= max_bits { pairs.push(pair) }
  }

  answers = pairs.reversed().chunks(spacing).map(chunk => chunk[0])
  labels = List.filled_by(answers.size, at => label(moves.size + at, moves.size + at))
  named = List.filled_by(answers.size, at => answers[at].quantity.named(labels[at].given))
  known = check_explanation("{explain_all(named)}")
  for at, answer in answers { expect known.get(labels[at].printed)?.exact == answer.model }
}

test "any calculation checks by hand" (moves: List<Move>) { check_moves(moves, each(1, 1000)) }

// Generated lists are mostly short, and seldom build on their latest results as these do.
test "long calculations check by hand" {
  var rng = random.new(each(0..300))
  actions = Action.all[..] + [:divide, :divide, :times, :plus, :minus]
  moves = List.filled_by(60, _ => Move {
    action: actions[rng.below(actions.size)],
    a: u8(rng.below(2)),
    b: u8(rng.below(30)),
    rounding: Round.all[rng.below(Round.all.size)],
  })

  check_moves(moves, each(7, 1000))
}

test "thirty years of interest that's never rounded checks by hand" {
  rate = input("yearly rate", "0.05").divided_by(constant("12")).named("rate")
  payment = input("payment", "1342.05")
  var balance = input("loan", "250000.00")
  for month in 1..=360 {
    balance = balance.plus(balance.times(rate)).minus(payment).named("balance {month}")
  }

  expect check_explanation("{balance.explain()}").size == 364
}
