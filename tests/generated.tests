// Runs generated calculations through both the package and a model, and has the reader check them.

import decimal
import random
import showwork { Quantity, constant, explain_all, input, sum }
import unicode
import ./history { Event, History }
import ./measured { Measured, combine, places_shown, read_measured }
import ./reader { check_explanation, check_quantity, masked }

// These make for ties, thirds, trivial steps, near misses and numbers of very different sizes.
const numbers: List<Text> = [
  "3", "1", "0", "7", "0.5", "-1.5", "19.90", "12", "0.3333", "0.0825", "250000", "-0.005",
  "0.000000007", "99.99995", "123456789012345678.9",
]

// Each list has few units, so that many of its sums are allowed.
const measured_numbers: List<List<Text>> = [
  ["8.25%", "0%", "100%", "-7%", "0.003%", "300.0%", "0", "1", "3", "0.50"],
  ["$3", "$0", "$1", "-$1,250.00", "$0.07", "$999.9995", "0", "1", "3", "15%"],
  ["$85.00/h", "1 h", "0 h", "3 h", "$7", "4/h", "0", "1.0", "0%"],
  ["$1.08/€", "€7,000", "-£3 kW", "3 $·¥", "1 m^2", "6 h·kW/day/m", "0.0", "1"],
  ["$10", "$0.125", "-$0.375", "$0.004", "$2.71498", "$7.500", "3", "0.375", "8.25%"],
]

// Each is a name as it's given and as it should be printed, with a number in place of the #.
const spellings: List<(Text, Text)> = [
  ("item #", "item #"),
  ("#", `"#"`),
  (" year-end  #", `"year-end #"`),
  ("-#", `"-#"`),
  ("step #", "step #"),
  ("# × 4 lumber", `"# × 4 lumber"`),
  ("合計 #", "合計 #"),
  ("seven - #", `"seven - #"`),
  ("fee (#", `"fee (#"`),
  ("seven, capped at #", `"seven, capped at #"`),
  (`#" pipe\`, `"#\" pipe\\"`),
]

data Label { given: Text, printed: Text }

// Labels with different numbers are different.
fn label(number: Size, style: Size) -> Label {
  (as_given, as_printed) = spellings[style % spellings.size]
  Label {
    given: as_given.replace("#", "{number}"),
    printed: masked(as_printed.replace("#", "{number}")),
  }
}

type Action = input | constant | name | plus | minus | times | divide | cap | minimum | round

// `a` and `b` choose among the earlier results, counting back from the latest.
data Move { action: Action, a: u8, b: u8, rounding: Round }

// `at` is the position of the model's event.
data Pair { quantity: Quantity, model: Measured, at: Size }

type Run { numbers: List<Text>, history: History = History {}, pairs: List<Pair> = [] }

fn Run.pair(edit self, quantity: Quantity, event: Event) -> Pair {
  Pair { quantity, model: event.value, at: @history.add(event) }
}

fn Run.given(edit self, number: Str, name: Label?) -> Pair {
  value = read_measured(number) else panic("not a number: {number}")
  if name is some(as_named) {
    event = Event { action: :input(as_named.printed, number), operands: [], value }
    return @pair(input(as_named.given, number), event)
  }

  @pair(constant(number), Event { action: :constant(number), operands: [], value })
}

fn Run.named(edit self, pair: Pair, name: Label) -> Pair {
  @pair(pair.quantity.named(name.given), @history.naming(pair.at, name.printed))
}

fn Run.make(edit self, move: Move, name: Label) -> Pair? {
  a = @pairs[@pairs.size - 1 - Int(move.a) % @pairs.size]
  b = @pairs[@pairs.size - 1 - Int(move.b) % @pairs.size]
  number = @numbers[Int(move.b) % @numbers.size]
  word = match move.action {
    :input => return @given(number, name)
    :constant => return @given(number, none)
    :name => return @named(a, name)
    :plus => "+"
    :minus => "-"
    :times => "×"
    :divide if b.model.number.top.is_zero() => {
      expect a.quantity.divided_by(b.quantity) fails :division_by_zero
      return none
    }
    :divide => "÷"
    :cap => "cap"
    :minimum => "minimum"
    :round => return @rounded(a, Int(move.b) % 12, move.rounding)
  }

  value = combine(a.model, word, b.model) else {
    expect call(a.quantity, word, b.quantity) fails :unlike_units(_, _)
    return none
  }

  quantity = call(a.quantity, word, b.quantity)
  @pair(quantity, Event { action: :operation(word), operands: [a.at, b.at], value })
}

fn call(a: Quantity, word: Str, b: Quantity) -> Quantity {
  match word {
    "+" => a.plus(b)
    "-" => a.minus(b)
    "×" => a.times(b)
    "÷" => a.divided_by(b)
    "cap" => a.at_most(b)
    "minimum" => a.at_least(b)
    else => panic("unknown operation {word}")
  }
}

fn Run.as_percent(edit self, pair: Pair) -> Pair? {
  if not pair.model.powers.is_empty() {
    expect pair.quantity.as_percent() fails :percent_of_unit(_)
    return none
  }

  @pair(pair.quantity.as_percent(), @history.as_percent(pair.at))
}

fn Run.rounded(edit self, pair: Pair, places: Size, rounding: Round) -> Pair {
  @pair(pair.quantity.rounded(places, rounding), Event {
    action: :operation("round {places} {rounding}"),
    operands: [pair.at],
    value: pair.model.rounded(places, rounding),
  })
}

// Repeated squaring would outgrow memory, so a longer result is checked but isn't used again.
const max_bits = 400
const max_power = 1 << 60  // The model's powers are Ints.

// Explains every `spacing`th result, counting back from the last. `percents` says which moves'
// results are asked for as percents.
fn check_moves(moves: [Move], spacing: Int, given: [Text] = numbers, percents: [Bool] = []) {
  var run = Run { numbers: given }
  run.pairs = [run.given("3", none), run.given("7", Label { given: "seven", printed: "seven" })]
  for at, move in moves {
    var pair = run.make(move, label(at, at + move.a)) else continue
    if percents.get(at) == true { pair = run.as_percent(pair) else pair }
    value = pair.quantity.value()
    expect value.numerator == pair.model.number.top
      and value.denominator == pair.model.number.bottom
    check_quantity("{pair.quantity}", pair.model)
    if run.history.is_given(pair.at) {
      expect read_measured("{pair.quantity}") == pair.model
    } else if pair.model.is_money() {
      expect (places_shown("{pair.quantity}".trim_prefix("≈ ")) > 2)
        == run.history.is_finely_rounded(pair.at)
    }

    bits = value.numerator.magnitude.bit_length() + value.denominator.magnitude.bit_length()
    if bits <= max_bits and pair.model.powers.all((_, power) => power.abs() <= max_power) {
      run.pairs.push(pair)
    }
  }

  var answers = List<Pair>()
  for at, pair in run.pairs.reversed().chunks(spacing).map(chunk => chunk[0]) {
    answers.push(run.named(pair, label(moves.size + at, moves.size + at)))
  }

  known = check_explanation("{explain_all(answers.map(answer => answer.quantity))}")
  run.history.check_mentions(answers.map(answer => answer.at), known)
}

test "any calculation checks by hand" (moves: List<Move>) { check_moves(moves, each(1, 1000)) }

test "any calculation with units and percents checks by hand" (
  moves: List<Move>,
  percents: List<Bool>,
) {
  for given in measured_numbers { check_moves(moves, 1, given, percents) }
}

fn step(action: Action, a: u8, b: u8) -> Move { Move { action, a, b, rounding: :half_up } }

// Each operation is tried on each two of these, and on each with itself.
test "only what's trivial is folded, whatever the operands" {
  (one, zero, negative) = (u8(1), u8(2), u8(5))  // These are positions in `numbers`.
  operands = [
    step(:divide, 0, 1),
    step(:minus, 1, 1),  // This comes to 0, but isn't a constant.
    step(:name, 0, 0),
    step(:constant, 0, zero),
    step(:constant, 0, one),
    step(:constant, 0, negative),
    step(:input, 0, zero),
    step(:input, 0, one),
  ]

  action = each(Action.plus, :minus, :times, :divide, :cap, :minimum, :round)
  for a in 0..10 {
    for b in 0..10 {
      check_moves(operands[..] + [step(action, u8(a), u8(b))], 1000)
    }
  }
}

test "only what's trivial is folded, whatever the units" {
  given: List<Text> = ["0", "1", "5", "$0", "$1", "$5", "0%", "100%", "5%", "1/h"]
  (first, second) = (each(Action.constant, :input), each(Action.constant, :input))
  action = each(Action.plus, :minus, :times, :divide, :cap, :minimum)
  for a in 0..given.size {
    for b in 0..given.size {
      moves = [
        step(first, 0, u8(a)),
        step(second, 0, u8(b)),
        step(action, 1, 0),
        step(:round, 0, 1),
      ]
      check_moves(moves, 1000, given)
    }
  }
}

// Generated lists are mostly short, and seldom build on their latest results as these do.
test "long calculations check by hand" {
  var rng = random.new(each(0..300))
  check_moves(long_moves(edit rng), each(7, 1000))
}

test "long calculations with units and percents check by hand" {
  var rng = random.new(each(0..100))
  moves = long_moves(edit rng)
  check_moves(moves, each(1, 1000), each(measured_numbers), moves.map(_ => rng.below(6) == 0))
}

fn long_moves(edit rng: random.Rng) -> List<Move> {
  actions = Action.all[..] + [:divide, :divide, :times, :plus, :minus]
  List.filled_by(60, _ => Move {
    action: actions[rng.below(actions.size)],
    a: u8(rng.below(2)),
    b: u8(rng.below(30)),
    rounding: Round.all[rng.below(Round.all.size)],
  })
}

// The reader has to find that `share` is the total divided by one thing, which is 4.
fn check_divisor(divisor: Quantity) {
  share = input("total", "40").divided_by(divisor).named("share")
  known = check_explanation("{share.explain()}")
  expect known["share"].terms.map(term => known[term].shown) == ["40", "4"]
}

const name_pieces: List<Text> = [
  "n",
  "1",
  " ",
  ".",
  "-",
  "−",
  "+",
  "×",
  "/",
  "(",
  ",",
  "\"",
  "\u{3164}",
  "\u{fe0f}",
]

test "any name reads as one name" {
  first = each(name_pieces)
  for second in name_pieces {
    for third in name_pieces {
      name = "{first}{second}{third}"
      is_blank = name.chars.all(c => c is ' ' | '\u{3164}' | '\u{fe0f}')
      if not is_blank { check_divisor(input(name, "4")) }
    }
  }
}

test "no invisible character hides a number or a minus" {
  for code in 0..=0x10ffff {
    hidden = Char.of(u32(code)) else continue
    if not unicode.is_default_ignorable(hidden) or hidden.is_unsafe_to_print() { continue }
    for name in ["{hidden}12", "a {hidden}- b"] { check_divisor(input(name, "4")) }
  }
}

data Amount { units: Int, places: decimal.Places }

// The tests above only start from a few chosen numbers.
test "any numbers check by hand" (amounts: [Amount; 4], places: decimal.Places, rounding: Round) {
  [a, b, c, d] = List.filled_by(4, at => {
    input("x{at}", decimal.text(amounts[at].units, amounts[at].places))
  }) else never

  if amounts[1].units == 0 { return }
  share = a.divided_by(b).named("share")
  due = share.times(c).minus(a).at_most(d).at_least(share).rounded(places, rounding).named("due")
  known = check_explanation("{due.explain()}")
  check_quantity("{due}", known["due"].exact)
}

// It's shown as 100000000000.0000000, and then as 99999999999.99999996, which is no longer.
test "a number can gain a place and lose its leading digit" {
  share = input("a", "922337203685476.9563").divided_by(input("b", "9223.372036854769567"))
  due = share.rounded(5, :down).named("due")
  expect check_explanation("{due.explain()}")["due"].shown == "99999999999.99999"
}

test "thirty years of interest that's never rounded checks by hand" {
  rate = input("yearly rate", "0.05").divided_by(constant("12")).named("rate")
  sign = each("", "$")
  payment = input("payment", "{sign}1342.05")
  var balance = input("loan", "{sign}250000.00")
  for month in 1..=360 {
    balance = balance.plus(balance.times(rate)).minus(payment).named("balance {month}")
  }

  expect check_explanation("{balance.explain()}").size == 364
}

// Each difference only checks if its two readings have the same places, so the digits that the
// first cost needs have to reach every later reading.
test "costs from two thousand clock readings check by hand" {
  hours = List.filled_by(2000, n => {
    input("minutes {n}", "{20 + 60 * n}").divided_by(constant("60")).named("hours {n}")
  })

  costs = List.filled_by(hours.size, n => {
    elapsed = if n == 0 { hours[0] } else { hours[n].minus(hours[n - 1]) }
    elapsed.times(input("rate", "850.00")).named("cost {n}")
  })

  expect check_explanation("{sum(costs).named("total").explain()}")["total"].shown == "1699433.33"
}
