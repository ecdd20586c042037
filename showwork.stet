// Records exact arithmetic over named quantities, and writes it out as steps that a reader can
// check by hand.

pub module

part proofs/showwork

import big { Integer }
import ./explanation { write_out }
import ./figure { Figure, is_plain_decimal }
import ./fraction { Operator, Ratio }
import ./graph { flatten }
import ./limit { Limit }
import ./measure { Measure, is_rounded_text, read_number, shown_ratio }
import ./name { Name }
import ./node { Kind, Node, is_common, record }
import ./outline { outline }
import ./places { Places, prints_in_cents }
import ./usual_digits { usual_figure }

pub type Fraction = fraction.Fraction
pub type Explanation = explanation.Explanation
pub type Input = explanation.Input
pub type Step = explanation.Step
pub type Line = explanation.Line
pub type Sign = explanation.Sign

pub type Problem =
  | not_a_number(Text)
  | not_a_unit(Text)
  | bad_name(Text)
  | duplicate_name(Text)
  | division_by_zero
  | unlike_units(Text, Text)  // These are the two sides' units, as `Quantity.unit` gives them.
  | percent_of_unit(Text)

pub Problem is Shown {
  fn text(self) -> Text {
    match self {
      :not_a_number(text) => "\"{text}\" isn't a number such as -18.40, $85.00/h, 12 m^2 or 8.25%"
      :not_a_unit(text) => "\"{text}\" isn't a unit such as $/h, h·kW, m^2 or /day"
      :bad_name(_) => "a name can't be blank, or have a control character, = or ≈"
      :duplicate_name(text) => "two different quantities are both named {text}"
      :division_by_zero => "a quantity was divided by zero"
      :unlike_units(left, right) =>
        "{described(left)} and {described(right)} can't be added, subtracted or compared"
      :percent_of_unit(unit) => "{described(unit)} can't be shown as a percent"
    }
  }
}

fn described(unit: Str) -> Text {
  if unit.is_empty() { "a number with no unit" } else { "a number in {unit}" }
}

// An exact number that remembers how it was reached. It never changes, and is cheap to copy.
pub type Quantity { internal node: Frozen<Node> }

// Prints as "$59.70", or as "≈ 3.333 h" if that isn't exact.
pub Quantity is Shown {
  fn text(self) -> Text {
    claim @is_printed_as(result)
    claim if @node.is_given() { not result.starts_with("≈ ") }

    shown = usual_figure(@node)
    number = @node.measure.write(shown)
    if shown.is_exactly(@node.exact) { number } else { "≈ {number}" }
  }
}

// No digit is wrong, the mark is there just when the number isn't exact, and money has its cents.
spec fn Quantity.is_printed_as(self, text: [u8]) -> Bool {
  is_marked = text.starts_with("≈ ")
  number = if is_marked { text["≈ ".size..] } else { text }
  places = measure.bare_places(number)
  is_rounded_text(number, @node.exact)
    and is_marked != shown_ratio(number).equals(@ratio())
    and (places == 2 or not prints_in_cents(@node))
    and (places >= 2 or not @node.measure.unit.has_cents())
}

// Returns a given number, such as "-18.40", "$85.00/h" or "8.25%", with a name.
pub fn input(name: Str, number: Str) -> Quantity fails Problem {
  claim succeeds == (read_number(number) is not none and Name.read(name) is not none)
  claim (succeeds and result.node.measure.is_plain())
    == (is_plain_decimal(number) and Name.read(name) is not none)
  claim if succeeds { result.ratio().equals(shown_ratio(number)) }

  constant(number).named(name)
}

// Returns a number with no name, which formulas show as itself. To make it an input, call `named`.
pub fn constant(number: Str) -> Quantity fails Problem {
  claim succeeds == (read_number(number) is not none)
  claim (succeeds and result.node.measure.is_plain()) == is_plain_decimal(number)
  claim if succeeds { result.ratio().equals(shown_ratio(number)) }

  reading = read_number(number) else fail Problem.not_a_number(number)
  from_figure(reading.number, reading.measure)
}

// Returns a constant.
pub fn from_int(number: Int) -> Quantity {
  claim result.ratio().is_whole(number) and result.node.measure.is_plain()

  from_figure(Figure.from_int(number), Measure.plain())
}

// Returns a constant that's shown with all of its type's places.
pub fn from_decimal<D: Decimal>(number: D) -> Quantity {
  claim result.is_units(number.units, D.places) and result.node.measure.is_plain()

  from_figure(Figure { units: Integer.from_int(number.units), places: D.places }, Measure.plain())
}

// Returns a constant with a unit, which is written as `Quantity.unit` gives it. With "%", it's that
// many percent.
pub fn from_int_in(number: Int, unit: Str) -> Quantity fails Problem {
  claim if succeeds {
    result.is_units(number, if unit == "%" { 2 } else { 0 })
  }

  claim if succeeds {
    Measure.read(unit) == result.node.measure
  } else {
    Measure.read(unit) is none
  }

  from_figure_in(Figure.from_int(number), unit)
}

// Returns a constant with a unit, as `from_int_in` does, and with all of its type's places.
pub fn from_decimal_in<D: Decimal>(number: D, unit: Str) -> Quantity fails Problem {
  claim if succeeds {
    result.is_units(number.units, D.places + if unit == "%" { 2 } else { 0 })
  }

  claim if succeeds {
    Measure.read(unit) == result.node.measure
  } else {
    Measure.read(unit) is none
  }

  from_figure_in(Figure { units: Integer.from_int(number.units), places: D.places }, unit)
}

fn from_figure_in(shown: Figure, unit: Str) -> Quantity fails Problem {
  measure = Measure.read(unit) else fail Problem.not_a_unit(unit)
  from_figure(measure.bare(shown), measure)
}

fn from_figure(number: Figure, take measure: Measure) -> Quantity {
  places = Places.of_constant(number, measure)
  Quantity { node: record(:constant, [], number.value(), measure, places) }
}

// Returns the same number with a name.
pub fn Quantity.named(self, text: Str) -> Quantity fails Problem {
  claim succeeds == (Name.read(text) is not none)
  claim if succeeds {
    result.value() == @value() and result.node.name() == Name.read(text)
  }

  claim if succeeds { result.node.measure == @node.measure }

  label = Name.read(text) else fail Problem.bad_name(text)
  if @node.kind is :constant {
    Quantity { node: record(:input(label), [], @value(), @node.measure, @node.places) }
  } else {
    Quantity { node: record(:named(label), [@node], @value(), @node.measure, @node.places) }
  }
}

// Returns the same number, shown as a percent, so 0.5 becomes 50%. This fails if it has a unit.
pub fn Quantity.as_percent(self) -> Quantity fails Problem {
  claim succeeds == @node.measure.unit.is_empty()
  claim if succeeds { result.value() == @value() and result.is_percent() }

  if not @node.measure.unit.is_empty() { fail Problem.percent_of_unit(@unit()) }
  if @is_percent() { return self }
  percent = Measure.percent()
  places = Places.of_percent(@node.places)
  if @node.kind is :constant {
    Quantity { node: record(:constant, [], @value(), percent, places) }
  } else {
    Quantity { node: record(:as_percent, [@node], @value(), percent, places) }
  }
}

// This fails unless the two have the same unit, or one is a plain zero. So do `minus`, `at_most`
// and `at_least`.
pub fn Quantity.plus(self, other: Quantity) -> Quantity fails Problem {
  claim if succeeds { result.is_result_of(self, :plus, other) }
  claim succeeds == @node.fits(other.node)
  claim if succeeds { is_common(result.node.measure, @node, other.node) }

  @apply(:plus, other, @common_measure(other)) else never
}

pub fn Quantity.minus(self, other: Quantity) -> Quantity fails Problem {
  claim if succeeds { result.is_result_of(self, :minus, other) }
  claim succeeds == @node.fits(other.node)
  claim if succeeds { is_common(result.node.measure, @node, other.node) }

  @apply(:minus, other, @common_measure(other)) else never
}

pub fn Quantity.times(self, other: Quantity) -> Quantity {
  claim result.is_result_of(self, :times, other)
  claim result.has_unit_of_product(self, other) and not result.is_percent()

  unit = @node.measure.unit.times(other.node.measure.unit)
  @apply(:times, other, Measure.of(unit)) else never
}

pub fn Quantity.divided_by(self, other: Quantity) -> Quantity fails Problem {
  claim fails == (other.value().numerator.value() == 0)
  claim if succeeds { result.is_result_of(self, :divided_by, other) }
  claim if succeeds {
    @has_unit_of_product(result, other) and not result.is_percent()
  }

  unit = @node.measure.unit.divided_by(other.node.measure.unit)
  @apply(:divided_by, other, Measure.of(unit)) else fail Problem.division_by_zero
}

fn Quantity.common_measure(self, other: Quantity) -> Measure fails Problem {
  @node.common_measure(other.node) else fail Problem.unlike_units(@unit(), other.unit())
}

fn Quantity.apply(self, operator: Operator, other: Quantity, take measure: Measure) -> Quantity? {
  proved require Kind.arithmetic(operator).gives_measure([@node, other.node], measure)

  value = try @node.exact.apply(operator, other.node.exact)
  places = Places.of_arithmetic(@node.places, operator, other.node.places)
  Quantity { node: record(:arithmetic(operator), [@node, other.node], value, measure, places) }
}

spec fn Quantity.is_result_of(self, left: Quantity, operator: Operator, right: Quantity) -> Bool {
  @ratio().equals(left.ratio().combined(operator, right.ratio()))
}

spec fn Quantity.power_of(self, part: Text) -> Int { @node.measure.unit.power_of(part) }

spec fn Quantity.has_unit_of_product(self, a: Quantity, b: Quantity) -> Bool {
  @node.measure.unit.is_product_of(a.node.measure.unit, b.node.measure.unit)
}

// Whether this has the unit of each term that isn't a plain zero, or is a plain zero as they all
// are.
spec fn Quantity.has_unit_of_sum(self, terms: [Quantity]) -> Bool {
  if terms.all(term => term.node.fits_anything()) { return @node.fits_anything() }
  terms.all(term => term.node.fits_anything() or term.node.measure.unit == @node.measure.unit)
}

// Returns the total of the terms, which is a plain zero if there are none. This fails if any two of
// them are unlike.
pub fn sum(terms: [Quantity]) -> Quantity fails Problem {
  claim if succeeds { result.ratio().equals(all_combined(0, :plus, terms)) }
  claim succeeds == terms.all(a => terms.all(b => a.node.fits(b.node)))
  claim if succeeds { result.has_unit_of_sum(terms) }

  first = terms.first_where(term => not term.node.is_plain_zero())
  var total = from_int(0)
  for at, term in terms {
    // The lemma needs this of the terms so far, and gives it back for one more.
    invariant total.ratio().equals(all_combined(0, :plus, terms[..at]))
    invariant total.has_unit_of_sum(terms[..at])

    // The running total isn't enough to go by, since that of 3 and -3 would fit $5.
    if first is some(earlier) { _ = earlier.common_measure(term) }

    proof one_more_combined(0, :plus, terms, at, total.ratio())
    total = total.plus(term)
  }

  total
}

// Returns the product of the factors, which is 1 if there are none.
pub fn product(factors: [Quantity]) -> Quantity {
  claim result.ratio().equals(all_combined(1, :times, factors))
  claim every part: Text {
    result.power_of(part) == factors.sum(factor => factor.power_of(part))
  }

  var total = from_int(1)
  for at, factor in factors {
    // This is proved in the same way as `sum`.
    invariant total.ratio().equals(all_combined(1, :times, factors[..at]))
    invariant every part: Text {
      total.power_of(part) == factors[..at].sum(each => each.power_of(part))
    }

    proof one_more_combined(1, :times, factors, at, total.ratio())

    // 1 times a percent isn't trivial, so it would put a "1 ×" in the formula.
    is_start = at == 0 and factor.is_percent() and factors.size > 1
    total = if is_start { factor } else { total.times(factor) }
  }

  total
}

// Combines `start` with each quantity in turn.
spec fn all_combined(start: Int, operator: Operator, quantities: [Quantity]) -> Ratio {
  last = quantities.last() else return Ratio { top: start, bottom: 1 }
  all_combined(start, operator, quantities[..quantities.size - 1]).combined(operator, last.ratio())
}

// Returns the lesser of this amount and the cap.
pub fn Quantity.at_most(self, cap: Quantity) -> Quantity fails Problem {
  claim if succeeds {
    not cap.value().is_below(result.value()) and not @value().is_below(result.value())
  }

  claim succeeds == @node.fits(cap.node)
  claim if succeeds { is_common(result.node.measure, @node, cap.node) }

  claim if succeeds { result.value() == @value() or result.value() == cap.value() }

  @limited(:cap, cap)
}

// Returns the greater of this amount and the minimum.
pub fn Quantity.at_least(self, minimum: Quantity) -> Quantity fails Problem {
  claim if succeeds {
    not result.value().is_below(minimum.value()) and not result.value().is_below(@value())
  }

  claim succeeds == @node.fits(minimum.node)
  claim if succeeds { is_common(result.node.measure, @node, minimum.node) }

  claim if succeeds {
    result.value() == @value() or result.value() == minimum.value()
  }

  @limited(:minimum, minimum)
}

fn Quantity.limited(self, rule: Limit, bound: Quantity) -> Quantity fails Problem {
  measure = @common_measure(bound)
  applies = rule.applies(@node.exact, bound.node.exact)
  chosen = if applies { bound.node } else { @node }
  other = if applies { @node } else { bound.node }
  places = Places.of_limit(chosen, other, measure)
  Quantity { node: record(:limited(rule), [@node, bound.node], copy chosen.exact, measure, places) }
}

// Rounds to a number of decimal places, which for a percent are counted as it's shown. Later steps
// use the rounded value.
pub fn Quantity.rounded(self, places: Size, rounding: Round) -> Quantity {
  spec counted = if @is_percent() { places + 2 } else { places }
  claim figure.rounds_to(@value().ratio(), counted, rounding, result.value().ratio())
  claim result.node.measure == @node.measure

  bare_places = places + @node.measure.hidden_places()
  value = figure.round(@node.exact, bare_places, rounding)
  kept = Places.of_rounding(bare_places, @node.measure)
  Quantity { node: record(:rounded(bare_places, rounding), [@node], value, @node.measure, kept) }
}

// Returns the unit, such as "$/h", "h·kW" or "/day". It's "" if there's none, as for a percent.
pub fn Quantity.unit(self) -> Text { "{@node.measure.unit}" }

pub fn Quantity.is_percent(self) -> Bool { @node.measure.is_percent }

// Returns the exact answer as a bare number, which is 0.0825 for 8.25%.
pub fn Quantity.value(self) -> Fraction {
  claim result.ratio() == @ratio()

  @node.exact
}

spec fn Quantity.ratio(self) -> Ratio { @node.exact.ratio() }

// Whether this is exactly so many units in the last of these decimal places.
spec fn Quantity.is_units(self, units: Int, places: Int) -> Bool {
  @ratio().equals(Ratio { top: units, bottom: big.power(10, places) })
}

// Returns the answer as a Decimal, or none if it's too large or has more places than the type does.
// It's never rounded here, where the explanation wouldn't show it.
pub fn Quantity.to_decimal<D: Decimal>(self) -> D? {
  claim if result is some(decimal) { @is_units(decimal.units, D.places) }
  claim every decimal: D {
    if @is_units(decimal.units, D.places) { result == decimal }
  }

  D.units(try @to_units(D.places))
}

// This isn't generic, so that it's proved once, and not again for each type.
fn Quantity.to_units(self, places: Size) -> Int? {
  claim if result is some(units) { @is_units(units, places) }
  claim every units in Int.min_value()..=Int.max_value() {
    if @is_units(units, places) { result == units }
  }

  number = Figure.of(@node.exact, places)
  if not number.is_exactly(@node.exact) { return none }
  number.units.to_int()
}

// Shows how this quantity was reached. If it has no name, it's called "answer". This fails if two
// different quantities that it depends on have the same name.
pub fn Quantity.explain(self) -> Explanation fails Problem { explain_all([self]) }

// Explains several quantities together, so that what they share is explained once. Those with no
// name are called "answer 1", "answer 2" and so on, by their positions.
pub fn explain_all(answers: [Quantity]) -> Explanation fails Problem {
  var nodes = List<Frozen<Node>>()
  for at, answer in answers {
    fallback = if answers.size == 1 { "answer" } else { "answer {at + 1}" }
    nodes.push(if answer.node.name() is none { answer.named(fallback).node } else { answer.node })
  }

  entries = flatten(nodes) catch e { fail Problem.duplicate_name("{e.name}") }
  write_out(outline(entries))
}
