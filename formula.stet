// The formula of one step: how it's written, and what a reader gets by working it out.

import ./figure { Figure, ratios_of }
import ./fraction { Fraction, Operator, Ratio }
import ./limit { Limit }
import ./measure { Measure }
import ./unit { Unit }

// An operand is a position in a list, so that one formula serves for both names and numbers.
internal type Expression = operand(Size) | operation(Operator, Expression, Expression)

// Limits and rounding take plain operands, and never an expression. No number of digits would make
// "0.333… × 3, rounded downward" come to 1, so the product needs a step of its own.
internal type Formula = arithmetic(Expression) | limited(Limit) | rounded(Size, Round)

// A name or a number. `is_compound` says that it's a number whose unit has a / or a ·.
internal data Term { text: Text, is_compound: Bool = false }

// Writes the formula with these terms as its operands. `measure` is that of its result.
internal fn Formula.written_with(self, terms: [Term], measure: Measure) -> Text {
  match self {
    :arithmetic(expression) => expression.written_with(terms)
    :limited(:cap) => "{terms[0].text}, capped at {terms[1].text}"
    :limited(:minimum) => "{terms[0].text}, with a minimum of {terms[1].text}"
    :rounded(bare_places, rounding) => {
      places = bare_places - measure.hidden_places()
      goal = if places == 0 { "a whole number" } else { places.with_noun("place", "places") }
      "{terms[0].text}, rounded to {goal} ({direction(rounding)})"
    }
  }
}

table direction(rounding: Round) -> Str {
  :up        => "away from zero"
  :down      => "toward zero"
  :ceiling   => "upward"
  :floor     => "downward"
  :half_up   => "halves away from zero"
  :half_down => "halves toward zero"
  :half_even => "halves to even"
}

type Side = left | right

fn Expression.written_with(self, terms: [Term]) -> Text {
  match self {
    :operand(at) => terms[at].text
    :operation(operator, left, right) => {
      before = left.written_inside(operator, :left, terms)
      after = right.written_inside(operator, :right, terms)
      "{before} {operator.symbol} {after}"
    }
  }
}

fn Expression.written_inside(self, outer: Operator, side: Side, terms: [Term]) -> Text {
  text = @written_with(terms)
  is_enclosed = match self {
    :operand(at) =>
      text.starts_with("-") or (outer == :divided_by and side == :right and terms[at].is_compound)
    :operation(inner, _, _) => needs_parentheses(outer, inner, side)
  }

  if is_enclosed { "({text})" } else { text }
}

// A quotient inside a product doesn't strictly need them, but many people misread "a ÷ b × c".
table needs_parentheses(outer: Operator, inner: Operator, side: Side) -> Bool {
  :plus       | _               | _      => false
  :minus      | :plus or :minus | :right => true
  :minus      | _               | _      => false
  :times      | :times          | _      => false
  :divided_by | :times          | :left  => false
  _           | _               | _      => true
}

// Returns what these figures give, or none if they divide by zero.
internal fn Formula.by_hand(self, figures: [Figure]) -> Fraction? {
  claim if result is some(outcome) { @comes_to(ratios_of(figures), outcome) }

  match self {
    :arithmetic(expression) => expression.by_hand(figures)
    :limited(limit) => {
      amount = figures[0].value()
      bound = figures[1].value()
      proof fraction.order_carries(
        amount.ratio(),
        bound.ratio(),
        figures[0].ratio(),
        figures[1].ratio(),
      )
      if limit.applies(amount, bound) { bound } else { amount }
    }
    :rounded(places, rounding) => {
      amount = figures[0].value()
      outcome = figure.round(amount, places, rounding)
      proof figure.rounding_carries(
        amount.ratio(),
        figures[0].ratio(),
        places,
        rounding,
        outcome.ratio(),
      )
      outcome
    }
  }
}

fn Expression.by_hand(self, figures: [Figure]) -> Fraction? {
  claim if result is some(outcome) { outcome.ratio().equals(@ratio(ratios_of(figures))) }

  match self {
    :operand(at) => figures[at].value()
    :operation(operator, left, right) => {
      a = try left.by_hand(figures)
      b = try right.by_hand(figures)
      outcome = try a.apply(operator, b)
      spec x = left.ratio(ratios_of(figures))
      spec y = right.ratio(ratios_of(figures))
      proof fraction.equal_operands(operator, a.ratio(), b.ratio(), x, y)
      outcome
    }
  }
}

// This is 0 for a formula that doesn't round.
internal spec fn Formula.rounded_places(self) -> Size {
  if self is :rounded(places, _) { places } else { 0 }
}

// Whether "formula = outcome" is exactly true of these operands.
internal spec fn Formula.comes_to(self, operands: [Ratio], outcome: Fraction) -> Bool {
  match self {
    :arithmetic(expression) => outcome.ratio().equals(expression.ratio(operands))
    :limited(limit) =>
      operands.size >= 2 and outcome.ratio().equals(limit.outcome(operands[0], operands[1]))
    :rounded(places, rounding) =>
      operands.size >= 1 and figure.rounds_to(operands[0], places, rounding, outcome.ratio())
  }
}

internal spec fn Expression.ratio(self, operands: [Ratio]) -> Ratio {
  match self {
    :operand(at) => operands.get(at) else Ratio { top: 0, bottom: 0 }
    :operation(operator, left, right) =>
      left.ratio(operands).combined(operator, right.ratio(operands))
  }
}

// Operands that are added later don't change an expression that already has a value.
internal proof fn later_operands_are_unused(expression: Expression, fewer: [Ratio], more: [Ratio]) {
  require fewer.is_prefix_of(more), expression.ratio(fewer).bottom != 0
  claim expression.ratio(more) == expression.ratio(fewer)

  if expression is :operation(_, left, right) {
    later_operands_are_unused(left, fewer, more)
    later_operands_are_unused(right, fewer, more)
  }
}

// Whether working the formula out on these units gives `outcome`.
internal spec fn Formula.has_unit(self, units: [Unit], outcome: Unit) -> Bool {
  opaque

  every part: Text { @power_of(part, units) == outcome.power_of(part) }
}

// The power of one part, such as "h", that a reader gets by working the formula out on these units.
spec fn Formula.power_of(self, part: Text, units: [Unit]) -> Int? {
  match self {
    :arithmetic(expression) => expression.power_of(part, units)
    :limited(_) =>
      combined_power((try units.get(0)).power_of(part), :plus, (try units.get(1)).power_of(part))
    :rounded(_, _) => (try units.get(0)).power_of(part)
  }
}

internal spec fn Expression.power_of(self, part: Text, units: [Unit]) -> Int? {
  match self {
    :operand(at) => (try units.get(at)).power_of(part)
    :operation(operator, left, right) =>
      combined_power(try left.power_of(part, units), operator, try right.power_of(part, units))
  }
}

// The sides of a sum can only differ if one of them has no unit.
spec fn combined_power(left: Int, operator: Operator, right: Int) -> Int {
  match operator {
    :plus | :minus => if left == 0 { right } else { left }
    :times => left + right
    :divided_by => left - right
  }
}

internal spec fn Expression.has_unit(self, units: [Unit], outcome: Unit) -> Bool {
  opaque

  every part: Text { @power_of(part, units) == outcome.power_of(part) }
}

internal proof fn later_units_are_unused(expression: Expression, fewer: [Unit], more: [Unit]) {
  require fewer.is_prefix_of(more)
  claim every part: Text {
    expression.power_of(part, fewer) is none
      or expression.power_of(part, more) == expression.power_of(part, fewer)
  }

  if expression is :operation(_, left, right) {
    later_units_are_unused(left, fewer, more)
    later_units_are_unused(right, fewer, more)
  }
}
