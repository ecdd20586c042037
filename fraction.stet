// Exact fractions of any size.

import big { Integer }

// A number with no rounding error. It's kept in lowest terms, so `==` compares values.
pub type Fraction { pub readonly numerator: Integer, pub readonly denominator: Integer }
  claim @denominator.value() > 0

Fraction is Equal

// Prints as "-7/2", or as "3" for a whole number.
pub Fraction is Shown {
  fn text(self) -> Text {
    if @denominator.to_int() == 1 { "{@numerator}" } else { "{@numerator}/{@denominator}" }
  }
}

// What the claims measure a Fraction against: school arithmetic, with nothing canceled. A bottom of
// 0 stands for a division by zero, and equals nothing.
internal spec data Ratio { top: Int, bottom: Int }

internal spec fn Fraction.ratio(self) -> Ratio {
  Ratio { top: @numerator.value(), bottom: @denominator.value() }
}

internal spec fn Ratio.equals(self, other: Ratio) -> Bool {
  @bottom != 0 and other.bottom != 0 and @top * other.bottom == other.top * @bottom
}

internal spec fn Ratio.is_whole(self, number: Int) -> Bool {
  @bottom != 0 and @top == number * @bottom
}

// This is only meant for ratios whose bottoms are positive.
internal spec fn Ratio.is_below(self, other: Ratio) -> Bool {
  @top * other.bottom < other.top * @bottom
}

internal spec fn Fraction.is_below(self, other: Fraction) -> Bool {
  @ratio().is_below(other.ratio())
}

internal table Operator | symbol: Str {
  plus                  | "+"
  minus                 | "-"
  times                 | "×"
  divided_by            | "÷"
}

internal spec fn Ratio.combined(self, operator: Operator, other: Ratio) -> Ratio {
  bottom = @bottom * other.bottom
  match operator {
    :plus => Ratio { top: @top * other.bottom + other.top * @bottom, bottom }
    :minus => Ratio { top: @top * other.bottom - other.top * @bottom, bottom }
    :times => Ratio { top: @top * other.top, bottom }
    :divided_by => Ratio {
      top: @top * other.bottom,
      bottom: if other.bottom == 0 { 0 } else { @bottom * other.top },
    }
  }
}

// Returns `top / bottom` in lowest terms.
internal fn Fraction.of(top: Integer, bottom: Integer) -> Fraction {
  proved require bottom.value() != 0
  claim result.ratio().equals(Ratio { top: top.value(), bottom: bottom.value() })

  common = top.magnitude.gcd(bottom.magnitude).to_integer()
  divisor = if bottom.negative { common.neg() } else { common }
  Fraction { numerator: exact_quotient(top, divisor), denominator: exact_quotient(bottom, divisor) }
}

// The library's gcd isn't proved, so the remainder is checked.
fn exact_quotient(dividend: Integer, divisor: Integer) -> Integer {
  claim divisor.value() != 0 and result.value() * divisor.value() == dividend.value()

  division = dividend.div_rem_floor(divisor) else panic("a common divisor isn't 0")
  if not division.remainder.is_zero() { panic("a common divisor leaves no remainder") }
  division.quotient
}

// Returns none for a division by zero.
internal fn Fraction.apply(self, operator: Operator, other: Fraction) -> Fraction? {
  claim (result is none) == (operator == :divided_by and other.numerator.value() == 0)
  claim if result is some(value) {
    value.ratio().equals(@ratio().combined(operator, other.ratio()))
  }

  match operator {
    :plus => @plus(other)
    :minus =>
      @plus(Fraction { numerator: other.numerator.neg(), denominator: copy other.denominator })
    :times => @times(other)
    :divided_by => if other.numerator.is_zero() { none } else { @times(other.inverse()) }
  }
}

// Finding a common divisor takes far longer for two long numbers than for a long and a short one.
// So `plus` and `times` cancel before they multiply, and never reduce their whole result.
fn Fraction.plus(self, other: Fraction) -> Fraction {
  claim result.ratio().equals(@ratio().combined(:plus, other.ratio()))

  common = @denominator.magnitude.gcd(other.denominator.magnitude).to_integer()
  left = exact_quotient(@denominator, common)
  right = exact_quotient(other.denominator, common)

  // Only what the denominators have in common can cancel with this numerator.
  part = Fraction.of(@numerator.mul(right).add(other.numerator.mul(left)), common)
  Fraction { numerator: part.numerator, denominator: part.denominator.mul(left).mul(right) }
}

fn Fraction.times(self, other: Fraction) -> Fraction {
  claim result.ratio().equals(@ratio().combined(:times, other.ratio()))

  a = Fraction.of(@numerator, other.denominator)
  b = Fraction.of(other.numerator, @denominator)
  Fraction {
    numerator: a.numerator.mul(b.numerator),
    denominator: a.denominator.mul(b.denominator),
  }
}

fn Fraction.inverse(self) -> Fraction {
  proved require @numerator.value() != 0

  numerator = if @numerator.negative { @denominator.neg() } else { copy @denominator }
  Fraction { numerator, denominator: @numerator.abs() }
}

// Returns -1, 0 or 1 as this number is less than, equal to or greater than `other`.
pub fn Fraction.compare(self, other: Fraction) -> Int {
  claim result == if @is_below(other) { -1 } else if other.is_below(self) { 1 } else { 0 }

  @numerator.mul(other.denominator).compare(other.numerator.mul(@denominator))
}

// Canceling a ratio's common factors doesn't change what arithmetic on it gives.
internal proof fn equal_operands(operator: Operator, a: Ratio, b: Ratio, c: Ratio, d: Ratio) {
  require a.equals(c), b.equals(d), a.combined(operator, b).bottom != 0
  claim a.combined(operator, b).equals(c.combined(operator, d))
}

// Nor does it change which of two ratios is the lesser.
internal proof fn order_carries(a: Ratio, b: Ratio, c: Ratio, d: Ratio) {
  require a.equals(c), b.equals(d), a.bottom > 0, b.bottom > 0, c.bottom > 0, d.bottom > 0
  claim a.is_below(b) == c.is_below(d)
}

// Adding 0 or multiplying by 1 changes nothing.
internal proof fn neutral_operands(operator: Operator, a: Ratio, b: Ratio, outcome: Ratio) {
  require outcome.equals(a.combined(operator, b))

  spec neutral = if operator is :plus | :minus { 0 } else { 1 }
  claim if b.is_whole(neutral) { a.equals(outcome) }
  claim if a.is_whole(neutral) and operator is :plus | :times { b.equals(outcome) }
}
