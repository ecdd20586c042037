// The numbers that one step displays. Only numbers that check by hand can be put in a Working, so
// the search for digits has no way to print a wrong step.

import ./figure { Figure, fits_in, ratios_of }
import ./formula { Formula }
import ./fraction { Fraction }

internal type Working {
  pub readonly formula: Formula,
  pub readonly operands: List<Fraction>,  // These are the true values.
  pub readonly answer: Fraction,
  pub readonly figures: List<Figure>,  // These are what's displayed for them.
  pub readonly answer_figure: Figure,
  by_hand: Fraction,
}
  // No displayed digit is wrong.
  claim @figures.size == @operands.size
    and every at, operand in @operands { @figures[at].is_rounding_of(operand, :half_up) }
  claim @answer_figure.is_rounding_of(@answer, :half_up)

  // A reader who works from the displayed operands gets the displayed answer.
  claim @formula.comes_to(ratios_of(@figures), @by_hand)
    and @answer_figure.is_rounding_of(@by_hand, :half_up)

  // That reader also sees which side of a limit applies.
  claim if @formula is :limited(_) {
    @figures.size >= 2
      and @figures[0].ratio().is_below(@figures[1].ratio()) == @operands[0].is_below(@operands[1])
      and @figures[1].ratio().is_below(@figures[0].ratio()) == @operands[1].is_below(@operands[0])
  }

// Returns none if the step doesn't check by hand when it's displayed to these places.
internal fn Working.check(
  formula: Formula,
  operands: [Fraction],
  places: [Size],
  answer: Fraction,
  answer_places: Size,
) -> Working? {
  claim if result is some(working) {
    working.formula == formula and working.operands == operands and working.answer == answer
  }

  claim if result is some(working) { working.answer_figure.places == answer_places }

  // An operand that fits its places is displayed exactly.
  claim if result is some(working) {
    every at, operand in operands {
      not fits_in(operand, places[at]) or working.figures[at].ratio().equals(operand.ratio())
    }
  }

  var figures = List<Figure>()
  for at, operand in operands { figures.push(Figure.of(operand, places[at])) }
  if formula is :limited(_) and figures[0].compare(figures[1]) != operands[0].compare(operands[1]) {
    return none
  }

  by_hand = try formula.by_hand(figures)
  answer_figure = Figure.of(answer, answer_places)
  if Figure.of(by_hand, answer_places) != answer_figure { return none }
  Working { formula, operands, answer, figures, answer_figure, by_hand }
}

// Whether the displayed answer is within the displayed cap or minimum, if there is one.
internal fn Working.keeps_to_limit(self) -> Bool {
  claim if @formula is :limited(limit) {
    result != limit.is_passed(@answer_figure.ratio(), @figures[1].ratio())
  }

  :limited(limit) = @formula else return true
  @answer_figure.compare(@figures[1]) != if limit == :cap { 1 } else { -1 }
}

// Whether an equals sign may lead from the formula to its displayed operands.
internal fn Working.are_operands_exact(self) -> Bool {
  claim result == every at, operand in @operands { @figures[at].ratio().equals(operand.ratio()) }

  for at, operand in @operands {
    if not @figures[at].is_exactly(operand) { return false }
  }

  true
}

// Whether an equals sign may lead to the displayed answer. A reader may take that sign to follow
// from the line above or from the step's name, so it has to be true of both.
internal fn Working.is_answer_exact(self) -> Bool {
  claim result
    == (@answer_figure.ratio().equals(@by_hand.ratio())
      and @answer_figure.ratio().equals(@answer.ratio()))

  @answer_figure.is_exactly(@by_hand) and @answer_figure.is_exactly(@answer)
}

// What a step rounded to is exact, both truly and by hand, once it has the places it was rounded
// to.
internal proof fn rounding_is_exact(working: Working) {
  claim if working.formula is :rounded(places, _)
      and working.answer_figure.places >= places
      and fits_in(working.answer, places) {
    working.is_answer_exact()
  }

  if working.formula is :rounded(places, _) and working.answer_figure.places >= places {
    figure.exact_if_it_fits(working.answer_figure, working.by_hand, places)
  }
}
