// Searches for the digits that make one step check by hand. `Working.check` judges each try.

import ./figure { Figure, fits_in }
import ./formula { Formula }
import ./fraction { Fraction }
import ./outline { Draft }
import ./places { Number }
import ./usual_digits { snap_to_exact }
import ./working { Working }

// To keep money to the cent, a step tries this many more digits of its operands.
const max_tried_digits = 15

// The places that a step's numbers have before the search adds any.
internal data Start { operand_places: List<Size>, answer_places: Size }

internal spec fn Start.suits(self, draft: Draft) -> Bool {
  shows_given(draft, @operand_places) and @answer_places >= draft.number.least_places
}

// Whether these numbers are for this step's formula, and for its true operands and result. Those
// that the program gave are exact, and a rounding has all its places.
internal spec fn is_working_of(working: Working, draft: Draft) -> Bool {
  draft.formula == working.formula
    and working.answer == draft.number.node.exact
    and working.operands == draft.operands.map(operand => operand.number.node.exact)
    and working.answer_figure.places >= draft.number.least_places
    and every at, operand in draft.operands {
      not operand.number.node.is_given()
        or working.figures[at].ratio().equals(operand.number.node.exact.ratio())
    }
}

spec fn shows_given(draft: Draft, places: [Size]) -> Bool {
  places.size == draft.operands.size and every at, operand in draft.operands {
    not operand.number.node.is_given() or fits_in(operand.number.node.exact, places[at])
  }
}

// Returns numbers for a step that check by hand, starting from these places. If they won't do, it
// tries these remedies, in order:
// 1. More digits for the operands that aren't shown to the cent.
// 2. More places for the amounts that are, but only for those that the step can't do without.
// 3. One more place for the result, and then the first two again. Only money needs this, as for
//    half a cent, or so as not to read "capped at $0.125 ≈ $0.13".
internal fn search(draft: Draft, take start: Start) -> Working {
  claim if (old start).suits(draft) { is_working_of(result, draft) }
  claim if draft.number.is_money() { result.keeps_to_limit() }

  loop {
    found = with_cents_held(draft, start) else with_longer_amounts(draft, start)
    if found is some(working) {
      if not draft.number.is_money() or working.keeps_to_limit() { return working }
    }

    start.answer_places += 1
  }
}

fn with_cents_held(draft: Draft, start: Start) -> Working? {
  add_digits(draft, start, may_grow: number => not number.is_in_cents)
}

fn with_longer_amounts(draft: Draft, start: Start) -> Working? {
  trimmed(try add_digits(draft, start, may_grow: _ => true), draft, start)
}

// Adds digits to a step's least precise operands until it checks by hand. That ends, because the
// displayed operands close in on the true ones, and a true value that lies on a boundary of
// rounding has a last digit, so it's eventually displayed exactly. But this may give up and return
// none if money is displayed at a tie, as $0.125 is by $0.13, or an approximate operand can't grow.
fn add_digits(draft: Draft, start: Start, may_grow: pure fn(Number) -> Bool) -> Working? {
  claim if start.suits(draft) and result is some(found) { is_working_of(found, draft) }

  values = draft.operands.map(operand => operand.number.node.exact)
  answer = draft.number.node.exact
  var places = copy start.operand_places, added = 0
  loop {
    if Working.check(draft.formula, values, places, answer, start.answer_places) is some(working) {
      return working
    }

    var precisions = Map<Size, Int>(), is_any_held = false
    for at, value in values {
      shown = Figure.of(value, places[at])
      if shown.is_exactly(value) { continue }
      if may_grow(draft.operands[at].number) {
        precisions[at] = precision(shown, draft.formula)
      } else {
        is_any_held = true
      }
    }

    is_spent = precisions.is_empty() or added >= max_tried_digits
    if is_spent and (is_any_held or is_tie(answer, start.answer_places)) { return none }

    // The stride grows, for the rare step that needs thousands of digits.
    stride = 1 + added / 16
    goal = (precisions.values().min() else panic("a step with exact operands checks")) + stride
    for at, reached in precisions {
      if reached < goal {
        places[at] = snap_to_exact(draft.operands[at].number, places[at] + goal - reached)
      }
    }

    added += stride
  }
}

// Takes back the places of each amount of money that the step checks without. Equal amounts go
// together, so that three thirds don't read as $3.33 + $3.333 + $3.333.
fn trimmed(working: Working, draft: Draft, start: Start) -> Working {
  spec was_right = start.suits(draft) and is_working_of(working, draft)
  claim if was_right { is_working_of(result, draft) }

  var best = working
  for amount in working.operands {
    invariant if was_right { is_working_of(best, draft) }

    var places = best.figures.map(shown => shown.places)
    prove every at, shown in best.figures {
      if shown.ratio().equals(best.operands[at].ratio()) { fits_in(best.operands[at], places[at]) }
    }

    for at, operand in draft.operands {
      invariant if was_right { shows_given(draft, places) }

      if operand.number.node.exact == amount and operand.number.is_in_cents {
        places[at] = start.operand_places[at]
      }
    }

    shorter = Working.check(
      working.formula, working.operands, places, working.answer, working.answer_figure.places,
    )
    if shorter is some(checked) { best = checked }
  }

  best
}

fn is_tie(value: Fraction, places: Size) -> Bool {
  Figure.of(value, places, :half_up) != Figure.of(value, places, :half_down)
}

// A product is as good as its operands' significant digits, and anything else as their places.
fn precision(shown: Figure, formula: Formula) -> Int {
  is_product = formula is :arithmetic(:operation(:times | :divided_by, _, _))
  if is_product { shown.digit_count() } else { shown.places }
}
