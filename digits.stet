// Chooses how many digits each number is displayed with. `Working.check` judges each choice.

import ./figure { Figure }
import ./formula { Formula }
import ./fraction { Fraction }
import ./measure { cent_places }
import ./node { Node }
import ./outline { Draft }
import ./working { Working }

// An approximate number has at least this many significant digits, and this many places.
const usual_digits = 4
const usual_places = 2

// A number that would be exact with this many more places gets them. That also keeps a result from
// being displayed at a tie, such as 0.125 as 0.13, which approximate operands might never reach.
const spare_places = 3

// An amount shows this many places beyond those that it's about to be rounded to.
const places_before_rounding = 2

// A step that needs more digits of an operand passes that need back to the operand's own step, so
// that the reader sees where they came from. The need grows along a chain, so it's only passed
// back up to this many significant digits, and beyond that the step just shows the digits itself.
const max_carried_digits = 15

// Returns the numbers of each step, or none for an input.
internal fn choose_digits(drafts: [Draft]) -> List<Working?> {
  claim result.size == drafts.size
    and every at, draft in drafts { is_working_of(result[at], draft) }

  wanted = settle(drafts)
  drafts.map(draft => draft.formula.map(formula => search(draft, formula, wanted)))
}

// More digits for one step can upset another that shows the same value, so that one is searched
// again. This ends, since digits are only added, and only up to `max_carried_digits`.
fn settle(drafts: [Draft]) -> Wanted {
  showing = steps_by_value(drafts)
  var wanted = Wanted.at_first(drafts), is_waiting = List.filled(drafts.size, true)

  // Needs mostly pass from a result back to its operands, so the last step goes first.
  var waiting = Deque.of(List.filled_by(drafts.size, at => drafts.size - 1 - at))
  while waiting.pop_front() is some(at) {
    is_waiting[at] = false
    formula = drafts[at].formula else continue
    for value in wanted.carry_back(search(drafts[at], formula, wanted)) {
      for upset in showing[value] {
        if not is_waiting[upset] { waiting.push_back(upset) }
        is_waiting[upset] = true
      }
    }
  }

  wanted
}

// Returns the positions of the steps that show each value, as their result or as an operand.
fn steps_by_value(drafts: [Draft]) -> Map<Fraction, List<Size>> {
  var steps = Map<Fraction, List<Size>>()
  for at, draft in drafts {
    steps.get_or_insert(draft.node.exact, []).push(at)
    for operand in draft.operands { steps.get_or_insert(operand.node.exact, []).push(at) }
  }

  steps
}

// Whether these numbers are for this step's formula, and for its true operands and result.
internal spec fn is_working_of(numbers: Working?, draft: Draft) -> Bool {
  working = numbers else return draft.formula is none
  draft.formula == working.formula
    and working.answer == draft.node.exact
    and working.operands == draft.operands.map(operand => operand.node.exact)
}

// Returns the figure for a number that no later step depends on.
internal fn usual_figure(node: Node) -> Figure {
  claim result.is_rounding_of(node.exact, :half_up)

  Figure.of(
    node.exact,
    if node.is_in_cents() { cent_places } else { fitted(node, first_places(node)) },
  )
}

// The places that each value needs. It goes by value, so that a number looks the same under each of
// its names, and after a limit that left it alone.
type Wanted { places: Map<Fraction, Size> = Map() }

fn Wanted.at_first(drafts: [Draft]) -> Wanted {
  var wanted = Wanted {}
  for draft in drafts {
    _ = wanted.raise(draft.node.exact, first_places(draft.node))
    if draft.formula is some(:rounded(places, _)) {
      _ = wanted.raise(draft.operands[0].node.exact, places + places_before_rounding)
    }
  }

  wanted
}

// Returns false if the value already had that many places.
fn Wanted.raise(edit self, value: Fraction, places: Size) -> Bool {
  if places <= (@places.get(value) else 0) { return false }
  @places[value] = places
  true
}

// Asks for a step's operands to be displayed everywhere as they are there. Returns those for which
// that's a change.
fn Wanted.carry_back(edit self, working: Working) -> List<Fraction> {
  var raised = List<Fraction>()
  for at, shown in working.figures {
    if shown.digit_count() <= max_carried_digits and @raise(working.operands[at], shown.places) {
      raised.push(working.operands[at])
    }
  }

  raised
}

fn Wanted.places_of(self, node: Node) -> Size { fitted(node, @places.get(node.exact) else 0) }

fn first_places(node: Node) -> Size {
  value = node.exact
  if value.numerator.is_zero() { return node.min_places }

  // Ten bits are more than three digits, so this skips only places that are leading zeros.
  leading_bits = value.denominator.magnitude.bit_length() - value.numerator.magnitude.bit_length()
  fewest = max(usual_places + node.measure.hidden_places(), node.min_places)
  var places = max(fewest, leading_bits * 3 / 10)
  while Figure.of(value, places).digit_count() < usual_digits { places += 1 }
  places
}

// Returns the places that show a number exactly, if that takes few more than `wanted`, or fewer.
// Otherwise it returns `wanted`.
fn fitted(node: Node, wanted: Size) -> Size {
  longer = Figure.of(node.exact, wanted + spare_places)
  places = if longer.is_exactly(node.exact) { longer.needed_places() } else { wanted }
  max(node.filled_places(), places)
}

// Adds digits to a step's least precise operands until it checks by hand. That ends, because the
// displayed operands close in on the true ones, and a true value that lies on a boundary of
// rounding has a last digit, so it's eventually displayed exactly.
fn search(draft: Draft, formula: Formula, wanted: Wanted) -> Working {
  claim if draft.formula == formula { is_working_of(result, draft) }

  values = draft.operands.map(operand => operand.node.exact)
  answer_places = wanted.places_of(draft.node)
  var places = draft.operands.map(operand => wanted.places_of(operand.node)), added = 0
  loop {
    if Working.check(formula, values, places, draft.node.exact, answer_places) is some(working) {
      return working
    }

    var precisions = Map<Size, Int>()
    for at, value in values {
      shown = Figure.of(value, places[at])
      if not shown.is_exactly(value) { precisions[at] = precision(shown, formula) }
    }

    // The stride grows, for the rare step that needs thousands of digits.
    stride = 1 + added / 16
    goal = (precisions.values().min() else panic("a step with exact operands checks")) + stride
    for at, reached in precisions {
      if reached < goal {
        places[at] = fitted(draft.operands[at].node, places[at] + goal - reached)
      }
    }

    added += stride
  }
}

// A product is as good as its operands' significant digits, and anything else as their places.
fn precision(shown: Figure, formula: Formula) -> Int {
  is_product = formula is :arithmetic(:operation(:times | :divided_by, _, _))
  if is_product { shown.digit_count() } else { shown.places }
}
