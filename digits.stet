// Chooses how many digits each number is displayed with. `Working.check` judges each choice.

import ./figure { Figure, fits_in }
import ./formula { Formula }
import ./fraction { Fraction }
import ./node { Digest, Node }
import ./outline { Draft, InputDraft, Outline }
import ./places { Number, Roundings, cent_places, prints_in_cents }
import ./working { Working }

// An approximate number has at least this many significant digits, and this many places.
const usual_digits = 4
const usual_places = 2

// A number that would be exact with this many more places gets them. That also keeps a result from
// being displayed at a tie, such as 0.125 as 0.13, which approximate operands might never reach.
const spare_places = 3

// An amount shows this many places beyond those that it's about to be rounded to.
const places_before_rounding = 2

// A step that needs more digits of an operand passes that need back to the operand's own step, so
// that the reader sees where they came from. The need grows along a chain, so it's only passed
// back up to this many significant digits, and beyond that the step just shows the digits itself.
const max_carried_digits = 15

// To keep money to the cent, a step tries this many more digits of its operands.
const max_tried_digits = 15

// The numbers for each of an outline's inputs and steps.
internal data Digits { inputs: List<Figure>, steps: List<Working> }

internal fn choose_digits(outline: Outline) -> Digits {
  claim result.inputs.size == outline.inputs.size
    and every at, input in outline.inputs { is_figure_of(result.inputs[at], input) }
  claim result.steps.size == outline.steps.size
    and every at, draft in outline.steps { is_working_of(result.steps[at], draft) }

  wanted = settle(outline)
  Digits {
    inputs: outline.inputs.map(input_figure),
    steps: outline.steps.map(draft => search(draft, wanted)),
  }
}

// An input is exact, so no step can need more of it.
fn input_figure(input: InputDraft) -> Figure {
  claim is_figure_of(result, input)

  Figure.of(input.number.node.exact, input.number.least_places)
}

internal spec fn is_figure_of(shown: Figure, input: InputDraft) -> Bool {
  shown.is_rounding_of(input.number.node.exact, :half_up)
    and shown.ratio().equals(input.number.node.exact.ratio())
}

// More digits for one step can upset another that shows the same number, so that one is searched
// again. This ends, since digits are only added: to an operand up to `max_carried_digits`, and to a
// result until it's past a tie, or has as many places as its limit.
fn settle(outline: Outline) -> Wanted {
  drafts = outline.steps
  var wanted = Wanted.at_first(outline), is_waiting = List.filled(drafts.size, true)
  showing = steps_by_key(drafts)

  // Needs mostly pass from a result back to its operands, so the last step goes first.
  var waiting = Deque.of(List.filled_by(drafts.size, at => drafts.size - 1 - at))
  while waiting.pop_front() is some(at) {
    is_waiting[at] = false
    for key in wanted.carry_back(drafts[at], search(drafts[at], wanted)) {
      for upset in showing[key] {
        if not is_waiting[upset] { waiting.push_back(upset) }
        is_waiting[upset] = true
      }
    }
  }

  wanted
}

// Returns the positions of the steps that show each number, as their result or as an operand.
fn steps_by_key(drafts: [Draft]) -> Map<Key, List<Size>> {
  var steps = Map<Key, List<Size>>()
  for at, draft in drafts {
    steps.get_or_insert(key_of(draft.number), []).push(at)
    for operand in draft.operands { steps.get_or_insert(key_of(operand.number), []).push(at) }
  }

  steps
}

// Whether these numbers are for this step's formula, and for its true operands and result. Those
// that the program gave are exact, and a rounding has all its places.
internal spec fn is_working_of(working: Working, draft: Draft) -> Bool {
  draft.formula == working.formula
    and working.answer == draft.number.node.exact
    and working.operands == draft.operands.map(operand => operand.number.node.exact)
    and working.answer_figure.places >= draft.number.least_places
    and every at, operand in draft.operands {
      not operand.number.node.is_given()
        or working.figures[at].ratio().equals(operand.number.node.exact.ratio())
    }
}

spec fn shows_given(draft: Draft, places: [Size]) -> Bool {
  places.size == draft.operands.size and every at, operand in draft.operands {
    not operand.number.node.is_given() or fits_in(operand.number.node.exact, places[at])
  }
}

// Returns the figure for a number that no later step depends on.
internal fn usual_figure(node: Frozen<Node>) -> Figure {
  claim result.is_rounding_of(node.exact, :half_up)
  claim if prints_in_cents(node) { result.places == 2 }
  claim if node.measure.unit.has_cents() { result.places >= 2 }
  claim if node.is_given() { result.ratio().equals(node.exact.ratio()) }

  number = Number(node, Roundings())
  if number.is_in_cents { return Figure.of(node.exact, number.least_places) }
  Figure.of(node.exact, fitted(number, first_places(node)))
}

// Places go by value, so that a number looks the same under each of its names, and after a limit
// that left it alone. But money that's shown to the cent only gets those that it needs itself.
type Key = value(Fraction) | cents(Digest)

// The places that each number needs.
type Wanted { places: Map<Key, Size> = Map() }

fn Wanted.at_first(outline: Outline) -> Wanted {
  var wanted = Wanted {}
  for input in outline.inputs { wanted.add(input.number) }
  for draft in outline.steps {
    wanted.add(draft.number)
    if draft.formula is :rounded(places, _) {
      amount = draft.operands[0].number.node.exact
      _ = wanted.raise(:value(amount), places + places_before_rounding)
    }
  }

  wanted
}

fn Wanted.add(edit self, number: Number) {
  _ = @raise(:value(number.node.exact), max(first_places(number.node), number.rounded_places))
}

fn key_of(number: Number) -> Key {
  if number.is_in_cents { :cents(number.node.digest) } else { :value(number.node.exact) }
}

// Returns false if the number already had that many places.
fn Wanted.raise(edit self, key: Key, places: Size) -> Bool {
  if places <= @places_for(key) { return false }
  @places[key] = places
  true
}

fn Wanted.places_for(self, key: Key) -> Size {
  @places.get(key) else if key is :cents(_) { cent_places } else { 0 }
}

// Asks for a step's numbers to be displayed everywhere as they are there. Returns those for which
// that's a change.
fn Wanted.carry_back(edit self, draft: Draft, working: Working) -> List<Key> {
  var raised = List<Key>()
  for at, shown in working.figures {
    key = key_of(draft.operands[at].number)
    if shown.digit_count() <= max_carried_digits and @raise(key, shown.places) { raised.push(key) }
  }

  // Only money gains places in its own step.
  if draft.number.node.measure.unit.is_money() {
    key = key_of(draft.number)
    if @raise(key, working.answer_figure.places) { raised.push(key) }
  }

  raised
}

fn Wanted.places_of(self, number: Number) -> Size { fitted(number, @places_for(key_of(number))) }

fn Wanted.operand_places(self, draft: Draft) -> List<Size> {
  claim shows_given(draft, result)

  var places = List<Size>()
  for operand in draft.operands { places.push(@places_of(operand.number)) }
  places
}

fn first_places(node: Node) -> Size {
  value = node.exact
  if value.numerator.is_zero() { return node.places.written }

  // Ten bits are more than three digits, so this skips only places that are leading zeros.
  leading_bits = value.denominator.magnitude.bit_length() - value.numerator.magnitude.bit_length()
  fewest = max(usual_places + node.measure.hidden_places(), node.places.written)
  var places = max(fewest, leading_bits * 3 / 10)
  while Figure.of(value, places).digit_count() < usual_digits { places += 1 }
  places
}

// Returns the places that show a number exactly, if that takes few more than `wanted`, or fewer.
// Otherwise it returns `wanted`.
fn fitted(number: Number, wanted: Size) -> Size {
  claim result >= number.least_places
  claim if number.node.is_given() { fits_in(number.node.exact, result) }

  value = number.node.exact
  longer = Figure.of(value, wanted + if number.is_in_cents { 0 } else { spare_places })
  places =
    max(number.least_places, if longer.is_exactly(value) { longer.needed_places() } else { wanted })
  proof figure.fits_in_more(value, number.least_places, places)
  places
}

// Returns numbers for a step that check by hand. Money's result may need more places than its cents
// for that, or so as not to read "capped at $0.125 ≈ $0.13".
fn search(draft: Draft, wanted: Wanted) -> Working {
  claim is_working_of(result, draft)
  claim if draft.number.node.measure.unit.is_money() { result.keeps_to_limit() }

  var answer_places = wanted.places_of(draft.number)
  loop {
    found = add_digits(draft, wanted, answer_places, holds_cents: true)
      else add_digits(draft, wanted, answer_places, holds_cents: false)
        .map(working => trimmed(working, draft, wanted))
    if found is some(working) {
      if not draft.number.node.measure.unit.is_money() or working.keeps_to_limit() {
        return working
      }
    }

    answer_places += 1
  }
}

// Adds digits to a step's least precise operands until it checks by hand. That ends, because the
// displayed operands close in on the true ones, and a true value that lies on a boundary of
// rounding has a last digit, so it's eventually displayed exactly. But this may give up and return
// none if money is displayed at a tie, as $0.125 is by $0.13, or is held to the places that it has.
fn add_digits(draft: Draft, wanted: Wanted, answer_places: Size, holds_cents: Bool) -> Working? {
  claim if answer_places >= draft.number.least_places {
    if result is some(found) { is_working_of(found, draft) }
  }

  values = draft.operands.map(operand => operand.number.node.exact)
  var places = wanted.operand_places(draft), added = 0
  loop {
    invariant shows_given(draft, places)

    if Working.check(draft.formula, values, places, draft.number.node.exact, answer_places)
        is some(working) {
      return working
    }

    var precisions = Map<Size, Int>(), is_any_held = false
    for at, value in values {
      shown = Figure.of(value, places[at])
      if shown.is_exactly(value) { continue }
      if holds_cents and draft.operands[at].number.is_in_cents {
        is_any_held = true
      } else {
        precisions[at] = precision(shown, draft.formula)
      }
    }

    is_spent = precisions.is_empty() or added >= max_tried_digits
    if is_spent and (is_any_held or is_tie(draft.number.node.exact, answer_places)) { return none }

    // The stride grows, for the rare step that needs thousands of digits.
    stride = 1 + added / 16
    goal = (precisions.values().min() else panic("a step with exact operands checks")) + stride
    for at, reached in precisions {
      if reached < goal {
        places[at] = fitted(draft.operands[at].number, places[at] + goal - reached)
      }
    }

    added += stride
  }
}

// Takes back the places of each amount of money that the step checks without. Equal amounts go
// together, so that three thirds don't read as $3.33 + $3.333 + $3.333.
fn trimmed(working: Working, draft: Draft, wanted: Wanted) -> Working {
  claim if is_working_of(working, draft) { is_working_of(result, draft) }

  var best = working
  for amount in working.operands {
    invariant if is_working_of(working, draft) { is_working_of(best, draft) }

    var places = best.figures.map(shown => shown.places)
    prove every at, shown in best.figures {
      if shown.ratio().equals(best.operands[at].ratio()) { fits_in(best.operands[at], places[at]) }
    }

    for at, operand in draft.operands {
      invariant if is_working_of(working, draft) { shows_given(draft, places) }

      if operand.number.node.exact == amount and operand.number.is_in_cents {
        places[at] = wanted.places_of(operand.number)
      }
    }

    shorter = Working.check(
      working.formula, working.operands, places, working.answer, working.answer_figure.places,
    )
    if shorter is some(checked) { best = checked }
  }

  best
}

fn is_tie(value: Fraction, places: Size) -> Bool {
  Figure.of(value, places, :half_up) != Figure.of(value, places, :half_down)
}

// A product is as good as its operands' significant digits, and anything else as their places.
fn precision(shown: Figure, formula: Formula) -> Int {
  is_product = formula is :arithmetic(:operation(:times | :divided_by, _, _))
  if is_product { shown.digit_count() } else { shown.places }
}
