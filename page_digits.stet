// Chooses the digits of every number in an explanation. Each number starts with its usual digits,
// and gains those that any step needs of it, so that it looks the same across the page.

import ./figure { Figure }
import ./fraction { Fraction }
import ./node { Digest }
import ./outline { Draft, InputDraft, Outline }
import ./places { Number, cent_places }
import ./step_digits { Start, is_working_of, search }
import ./usual_digits { snap_to_exact, usual_places }
import ./working { Working }

// An amount shows this many places beyond those that it's about to be rounded to.
const places_before_rounding = 2

// A step that needs more digits of an operand passes that need back to the operand's own step, so
// that the reader sees where they came from. The need grows along a chain, so it's only passed
// back up to this many significant digits, and beyond that the step just shows the digits itself.
const max_carried_digits = 15

// The numbers for each of an outline's inputs and steps.
internal data Digits { inputs: List<Figure>, steps: List<Working> }

internal fn choose_digits(outline: Outline) -> Digits {
  claim result.inputs.size == outline.inputs.size
    and every at, input in outline.inputs { is_figure_of(result.inputs[at], input) }
  claim result.steps.size == outline.steps.size
    and every at, draft in outline.steps { is_working_of(result.steps[at], draft) }

  wanted = settle(outline)
  Digits {
    inputs: outline.inputs.map(input_figure),
    steps: outline.steps.map(draft => search(draft, wanted.start_of(draft))),
  }
}

// An input is exact, so no step can need more of it.
fn input_figure(input: InputDraft) -> Figure {
  claim is_figure_of(result, input)

  Figure.of(input.number.node.exact, input.number.least_places)
}

internal spec fn is_figure_of(shown: Figure, input: InputDraft) -> Bool {
  shown.is_rounding_of(input.number.node.exact, :half_up)
    and shown.ratio().equals(input.number.node.exact.ratio())
}

// More digits for one step can upset another that shows the same number, so that one is searched
// again. This ends, since digits are only added: to an operand up to `max_carried_digits`, and to a
// result until it's past a tie, or has as many places as its limit.
fn settle(outline: Outline) -> Wanted {
  drafts = outline.steps
  var wanted = Wanted.at_first(outline), is_waiting = List.filled(drafts.size, true)
  showing = steps_by_key(drafts)

  // Needs mostly pass from a result back to its operands, so the last step goes first.
  var waiting = Deque.of(List.filled_by(drafts.size, at => drafts.size - 1 - at))
  while waiting.pop_front() is some(at) {
    is_waiting[at] = false
    working = search(drafts[at], wanted.start_of(drafts[at]))
    for key in wanted.carry_back(drafts[at], working) {
      for upset in showing[key] {
        if not is_waiting[upset] { waiting.push_back(upset) }
        is_waiting[upset] = true
      }
    }
  }

  wanted
}

// Returns the positions of the steps that show each number, as their result or as an operand.
fn steps_by_key(drafts: [Draft]) -> Map<Key, List<Size>> {
  var steps = Map<Key, List<Size>>()
  for at, draft in drafts {
    steps.get_or_insert(key_of(draft.number), []).push(at)
    for operand in draft.operands { steps.get_or_insert(key_of(operand.number), []).push(at) }
  }

  steps
}

// Places go by value, so that a number looks the same under each of its names, and after a limit
// that left it alone. But money that's shown to the cent only gets those that it needs itself.
type Key = value(Fraction) | cents(Digest)

// The places that each number needs.
type Wanted { places: Map<Key, Size> = Map() }

fn Wanted.at_first(outline: Outline) -> Wanted {
  var wanted = Wanted {}
  for input in outline.inputs { wanted.add(input.number) }
  for draft in outline.steps {
    wanted.add(draft.number)
    if draft.formula is :rounded(places, _) {
      amount = draft.operands[0].number.node.exact
      _ = wanted.raise(:value(amount), places + places_before_rounding)
    }
  }

  wanted
}

fn Wanted.add(edit self, number: Number) {
  _ = @raise(:value(number.node.exact), max(usual_places(number.node), number.rounded_places))
}

fn key_of(number: Number) -> Key {
  if number.is_in_cents { :cents(number.node.digest) } else { :value(number.node.exact) }
}

// Returns false if the number already had that many places.
fn Wanted.raise(edit self, key: Key, places: Size) -> Bool {
  if places <= @most_asked(key) { return false }
  @places[key] = places
  true
}

fn Wanted.most_asked(self, key: Key) -> Size {
  @places.get(key) else if key is :cents(_) { cent_places } else { 0 }
}

// Asks for a step's numbers to be displayed everywhere as they are there. Returns those for which
// that's a change.
fn Wanted.carry_back(edit self, draft: Draft, working: Working) -> List<Key> {
  var raised = List<Key>()
  for at, shown in working.figures {
    key = key_of(draft.operands[at].number)
    if shown.digit_count() <= max_carried_digits and @raise(key, shown.places) { raised.push(key) }
  }

  // Only money gains places in its own step.
  if draft.number.is_money() {
    key = key_of(draft.number)
    if @raise(key, working.answer_figure.places) { raised.push(key) }
  }

  raised
}

fn Wanted.shown_places(self, number: Number) -> Size {
  snap_to_exact(number, @most_asked(key_of(number)))
}

fn Wanted.start_of(self, draft: Draft) -> Start {
  claim result.suits(draft)

  Start {
    operand_places: draft.operands.map(operand => @shown_places(operand.number)),
    answer_places: @shown_places(draft.number),
  }
}
