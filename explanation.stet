// The worked explanation, as data and as plain text.

import unicode
import ./figure { Figure }
import ./formula { Term }
import ./limit { Limit }
import ./measure { Measure, has_percent_sign, is_rounded_text, shown_ratio, shows }
import ./outline { Draft, InputDraft, Outline }
import ./page_digits { Digits, choose_digits, is_figure_of }
import ./step_digits { is_working_of }
import ./working { Working, rounding_is_exact }

// A step only uses the inputs, and the steps before it.
pub data Explanation { inputs: List<Input>, steps: List<Step> }

// The sign goes between the name and the number. It's always =, since an input is shown exactly,
// but the field has to stay, because callers read it to lay out an explanation themselves.
pub data Input { name: Text, number: Text, sign: Sign = :equals }

// The lines are the formula, the formula with its numbers, and the result. One that would repeat
// the next is left out. The notes are sentences, such as whether a cap applied.
pub data Step { name: Text, lines: List<Line>, notes: List<Text> }

pub data Line { sign: Sign, text: Text }

pub table Sign  | symbol: Str {
  equals        | "="
  approximately | "≈"
}

internal fn write_out(outline: Outline) -> Explanation {
  claim result.states(outline)

  digits = choose_digits(outline)
  var inputs = List<Input>(), steps = List<Step>()
  for at, input in outline.inputs { inputs.push(write_input(input, digits.inputs[at])) }
  for at, draft in outline.steps {
    steps.push(write_step(draft, digits.steps[at], outline, digits))
  }

  Explanation { inputs, steps }
}

// Whether each draft is written out, in order, with its name and its true value.
spec fn Explanation.states(self, outline: Outline) -> Bool {
  @inputs.size == outline.inputs.size
    and @steps.size == outline.steps.size
    and (every at, input in @inputs { input.states(outline.inputs[at]) })
    and (every at, step in @steps { step.states(outline.steps[at]) })
}

// An input is exact, and has an equals sign.
spec fn Input.states(self, draft: InputDraft) -> Bool {
  opaque

  @name == draft.name.text()
    and @sign == :equals
    and is_rounded_text(@number, draft.number.node.exact)
    and shown_ratio(@number).equals(draft.number.node.exact.ratio())
    and has_percent_sign(@number) == draft.number.node.measure.is_percent
}

spec fn Step.states(self, draft: Draft) -> Bool {
  opaque

  last = @lines.last() else return false
  @name == draft.name.text()
    and is_rounded_text(last.text, draft.number.node.exact)
    and (last.sign == :approximately
      or shown_ratio(last.text).equals(draft.number.node.exact.ratio()))
    and (not draft.number.node.is_given()
      or shown_ratio(last.text).equals(draft.number.node.exact.ratio()))
    and has_percent_sign(last.text) == draft.number.node.measure.is_percent
    and @says_which_side(draft)
    and last.shows_any_rounding(draft)
}

// A step that rounds ends in an equals sign, and has every place that it rounded to.
spec fn Line.shows_any_rounding(self, draft: Draft) -> Bool {
  :rounded(places, _) = draft.formula else return true
  @sign == :equals and measure.bare_places(@text) >= places
}

// A step for a limit has a note, which says that it applies just when the bound took the amount's
// place.
spec fn Step.says_which_side(self, draft: Draft) -> Bool {
  :limited(limit) = draft.formula else return true
  values = draft.true_operands()
  values.size >= 2
    and @notes.first() is some(note)
    and says_it_applies(note, limit) == limit.is_passed(values[0], values[1])
}

spec fn says_it_applies(note: [u8], limit: Limit) -> Bool {
  match limit {
    :cap => note.starts_with("The cap applies")
    :minimum => note.starts_with("The minimum applies")
  }
}

fn write_input(draft: InputDraft, shown: Figure) -> Input {
  proved require is_figure_of(shown, draft)
  claim result.states(draft)

  Input { name: "{draft.name}", number: draft.number.node.measure.write(shown) }
}

fn write_step(draft: Draft, working: Working, outline: Outline, digits: Digits) -> Step {
  proved require is_working_of(working, draft)
  claim result.states(draft)

  var names = List<Term>(), figures = List<Term>(), notes = List<Text>()
  for at, operand in draft.operands {
    shown = working.figures[at]
    measure = operand.number.node.measure
    figures.push(Term { text: measure.write(shown), is_compound: measure.unit.is_compound() })
    name = match operand.source {
      :constant => figures[at]
      :input(input) => Term { text: "{outline.inputs[input].name}" }
      :step(step) => Term { text: "{outline.steps[step].name}" }
    }

    if operand.source is :step(step) and shown != digits.steps[step].answer_figure {
      _ = notes.push_unique("This step needs more digits of {name.text} than are shown above.")
    }

    names.push(name)
  }

  if working.formula is :limited(limit) {
    notes.insert(0, verdict(limit, names, working.operands[0].compare(working.operands[1])))
  }

  proof {
    rounding_is_exact(working)
    if draft.number.node.is_given() {
      figure.exact_if_it_fits(working.answer_figure, working.answer, draft.number.least_places)
    }
  }

  lines = lines_of(working, names, figures, draft.number.node.measure)
  Step { name: "{draft.name}", lines, notes }
}

fn lines_of(working: Working, names: [Term], figures: [Term], measure: Measure) -> List<Line> {
  // The last line is the result, and has an equals sign just when that's exactly true.
  claim result.last() is some(last) and (last.sign == :equals) == working.is_answer_exact()
  claim result.last() is some(last) and shows(last.text, working.answer_figure)
  claim result.last() is some(last) and has_percent_sign(last.text) == measure.is_percent

  // Above it, an equals sign only leads to the formula, or to numbers that are all exact.
  claim every line in result[..result.size - 1] {
    line.sign == :approximately
      or working.are_operands_exact()
      or line.text == working.formula.written_with(names, measure)
  }

  formula = working.formula.written_with(names, measure)
  numbers = working.formula.written_with(figures, measure)
  answer = measure.write(working.answer_figure)

  var lines = List<Line>()
  if formula != numbers { lines.push(Line { sign: :equals, text: formula }) }
  if numbers != answer {
    lines.push(Line { sign: sign(working.are_operands_exact()), text: numbers })
  }

  lines.push(Line { sign: sign(working.is_answer_exact()), text: answer })
  lines
}

fn sign(is_exact: Bool) -> Sign {
  if is_exact { :equals } else { :approximately }
}

// `order` is -1, 0 or 1 as the amount is less than, equal to or greater than the bound.
fn verdict(limit: Limit, names: [Term], order: Int) -> Text {
  claim says_it_applies(result, limit) == (order == if limit == :cap { 1 } else { -1 })

  comparison = if order < 0 { "less than" } else if order > 0 { "more than" } else { "the same as" }
  effect = match (limit, order) {
    (_, 0) => "changes nothing"
    (:cap, 1) | (:minimum, -1) => "applies"
    else => "doesn't apply"
  }

  "The {limit} {effect}, because {names[0].text} is {comparison} {names[1].text}."
}

// The inputs come first, and a blank line comes before each step. The last line has no line ending.
pub Explanation is Shown {
  fn text(self) -> Text {
    var paragraphs = List<Text>()
    if not @inputs.is_empty() {
      paragraphs.push(
        @inputs.map(input => "{input.name} {input.sign.symbol} {input.number}").join("\n")
      )
    }

    for step in @steps { paragraphs.push("{step}") }
    paragraphs.join("\n\n")
  }
}

pub Step is Shown {
  fn text(self) -> Text {
    margin = " ".repeat(unicode.display_width(@name))
    var rows = List<Text>()
    for at, line in @lines {
      rows.push("{if at == 0 { @name } else { margin }} {line.sign.symbol} {line.text}")
    }

    for note in @notes { rows.push("  {note}") }
    rows.join("\n")
  }
}
