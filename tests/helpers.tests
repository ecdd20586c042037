// Helpers that tests on several subjects use.

import showwork { Quantity, constant, explain_all }
import ./reader { check_explanation }

pub fn over(top: Str, bottom: Str) -> Quantity { constant(top).divided_by(constant(bottom)) }

// Returns each step as "name = numbers = result", once the reader has checked the page.
pub fn checked_steps(answers: [Quantity]) -> List<Text> {
  explanation = explain_all(answers)
  _ = check_explanation("{explanation}")
  explanation.steps.map(step => {
    step.name + step.lines.last_items(2).map(line => " {line.sign.symbol} {line.text}").join("")
  })
}

pub fn last_checked_step(answer: Quantity) -> Text {
  checked_steps([answer]).last() else panic("there are no steps")
}
