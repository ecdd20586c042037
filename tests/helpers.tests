// Helpers that tests on several subjects use.

import showwork { Quantity, constant, explain_all, input }
import ./reader { check_explanation }

pub fn over(top: Str, bottom: Str) -> Quantity { constant(top).divided_by(constant(bottom)) }

// This is $3.333…, which has no last digit.
pub fn share() -> Quantity {
  input("bill", "$10").divided_by(constant("3")).named("share")
}

// This is $6.0786.
pub fn exact_tax() -> Quantity {
  input("subtotal", "$73.68").times(input("tax rate", "8.25%"))
}

// Returns each step as "name = numbers = result", once the reader has checked the page.
pub fn checked_steps(answers: [Quantity]) -> List<Text> {
  explanation = explain_all(answers)
  _ = check_explanation("{explanation}")
  explanation.steps.map(step => {
    step.name + step.lines.last_items(2).map(line => " {line.sign.symbol} {line.text}").join("")
  })
}

pub fn last_checked_step(answer: Quantity) -> Text {
  checked_steps([answer]).last() else panic("there are no steps")
}
