# showwork

A Stet package that records exact arithmetic over named quantities, and writes it out as steps that a customer or a reviewer can check by hand. You get both the answer and how it was reached.

Add it with `stet add PATH/TO/THIS/FOLDER local/showwork`, and compute through it:

```stet
import local/showwork { constant, input }

fn main() {
  hours = input("minutes", "100").divided_by(constant("60")).named("hours")
  labor = hours.times(input("rate", "85.00")).rounded(2, :half_up).named("labor")
  due = labor.at_most(input("quote", "140.00")).named("due")
  Console.print("{due.explain()}\n\nPlease pay ${due}.")
}
```

```text
minutes = 100
rate = 85.00
quote = 140.00

hours = minutes ÷ 60
      = 100 ÷ 60
      ≈ 1.666667

labor before rounding = hours × rate
                      ≈ 1.666667 × 85.00
                      ≈ 141.6667

labor = labor before rounding, rounded to 2 places (halves away from zero)
      ≈ 141.6667, rounded to 2 places (halves away from zero)
      = 141.67

due = labor, capped at quote
    = 141.67, capped at 140.00
    = 140.00
  The cap applies, because labor is more than quote.

Please pay $140.00.
```

demo/main.stet works out a whole repair bill.

## The calls

A `Quantity` never changes, and carries its own history, so pass it around like any number.

| To | Call |
|-|-|
| Give a named input | `input("rate", "85.00")`, or `.named("rate")` on a constant |
| Write a number that needs no name | `constant("1.5")`, `from_int(12)`, `from_decimal(price)` |
| Calculate | `a.plus(b)`, `a.minus(b)`, `a.times(b)`, `a.divided_by(b)`, `sum(list)`, `product(list)` |
| Apply a cap or a minimum | `a.at_most(cap)`, `a.at_least(minimum)` |
| Round | `a.rounded(2, :half_up)`, with any of the standard `Round` modes |
| Name a result | `a.named("subtotal")` |
| Get the answer | `"{a}"` to display it, `a.value()` for the exact `Fraction`, and `a.to_decimal<Usd>()`, which is none unless the type holds it exactly |
| Get the explanation | `a.explain()`, or `explain_all([a, b])` for several answers that share steps |

An `Explanation` prints as above. To lay it out yourself, read its `inputs` and `steps`.

A call fails with a `Problem` if a number isn't a plain decimal, a name is blank or has a control character, `=` or `≈`, a divisor is zero, or an explanation would need one name for two different quantities. So in a loop, number the names, as in `"balance {month}"`.

## Reading an explanation

- `=` means that the numbers are exact as they're displayed. Any other line has `≈`.
- Work out a step from its displayed numbers, and round to as many places as its result shows, with halves away from zero. You get that result. This is why `hours` has six places above.
- A result looks the same wherever it's used. The exception is a step that needs over 15 significant digits of it, which shows them and says so.
- Arithmetic with no name is folded into the formula that uses it. If it's shared, limited or rounded, it gets one step of its own.

Numbers have no size limit. A hundred thousand steps take a second or two to explain, but a fraction that's never rounded keeps growing. Ten years of unrounded daily interest takes about ten seconds to compute, and twice the years take about eight times as long.

## What's proved, and what isn't

**Proved of the answer,** for calls that return:
- `constant` and `input` give the number that was written, and accept a number just when it's a plain decimal. `from_int` and `from_decimal` are exact, for a Decimal with any number of places.
- `plus`, `minus`, `times`, `divided_by`, `sum` and `product` give the exact result, and `divided_by` fails only for a zero divisor. `rounded` rounds as its mode says. Naming a quantity doesn't change its value.
- `at_most` gives the lesser of its two sides, and `at_least` the greater.
- `to_decimal` gives the exact answer if the type can hold it, and none otherwise.
- A quantity that's printed by itself is its true value, rounded to the places shown. It has `≈` just when that isn't exact.

**Proved of an explanation's `inputs` and `steps`:**
- A step's formula, worked out on its true operands, gives the quantity that the step is named for. Each operand is a constant, or is explained earlier.
- Each input and named result that was found in the history is listed once, under its name, and no two of them have the same name.
- An input's number is exact. A step's last line is its true value, rounded to the places shown. That line is marked `=` just when it's both the true value and exactly what the displayed operands give.
- A line of substituted numbers is marked `=` only if every operand's figure is exact.
- A step for a cap or a minimum has a note, which says that it applies just when the amount is beyond it.
- The rule for what's trivial never changes a value, and never picks a name, a cap or a minimum. The only operands that it drops are constants.

**Checked on every call:**
- Each number in a step is its true value rounded to the places shown, the displayed operands give the displayed result, and they show which side of a cap or minimum applies. Digits are added until that check passes, and the check itself is proved.
- Shared work is recognized by a SHA-256 hash of its history, and what's found must have the same value. Canceling a fraction must leave no remainder. The proofs above rest on these two checks, which panic if they fail.

**Where the proofs stop, and there are only tests:**
- That the whole history is found, so that no input, name, cap or minimum is missing, and that shared work appears once.
- That `explain` hands back what those stages made, that it fails only for a duplicate name, and that the search for digits ends. That the time it takes grows in step with the number of steps.
- Writing a formula as text, with its names, constants, figures and parentheses in the right places. The wording of notes, and the layout of the page.
- Which names are refused, quoted or taken to look the same, and the names that are made up for other steps.
- How many digits are shown, and that a `Fraction` is in lowest terms.

For these, generated calculations with awkward names go through a separate model, and a reader that has only the printed text checks every line, sign and digit. The names, numbers and operations that the reader finds must be just those that the model expects.
