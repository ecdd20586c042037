# showwork

showwork is a Stet package for programs that have to show how they reached a figure, such as a bill, a tax or a pay slip. It does exact arithmetic on named quantities, and writes it out as steps that a customer or a reviewer can check by hand. Each number carries its unit from input to answer.

## Explaining a calculation

Add the package to your project with `stet add PATH/TO/THIS/FOLDER local/showwork`. Then give it your inputs, calculate with them, name the results that a reader should see, and call `explain` on the answer:

```stet
import local/showwork { constant, input }

fn main() {
  hours = input("time", "100 min").divided_by(constant("60 min/h")).named("hours")
  labor = hours.times(input("rate", "$85.00/h")).rounded(2, :half_up).named("labor")
  due = labor.at_most(input("quote", "$140.00")).named("due")
  Console.print("{due.explain()}\n\nPlease pay {due}.")
}
```

That program prints:

```text
time = 100 min
rate = $85.00/h
quote = $140.00

hours = time ÷ (60 min/h)
      = 100 min ÷ (60 min/h)
      ≈ 1.666667 h

labor before rounding = hours × rate
                      ≈ 1.666667 h × $85.00/h
                      ≈ $141.6667

labor = labor before rounding, rounded to 2 places (halves away from zero)
      ≈ $141.6667, rounded to 2 places (halves away from zero)
      = $141.67

due = labor, capped at quote
    = $141.67, capped at $140.00
    = $140.00
  The cap applies, because labor is more than quote.

Please pay $140.00.
```

For a whole repair bill, run `stet run demo/main.stet` in this folder.

## The calls

A `Quantity` never changes, and carries its own history, so pass it around like any number.

| To | Call |
|-|-|
| Give a named input | `input("rate", "$85.00/h")`, or `.named("rate")` on a constant |
| Write a number that needs no name | `constant("60 min/h")`, `from_int(12)`, `from_decimal(factor)` |
| Give a unit to an Int or a Decimal | `from_int_in(12, "h")`, `from_decimal_in(price, "$/h")`, or `from_int_in(15, "%")` for 15% |
| Calculate | `a.plus(b)`, `a.minus(b)`, `a.times(b)`, `a.divided_by(b)`, `sum(list)`, `product(list)` |
| Apply a cap or a minimum | `a.at_most(cap)`, `a.at_least(minimum)` |
| Round | `a.rounded(2, :half_up)`, with any of the standard `Round` modes |
| Show a number as a percent | `a.as_percent()`, which makes 0.5 into 50% |
| Name a result | `a.named("subtotal")` |
| Get the answer | `"{a}"` to display it, `a.value()` for the exact `Fraction`, and `a.to_decimal<Usd>()`, which is none unless the type holds it exactly. Those two are the bare number, which is 0.0825 for 8.25% |
| Get its unit | `a.unit()`, such as `"$/h"`, or `""` if it has none, and `a.is_percent()` |
| Get the explanation | `a.explain()`, or `explain_all([a, b])` for several answers that share steps |

An `Explanation` prints as above. To lay it out yourself, read its `inputs` and `steps`, whose numbers already have their units and their cents. Each input's `sign` is `=`.

## Numbers, units and percents

Write a number as `-18.40`, `$85.00`, `-$5`, `100 min`, `$85.00/h`, `12 m^2`, `3 h·kW`, `4/day`, `$1.08/€` or `8.25%`. A unit's parts are words, in which case matters, and the money signs `$`, `€`, `£` and `¥`. Any number that's printed can be given back as an input, without its `≈`, and has the value that it shows.

**A point is always a decimal point, so `€12.500` is twelve and a half euros.** If your users write a point between thousands, convert what they type before you pass it on. A comma only separates thousands, and only in a number with a money sign before its digits. So `€12,500` is twelve and a half thousand euros, while `€12,50` and `€12.500,00` are refused.

- Products and quotients multiply and cancel units, and naming and rounding keep them.
- No two parts are related, not even `hour` and `hours`. Convert by a factor that the reader sees, such as `60 min/h`.
- A sum, difference, cap or minimum needs the same unit on both sides, or none on either. The exception is a plain zero, such as `0` or an empty sum, which fits anything. `0%` and `0 h` aren't plain.
- A percent has no unit. A sum, difference, cap or minimum of two percents is a percent, and so is one that's named or rounded. Other operations give what the bare number would, so `1` plus `8.25%` is `1.0825`.
- A percent's places are counted as it's shown, whether it's being rounded, displayed or checked by hand. So `8.25%` rounded to 1 place is `8.3%`.

## How money is shown

An amount of money is a number whose whole unit is `$`, `€` or `£`. One that you gave is shown exactly, and one that's worked out is shown to the cent, both in an explanation and printed by itself. That changes no value: a third of `$10` is still 10/3, so call `rounded` on an amount that you mean to charge.

| Number | Shown as | Examples |
|-|-|-|
| An amount that's an input or a constant, even after it's named, or chosen by a cap or a minimum | Exactly, with two places or as many more as its value needs | `$5.00`, `$1.459`, and `£7.50` for `£7.500` |
| One that's worked out, even as a sum or a product of amounts that were given or rounded | Two places, filled out with zeros or rounded with halves away from zero | `-€1,250.50`, `≈ $3.33` |
| One that's worked out and about to be rounded | At least two places, and the further ones that show what the rounding does | `$6.0786, rounded to 2 places` |
| One that the program rounded to more than two places | Exactly, even if the rounding changed nothing, and whichever side a cap or a minimum chooses. It keeps its places when it's named or chosen | `$6.079` |
| Any other number with `$`, `€` or `£` before its digits | At least two places, and never cut to two | `$22.50/h`, `$0.1432/kWh`, `≈ $3.333/h` |
| Any other number | No zeros from money | `¥1,200`, `5 USD`, `0`, and `1.5` for `$6 ÷ $4` |

**An explanation shows more than two places where two would mislead.** The amount then has them throughout that explanation. This never happens if every amount is a whole number of cents.

- A step has to check by hand. `$3.33 × 3` isn't `$10.00`, so it's `$3.333 × 3 ≈ $10.00`. For the same reason, a result of exactly half a cent may be shown in full.
- A cap or a minimum has to show which side applies, as in `$3.333, capped at $3.33`.
- A result mustn't seem to be beyond its limit, as `$0.13` would under a cap that's displayed as `$0.125`.

`$5` capped at the input `$0.125` prints by itself as `$0.125`. **But an answer that was worked out is printed by itself to the cent,** and may seem to be beyond its limit. `$5` capped at `$1 ÷ 8` prints as `≈ $0.13`. So does an amount of $0.126 that was worked out, under a cap of `$0.127`.

## What a caller must handle

These calls fail with a `Problem`, and give no answer.

| Problem | From | When |
|-|-|-|
| `unlike_units(left, right)` | `plus`, `minus`, `sum`, `at_most`, `at_least` | The two sides, or any two terms, have different units. A side with none is `""` |
| `percent_of_unit(unit)` | `as_percent` | The quantity has a unit |
| `not_a_number(text)` | `input`, `constant` | The number or its unit is malformed |
| `not_a_unit(text)` | `from_int_in`, `from_decimal_in` | The unit is malformed |
| `bad_name(text)` | `input`, `named` | The name is blank, or has a control character, `=` or `≈` |
| `division_by_zero` | `divided_by` | The divisor is zero |
| `duplicate_name(name)` | `explain`, `explain_all` | Two different quantities have one name. So in a loop, number the names, as in `"balance {month}"` |

A quantity prints its own money sign, so don't put another before it. `value` and `to_decimal` leave the unit behind, so check `unit()` before you charge an amount whose inputs came from outside.

## Reading an explanation

- `=` means that the numbers are exact as they're displayed. Any other line has `≈`.
- Work out a step from its displayed numbers, and round to as many places as its result shows, with halves away from zero. You get that result. This is why `hours` has six places above.
- A step that rounds ends in `=` and its exact result, with every place that it rounded to. That holds in any unit, even if something trivial such as `× 1` was folded into the step.
- A result looks the same wherever it's used. The exception is a step that needs over 15 significant digits of it, which shows them and says so.
- Arithmetic with no name is folded into the formula that uses it. If it's shared, limited or rounded, it gets one step of its own.

## Size and speed

Numbers have no size limit. A hundred thousand steps take a second or two to explain, but a fraction that's never rounded keeps growing. A total of 20,000 sales, each divided by its own exchange rate, takes about three seconds and 600 MB to compute and explain, and twice the sales take about four times as much of both. Ten years of unrounded daily interest takes about three seconds to compute, and twice the years take about eight times as long.

## What's proved, and what's only tested

You can rely on the answer. It's proved that the arithmetic is exact, that a cap or a minimum holds, and that unlike units are never added or compared. In an explanation, it's proved that each step's result is its true value rounded to the places shown, and has `=` only if it's exact. Every step is also worked out again from its displayed numbers before you get it, so that it checks by hand. It's only tested that an explanation leaves nothing out, that its formulas and units are written correctly, and that `explain` always finishes.

The rest of this section gives the details. The proofs are about calls that return. Run them with `stet prove`, and the tests with `stet test --scripts`.

### Proved of the answer

**Values.** `constant` and `input` give the value that was written, which has no unit or percent sign just when the text is a plain decimal. `from_int`, `from_decimal` and their `_in` forms are exact, for a Decimal with any number of places. The four operations, `sum` and `product` give the exact result, and `divided_by` fails only for a zero divisor. `at_most` gives the lesser of its two sides, and `at_least` the greater. `rounded` rounds as its mode says, counting a percent's places as it's shown. Naming a quantity, or asking for it as a percent, doesn't change its value. `to_decimal` gives the exact answer if the type can hold it, and none otherwise.

**Units.** `plus`, `minus`, `sum`, `at_most` and `at_least` fail just when two of their quantities have different units and neither is a plain zero. Otherwise the result has their unit. It also follows the rule for percent signs, though for `sum` that's only tested. `times` and `product` add the powers of each part of a unit, and `divided_by` subtracts them. Naming and rounding keep a unit or a percent sign, and `as_percent` fails just when there's a unit.

**Printing.** A quantity that's printed by itself is its true value rounded to the places shown, and has `≈` just when that isn't exact. An input or a constant is always exact. If it's an amount of money, it stays so when it's named, or chosen by a cap or a minimum. Money that's shown to the cent has two places, and any other number with `$`, `€` or `£` before its digits has at least two. Which numbers count as money is only tested, here and below.

### Proved of an explanation

`explain` collects a quantity's history, divides it into steps, chooses digits and writes the lines. The proofs cover those jobs one at a time. That it collects the whole history and returns what it wrote is only tested, and so is the text of every line but a step's last.

**Steps.** A step's formula gives its true value from its true operands, and its unit from their units. Each operand is a constant, an input or an earlier step. Each input and named result that was collected is listed once, under a name that none of the others has. Leaving out something trivial, such as adding 0, never changes a value, a unit or a percent sign, and never drops an input, a name, a cap or a minimum. A step for a cap or a minimum has a note, which says that the limit applies just when the amount is beyond it.

**Digits.** A step's last line is its true value rounded to the places shown. Like an input, it has a percent sign just when it's a percent. An input is listed exactly, and the digits that are chosen for an input or a constant are exact in every step that uses it. If it's an amount of money, it stays exact when it's named or chosen by a cap or a minimum, both in that step's last line and where it's used.

**Equals signs.** An input is marked `=`. A line with numbers in place of names is marked `=` only if all its numbers are exact. A step's last line is marked `=` just when it's both the true value and exactly what the displayed operands give. A step that rounds always ends in `=`, and shows at least the places that it rounded to.

### Checked on every call

Digits are added to a step until it checks by hand, and the check itself is proved. The step's numbers must be their true values rounded to the places shown, and its displayed operands must give its displayed result and show which side of a cap or a minimum applies. If the result is money, it mustn't be displayed beyond that step's displayed limit.

The proofs also rest on two checks that panic if they fail. Shared work, which is recognized by a SHA-256 hash of its history, must have the same value and unit wherever it's used. Reducing a fraction must leave no remainder.

### Only tested

- No input, name, cap or minimum is missing from an explanation, and shared work appears once. A plain zero gets its own step where it would look like an unlike term.
- A formula is written with its names, numbers and parentheses in the right places, and the notes and the page are worded and laid out as they should be. Names are refused, quoted, told apart and made up by the rules here and in NOTES.md.
- A number gets the unit that was written, and shows the one that it has, with its money sign and commas in the right places. Malformed text is refused, and a printed number can be given back. The order of a unit's parts doesn't matter, and parts that cancel leave nothing behind.
- A result looks the same wherever it's used, unless the step says that it doesn't. A number that was rounded stays exact outside the step that rounds it, or when that step was folded.
- In an explanation, an amount that's shown to the cent has just two places unless a step needs more. An amount that was given has no more places than it needs, and other numbers have the digits that NOTES.md describes.
- A `Fraction` is in lowest terms.
- `explain` always finishes, and fails only for a duplicate name. Its time grows in step with the number of steps, while the numbers stay short. Arithmetic on a long fraction and a short one takes time in step with their digits.

To test these, generated calculations with awkward names, units and percents go through both the package and a separate model. A test then reads the printed text, checks every line, sign, digit and unit, and gives each number back as an input. The names, numbers and operations that it finds must be just those that the model expects.
