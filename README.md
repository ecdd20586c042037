# showwork

A Stet package that records exact arithmetic over named quantities, and writes it out as steps that a customer or a reviewer can check by hand. Each number carries its unit from input to answer. You get both the answer and how it was reached.

Add it with `stet add PATH/TO/THIS/FOLDER local/showwork`, and compute through it:

```stet
import local/showwork { constant, input }

fn main() {
  hours = input("time", "100 min").divided_by(constant("60 min/h")).named("hours")
  labor = hours.times(input("rate", "$85.00/h")).rounded(2, :half_up).named("labor")
  due = labor.at_most(input("quote", "$140.00")).named("due")
  Console.print("{due.explain()}\n\nPlease pay {due}.")
}
```

```text
time = 100 min
rate = $85.00/h
quote = $140.00

hours = time ÷ (60 min/h)
      = 100 min ÷ (60 min/h)
      ≈ 1.666667 h

labor before rounding = hours × rate
                      ≈ 1.666667 h × $85.00/h
                      ≈ $141.6667

labor = labor before rounding, rounded to 2 places (halves away from zero)
      ≈ $141.6667, rounded to 2 places (halves away from zero)
      = $141.67

due = labor, capped at quote
    = $141.67, capped at $140.00
    = $140.00
  The cap applies, because labor is more than quote.

Please pay $140.00.
```

demo/main.stet works out a whole repair bill.

## The calls

A `Quantity` never changes, and carries its own history, so pass it around like any number.

| To | Call |
|-|-|
| Give a named input | `input("rate", "$85.00/h")`, or `.named("rate")` on a constant |
| Write a number that needs no name | `constant("60 min/h")`, `from_int(12)`, `from_decimal(factor)` |
| Give a unit to an Int or a Decimal | `from_int_in(12, "h")`, `from_decimal_in(price, "$/h")`, or `from_int_in(15, "%")` for 15% |
| Calculate | `a.plus(b)`, `a.minus(b)`, `a.times(b)`, `a.divided_by(b)`, `sum(list)`, `product(list)` |
| Apply a cap or a minimum | `a.at_most(cap)`, `a.at_least(minimum)` |
| Round | `a.rounded(2, :half_up)`, with any of the standard `Round` modes |
| Show a number as a percent | `a.as_percent()`, which makes 0.5 into 50% |
| Name a result | `a.named("subtotal")` |
| Get the answer | `"{a}"` to display it, `a.value()` for the exact `Fraction`, and `a.to_decimal<Usd>()`, which is none unless the type holds it exactly. Those two are the bare number, which is 0.0825 for 8.25% |
| Get its unit | `a.unit()`, such as `"$/h"`, or `""` if it has none, and `a.is_percent()` |
| Get the explanation | `a.explain()`, or `explain_all([a, b])` for several answers that share steps |

An `Explanation` prints as above. To lay it out yourself, read its `inputs` and `steps`, whose numbers already have their units and their cents. Each input's `sign` is `=`.

## Units and percents

Write a number as `-18.40`, `$85.00`, `-$5`, `100 min`, `$85.00/h`, `12 m^2`, `3 h·kW`, `4/day`, `$1.08/€` or `8.25%`. A unit's parts are words, in which case matters, and the money signs `$`, `€`, `£` and `¥`. Only a number with a money sign before its digits may have commas. Any number that's printed can be given back as an input, without its `≈`, and has the value that it shows.

- Products and quotients multiply and cancel units, and naming and rounding keep them.
- No two parts are related, not even `hour` and `hours`. Convert by a factor that the reader sees, such as `60 min/h`.
- A sum, difference, cap or minimum needs the same unit on both sides, or none on either. The exception is a plain zero, such as `0` or an empty sum, which fits anything. `0%` and `0 h` aren't plain.
- A percent has no unit. A sum, difference, cap or minimum of two percents is a percent, and so is one that's named or rounded. Other operations give what the bare number would, so `1` plus `8.25%` is `1.0825`.
- A percent's places are counted as it's shown, so `8.25%` rounded to 1 place is `8.3%`.

## How money is shown

An amount of money is a number whose whole unit is `$`, `€` or `£`. One that you gave is shown exactly, and one that's worked out is shown to the cent, both in an explanation and printed by itself. That changes no value: a third of `$10` is still 10/3, so call `rounded` on an amount that you mean to charge.

| Number | Shown as | Examples |
|-|-|-|
| An amount that's an input or a constant, even after it's named, or chosen by a cap or a minimum | Exactly, with two places or as many more as its value needs | `$5.00`, `$1.459`, and `£7.50` for `£7.500` |
| One that's worked out, even as a sum or a product of those | Two places, filled out with zeros or rounded with halves away from zero | `-€1,250.50`, `≈ $3.33` |
| One that's worked out and about to be rounded | At least two places, and the further ones that show what the rounding does | `$6.0786, rounded to 2 places` |
| One that the program rounded to more than two places | Exactly, even if the rounding changed nothing, and whichever side a cap or a minimum chooses. It keeps its places when it's named or chosen | `$6.079` |
| Any other number with `$`, `€` or `£` before its digits | At least two places, and never cut to two | `$22.50/h`, `$0.1432/kWh`, `≈ $3.333/h` |
| Any other number | No zeros from money | `¥1,200`, `5 USD`, `0`, and `1.5` for `$6 ÷ $4` |

**An explanation shows more than two places where two would mislead.** The amount then has them throughout that explanation. This never happens if every amount is a whole number of cents.

- A step has to check by hand. `$3.33 × 3` isn't `$10.00`, so it's `$3.333 × 3 ≈ $10.00`. For the same reason, a result of exactly half a cent may be shown in full.
- A cap or a minimum has to show which side applies, as in `$3.333, capped at $3.33`.
- A result mustn't seem to be beyond its limit, as `$0.13` would under a cap that's displayed as `$0.125`.

`$5` capped at the input `$0.125` prints by itself as `$0.125`. **But if the limit was itself worked out, an answer that's printed by itself is rounded to the cent,** and may seem to be beyond it. `$5` capped at `$1 ÷ 8` prints as `≈ $0.13`. So does an amount of $0.126 that was worked out, under a cap of `$0.127`.

## What a caller must handle

These calls fail with a `Problem`, and give no answer. **`plus`, `minus`, `sum`, `at_most` and `at_least` couldn't fail before there were units,** so a caller that lists its failures must now catch theirs or pass them on.

| Problem | From | When |
|-|-|-|
| `unlike_units(left, right)` | `plus`, `minus`, `sum`, `at_most`, `at_least` | The two sides, or any two terms, have different units. A side with none is `""` |
| `percent_of_unit(unit)` | `as_percent` | The quantity has a unit |
| `not_a_number(text)` | `input`, `constant` | The number or its unit is malformed |
| `not_a_unit(text)` | `from_int_in`, `from_decimal_in` | The unit is malformed |
| `bad_name(text)` | `input`, `named` | The name is blank, or has a control character, `=` or `≈` |
| `division_by_zero` | `divided_by` | The divisor is zero |
| `duplicate_name(name)` | `explain`, `explain_all` | Two different quantities have one name. So in a loop, number the names, as in `"balance {month}"` |

A quantity prints its own money sign, so don't put another before it. `value` and `to_decimal` leave the unit behind, so check `unit()` before you charge an amount whose inputs came from outside.

## Reading an explanation

- `=` means that the numbers are exact as they're displayed. Any other line has `≈`.
- Work out a step from its displayed numbers, and round to as many places as its result shows, with halves away from zero. You get that result. This is why `hours` has six places above.
- A step that rounds ends in `=` and its exact result, with every place that it rounded to. That holds in any unit, even if something trivial such as `× 1` was folded into the step.
- A result looks the same wherever it's used. The exception is a step that needs over 15 significant digits of it, which shows them and says so.
- Arithmetic with no name is folded into the formula that uses it. If it's shared, limited or rounded, it gets one step of its own.

Numbers have no size limit. A hundred thousand steps take a second or two to explain, but a fraction that's never rounded keeps growing. A total of 20,000 sales, each divided by its own exchange rate, takes about three seconds and 600 MB to compute and explain, and twice the sales take about four times as much of both. Ten years of unrounded daily interest takes about three seconds to compute, and twice the years take about eight times as long.

## What's proved, and what isn't

**Proved of the answer,** for calls that return:
- `constant` and `input` give the value that was written, and give a number with no unit or percent sign just when it's a plain decimal. `from_int`, `from_decimal` and their `_in` forms are exact, for a Decimal with any number of places.
- `plus`, `minus`, `times`, `divided_by`, `sum` and `product` give the exact result, and `divided_by` fails only for a zero divisor. `rounded` rounds as its mode says, counting a percent's places as it's shown. Naming a quantity, or asking for it as a percent, doesn't change its value.
- `at_most` gives the lesser of its two sides, and `at_least` the greater.
- `plus`, `minus`, `sum`, `at_most` and `at_least` fail just when two of their quantities have different units and neither is a plain zero. Otherwise the result has their unit. It also follows the rule for percent signs, though for `sum` that's only tested.
- `times` and `product` add the powers of each part of a unit, and `divided_by` subtracts them. Naming and rounding keep a unit or a percent sign, and `as_percent` fails just when there's a unit.
- `to_decimal` gives the exact answer if the type can hold it, and none otherwise.
- A quantity that's printed by itself is its true value, rounded to the places shown. It has `≈` just when that isn't exact. An input or a constant is always exact, and if it's an amount of money, it stays so when it's named, or chosen by a cap or a minimum. Money that's shown to the cent has two places, and any other number with `$`, `€` or `£` before its digits has at least two. Which numbers count as money is only tested, here and below.

**Proved of an explanation's parts.** `explain` collects a quantity's history, divides it into steps, chooses digits and writes the lines. These proofs are about those jobs one at a time. That it collects the whole history and returns what it wrote is only tested, and so is the text of every line but a step's last.
- A step's formula gives the step's true value from its true operands, and the step's unit from their units. Each operand is a constant, or is explained earlier.
- Each input and named result that was collected is listed once, under its name, and no two of them have the same name.
- An input's number is exact, and is marked `=`. A step's last line is its true value, rounded to the places shown. Each has a percent sign just when it's a percent.
- The digits that are chosen for an input or a constant are exact in every step that uses it. An amount of money that's one of those stays exact when it's named or chosen by a cap or a minimum, both in that step's last line and where it's used.
- A step's last line is marked `=` just when it's both the true value and exactly what the displayed operands give.
- A step that rounds ends in `=`, and shows at least the places that it rounded to.
- A line with numbers in place of names is marked `=` only if all its numbers are exact.
- A step for a cap or a minimum has a note, which says that the limit applies just when the amount is beyond it.
- Leaving out something trivial, such as adding 0, never changes a value, a unit or a percent sign. It never drops an input, a name, a cap or a minimum.

**Checked on every call:**
- Each step checks by hand. Its numbers are their true values rounded to the places shown, its displayed operands give its displayed result, and they show which side of a cap or minimum applies. If the result is money, it isn't displayed beyond that step's displayed cap or minimum. Digits are added until all this holds, and the check itself is proved.
- Shared work is recognized by a SHA-256 hash of its history, and must have the same value and unit wherever it's used. Reducing a fraction must leave no remainder. The proofs above rest on these two checks, which panic if they fail.

**Where the proofs stop, and there are only tests:**
- That no input, name, cap or minimum is missing from an explanation, and that shared work appears once.
- That a result looks the same wherever it's used, unless the step says that it doesn't.
- That `explain` always finishes, and fails only for a duplicate name. That its time grows in step with the number of steps, while the numbers stay short. That arithmetic on a long fraction and a short one takes time in step with their digits.
- Writing a formula as text, with its names, constants, figures and parentheses in the right places. The wording of notes, and the layout of the page.
- Reading and writing a unit as text: that a number gets the unit that was written and shows the one that it has, where money signs and commas go, what's malformed, and that a printed number can be given back. That the order of a unit's parts doesn't matter, and that parts which cancel leave nothing behind.
- That a plain zero gets its own step where it would look like an unlike term.
- Which names are refused, quoted or taken to look the same, and the names that are made up for other steps.
- That a number which was rounded stays exact outside the step that rounds it, or when that step was folded. That other amounts of money that are worked out have just two places in an explanation, unless a step needs more.
- That an amount that was given has no more places than its value needs.
- How many digits other numbers have, and that a `Fraction` is in lowest terms.

To test these, generated calculations with awkward names, units and percents go through both the package and a separate model. A test then reads the printed text, checks every line, sign, digit and unit, and gives each number back as an input. The names, numbers and operations that it finds must be just those that the model expects.
