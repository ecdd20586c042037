# Notes

## Open questions
- **Should a worked-out amount that's just within a given limit print more places by itself?** `$0.63 ÷ 5` is $0.126, so a cap of `$0.127` leaves it alone, and it prints as `≈ $0.13`. We keep to the cent, as the ticket says of amounts that are worked out. An explanation never shows a result beyond its displayed limit. The alternative is to add places until the answer is within the limit.

## Rules that must always hold
1. The answer is exact. Nothing is rounded unless the program asked for it.
2. An equals sign is never a lie: it appears only when the displayed numbers make it exactly true. Every other line is marked approximate.
3. I can check every step by hand from the numbers that it shows, and get the result that it shows.
4. No displayed digit is wrong: each number is the true value, rounded to the places shown.
5. Every named result is explained before it is used, and only once. A name means one thing.
6. A cap is never exceeded, a minimum is always met, and each says which side applied.
7. Unlike things are never added, subtracted or compared. I get a problem, and no answer.
8. The unit on each result is the one that I get by working the step by hand from the units that it shows.
9. Any number on the page, given back as an input, has the value and the unit that it shows.
10. Every number that I gave is shown exactly, wherever it appears.
11. A step that rounds shows exactly what it rounded to.

## Other rules that a user would notice
- To check by hand is to work a step out from its displayed numbers, round to as many places as its result shows, and get that result digit for digit. So an exactly whole result may check only to the nearest whole: `0.3333 × 3000 - 1000 ≈ 0` is -0.1 by hand.
- `at_most` is a cap, or the lesser of two numbers. A minimum is a least amount, which is `at_least`.
- These are trivial, and are folded: arithmetic that has no name and is used once, adding a constant 0, multiplying by a constant 1, rounding that changes nothing, and a line that would repeat its neighbor. A cap or a minimum is never folded, even when it doesn't apply. An operation that changes the unit or the percent sign is never dropped. So a percent times a constant 1 is shown, and `$5` times a constant `100%` is folded.
- Names whose letters only look alike, as a Latin "e" and a Cyrillic "е" do, are different. So are such units.
- A result can't take the name of the one quantity that it's made from. Explaining `sum([rent]).named("rent")` fails, as two quantities with one name.
- Two quantities are the same if they were reached in the same way from the same names and numbers, even by separate calls. The inputs "2" and "2.0" differ, as do "$2" and "$2.00", which look the same, "5 kg" and "5 lb", and "50%" and "0.50".
- Inputs are listed first, in the order they'd have if each answer were written out as one long formula. What an answer doesn't depend on is left out.
- An answer with no name is called "answer", or "answer 1" and so on if there are several. If the program used that name too, explaining fails.
- Another step with no name is called "tax before rounding", "fee before the cap" or "fee before the minimum" where that fits, and otherwise "step 1" and so on. Names that the program used are skipped.
- A formula has at most 12 numbers. A longer one is split into steps, such as running totals.
- An input of 0 or 1 is never folded away, though a constant is.
- An amount of money is a number whose whole unit is `$`, `€` or `£`. One that's worked out is shown to the cent, with the exceptions that README.md gives. Less than half a cent is then `≈ $0.00`, with no minus.
- Where two places would break a rule above, the rule is kept, and money shows more places. `$3.33 × 3` doesn't give `$10.00` by hand, so it's `$3.333 × 3`. A calculation whose amounts are all whole cents never meets this.
- An amount of money that's worked out and about to be rounded, or that the program rounded to more than two places, gets its digits as other numbers do, but has at least two places. That includes digits for another step only if that step still needs them with its own money at two places.
- An amount that equals its cap or minimum counts as given if either of the two was. A given amount that's only multiplied by 1, or is the one term of a sum, counts as worked out.
- An amount that was rounded to more than two places keeps them when it's named, or chosen by a cap or a minimum. So `$6.079, capped at $10.00` is `$6.079`. A sum or a product of it is shown to the cent, unless that's trivial and leaves the rounded amount with no step of its own.
- Where a rounding changed nothing and was folded, the number is still exact wherever it's shown, in any unit. It only gains zeros up to the places that it was rounded to once it's named, or chosen by a cap or a minimum.
- When a step can't be shown with its money to the cent, its other numbers get more digits first. Then only the amounts that it can't do without get more places, and equal amounts in it get them together.
- A result of exactly half a cent shows its third place if 15 more digits of its operands don't make the step check, as in `$0.333 × 0.375 ≈ $0.125` for a third of a dollar.
- The zeros that money gains don't count as places that it was written with, but a step checks by hand to them. So `0.33333 × $600.00` needs five places to give `$200.00`.
- Apart from money that's shown to the cent, an approximate number has at least 4 significant digits and 2 places, and an amount about to be rounded has 2 more places than it's rounded to. A number that would be exact with up to 3 more places gets them.
- Apart from amounts of money, inputs keep the places they were written with. A sum or a difference keeps the most that its terms were written with, and a product or a quotient keeps up to 2 of them.
- When an amount equals its cap or minimum, the step says that the limit changes nothing.
- A name that could be read as a number or as arithmetic is quoted. That's any name that doesn't start with a letter, or that has an invisible character, a hyphen or another symbol, apart from `_`, `.` and an apostrophe. So "year-end" is quoted, and "width x height" isn't. Runs of spaces in a name become one, and case matters.
- Invisible characters in a name are kept, but don't tell two names apart: explaining fails if that's their only difference. A name with nothing else is blank.
- A number is refused if nothing is printed that way, even if its meaning is clear, as with `5 €`, `$5 €`, `5 m·m` and `5 m/m`.
- A number with an exponent is refused. Only a number with a money sign before its digits has commas. It's printed with them, and may be written with all of them or none.
- A unit's parts are the money signs `$`, `€`, `£` and `¥`, and words in any alphabet, whose case matters and whose accents are normalized. A word can't have an invisible character. A part is written once, and may have a whole power of 2 or more, with no leading zero.
- A money sign goes before the digits, after any minus, if it's the only one above the line and has no power. The other parts above the line follow after a space, joined by `·`, and then each part below follows its own `/`. Each side is printed in order of character code, and may be written in any order.
- After `÷`, a number whose unit has `/` or `·` is in parentheses. That includes `$5.00 h`, whose unit is `$·h`.
- Products and quotients multiply and cancel units, and naming and rounding keep them. No two parts are related.
- A sum, difference, cap or minimum needs the same unit on both sides, or none on either. A plain zero, which has no unit and isn't a percent, fits anything, and the result takes the other side's unit or percent sign.
- A list with two unlike terms has no sum, in any order, even if some cancel, as in `3`, `-3`, `$5`.
- A plain zero may be an input or a result. If it's worked out and then takes a unit or a percent sign, it gets its own step, so that no line reads `$5 + 3 - 3`.
- A percent has no unit. A sum, difference, cap or minimum of two percents is a percent, and so is one that's named or rounded. Other operations give what its bare number would, and `10%` counts as `0.10`.
- A percent's places are counted as it's shown, for rounding, for choosing digits and for checking by hand.
- Asking for a percent adds no words to a step, whose result is just shown as one. A constant that's asked for as a percent is still a constant.
- A number that's given the unit "%" is that many percent, and one that's given the unit "" has none.
