# Notes

## Rules that must always hold
1. The answer is exact. Nothing is rounded unless the program asked for it.
2. An equals sign is never a lie: it appears only when the displayed numbers make it exactly true. Every other line is marked approximate.
3. I can check every step by hand from the numbers that it shows, and get the result and the unit that it shows.
4. No displayed digit is wrong: each number is the true value, rounded to the places shown.
5. Every named result is explained before it is used, and only once. A name means one thing.
6. A cap is never exceeded, a minimum is always met, and each says which side applied.
7. Unlike things are never added, subtracted or compared. I get a problem, and no answer.
8. Any number on the page, given back as an input, has the value and the unit that it shows.
9. Every number that I gave is shown exactly, wherever it appears.
10. A step that rounds shows exactly what it rounded to.

## Other rules that a user would notice
These are the ones that neither SPEC.md nor README.md gives.

### Steps
- Inputs are listed first, in the order they'd have if each answer were written out as one long formula. What an answer doesn't depend on is left out.
- These are trivial, and are folded: adding or subtracting a constant 0, multiplying or dividing by a constant 1, rounding that changes nothing, and a line that would repeat its neighbor. An input of 0 or 1 isn't trivial, nor is a limit that doesn't apply, nor anything that changes the unit or the percent sign. So a percent times a constant 1 is shown, and `$5` times a constant `100%` is folded.
- A formula has at most 12 numbers. A longer one is split into steps, such as running totals.
- When an amount equals its cap or minimum, the step says that the limit changes nothing.
- Asking for a percent adds no words to a step, whose result is just shown as one. A constant that's asked for as a percent is still a constant.
- A plain zero may be an input or a result, and takes the other side's unit or percent sign. If it was worked out, it then gets its own step, so that no line reads `$5 + 3 - 3`. A list with unlike terms has no sum even if some of them cancel to zero, as in `3`, `-3`, `$5`.

### Names
- An answer with no name is called "answer", or "answer 1" and so on if there are several. If the program used that name too, explaining fails.
- Another step with no name is called "tax before rounding", "fee before the cap" or "fee before the minimum" where that fits, and otherwise "step 1" and so on. Names that the program used are skipped.
- Two quantities are the same, and may share a name, just if they were reached in the same way from the same names and numbers, even by separate calls. The inputs "2" and "2.0" differ, as do "$2" and "$2.00", "5 kg" and "5 lb", and "50%" and "0.50". A result also differs from the one quantity that it's made from, so explaining `sum([rent]).named("rent")` fails.
- In names and units, case matters and the way that an accent is typed doesn't. Letters that only look alike, as a Latin "e" and a Cyrillic "е" do, are different.
- Runs of spaces in a name become one. Invisible characters are kept, but don't tell two names apart, and a name with nothing else is blank.
- A name that could be read as a number or as arithmetic is quoted. That's any name that doesn't start with a letter, or that has an invisible character, a hyphen or another symbol, apart from `_`, `.` and an apostrophe. So "year-end" is quoted, and "width x height" isn't.

### Digits
- Apart from money that's shown to the cent, an approximate number has at least 4 significant digits and 2 places, and an amount about to be rounded has 2 more places than it's rounded to. A number that would be exact with up to 3 more places gets them.
- Apart from amounts of money, inputs keep the places they were written with. A sum or a difference keeps the most that its terms were written with, and a product or a quotient keeps up to 2 of them. The zeros that money gains don't count as written, and `10%` counts as `0.10`.
- A step checks by hand to just the places that its result shows, zeros included. So `0.33333 × $600.00` needs five places to give `$200.00`, while `0.3333 × 3000 - 1000 ≈ 0` is -0.1 by hand.
- Where a rounding changed nothing and was folded, the number is still exact wherever it's shown, in any unit. It only gains zeros up to the places that it was rounded to once it's named, or chosen by a cap or a minimum.

### Money
- An amount that's shown to the cent and is less than half a cent is `≈ $0.00`, with no minus.
- An amount that equals its cap or minimum counts as given if either of the two was, but only keeps the places of its own rounding, and not those of the limit's.
- An amount that's only multiplied by 1, or is the one term of a sum, counts as worked out, even if it was given or rounded. But if that leaves a rounded amount with no step of its own, the step that it's folded into shows it exactly.
- When a step can't be shown with its money to the cent, its other numbers get more digits first, including amounts that are about to be rounded or were rounded to more than two places. Then only the amounts that it can't do without get more places, and equal amounts in it get them together.
- A result of exactly half a cent shows its third place if 15 more digits of its operands don't make the step check, as in `$0.333 × 0.375 ≈ $0.125` for a third of a dollar.

### Writing numbers and units
- A number is refused if nothing is printed that way, even if its meaning is clear, as with `1e5`, `5 €`, `$5 €`, `5 m·m` and `5 m/m`.
- A word in a unit may be in any alphabet, but can't have an invisible character. A part may have a whole power of 2 or more, with no leading zero. A number that's given the unit "" has none.
- A money sign goes before the digits, after any minus, if it's the only one above the line and has no power. The number is then printed with commas, and may be written with all of them or none.
- The other parts above the line follow the digits after a space, joined by `·`, and then each part below follows its own `/`. Each side is printed in order of character code, and may be written in any order.
- After `÷`, a number whose unit has `/` or `·` is in parentheses. That includes `$5.00 h`, whose unit is `$·h`.
