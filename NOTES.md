# Notes

## Open questions
- **What does "check by hand" allow?** We take the strict reading: working a step out from its displayed numbers, and rounding to as many places as its result shows, gives that result digit for digit. So a result that's exactly a whole number may check only to the nearest one: `0.3333 × 3000 - 1000 ≈ 0` is -0.1 by hand. The alternative is to check every result to at least 2 places.
- **Is a "minimum" the lesser of two numbers, or a least amount?** Both are offered: `at_most` is a cap, or the lesser of two, and `at_least` is a least amount.
- **Which steps are "trivial"?** We fold arithmetic that has no name and is used once, adding a constant 0, multiplying by a constant 1, rounding that changes nothing, and a line that would repeat its neighbor. A cap or a minimum is never folded, even when it doesn't apply.
- **Are two names the same if their letters only look alike,** as a Latin "e" and a Cyrillic "е" do? We treat them as different, so an explanation can show two names that a reader can't tell apart. The alternative is to refuse a name that mixes alphabets, which would refuse some honest ones.
- **Which names need quotes?** We quote "year-end", since nothing tells it from "max-min". We don't quote arithmetic that's spelled in letters, such as "width x height". The alternative is to quote every name of several words.
- **May a result take the name of the one quantity that it's made from,** as in `sum([rent]).named("rent")`? We count that as two quantities with one name, so explaining fails. The alternative is to fold the second name away.

## Rules that must always hold
1. The answer is exact. Nothing is rounded unless the program asked for it.
2. An equals sign is never a lie: it appears only when the displayed numbers make it exactly true. Every other line is marked approximate.
3. I can check every step by hand from the numbers that it shows, and get the result that it shows.
4. No displayed digit is wrong: each number is the true value, rounded to the places shown.
5. Every named result is explained before it is used, and only once. A name means one thing.
6. A cap is never exceeded, a minimum is always met, and each says which side applied.

## Other rules that a user would notice
- Two quantities are the same if they were reached in the same way from the same names and numbers, even by separate calls. The inputs "2" and "2.0" differ.
- Inputs are listed first, in the order they'd have if each answer were written out as one long formula. What an answer doesn't depend on is left out.
- An answer with no name is called "answer", or "answer 1" and so on if there are several. If the program used that name too, explaining fails.
- Another step with no name is called "tax before rounding", "fee before the cap" or "fee before the minimum" where that fits, and otherwise "step 1" and so on. Names that the program used are skipped.
- A formula has at most 12 numbers. A longer one is split into steps, such as running totals.
- An input of 0 or 1 is never folded away, though a constant is.
- An approximate number has at least 4 significant digits and 2 places, and an amount about to be rounded has 2 more places than it's rounded to. A number that would be exact with up to 3 more places gets them.
- Inputs keep the places they were written with. A sum or a difference keeps the most that its terms were written with, and a product or a quotient keeps up to 2 of them.
- When an amount equals its cap or minimum, the step says that the limit changes nothing.
- A name that could be read as a number or as arithmetic is quoted. That's any name that doesn't start with a letter, or that has an invisible character, a hyphen or another symbol, apart from `_`, `.` and an apostrophe. Runs of spaces in a name become one, and case matters.
- Invisible characters in a name are kept, but don't tell two names apart: explaining fails if that's their only difference. A name with nothing else is blank.
- A number with an exponent or with separators is refused, and numbers are printed without them.
