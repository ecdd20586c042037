# Notes

## Open questions
- **What does "check by hand" allow?** We take the strict reading: working a step out from its displayed numbers, and rounding to as many places as its result shows, gives that result digit for digit.
- **Is a "minimum" the lesser of two numbers, or a least amount?** Both are offered: `at_most` is a cap, or the lesser of two, and `at_least` is a least amount.
- **Which steps are "trivial"?** We fold arithmetic that has no name and is used once, adding a constant 0, multiplying by a constant 1, rounding that changes nothing, and a line that would repeat its neighbor. A cap or a minimum is never folded, even when it doesn't apply.

## Rules that must always hold
1. The answer is exact. Nothing is rounded unless the program asked for it.
2. An equals sign is never a lie: it appears only when the displayed numbers make it exactly true. Every other line is marked approximate.
3. I can check every step by hand from the numbers that it shows, and get the result that it shows.
4. No displayed digit is wrong: each number is the true value, rounded to the places shown.
5. Every named result is explained before it is used, and only once. A name means one thing.
6. A cap is never exceeded, a minimum is always met, and each says which side applied.
