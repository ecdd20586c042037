# Reviews

## 2027-01-08, of b5784c3

**No bug found.** Some gaps that README.md or NOTES.md already name could hurt a user, and are listed for the owner.

### What was tried
All of it went through a separate program that imports the package.
- 75,000 random calculations with money, prices, hours, percents, half cents, ties, caps, minimums and all seven ways to round. A new reader in Python checked each value, digit and `=`, and worked each step by hand. None was wrong, and none panicked or hung.
- The same calculations on the code from before the money ticket. Those with no money print as they did.
- About 45 odd or malformed numbers and units, and names that are very long, invisible, right-to-left or look like arithmetic. Empty lists, and the same answer or input twice.
- Long calculations, timed with and without `$`: a mortgage, daily interest, 32,000 shares of a pot, 16,000 caps in a row, and balances that close in on zero or on a cap.

### For the owner to decide
1. **A long total of unrounded quotients takes minutes.** For i from 0, divide a sale of `$100.00` plus i mod 900 dollars by its own rate of `$1.10000/€` plus 0.00007 × i, and `sum` them. 10,000 sales take 12 s, and 30,000 take 4 minutes, nearly all before `explain`. Python's `Fraction` gets the same exact total in 2 s. Thirty years of unrounded daily interest takes 3½ minutes, against Python's 1½. README.md warns that fractions grow, but its only example is interest. Is that warning enough?
2. **An input with a fraction of a cent can't be read from the page.** The input calls, `40`, times the input fee, `$0.0001`, shows `fee ≈ $0.00` and `≈ 40 × $0.00`. A price of `$1.459` times `2` shows `price ≈ $1.46`. The ticket asks for this, but the customer isn't shown the price that was used. This is NOTES.md's second open question.
3. **Ordinary bills still show more than cents, unless the program rounds.** Two items of `$1.00`, each taxed at `8.25%`, total `≈ $0.083 + $0.083 ≈ $0.17`. In an unrounded 360-month mortgage of `$200,000` at `6.5%`, paying `$1,264.14`, 502 of the 720 amounts have 3 to 10 places. Every step checks, but the ticket wanted no such bills. This is NOTES.md's first open question.
4. **A group of one can't share its item's name.** Explaining `sum([rent]).named("rent")` fails with `duplicate_name`, as NOTES.md says. A program that totals its user's items by category gets no explanation when a category and an item have one name.
5. **A result that isn't money can look beyond its cap.** The input `0.6666666666666667`, capped at 2 ÷ 3, shows `capped at 0.66666666666666667` and then `≈ 0.6667`. The value is right, and it was only seen where the two sides need over 15 digits to tell apart. README.md promises this only for money.
