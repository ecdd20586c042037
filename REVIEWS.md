# Reviews

## 2027-01-08, of b5784c3

**No bug found.** Some gaps that README.md or NOTES.md already name could hurt a user, and are listed for the owner.

### What was tried
All of it went through a separate program that imports the package.
- 75,000 random calculations with money, prices, hours, percents, half cents, ties, caps, minimums and all seven ways to round. A new reader in Python checked each value, digit and `=`, and worked each step by hand. None was wrong, and none panicked or hung.
- The same calculations on the code from before the money ticket. Those with no money print as they did.
- About 45 odd or malformed numbers and units, and names that are very long, invisible, right-to-left or look like arithmetic. Empty lists, and the same answer or input twice.
- Long calculations, timed with and without `$`: a mortgage, daily interest, 32,000 shares of a pot, 16,000 caps in a row, and balances that close in on zero or on a cap.

### For the owner to decide
1. **A long total of unrounded quotients takes minutes.** For i from 0, divide a sale of `$100.00` plus i mod 900 dollars by its own rate of `$1.10000/€` plus 0.00007 × i, and `sum` them. 10,000 sales take 12 s, and 30,000 take 4 minutes, nearly all before `explain`. Python's `Fraction` gets the same exact total in 2 s. Thirty years of unrounded daily interest takes 3½ minutes, against Python's 1½. README.md warns that fractions grow, but its only example is interest. Is that warning enough?
2. **An input with a fraction of a cent can't be read from the page.** The input calls, `40`, times the input fee, `$0.0001`, shows `fee ≈ $0.00` and `≈ 40 × $0.00`. A price of `$1.459` times `2` shows `price ≈ $1.46`. The ticket asks for this, but the customer isn't shown the price that was used. This is NOTES.md's second open question.
3. **Ordinary bills still show more than cents, unless the program rounds.** Two items of `$1.00`, each taxed at `8.25%`, total `≈ $0.083 + $0.083 ≈ $0.17`. In an unrounded 360-month mortgage of `$200,000` at `6.5%`, paying `$1,264.14`, 502 of the 720 amounts have 3 to 10 places. Every step checks, but the ticket wanted no such bills. This is NOTES.md's first open question.
4. **A group of one can't share its item's name.** Explaining `sum([rent]).named("rent")` fails with `duplicate_name`, as NOTES.md says. A program that totals its user's items by category gets no explanation when a category and an item have one name.
5. **A result that isn't money can look beyond its cap.** The input `0.6666666666666667`, capped at 2 ÷ 3, shows `capped at 0.66666666666666667` and then `≈ 0.6667`. The value is right, and it was only seen where the two sides need over 15 digits to tell apart. README.md promises this only for money.

## 2027-01-08, a second review, of dc718fa

**Two small bugs, both in how many places are shown.** No value, unit or `=` was wrong.

### Bugs
1. **An amount that's rounded to 8 places can show 4.** Divide the input cost, `$2`, by the constant `3`, call `rounded(8, :down)`, multiply by the constant `1`, as for an order of one item, and name that charge.
   - Right: the step ends in `= $0.66666666`, as it does without the `× 1`, since README.md says that such an amount shows the places it was rounded to. If it counts as a product, NOTES.md asks for `≈ $0.67`.
   - Seen: `≈ $0.6666666667, rounded to 8 places (toward zero)` and then `≈ $0.6667`. That's neither, and it reads as if rounding toward zero had raised the amount. By itself, charge prints as `≈ $0.67`.
2. **A rounded amount can lose its places if the rounding changed nothing.** Multiply the input subtotal, `$1,234.57`, by the input rate, `8.25%`, call `rounded(6, :half_up)`, cap it at the constant `$100`, and name that tax.
   - Right: tax before the cap is `= $101.852025`, as it is under a cap of `$200`. NOTES.md says that it keeps its places "even if its rounding changed nothing and was folded".
   - Seen: `≈ $101.85`. Rounded to 5 places instead, it's `= $101.85203`.

Both steps had these digits before the money ticket too, so it's README.md and NOTES.md that rule them out, and not TICKET.md.

### What was tried
All of it went through separate programs that import the package.
- 60,000 random calculations, mostly in money, with up to three answers explained together. Reversing the answers changed no named result's digits. Compared with the code from before the money ticket, the steps' names and the answers' values, decimals and units were the same. Two amounts lost places before a rounding, both as NOTES.md allows.
- 20,000 calculations on numbers of up to thousands of digits, built from the edges of 32-bit and 64-bit words. Every value, rounding and `to_decimal` matched Python's. The least and greatest Int and Decimal came through too.
- 19 long or extreme calculations, such as a history 2 million deep, 100,000 answers at once, 30,000 tied caps, a variance, an annuity, Newton's method and rounding to 10,000 places. The slowest took 9 s.
- Eight tasks explaining one shared history, and a bill of 30,000 items built for JavaScript and for WebAssembly. Each gave the same text as a plain native run.
- Folded steps next to roundings, caps and percents, and pairs of names that might be taken for one.

### For the owner to decide
1. **A number that isn't money can hide its rounding in the same way as bug 1.** `$10000` divided by `$60000/BTC`, rounded toward zero to 8 places and multiplied by the constant `1`, ends in `≈ 0.1667 BTC`. The amount bought, `0.16666666 BTC`, is nowhere on the page. No rule forbids that. Should a step that rounds always show its exact result?
2. **An answer printed by itself can look beyond its cap.** The input `$0.13`, capped at the input `$0.125`, is explained as `= $0.125`, but by itself it prints as `≈ $0.13`. And with `$5` in place of `$0.13`, the cap and the result are both explained as `≈ $0.13`. README.md's example of "`$0.13` under a cap of `$0.125`" only holds for the cap as it's displayed in that step.
3. **A point between thousands is silently read as a decimal point.** The input `€12.500`, which is twelve and a half thousand in much of Europe, is taken and shown as `€12.50`. The ticket asks for this with `£7.500`, but README.md gives no warning to a program that passes on what people type.
