// Totals sales that each have their own exchange rate, so that the exact total keeps growing.

import decimal
import showwork { Quantity, input, sum }

fn total_of(count: Size) -> Quantity {
  converted = List.filled_by(count, at => {
    sale = input("sale {at}", "${100 + at % 900}.00")
    sale.divided_by(input("rate {at}", "${decimal.text(110_000 + 7 * at, 5)}/€"))
  })

  sum(converted).named("total")
}

fn check(count: Size, last_line: Str) {
  start = Clock.monotonic()
  text = "{total_of(count).explain()}"
  time = Clock.monotonic() - start
  if not text.ends_with(last_line) { panic("{count} sales end in {text.last_bytes(300)}") }

  // This should take a few seconds. The rest is room for a slow or busy machine.
  if time > 30s { panic("{count} sales took {time}") }
}

fn main() {
  check(10_000, "≈ €3,820,056.49")
  check(20_000, "≈ €6,382,543.62")
}
