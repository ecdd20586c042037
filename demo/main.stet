// Works out a repair bill, and shows the customer how.

import showwork { constant, input, sum }

fn main() {
  time = input("time worked", "100 min")
  hours = time.divided_by(constant("60 min/h")).named("hours")
  labor = hours.times(input("hourly rate", "$85.00/h"))
    .rounded(2, :half_up)
    .at_least(input("call-out fee", "$60.00"))
    .named("labor")

  parts = sum([input("valve", "$42.50"), input("3/4 in. pipe", "$18.20")]).named("parts")
  subtotal = labor.plus(parts).named("subtotal")
  discount = subtotal.times(input("member discount", "15%"))
    .at_most(input("discount limit", "$25.00"))
    .rounded(2, :half_up)
    .named("discount")

  total = subtotal.minus(discount).named("total")
  Console.print("{total.explain()}\n\nPlease pay {total}.")
}
