// Whatever a calculation's shape, a step takes about as long to explain in a long one as in a short
// one. Each shape here ties every third to another, so that one's need for digits can spread to
// all.

import random
import showwork { Quantity, constant, explain_all, from_int, input }

type Link = difference | total | ratio | cap | rounded_difference

// The third that each one is tied to.
type Partner = previous | first | halfway_back

// The order that the results are explained in.
type Order = forward | backward | shuffled

data Shape { link: Link, partner: Partner, order: Order, is_money: Bool }

fn Link.join(self, a: Quantity, b: Quantity) -> Quantity {
  match self {
    :difference => a.minus(b).times(from_int(850))
    :total => a.plus(b)
    :ratio => a.divided_by(b)
    :cap => a.at_most(b)
    :rounded_difference => a.minus(b).times(constant("850.005")).rounded(2, :half_up)
  }
}

fn Partner.of(self, at: Size) -> Size {
  match self {
    :previous => at - 1
    :first => 0
    :halfway_back => at / 2
  }
}

fn Shape.results(self, count: Size) -> List<Quantity> {
  sign = if @is_money { "$" } else { "" }
  thirds = List.filled_by(count, at => {
    input("count {at}", "{sign}{1 + 3 * at}").divided_by(from_int(3)).named("third {at}")
  })

  // This one needs many digits of the first third.
  var results: List<Quantity> = [thirds[0].times(from_int(1_000_000))]
  for at in 1..count {
    results.push(@link.join(thirds[at], thirds[@partner.of(at)]))
  }

  match @order {
    :forward => {}
    :backward => results.reverse()
    :shuffled => {
      var rng = random.new(1)
      rng.shuffle(edit results)
    }
  }

  results
}

fn time_per_step(results: [Quantity]) -> Duration {
  start = Clock.monotonic()
  explanation = explain_all(results)
  (Clock.monotonic() - start) / explanation.steps.size
}

// With 16 times the steps, work that grows as their square takes 16 times as long for each. A busy
// machine can slow any one try, so there are several.
fn Shape.scales(self) -> Bool {
  (short, long) = (@results(100), @results(1600))
  for _ in 0..5 {
    if time_per_step(long) < time_per_step(short) * 4 { return true }
  }

  false
}

fn main() {
  var slow = List<Shape>()
  for link in Link.all {
    for partner in Partner.all {
      for order in Order.all {
        for is_money in [false, true] {
          shape = Shape { link, partner, order, is_money }
          if not shape.scales() { slow.push(shape) }
        }
      }
    }
  }

  if not slow.is_empty() {
    panic("the time for each step grows with their number in {slow}")
  }
}
