import ./showwork { Quantity, constant, from_int, input }

// Steps are merged by digest, so two that a reader could tell apart must never have the same one.
test "every part of a history is in its digest" {
  (a, b) = (input("a", "2"), input("b", "2"))
  long = "n".repeat(6000)
  huge = "9".repeat(6000)
  var quantities: List<Quantity> = [
    a,
    b,
    from_int(2),
    from_int(-2),
    constant("2.0"),
    input("a", "3"),
    input("a", "2.0"),
    input("a", "2 kg"),
    input("a", "2 lb"),
    input("a", "2/lb"),
    input("a", "2.00"),
    input("a", "200%"),
    constant("2 {long}x"),
    constant("2 {long}y"),
    a.named("b"),
    a.as_percent(),
    a.named("c"),
    b.named("c"),
    a.plus(b),
    b.plus(a),
    a.plus(a),
    a.times(b),
    a.minus(b),
    a.divided_by(b),
    a.at_most(b),
    b.at_most(a),
    a.at_least(b),
    a.rounded(1, :up),
    input("{long}x", "2"),
    input("{long}y", "2"),
    constant("{huge}1"),
    constant("{huge}2"),
  ]

  quantities.extend(Round.all.map(rounding => a.rounded(0, rounding)))
  expect Set.of(quantities.map(quantity => quantity.node.digest)).size == quantities.size
}
