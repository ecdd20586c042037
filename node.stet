// The record of a calculation: each operation, with its exact result and the operations it used.

import ./fraction { Fraction, Operator }
import ./limit { Limit }
import ./name { Name }

internal type Kind =
  | constant
  | input(Name)
  | named(Name)
  | arithmetic(Operator)
  | limited(Limit)  // The operands are the amount and the bound.
  | rounded(Size, Round)

internal type Node {
  pub readonly kind: Kind,
  pub readonly operands: List<Frozen<Node>>,
  pub readonly exact: Fraction,
}

internal fn record(
  take kind: Kind,
  take operands: List<Frozen<Node>>,
  take exact: Fraction,
) -> Frozen<Node> {
  Frozen.of(Node { kind, operands, exact })
}
