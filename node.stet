// The record of a calculation: each operation, with its exact result and the operations it used.

import ./fraction { Fraction, Operator }
import ./name { Name }

internal type Kind = constant | input(Name) | named(Name) | arithmetic(Operator)

internal type Node {
  pub readonly kind: Kind,
  pub readonly operands: List<Frozen<Node>>,
  pub readonly exact: Fraction,
}

internal fn record(
  take kind: Kind,
  take operands: List<Frozen<Node>>,
  take exact: Fraction,
) -> Frozen<Node> {
  Frozen.of(Node { kind, operands, exact })
}
