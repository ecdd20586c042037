// The record of a calculation: each operation, with its exact result and the operations it used.

import sha256 { Sha256 }
import ./fraction { Fraction, Operator }
import ./limit { Limit }
import ./name { Name }

internal type Kind =
  | constant
  | input(Name)
  | named(Name)
  | arithmetic(Operator)
  | limited(Limit)  // The operands are the amount and the bound.
  | rounded(Size, Round)

// A hash of a node's whole history. Comparing two histories part by part would take exponential
// time where they share steps.
internal type Digest = [u8; 32]

internal type Node {
  pub readonly kind: Kind,
  pub readonly operands: List<Frozen<Node>>,
  pub readonly exact: Fraction,
  pub readonly min_places: Size,  // Zeros are added up to here, so that money shows as 25.00.
  pub readonly digest: Digest,
}

internal fn record(
  take kind: Kind,
  take operands: List<Frozen<Node>>,
  take exact: Fraction,
  min_places: Size,
) -> Frozen<Node> {
  var hash = Sha256.new()
  hash.add("{kind}\n{min_places}\n")
  if operands.is_empty() { hash.add("{exact}") }
  for operand in operands { hash.add(operand.digest) }
  Frozen.of(Node { kind, operands, exact, min_places, digest: hash.digest() })
}

internal fn Node.name(self) -> Name? {
  match @kind {
    :input(label) | :named(label) => label
    :constant | :arithmetic(_) | :limited(_) | :rounded(_, _) => none
  }
}
