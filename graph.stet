// Puts a calculation's history in order, with each operation once and the trivial ones left out.

import ./figure { Figure }
import ./name { Name }
import ./node { Digest, Node }

// An entry's position in the list that `flatten` returns.
internal type Id = Size

internal data Entry { node: Frozen<Node>, operands: List<Id> }

internal data DuplicateName { name: Name }

// Returns all that the answers depend on, with each entry after its operands. It keeps a stack of
// its own, since a history can be far deeper than recursion could go.
internal fn flatten(answers: [Frozen<Node>]) -> List<Entry> fails DuplicateName {
  var entries = List<Entry>(), ids = Map<Digest, Id>(), names = Set<Name>()
  var stack = answers.reversed()
  while stack.pop() is some(node) {
    if ids.has(node.digest) { continue }
    if node.operands.first_where(operand => not ids.has(operand.digest)) is some(unlisted) {
      stack.append([node, unlisted])
      continue
    }

    if node.name() is some(name) {
      if names.has(name) { fail DuplicateName { name } }
      names.add(name)
    }

    entry = Entry { node, operands: node.operands.map(operand => ids[operand.digest]) }
    if entry.unchanged_operand(entries) is some(id) {
      ids[node.digest] = id
    } else {
      ids[node.digest] = entries.size
      entries.push(entry)
    }
  }

  entries
}

// If this operation is trivial, returns the operand that can stand in for it. An input of 0 or 1
// isn't trivial, since a reader wants to see that it was taken into account.
fn Entry.unchanged_operand(self, entries: [Entry]) -> Id? {
  match (@node.kind, @operands[..]) {
    (:arithmetic(:plus), [a, b]) if entries[a].is_constant(0) => b
    (:arithmetic(:times), [a, b]) if entries[a].is_constant(1) => b
    (:arithmetic(:plus | :minus), [a, b]) if entries[b].is_constant(0) => a
    (:arithmetic(:times | :divided_by), [a, b]) if entries[b].is_constant(1) => a
    (:rounded(_, _), [a]) if entries[a].node.exact == @node.exact => a
    else => none
  }
}

fn Entry.is_constant(self, number: Int) -> Bool {
  @node.kind is :constant and Figure.from_int(number).is_exactly(@node.exact)
}
