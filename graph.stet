// Puts a calculation's history in order, with each operation once and the trivial ones left out.

import ./figure { Figure }
import ./fraction
import ./name { Name }
import ./node { Digest, Node }
import ./places { Roundings }

// An entry's position in the list that `flatten` returns.
internal type Id = Size

internal data Entry { node: Frozen<Node>, operands: List<Id>, roundings: Roundings = Roundings() }

// Whether each of this entry's operands is one of the first `count` entries, and has the value and
// the unit that the operation was given.
internal spec fn Entry.is_linked(self, entries: [Entry], count: Int) -> Bool {
  @operands.size == @node.operands.size and count <= entries.size and every at, id in @operands {
    id < count
      and entries[id].node.exact == @node.operands[at].exact
      and entries[id].node.measure == @node.operands[at].measure
  }
}

internal spec fn are_linked(entries: [Entry]) -> Bool {
  every id, entry in entries { entry.is_linked(entries, id) }
}

// A name means one thing.
spec fn have_distinct_names(entries: [Entry]) -> Bool {
  every id, entry in entries {
    entry.node.name() is none
      or every earlier in 0..id { entries[earlier].node.name() != entry.node.name() }
  }
}

internal data DuplicateName { name: Name }

// Returns all that the answers depend on, with each entry after its operands. It keeps a stack of
// its own, since a history can be far deeper than recursion could go.
internal fn flatten(answers: [Frozen<Node>]) -> List<Entry> fails DuplicateName {
  claim if succeeds { are_linked(result) and have_distinct_names(result) }

  var entries = List<Entry>(), ids = Map<Digest, Id>(), names = Set<Text>()
  var stack = answers.reversed()
  while stack.pop() is some(node) {
    invariant are_linked(entries) and have_distinct_names(entries)
    invariant every entry in entries {
      if entry.node.name() is some(name) { names.has(name.appearance()) }
    }

    if ids.has(node.digest) { continue }
    if node.operands.first_where(operand => not ids.has(operand.digest)) is some(unlisted) {
      stack.append([node, unlisted])
      continue
    }

    if node.name() is some(name) {
      if names.has(name.appearance()) { fail DuplicateName { name } }
      names.add(name.appearance())
    }

    entry = Entry { node, operands: node.operands.map(operand => id_of(operand, ids, entries)) }
    if entry.unchanged_operand(entries) is some(id) {
      ids[node.digest] = id
      if node.kind is :rounded(places, _) { entries[id].roundings.add_folded(places) }
    } else {
      if node.kind is :rounded(_, _) { entries[entry.operands[0]].roundings.add_shown() }
      ids[node.digest] = entries.size
      entries.push(entry)
    }
  }

  entries
}

// No proof can show that two histories never have the same digest, so the value and its unit are
// checked.
fn id_of(node: Node, ids: Map<Digest, Id>, entries: [Entry]) -> Id {
  claim result < entries.size and entries[result].node.exact == node.exact
  claim entries[result].node.measure == node.measure

  id = ids[node.digest]
  if entries[id].node.exact != node.exact { panic("an entry has the value that it stands for") }
  if entries[id].node.measure != node.measure { panic("an entry has the unit that it stands for") }
  id
}

// If this operation is trivial, returns the operand that can stand in for it. An input of 0 or 1
// isn't trivial, since a reader wants to see that it was taken into account.
fn Entry.unchanged_operand(self, entries: [Entry]) -> Id? {
  proved require @is_linked(entries, entries.size)

  // Folding never changes a value or a unit, and all that it leaves out are constants.
  claim if result is some(id) {
    id < entries.size
      and entries[id].node.exact.ratio().equals(@node.exact.ratio())
      and entries[id].node.measure == @node.measure
      and every other in @operands { other == id or entries[other].node.kind is :constant }
  }

  // A name, a cap or a minimum is never folded away.
  claim if @node.name() is not none or @node.kind is :limited(_) { result is none }

  proof {
    if (@node.kind, @node.operands[..]) is (:arithmetic(operator), [a, b]) {
      fraction.neutral_operands(operator, a.exact.ratio(), b.exact.ratio(), @node.exact.ratio())
    }
  }

  match (@node.kind, @operands[..]) {
    (:arithmetic(:plus), [a, b]) if entries[a].is_constant(0) and @is_like(entries[b]) => b
    (:arithmetic(:times), [a, b]) if entries[a].is_constant(1) and @is_like(entries[b]) => b
    (_, [a, ..]) if not @is_like(entries[a]) => none
    (:arithmetic(:plus | :minus), [a, b]) if entries[b].is_constant(0) => a
    (:arithmetic(:times | :divided_by), [a, b]) if entries[b].is_constant(1) => a
    (:rounded(_, _), [a]) if entries[a].node.exact == @node.exact => a
    else => none
  }
}

// Whether the two are written with the same unit or percent sign.
internal fn Entry.is_like(self, other: Entry) -> Bool { @node.measure == other.node.measure }

fn Entry.is_constant(self, number: Int) -> Bool {
  claim result == (@node.kind is :constant and @node.exact.ratio().is_whole(number))

  @node.kind is :constant and Figure.from_int(number).is_exactly(@node.exact)
}
