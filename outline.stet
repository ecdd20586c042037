// Decides which operations get a step of their own, and what those steps are called. The others are
// folded into the formula that uses them.

import ./formula { Expression, Formula }
import ./fraction { Operator }
import ./graph { Entry, Id }
import ./name { Name }
import ./node { Kind, Node }

// A formula with more numbers than this is hard to check by hand, so it's split.
const max_numbers = 12

// `step` is the position of the step that explains this operand. A constant has none.
internal data Operand { node: Frozen<Node>, step: Size? }

// A step whose digits are yet to be chosen. An input has no formula.
internal data Draft { name: Name, node: Frozen<Node>, formula: Formula?, operands: List<Operand> }

internal fn outline(entries: [Entry]) -> List<Draft> {
  // Every result is explained before it's used.
  claim every at, draft in result { draft.only_uses_steps_before(at) }

  uses = count_uses(entries)
  has_step = choose_steps(entries, uses)
  var namer = Namer.new(entries, uses), drafts = List<Draft>(), positions = Map<Id, Size>()
  for id, entry in entries {
    invariant every _, position in positions { position < drafts.size }

    if not has_step[id] { continue }
    var used = List<Id>()
    formula = formula_of(entry, entries, has_step, edit used)
    operands = used.map(each => {
      node = entries[each].node
      Operand { node, step: if node.kind is :constant { none } else { positions[each] } }
    })

    name = entry.node.name() else namer.make_up(id)
    positions[id] = drafts.size
    drafts.push(Draft { name, node: entry.node, formula, operands })
  }

  drafts
}

spec fn Draft.only_uses_steps_before(self, position: Int) -> Bool {
  every operand in @operands {
    match operand.step {
      some(step) => step < position
      none => operand.node.kind is :constant
    }
  }
}

fn count_uses(entries: [Entry]) -> List<Int> {
  var uses = List.filled(entries.size, 0)
  for entry in entries {
    for id in entry.operands { uses[id] += 1 }
  }

  uses
}

fn choose_steps(entries: [Entry], uses: [Int]) -> List<Bool> {
  var has_step = List.filled(entries.size, false)
  var numbers = List.filled(entries.size, 1)  // How many an entry adds to a formula that uses it.
  for id, entry in entries {
    for operand in entry.operands {
      kind = entries[operand].node.kind
      if kind is not :constant and (uses[operand] > 1 or not can_fold(kind, entry.node.kind)) {
        has_step[operand] = true
        numbers[operand] = 1
      }
    }

    if entry.node.name() is not none { has_step[id] = true }
    if entry.node.kind is :arithmetic(_) and entry.operands is [a, b] {
      while numbers[a] + numbers[b] > max_numbers {
        longer = if numbers[a] >= numbers[b] { a } else { b }
        has_step[longer] = true
        numbers[longer] = 1
      }

      numbers[id] = numbers[a] + numbers[b]
    }
  }

  has_step
}

// Whether one operation can be written inside the formula of another that uses it.
table can_fold(inner: Kind, outer: Kind) -> Bool {
  :arithmetic(_) | :arithmetic(_) => true
  :arithmetic(_) or :limited(_) or :rounded(_, _) | :named(_) => true
  _              | _              => false
}

// Returns an entry's formula, and adds its operands to `used`.
fn formula_of(entry: Entry, entries: [Entry], has_step: [Bool], edit used: List<Id>) -> Formula? {
  is_folded = entry.node.kind is :named(_) and not has_step[entry.operands[0]]
  top = if is_folded { entries[entry.operands[0]] } else { entry }
  match top.node.kind {
    :input(_) => none
    :constant | :named(_) => {
      used.push(entry.operands[0])
      :arithmetic(:operand(0))
    }
    :arithmetic(operator) => :arithmetic(operation(operator, top, entries, has_step, edit used))
    :limited(limit) => {
      used.extend(top.operands)
      :limited(limit)
    }
    :rounded(places, rounding) => {
      used.extend(top.operands)
      :rounded(places, rounding)
    }
  }
}

// allow(may-not-terminate): `choose_steps` folds at most `max_numbers` numbers into one formula.
fn operation(
  operator: Operator,
  entry: Entry,
  entries: [Entry],
  has_step: [Bool],
  edit used: List<Id>,
) -> Expression {
  sides = entry.operands.map(id => {
    if entries[id].node.kind is :arithmetic(inner) and not has_step[id] {
      return operation(inner, entries[id], entries, has_step, edit used)
    }

    used.push(id)
    Expression.operand(used.size - 1)
  })

  :operation(operator, sides[0], sides[1])
}

// Names the steps that the program didn't.
type Namer { taken: Set<Name>, descriptions: Map<Id, Name> = Map(), count: Int = 0 }

// An amount that's only there to be limited or rounded is described by the result it leads to, as
// in "tax before rounding". If two would have the same description, the one nearer the result does.
fn Namer.new(entries: [Entry], uses: [Int]) -> Namer {
  var namer = Namer { taken: Set.of(entries.filter_map(entry => entry.node.name())) }
  var leads_to = Map<Id, Name>()
  for id, entry in reverse entries {
    name = entry.node.name() else leads_to.get(id) else continue
    amount = entry.operands.first() else continue
    if uses[amount] > 1 { continue }
    match entry.node.kind {
      :constant | :input(_) | :arithmetic(_) => continue
      :named(_) => {}
      :limited(limit) => namer.describe(amount, name.followed_by("before the {limit}"))
      :rounded(_, _) => namer.describe(amount, name.followed_by("before rounding"))
    }

    leads_to[amount] = name
  }

  namer
}

fn Namer.describe(edit self, id: Id, description: Name) {
  if @taken.has(description) { return }
  @taken.add(description)
  @descriptions[id] = description
}

fn Namer.make_up(edit self, id: Id) -> Name {
  if @descriptions.get(id) is some(description) { return description }
  loop {
    @count += 1
    numbered = Name.of_step(@count)
    if not @taken.has(numbered) { return numbered }
  }
}
