// Decides which operations get a step of their own, and what those steps are called. The others are
// folded into the formula that uses them.

part proofs/outline

import ./formula { Expression, Formula }
import ./fraction { Operator, Ratio }
import ./graph { Entry, Id, are_linked }
import ./name { Name }
import ./node { Kind, Node }
import ./places { Number, Roundings }
import ./unit { Unit }

// A formula with more numbers than this is hard to check by hand, so it's split.
const max_numbers = 12

// An explanation whose digits are yet to be chosen.
internal data Outline { inputs: List<InputDraft>, steps: List<Draft> }

internal type InputDraft { pub readonly name: Name, pub readonly number: Number }
  claim @number.node.kind == :input(@name)

// Where a reader finds an operand. An input or a step is given by its position in the outline.
internal type Source = constant | input(Size) | step(Size)

internal data Operand { number: Number, source: Source }

// One step of an outline.
internal type Draft {
  pub readonly name: Name,
  pub readonly number: Number,
  pub readonly formula: Formula,
  pub readonly operands: List<Operand>,
}
  // The formula, worked out on its true operands, gives the quantity that the step is named for.
  claim @formula.comes_to(@true_operands(), @number.node.exact)
  claim if @number.node.name() is some(given) { @name == given }

  // Worked out on its operands' units, it gives that quantity's unit.
  claim @formula.has_unit(
    @operands.map(operand => operand.number.node.measure.unit),
    @number.node.measure.unit,
  )

  // A step that rounds keeps every place that it rounded to.
  claim @number.least_places >= @formula.rounded_places()

internal spec fn Draft.true_operands(self) -> [Ratio] {
  @operands.map(operand => operand.number.node.exact.ratio())
}

internal fn outline(entries: [Entry]) -> Outline {
  proved require are_linked(entries)

  // Every result is explained before it's used.
  claim every at, draft in result.steps { draft.only_uses(result.inputs, result.steps[..at]) }

  // Each input and named result is listed once.
  claim lists_names(result.inputs, result.steps, entries)

  uses = count_uses(entries)
  has_step = choose_steps(entries, uses)
  var inputs = List<InputDraft>(), steps = List<Draft>()
  var namer = Namer.new(entries, uses), listed = Map<Id, Operand>()
  for id, entry in entries {
    invariant have_nodes_of(listed, entries)
    invariant every _, operand in listed { operand.is_found_in(inputs, steps) }
    invariant every at, draft in steps { draft.only_uses(inputs, steps[..at]) }
    invariant lists_names(inputs, steps, entries[..id])

    if entry.node.kind is :input(name) {
      number = Number(entry.node, entry.roundings)
      listed[id] = Operand { number, source: :input(inputs.size) }
      inputs.push(InputDraft { name, number })
    } else if has_step[id] {
      name = entry.node.name() else namer.make_up(id)
      draft = draft_of(id, name, entries, has_step, listed)
      listed[id] = Operand { number: draft.number, source: :step(steps.size) }
      steps.push(draft)
    }
  }

  Outline { inputs, steps }
}

spec fn have_nodes_of(operands: Map<Id, Operand>, entries: [Entry]) -> Bool {
  every id, operand in operands {
    id < entries.size and identical(operand.number.node, entries[id].node)
  }
}

spec fn Draft.only_uses(self, inputs: [InputDraft], steps: [Draft]) -> Bool {
  every operand in @operands { operand.is_found_in(inputs, steps) }
}

spec fn Operand.is_found_in(self, inputs: [InputDraft], steps: [Draft]) -> Bool {
  node = @number.node
  match @source {
    :constant => node.kind is :constant
    :input(at) => at < inputs.size and identical(inputs[at].number.node, node)
    :step(at) => at < steps.size and identical(steps[at].number.node, node)
  }
}

// Whether these have just the entries' inputs and named results, each in order.
spec fn lists_names(inputs: [InputDraft], steps: [Draft], entries: [Entry]) -> Bool {
  inputs.map(input => input.name) == entries.filter_map(entry => input_name(entry.node))
    and steps.filter_map(draft => draft.number.node.name())
      == entries.filter_map(entry => result_name(entry.node))
}

spec fn input_name(node: Node) -> Name? {
  if node.kind is :input(_) { node.name() } else { none }
}

spec fn result_name(node: Node) -> Name? {
  if node.kind is :input(_) { none } else { node.name() }
}

fn count_uses(entries: [Entry]) -> List<Int> {
  var uses = List.filled(entries.size, 0)
  for entry in entries {
    for id in entry.operands { uses[id] += 1 }
  }

  uses
}

fn choose_steps(entries: [Entry], uses: [Int]) -> List<Bool> {
  claim gives_names_steps(entries, result)

  var has_step = List.filled(entries.size, false)
  var numbers = List.filled(entries.size, 1)  // How many an entry adds to a formula that uses it.
  for id, entry in entries {
    for operand in entry.operands {
      kind = entries[operand].node.kind
      if kind is :constant | :input(_) { continue }
      if uses[operand] > 1
          or not can_fold(kind, entry.node.kind)
          or fits_as_zero(entries[operand], entry) {
        has_step[operand] = true
        numbers[operand] = 1
      }
    }

    if entry.node.kind is :named(_) { has_step[id] = true }
    if entry.node.kind is :arithmetic(_) and entry.operands is [a, b] {
      while numbers[a] + numbers[b] > max_numbers {
        longer = if numbers[a] >= numbers[b] { a } else { b }
        has_step[longer] = true
        numbers[longer] = 1
      }

      numbers[id] = numbers[a] + numbers[b]
    }
  }

  has_step
}

spec fn gives_names_steps(entries: [Entry], has_step: [Bool]) -> Bool {
  has_step.size == entries.size
    and every id, entry in entries { has_step[id] or result_name(entry.node) is none }
}

// Whether one operation can be written inside the formula of another that uses it.
table can_fold(inner: Kind, outer: Kind) -> Bool {
  :arithmetic(_) | :arithmetic(_) or :as_percent => true
  :arithmetic(_) or :as_percent or :limited(_) or :rounded(_, _) | :named(_) => true
  _              | _                             => false
}

// A plain zero that takes on a unit has to be seen to be zero. Folded in, it would read as if
// unlike things were added, as in "$5 + 3 - 3".
fn fits_as_zero(inner: Entry, outer: Entry) -> Bool {
  outer.node.kind is :arithmetic(:plus | :minus)
    and inner.node.is_plain_zero()
    and not inner.is_like(outer)
}

fn is_folded(id: Id, entries: [Entry], has_step: [Bool]) -> Bool {
  not has_step[id] and entries[id].node.kind is not :constant | :input(_)
}

// `listed` has the inputs and the steps that come before this one.
fn draft_of(
  step: Id,
  take name: Name,
  entries: [Entry],
  has_step: [Bool],
  listed: Map<Id, Operand>,
) -> Draft {
  proved require are_linked(entries), step < entries.size, have_nodes_of(listed, entries)
  proved require if entries[step].node.name() is some(given) { name == given }
  claim identical(result.number.node, entries[step].node)

  (innermost, roundings) = look_through(step, entries, has_step)
  var used = List<Id>()
  formula = formula_of(entries[innermost], entries, has_step, edit used)
  operands = used.map(id => {
    entry = entries[id]
    if entry.node.kind is :constant {
      Operand { number: Number(entry.node, entry.roundings), source: :constant }
    } else {
      listed[id]
    }
  })

  prove operands.map(operand => operand.number.node.exact.ratio()) == values_of(used, entries)
  prove operands.map(operand => operand.number.node.measure.unit) == units_of(used, entries)
  step_places = if formula is :rounded(places, _) { places } else { 0 }
  Draft { name, number: Number(entries[step].node, roundings, step_places), formula, operands }
}

// A step for a name or a percent stands for all that's folded into it. This returns the innermost
// entry, which has the step's formula, and the roundings of them all.
fn look_through(step: Id, entries: [Entry], has_step: [Bool]) -> (Id, Roundings) {
  proved require are_linked(entries), step < entries.size
  claim stands_for(result.0, step, entries)

  var id = step, roundings = entries[step].roundings
  while entries[id].node.kind is :named(_) | :as_percent
      and is_folded(entries[id].operands[0], entries, has_step) {
    decreases id

    id = entries[id].operands[0]
    roundings.add_all(entries[id].roundings)
  }

  (id, roundings)
}

spec fn stands_for(inner: Id, outer: Id, entries: [Entry]) -> Bool {
  inner <= outer < entries.size
    and entries[inner].node.exact == entries[outer].node.exact
    and entries[inner].node.measure.unit == entries[outer].node.measure.unit
}

// Returns an entry's formula, and adds its operands to `used`.
fn formula_of(entry: Entry, entries: [Entry], has_step: [Bool], edit used: List<Id>) -> Formula {
  proved require are_linked(entries), entry.is_linked(entries, entries.size)
  proved require used.is_empty()
  claim result.comes_to(values_of(used, entries), entry.node.exact)
  claim result.has_unit(units_of(used, entries), entry.node.measure.unit)

  match entry.node.kind {
    :constant | :input(_) => panic("a constant or an input has no step, and is never folded")
    :named(_) | :as_percent => {
      used.extend(entry.operands)
      :arithmetic(:operand(0))
    }
    :arithmetic(operator) => :arithmetic(operation(operator, entry, entries, has_step, edit used))
    :limited(limit) => {
      used.extend(entry.operands)
      :limited(limit)
    }
    :rounded(places, rounding) => {
      used.extend(entry.operands)
      :rounded(places, rounding)
    }
  }
}

// allow(may-not-terminate): `choose_steps` folds at most `max_numbers` numbers into one formula.
fn operation(
  operator: Operator,
  entry: Entry,
  entries: [Entry],
  has_step: [Bool],
  edit used: List<Id>,
) -> Expression {
  proved require are_linked(entries), entry.is_linked(entries, entries.size)
  proved require entry.node.kind == :arithmetic(operator)
  claim (old used).is_prefix_of(used)
  claim entry.node.exact.ratio().equals(result.ratio(values_of(used, entries)))
  claim result.has_unit(units_of(used, entries), entry.node.measure.unit)

  left = side(entry.operands[0], entries, has_step, edit used)
  spec so_far = values_of(used, entries)
  spec units_so_far = units_of(used, entries)
  right = side(entry.operands[1], entries, has_step, edit used)
  proof {
    unit_from_sides(entry.node, operator, left, right, units_so_far, units_of(used, entries))
    values = values_of(used, entries)
    formula.later_operands_are_unused(left, so_far, values)
    fraction.equal_operands(
      operator,
      entry.node.operands[0].exact.ratio(),
      entry.node.operands[1].exact.ratio(),
      left.ratio(values),
      right.ratio(values),
    )
  }

  :operation(operator, left, right)
}

// Returns one side of an operation, which is folded in unless it has a step of its own.
fn side(id: Id, entries: [Entry], has_step: [Bool], edit used: List<Id>) -> Expression {
  proved require are_linked(entries), id < entries.size
  claim (old used).is_prefix_of(used)
  claim entries[id].node.exact.ratio().equals(result.ratio(values_of(used, entries)))
  claim result.has_unit(units_of(used, entries), entries[id].node.measure.unit)

  if entries[id].node.kind is :arithmetic(operator) and not has_step[id] {
    return operation(operator, entries[id], entries, has_step, edit used)
  }

  used.push(id)
  :operand(used.size - 1)
}

spec fn values_of(ids: [Id], entries: [Entry]) -> [Ratio] {
  ids.map(id => entries.get(id)?.node.exact.ratio() else Ratio { top: 0, bottom: 0 })
}

spec fn units_of(ids: [Id], entries: [Entry]) -> [Unit] {
  ids.map(id => entries.get(id)?.node.measure.unit else Unit.empty())
}

// Names the steps that the program didn't. `taken` has the appearance of each name in use.
type Namer { taken: Set<Text>, descriptions: Map<Id, Name> = Map(), count: Int = 0 }

// An amount that's only there to be limited or rounded is described by the result it leads to, as
// in "tax before rounding". If two would have the same description, the one nearer the result does.
fn Namer.new(entries: [Entry], uses: [Int]) -> Namer {
  var namer = Namer { taken: Set.of(entries.filter_map(entry => entry.node.name()?.appearance())) }
  var leads_to = Map<Id, Name>()
  for id, entry in reverse entries {
    name = entry.node.name() else leads_to.get(id) else continue
    amount = entry.operands.first() else continue
    if uses[amount] > 1 { continue }
    match entry.node.kind {
      :constant | :input(_) | :arithmetic(_) => continue
      :named(_) | :as_percent => {}
      :limited(limit) => namer.describe(amount, name.followed_by("before the {limit}"))
      :rounded(_, _) => namer.describe(amount, name.followed_by("before rounding"))
    }

    leads_to[amount] = name
  }

  namer
}

fn Namer.describe(edit self, id: Id, description: Name) {
  if @taken.has(description.appearance()) { return }
  @taken.add(description.appearance())
  @descriptions[id] = description
}

fn Namer.make_up(edit self, id: Id) -> Name {
  if @descriptions.get(id) is some(description) { return description }
  loop {
    @count += 1
    numbered = Name.of_step(@count)
    if not @taken.has(numbered.appearance()) { return numbered }
  }
}
