// A model of what an explanation has to mention. The reader checks that all that's printed is true,
// and this checks that nothing is missing or repeated.

import ./reader { Known }
import ./school { Number, read_number }

// Names, numbers and operations are spelled as the reader has them.
pub type Action = constant(Text) | input(Text, Text) | named(Text) | operation(Text)

// An operand is the position of an earlier event.
pub data Event { action: Action, operands: List<Size>, value: Number }

// `shown` has the position of the event that's shown for each one.
pub data History { events: List<Event> = [], shown: List<Size> = [] }

// Returns the event's position. Doing the same thing twice makes only one event.
pub fn History.add(edit self, take event: Event) -> Size {
  if @events.find(event) is some(at) { return at }
  @events.push(event)
  @shown.push(@shown_for(@events.size - 1))
  @events.size - 1
}

// Naming a constant makes an input.
pub fn History.naming(self, at: Size, name: Str) -> Event {
  event = @events[at]
  if event.action is :constant(number) { return Event { ..event, action: :input(name, number) } }
  Event { action: :named(name), operands: [at], value: event.value }
}

// Returns the event that's shown for this one, which is another if NOTES.md calls it trivial.
fn History.shown_for(self, at: Size) -> Size {
  event = @events[at]
  :operation(word) = event.action else return at
  operands = event.operands.map(operand => @shown[operand])
  if word.starts_with("round") and @events[operands[0]].value == event.value { return operands[0] }
  neutral = match word {
    "+" | "-" => Action.constant("0")
    "×" | "÷" => Action.constant("1")
    else => return at
  }

  if @events[operands[1]].action == neutral { return operands[0] }
  if word is "+" | "×" and @events[operands[0]].action == neutral { return operands[1] }
  at
}

// Adds an event to `needed`, after all that it depends on.
fn History.visit(self, at: Size, edit needed: Set<Size>) {
  if needed.has(at) { return }
  for operand in @events[at].operands { @visit(@shown[operand], edit needed) }
  needed.add(at)
}

// Checks that the reader found all that these named answers depend on, once each, and no more.
pub fn History.check_mentions(self, answers: [Size], known: Map<Text, Known>) {
  var needed = Set<Size>()
  for answer in answers { @visit(answer, edit needed) }

  var inputs = List<Text>(), values = Map<Text, Number>(), mentions = List<Text>()
  for at in needed {
    event = @events[at]
    match event.action {
      :constant(_) => {}
      :input(name, number) => {
        inputs.push(name)
        values[name] = event.value
        mentions.push(number)
      }
      :named(name) => values[name] = event.value
      :operation(word) => mentions.push(word)
    }

    for operand in event.operands {
      if @events[@shown[operand]].action is :constant(term) | :input(term, _) | :named(term) {
        mentions.push(term)
      }
    }
  }

  expect known.keys().first_items(inputs.size) == inputs
  for name, value in values { expect known.get(name)?.exact == value }

  // The model has none of the names that the package makes up.
  found = known.values().flat_map(each => {
    each.operations + each.terms.filter(term => values.has(term) or read_number(term) is not none)
  })

  expect found.sorted() == mentions.sorted()
}
