// A model of what an explanation has to mention. The reader checks that all that's printed is true,
// and this checks that nothing is missing or repeated.

import decimal
import ./measured { Measured, as_given, places_shown, read_measured }
import ./reader { Known }
import ./school { read_number }

// Names, numbers and operations are spelled as the reader has them.
pub type Action = constant(Text) | input(Text, Text) | named(Text) | percent | operation(Text)

// An operand is the position of an earlier event.
pub data Event { action: Action, operands: List<Size>, value: Measured }

// `shown` has the position of the event that's shown for each one.
pub data History { events: List<Event> = [], shown: List<Size> = [] }

// Returns the event's position. Doing the same thing twice makes only one event.
pub fn History.add(edit self, take event: Event) -> Size {
  if @events.find(event) is some(at) { return at }
  @events.push(event)
  @shown.push(@shown_for(@events.size - 1))
  @events.size - 1
}

// Naming a constant makes an input.
pub fn History.naming(self, at: Size, name: Str) -> Event {
  event = @events[at]
  if event.action is :constant(number) { return Event { ..event, action: :input(name, number) } }
  Event { action: :named(name), operands: [at], value: event.value }
}

// Asking for a percent changes nothing if it's one already, and leaves a constant a constant.
pub fn History.as_percent(self, at: Size) -> Event {
  event = @events[at]
  if event.value.is_percent { return event }
  value = Measured { ..event.value, is_percent: true }
  :constant(number) = event.action else return Event { action: :percent, operands: [at], value }
  places = places_shown(number)
  units = (number.replace(".", "") + "0".repeat(max(2 - places, 0))).to_int() else panic("{number}")
  Event { action: :constant("{decimal.text(units, max(places - 2, 0))}%"), operands: [], value }
}

// Returns the event that's shown for this one, which is another if NOTES.md calls it trivial.
fn History.shown_for(self, at: Size) -> Size {
  event = @events[at]
  :operation(word) = event.action else return at
  operands = event.operands.map(operand => @shown[operand])
  if word.starts_with("round") and @events[operands[0]].value == event.value { return operands[0] }
  neutral = match word {
    "+" | "-" => "0"
    "×" | "÷" => "1"
    else => return at
  }

  // Of two neutral constants, such as 0 + 0.0, the second is kept.
  var shown = at
  for kept in 0..if word is "+" | "×" { 2 } else { 1 } {
    other = @events[operands[1 - kept]]
    is_neutral = other.action is :constant(_) and other.value.number == read_number(neutral)
    if is_neutral and @events[operands[kept]].value.is_written_like(event.value) {
      shown = operands[kept]
    }
  }

  shown
}

// Whether it's an input or a constant, or such an amount of money that was only named or limited.
pub fn History.is_given(self, at: Size) -> Bool {
  event = @events[at]
  if event.action is :constant(_) | :input(_, _) { return true }
  event.action is :named(_) | :operation("cap" | "minimum")
    and event.value.is_money()
    and event.operands.any(operand => @events[operand].value == event.value and @is_given(operand))
}

// Whether it's an amount that was rounded to more than two places, and then only named or limited.
pub fn History.is_finely_rounded(self, at: Size) -> Bool {
  event = @events[at]
  if not event.value.is_money() { return false }  // A limit can make money of a plain zero.
  match event.action {
    :named(_) => @is_finely_rounded(event.operands[0])
    :operation("cap" | "minimum") => {
      is_unchanged = @events[event.operands[0]].value.number == event.value.number
      @is_finely_rounded(event.operands[if is_unchanged { 0 } else { 1 }])
    }
    :operation(word) => word.split(' ').get(1)?.to_int() is some(places) and places > 2
    :constant(_) | :input(_, _) | :percent => false
  }
}

// Adds an event to `needed`, after all that it depends on.
fn History.visit(self, at: Size, edit needed: Set<Size>) {
  if needed.has(at) { return }
  for operand in @events[at].operands { @visit(@shown[operand], edit needed) }
  needed.add(at)
}

// Checks that the reader found all that these named answers depend on, once each, and no more.
pub fn History.check_mentions(self, answers: [Size], known: Map<Text, Known>) {
  var needed = Set<Size>()
  for answer in answers { @visit(answer, edit needed) }

  var inputs = List<Text>(), values = Map<Text, Measured>(), mentions = List<Text>()
  for at in needed {
    event = @events[at]
    match event.action {
      :constant(_) | :percent => {}
      :input(name, number) => {
        inputs.push(name)
        values[name] = event.value
        mentions.push(number)
      }
      :named(name) => {
        values[name] = event.value
        if @is_given(at) { expect read_measured(known[name].shown) == event.value }
      }
      :operation(word) => mentions.push(word)
    }

    for operand in event.operands {
      if @events[@shown[operand]].action is :constant(term) | :input(term, _) | :named(term) {
        mentions.push(term)
      }
    }
  }

  expect known.keys().first_items(inputs.size) == inputs
  for name, value in values { expect known.get(name)?.exact == value }

  // The model has none of the names that the package makes up.
  found = known.values().flat_map(each => {
    each.operations + each.terms.filter(term => values.has(term) or read_measured(term) is not none)
  })

  expect found.sorted() == mentions.map(mention => as_given(mention)).sorted()
}
