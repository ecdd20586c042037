// The names of quantities, which often come from data, such as a list of products.

import unicode
import ./accent { is_accent }

internal type Name { text: Text }

// Returns none for a name that's blank, or that could forge a line or a sign in an explanation.
// Spaces and accents are normalized, so that they can't make two names that look the same.
internal fn Name.read(text: Str) -> Name? {
  if text.chars.any(c => c.is_unsafe_to_print() or c is '=' | '≈') { return none }
  name = Name { text: normalized(text) }
  if name.appearance().is_empty() { none } else { name }
}

fn normalized(text: Str) -> Text { unicode.nfc(unicode.words(text).join(" ")) }

// Returns the name without its invisible characters, for telling whether two look the same. The
// name itself keeps them, since some scripts and emoji need them to be drawn properly.
internal fn Name.appearance(self) -> Text {
  if @text.is_ascii() { return @text }
  var visible = ""
  for c in @text.chars {
    if not unicode.is_default_ignorable(c) { visible.push_char(c) }
  }

  normalized(visible)
}

internal fn Name.of_step(number: Int) -> Name { Name { text: "step {number}" } }

internal fn Name.followed_by(self, words: Str) -> Name { Name { text: "{@text} {words}" } }

// A name is quoted if a reader could take it for a number, or for a piece of a formula.
pub Name is Shown {
  fn text(self) -> Text {
    starts_with_letter = @text.chars.first() is some(c) and unicode.is_letter(c)
    if starts_with_letter and @text.chars.all(is_plain) { return @text }
    escaped = @text.replace("\\", "\\\\").replace("\"", "\\\"")
    "\"{escaped}\""
  }
}

// A hyphen isn't plain, since "max-min" reads as a subtraction. Nor is an invisible letter or
// accent, which could hide that a name starts with a digit.
fn is_plain(c: Char) -> Bool {
  if unicode.is_default_ignorable(c) { return false }
  unicode.is_letter(c) or unicode.is_digit(c) or is_accent(c) or c is ' ' | '_' | '.' | '\'' | '’'
}
