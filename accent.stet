// What counts as an accent, in a name or in a unit.

import unicode

// This takes in any mark that combines with a letter, such as the vowel signs in "किलो".
internal fn is_accent(c: Char) -> Bool { unicode.category(c) is :nonspacing_mark | :spacing_mark }
