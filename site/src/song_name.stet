// What a song may be called.
import unicode

// In characters as a reader counts them, so an emoji or a letter with accents is one.
pub const max_length = 40

// The name that typing this gives, or none if it's too short or too long.
pub fn from_typed(typed: Str) -> Text? {
  name = unicode.trim(typed)
  if 1 <= unicode.grapheme_count(name) <= max_length { name } else { none }
}

// The name for a new song. If the wanted one is taken, it gets the lowest free number from 2.
pub fn first_free(wanted: Str, taken: Set<Text>) -> Text {
  claim not taken.has(result)
  claim taken.has(wanted) or result == wanted

  if not taken.has(wanted) { return wanted }
  var number = 2
  while taken.has("{wanted} {number}") { number += 1 }
  "{wanted} {number}"
}
