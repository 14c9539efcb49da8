// What the player calls a plate.
import unicode

// These are code points, so that the longest name still fits in a link.
const max_characters = 30

pub type Name = Text where 1 <= it.char_count() <= max_characters and unicode.trim(it) == it

// What the field keeps of what's typed. It's cut between the characters that a person sees.
pub fn fitted(typed: Str) -> Text {
  claim unicode.trim(result).char_count() <= 30
  claim if unicode.trim(typed).char_count() <= 30 { result == typed }

  trimmed = unicode.trim(typed)
  if trimmed.char_count() <= max_characters { return typed }

  var kept = ""
  for grapheme in unicode.graphemes(trimmed) {
    longer = kept + grapheme
    if unicode.trim(longer).char_count() > max_characters { break }
    kept = longer
  }

  kept
}

pub fn name_from(typed: Str) -> Name {
  kept = fitted(typed)
  trimmed = unicode.trim(kept)
  if trimmed.is_empty() { "My plate" } else { trimmed }
}
