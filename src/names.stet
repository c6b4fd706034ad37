// The small values that requests have in common.
import unicode

const code_characters = ascii_set("abcdefghijklmnopqrstuvwxyz0123456789-")

// Names a thing in a path or a query. It has no capitals, so there's only one way to spell it.
pub type Code = Text
  where 1 <= it.size <= 40 and it.bytes.all(byte => code_characters.has(byte)),
    "must be 1 to 40 lower-case letters, digits or hyphens"

pub type Line = Text
  where not unicode.trim(it).is_empty() and it.char_count() <= 500, "must be 1 to 500 characters"
