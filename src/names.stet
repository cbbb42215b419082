// The names of meets, swimmers and events.
import unicode

// A name goes on the screen and in the entries, so it can't hold a line break or an escape.
pub type Name = Text where is_name(it), "must be one line of text"

pub fn is_name(text: Str) -> Bool {
  not unicode.trim(text).is_empty() and not text.chars.any(char => char.is_unsafe_to_print())
}

const zero_width_space = "\u{200b}"

// Reads a name as it was typed, without its stray spaces. One that's pasted from a web page may
// have no-break or invisible spaces, which would make it look the same as a name that it differs
// from.
pub fn parse(text: Str) -> Name? {
  visible = text.replace(zero_width_space, "")
  Name.of(unicode.words(visible).join(" "))
}

// Names that differ only in case or spacing have the same key.
pub fn key(name: Str) -> Text { unicode.name_key(name).words().list().join(" ") }

// No two of these are the same name.
pub spec fn all_differ(all_names: [Name]) -> Bool {
  every second in 0..all_names.size {
    every first in 0..second { key(all_names[first]) != key(all_names[second]) }
  }
}

expect parse("  Zoë   O'Neil ") == "Zoë O'Neil"
expect parse(each("", "  ", "\u{200b}", "Ann\x1b[2J")) is none
