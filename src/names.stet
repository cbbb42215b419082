// The names of meets, swimmers and events.
import unicode

// A name goes on the screen and in the entries, so it can't hold a line break or an escape.
pub type Name = Text where is_name(it), "must be one line of text"

pub fn is_name(text: Str) -> Bool {
  not unicode.trim(text).is_empty() and not text.chars.any(char => char.is_unsafe_to_print())
}

// Reads a name as it was typed or pasted, without its stray spaces. It has to show something.
pub fn parse(text: Str) -> Name? {
  tidy = tidied(text, is_stray_mark)
  if key(tidy).is_empty() { none } else { Name.of(tidy) }
}

// Pasted text may have zero-width spaces and direction marks. The other invisible characters are
// kept, since some scripts are spelled with joiners.
fn is_stray_mark(char: Char) -> Bool {
  char == '\u{200b}' or (unicode.is_default_ignorable(char) and char.is_unsafe_to_print())
}

// The text without these characters, and with one plain space between its words.
fn tidied(text: Str, is_dropped: fn(Char) -> Bool) -> Text {
  unicode.words(unicode.split_where(text, is_dropped).join("")).join(" ")
}

// Names that differ only in case, spacing, invisible characters, the dot of an I or their kind of
// apostrophe or hyphen have the same key.
pub fn key(name: Str) -> Text {
  // Turkish pairs I with ı, and İ with i. Folding the case leaves İ as an i and a separate dot.
  unicode.nfc(key_with_dots(name).replace("ı", "i").replace("i\u{307}", "i"))
}

fn key_with_dots(name: Str) -> Text {
  var plain = ""
  for char in unicode.name_key(tidied(name, unicode.is_default_ignorable)).chars {
    plain.push_char(plain_mark(char))
  }

  plain
}

table plain_mark(char: Char) -> Char {
  '\u{2018}' or '\u{2019}' or '\u{2bc}' => '\''
  '\u{2010}'..='\u{2014}'               => '-'
  else                                  => char
}

// Earlier versions told more spellings apart, so a meet's file may have two names that are now the
// same. This numbers the odder one, as in "Bea Wu (2)", so that the file opens and the coach can
// tell them apart. A plain name that's repeated, dots and all, is left as it is.
pub fn number_lookalikes(saved: [Name]) -> List<Name> {
  claim result.size == saved.size

  var taken = Set.of(saved.map(name => key(name))), seen = Set<Text>()
  var seen_with_dots = Set<Text>(), numbered = copy saved
  for spelling in Spelling.all {
    for at, name in saved {
      if spelling_of(name) != spelling { continue }
      is_first = seen.add(key(name))
      is_repeat = not seen_with_dots.add(key_with_dots(name))
      if is_first or (is_repeat and spelling is :plain) { continue }

      var number = 1
      while not taken.add(key(numbered[at])) {
        number += 1
        numbered[at] = "{name} ({number})"
      }
    }
  }

  numbered
}

// These go from the least odd to the most.
type Spelling = plain | unusual_mark | hidden_char

fn spelling_of(name: Str) -> Spelling {
  if has_hidden_char(name) { return :hidden_char }

  // Folding the case can bring out an apostrophe, as it does from U+0149.
  if unicode.name_key(name).chars.any(char => plain_mark(char) != char) { return :unusual_mark }
  :plain
}

fn has_hidden_char(name: Str) -> Bool {
  name.chars.any(char => unicode.is_default_ignorable(char) or (char.is_space() and char != ' '))
}

// No two of these are the same name.
pub spec fn all_differ(all_names: [Name]) -> Bool {
  every second in 0..all_names.size {
    every first in 0..second { key(all_names[first]) != key(all_names[second]) }
  }
}
