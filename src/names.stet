// The names of meets, swimmers and events.
import unicode

// A name goes on the screen and in the entries, so it can't hold a line break or an escape.
pub type Name = Text where is_name(it), "must be one line of text"

pub fn is_name(text: Str) -> Bool {
  not unicode.trim(text).is_empty() and not text.chars.any(char => char.is_unsafe_to_print())
}

// Reads a name as it was typed or pasted, without its stray spaces. It has to show something.
pub fn parse(text: Str) -> Name? {
  tidy = tidied(text, is_stray_mark)
  if key(tidy).is_empty() { none } else { Name.of(tidy) }
}

// Pasted text may have zero-width spaces and direction marks. The other invisible characters are
// kept, since some scripts are spelled with joiners.
fn is_stray_mark(char: Char) -> Bool {
  char == '\u{200b}' or (unicode.is_default_ignorable(char) and char.is_unsafe_to_print())
}

// The text without these characters, and with one plain space between its words.
fn tidied(text: Str, is_dropped: fn(Char) -> Bool) -> Text {
  unicode.words(unicode.split_where(text, is_dropped).join("")).join(" ")
}

// Names that differ only in case, spacing, invisible characters, the dot of an I or their kind of
// apostrophe or hyphen have the same key.
pub fn key(name: Str) -> Text {
  // Turkish pairs I with ı, and İ with i. Folding the case leaves İ as an i and a separate dot.
  unicode.nfc(key_with_dots(name).replace("ı", "i").replace("i\u{307}", "i"))
}

// Like `key`, but Turkish ı and İ differ from i and from each other, as they did in earlier
// versions.
fn key_with_dots(name: Str) -> Text {
  var plain = ""
  for char in unicode.name_key(tidied(name, unicode.is_default_ignorable)).chars {
    plain.push_char(plain_mark(char))
  }

  plain
}

table plain_mark(char: Char) -> Char {
  '\u{2018}' or '\u{2019}' or '\u{2bc}' => '\''
  '\u{2010}'..='\u{2014}'               => '-'
  else                                  => char
}

// No two of these are the same name.
pub spec fn all_differ(all_names: [Name]) -> Bool {
  every second in 0..all_names.size {
    every first in 0..second { key(all_names[first]) != key(all_names[second]) }
  }
}

// ---- Names in a meet's file
//
// Earlier versions told more spellings apart, so a file may have two names that are now the same.
// It's refused only for a `first_repeat`, and otherwise opens with its lookalikes numbered.

// The first name that repeats another, with nothing odd about either and the same dots on their Is.
// No version has let that in, so it comes from editing the file.
pub fn first_repeat(saved: [Name]) -> Name? {
  var seen = Set<Text>()
  for name in saved {
    if oddness(name) is :plain and not seen.add(key_with_dots(name)) { return name }
  }

  none
}

// Of the names that share a key, the least odd stays as it is, or the first if they're as odd as
// each other. The rest are numbered, as in "Bea Wu (2)", so that the coach can tell them apart.
pub fn number_lookalikes(saved: [Name]) -> List<Name> {
  claim result.size == saved.size

  keys = saved.map(name => key(name))
  ranks = saved.map(name => Int(oddness(name)))
  var numbered = copy saved, taken = Set.of(keys), kept = Set<Text>()
  for at in List.filled_by(saved.size, at => at).sorted_by(at => ranks[at]) {
    if not kept.add(keys[at]) { numbered[at] = with_free_number(saved[at], edit taken) }
  }

  numbered
}

// Numbers the name from 2 until its key isn't taken, and takes that key.
fn with_free_number(name: Name, edit taken: Set<Text>) -> Name {
  var number = 2
  while not taken.add(key("{name} ({number})")) { number += 1 }
  "{name} ({number})"
}

// These go from the least odd to the most.
type Oddness = plain | unusual_mark | hidden_char

fn oddness(name: Str) -> Oddness {
  if has_hidden_char(name) { return :hidden_char }

  // Folding the case can bring out an apostrophe, as it does from U+0149.
  if unicode.name_key(name).chars.any(char => plain_mark(char) != char) { return :unusual_mark }
  :plain
}

fn has_hidden_char(name: Str) -> Bool {
  name.chars.any(char => unicode.is_default_ignorable(char) or (char.is_space() and char != ' '))
}
