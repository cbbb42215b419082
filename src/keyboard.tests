// What term_ui is given, if the input arrives in two pieces.
fn passed_on(input: Str, cut: Size) -> List<u8> {
  var backlog = Backlog.new()
  backlog.add(input.bytes[..cut])
  backlog.add(input.bytes[cut..])
  if backlog.patience() is not none { backlog.give_up() }
  backlog.ready
}

// Arrows, other keys, the mouse and pastes, as various terminals send them.
const sequences: List<Text> = [
  "\x1b[A",
  "\x1bOD",
  "\x1b[1;5C",
  "\x1bOd",
  "\x1b[H",
  "\x1b[4~",
  "\x1b[3^",
  "\x1b[Z",
  "\x1bOP",
  "\x1b[[A",
  "\x1b[15~",
  "\x1b[13;2u",
  "\x1b[<0;5;7M",
  "\x1b[Mabc",
  "\x1b[200~Zoe [Wu]\x1b[201~",
  "\x1b[200~\x1b\t\x1b[d\x1b\x1b[201~",
]

test "a terminal's sequence is left alone wherever it's cut, and an Esc beside it is a key" {
  sequence = each(sequences)
  input = "\x1b{sequence}\x1b"
  expect passed_on(input, each(0..=input.size)) == "{escape_key}{sequence}{escape_key}".bytes
}

test "Esc is a key before any shortcuts" {
  start = each("", "[", "]", "[[", "[1", "]1", "[]", "O")
  for shortcut in "abcdfmoqstuwx1234[] \t\r".chars {
    keys = "{start}{shortcut}"
    is_rxvt_arrow = keys is "Oa" | "Ob" | "Oc" | "Od"
    expect (passed_on("\x1b{keys}", 1) == "{escape_key}{keys}".bytes) != is_rxvt_arrow
  }
}

test "a paste arrives whole, however long it's held up at any byte" {
  paste = "\x1b[200~dad\x1b[201~".bytes
  cut = each(0..paste.size)
  var backlog = Backlog.new()
  backlog.add(paste[..cut])
  if backlog.patience() is not none { backlog.give_up() }
  backlog.add(paste[cut..])
  expect backlog.ready.ends_with(paste)
}
