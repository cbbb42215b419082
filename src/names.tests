// Which names count as the same, from reading one to adding it on the screen or finding it in a
// file.
import random
import ./desk { Desk }
import ./examples { club_meet, swimmer, three_event_meet, two_team_meet, with_fixed }
import ./key_codes { escape, pasted }
import ./meet { Meet, NameTaken }
import ./relay
import ./sheet
import ./squad { Swimmer, Times }

// ---- Reading a name

expect parse("  Zoë   O'Neil ") == "Zoë O'Neil"
expect parse("Ali\u{200c}reza\u{200e}") == "Ali\u{200c}reza"
expect parse(each("", "  ", "\u{200b}", "Ann\x1b[2J")) is none

test "no invisible character stops a name from being read, or changes who it is" {
  for code in 0..0xe1000 {
    char = Char.of(u32(code)) else continue
    if not unicode.is_default_ignorable(char) { continue }
    expect parse("{char}Zoe {char}Wu{char}") is some(name) and key(name) == "zoe wu"
    expect parse("{char} {char}") is none
  }
}

test "a name that's pasted with direction marks around it is added" {
  var desk = Desk.new(club_meet())
  screen = desk.words("a{pasted("\u{202a}Zoe Wu\u{202c}")}\t1/1/1970\r")
  expect screen.contains("Zoe Wu 01/01/1970")
}

test "an invisible name is a blank one" {
  var desk = Desk.new(club_meet())
  expect desk.press("a\u{2060}\t15/6/1992\r").contains("Type a name.")
}

// ---- Adding a name that the meet already has

test "nobody can be listed twice" {
  var club = club_meet()
  twin = swimmer("ANN", none, 31, [0, 0, 0, 30])
  expect club.add_swimmer(twin) fails NameTaken { .. }
  expect club.replace_swimmer(1, twin) fails NameTaken { .. }
  expect club == club_meet()
  expect Meet.from_json(club.to_json().replace("Bob", " ann")) fails NameTaken { .. }

  club.replace_swimmer(0, twin)
  expect club.squad.swimmers[0] == twin
}

test "an event can't be listed twice" {
  var club = with_fixed(relay.all_open, relay.all_open)
  club.add_event("Event 2", :open, :medley)
  expect club.add_event("event 1", :men, :freestyle) fails NameTaken { .. }
  expect club.change_event(1, "Event 1", :open, :medley) fails NameTaken { .. }
  expect Meet.from_json(club.to_json().replace("Event 2", "Event 1")) fails NameTaken { .. }
}

fn expect_same_name(plain: Name, lookalike: Name) {
  for (first, second) in [(plain, lookalike), (lookalike, plain)] {
    var club = Meet.new("State Relays", examples.date("31/12/2027"))
    club.add_swimmer(swimmer(first, none, 30, [0, 0, 0, 30]))
    club.add_event(first, :open, :medley)
    club = Meet.from_json(club.to_json())
    expect club.squad.swimmers[0].name == first and club.events[0].name == first
    expect club.add_swimmer(swimmer(second, none, 30, [0, 0, 0, 30])) fails NameTaken { .. }
    expect club.add_event(second, :open, :medley) fails NameTaken { .. }
  }
}

// Spellings that look like "Bea Wu": with each of Unicode's spaces, and with each of its invisible
// characters that a name may hold.
fn lookalikes() -> List<Name> {
  var spellings = List<Text>()
  for code in 0..0xe1000 {
    char = Char.of(u32(code)) else continue
    if char.is_space() and char != ' ' { spellings.push("Bea{char}Wu") }
    if unicode.is_default_ignorable(char) and unicode.category(char) is not :unassigned {
      spellings.append(["{char}Bea Wu", "Be{char}a Wu", "Bea {char} Wu"])
    }
  }

  spellings.filter_map(spelling => Name.of(spelling))
}

test "names that look the same are the same, whichever came first" {
  for lookalike in lookalikes() { expect_same_name("Bea Wu", lookalike) }
}

test "any two apostrophes are the same in a name, and so are any two hyphens" {
  marks = each("'\u{2018}\u{2019}\u{2bc}", "-\u{2010}\u{2011}\u{2012}\u{2013}\u{2014}")
  for mark in marks.chars {
    expect parse("A{mark}B{mark}C") == "A{mark}B{mark}C"
    for other in marks.chars { expect_same_name("A{mark}B{mark}C", "a{other}b{other}c") }
  }
}

test "a name is the same in capitals or in small letters, in any alphabet" {
  for code in 0..0x20000 {
    char = Char.of(u32(code)) else continue
    name = "a{char}b"
    if unicode.is_upper(char) { expect_same_name(name, unicode.lower(name)) }
    if unicode.is_lower(char) { expect_same_name(name, unicode.upper(name)) }
  }
}

test "I is one letter with or without its dot, however that's typed" {
  letters = ["I", "i", "İ", "ı", "I\u{307}", "i\u{307}"]
  accent = each("", "\u{302}")
  expect_same_name("Al{each(letters)}{accent}", "Al{each(letters)}{accent}")
}

// ---- The same, through the forms

test "a pasted name with an unusual space isn't a second swimmer" {
  var desk = Desk.new(club_meet())
  expect desk.press("aBea Wu\t1/7/1960\r").contains("9 of 9 coming")
  name = each("Bea\u{a0}Wu", "Bea \u{2009}Wu", "Bea\u{3000}Wu", "Bea Wu\u{200b}")
  expect desk.press("a{name}\t1/7/1960\r").contains("Someone has that name already.")
}

test "a pasted name with an invisible character isn't a second swimmer" {
  var desk = Desk.new(club_meet())
  name = each("\u{feff}Bob", "Bob\u{2060}", "Bob\u{200d}", "Bo\u{ad}b")
  expect desk.press("a{name}\t15/6/1992\r").contains("Someone has that name already.")
}

test "a name that was saved with a no-break space can't be typed again plainly" {
  var desk = Desk.new(Meet.from_json(club_meet().to_json().replace("Bob", "Bob\u{a0}Wu")))
  expect desk.press("aBob Wu\t15/6/1992\r").contains("Someone has that name already.")
}

test "a name with another kind of apostrophe or hyphen isn't a second swimmer" {
  var desk = Desk.new(two_team_meet())
  expect desk.press("aJo Lee-Wu\t1/1/1982\raIvy ONeil\t1/1/1982\r").contains("11 of 11 coming")
  name = each("Ivy O\u{2019}Neil", "Jo Lee\u{2013}Wu")
  expect desk.press("a{name}\t1/1/1982\r").contains("Someone has that name already.")
}

test "a Turkish name isn't a second swimmer in capitals, or without its dots" {
  var desk = Desk.new(three_event_meet())
  expect desk.press("aAyşe Yılmaz\t1/1/1982\raDeniz Çelik\t1/1/1982\r").contains("12 of 12 coming")
  name = each("Ayşe YILMAZ", "Ayşe Yilmaz", "Deniz ÇELİK")
  expect desk.press("a{name}\t1/1/1982\r").contains("Someone has that name already.")
  expect desk.press(escape).contains("Ayşe Yılmaz")
}

test "a Turkish name isn't a second event in capitals" {
  var desk = Desk.new(three_event_meet())
  expect desk.press("\taKarışık\raKARIŞIK\r").contains("Another event has that name.")
}

test "any other accent makes a different name" {
  var desk = Desk.new(three_event_meet())
  (first, second) = each(("Zoë Wu", "Zoe Wu"), ("Loïc", "Loic"), ("Í", "İ"), ("Żak", "Zak"))
  expect desk.press("a{first}\t1/1/1982\ra{second}\t1/1/1982\r").contains("12 of 12 coming")
}

test "every kind of I sorts as i, on the Squad page and in the sheet" {
  var desk = Desk.new(three_event_meet())
  screen = desk.press("aİlker\t1/1/1982\raIan\t1/1/1982\raırmak\t1/1/1982\r")
  on_page = screen.lines().filter_map(line => line.strip_prefix("│✓"))
  written = sheet.text(desk.app().plan)
  for rows in [on_page, written.lines()] {
    expect rows
      .filter_map(row => row.words().first())
      .join(" ")
      .ends_with("Hil Ian İlker ırmak Ivy Jan")
  }
}

// ---- Opening a file that has lookalikes

test "a file that already has lookalikes opens, with the odd ones numbered" {
  var club = with_fixed([0, 1, none, none], [none, 3, 2, none])
  club.add_event("Event 2", :open, :medley)
  saved = club.to_json()
    .replace("Ann", "Bob\u{a0}")
    .replace("Cat", "\u{feff}Bob")
    .replace("Dev", "Bob (2)")
    .replace("Eve\"", "Eve\u{2060}\"")
    .replace("Event 2", "Event\u{a0}1")
  expected = saved
    .replace("Bob\u{a0}", "Bob\u{a0} (3)")
    .replace("\u{feff}Bob", "\u{feff}Bob (4)")
    .replace("Event\u{a0}1", "Event\u{a0}1 (2)")
  expect Meet.from_json(saved).to_json() == expected
  expect Meet.from_json(expected).to_json() == expected
}

// No earlier version counted two of these as the same. U+0149 is an apostrophe and an n in one.
const once_distinct: List<Name> = [
  "O'Neil",
  "O\u{2019}Neil",
  "o\u{2bc}neil",
  "O'Neil (2)",
  "O\u{2018}Neil (2)",
  "O\u{2019}Neil (3)",
  "O-Neil",
  "O\u{2014}Neil",
  "'n",
  "\u{149}",
  "O'Neıl",
  "O'NEİL",
  "O\u{2019}Neıl",
  "O'NEİL (2)",
]

test "a file opens whatever lookalikes it has, and only the repeats are numbered" (seed: u32) {
  var rng = random.new(seed), spellings = copy once_distinct
  rng.shuffle(edit spellings)
  spellings.truncate(rng.below(spellings.size + 1))
  club = Meet.from_json(meet.json_with_names(spellings))

  opened = club.squad.swimmers.map(member => member.name)
  expect opened.size == spellings.size and club.events.map(event => event.name) == opened
  var unchanged = 0
  for at, name in opened {
    expect name.starts_with(spellings[at])
    if name == spellings[at] { unchanged += 1 }
  }

  expect unchanged == Set.of(spellings.map(name => key(name))).size
}

test "of two names with a curly apostrophe, the one with a hidden character is still the odd one" {
  saved =
    club_meet().to_json().replace("Ann", "O\u{2019}Neil\u{2060}").replace("Bob", "O\u{2019}Neil")
  expect Meet.from_json(saved).to_json() == saved.replace("\u{2060}", "\u{2060} (2)")
}

test "a file that repeats one spelling of a Turkish name is refused" {
  saved = club_meet().to_json().replace("Ann", "Işık").replace("Bob", "IŞIK")
  expect Meet.from_json(saved.replace("Cat", each("Işık", "IŞIK"))) fails NameTaken { .. }
}

test "a file is refused for the first plain name that it repeats, and not for an odd one" {
  odd: List<Name> = ["O\u{2019}Neil", "O\u{2019}Neil", "Bea\u{a0}Wu", "Bea\u{a0}Wu"]
  expect Meet.from_json(meet.json_with_names(odd)).squad.swimmers.map(member => member.name)
    == [odd[0], "{odd[1]} (2)", odd[2], "{odd[3]} (2)"]
  repeats = meet.json_with_names(odd + ["Ann", "Bob", "BOB", "ANN"])
  expect Meet.from_json(repeats) fails NameTaken { name: "BOB" }
}

test "a file with both kinds of apostrophe opens with the curly one numbered" {
  var club = two_team_meet()
  club.add_swimmer(examples.swimmer("Zoe", none, 60, [0, 0, 0, 40]))
  screen = Desk.new(Meet.from_json(club.to_json().replace("Zoe", "Ivy O\u{2019}Neil"))).words("")
  expect screen.contains("Ivy O'Neil 01/01/1982")
  expect screen.contains("Ivy O\u{2019}Neil (2) 15/06/1967")
}

test "a file with a Turkish name twice opens with the later one numbered, and the same teams" {
  var club = three_event_meet()
  for name in ["Ayşe Yılmaz", "Twin"] {
    club.add_swimmer(Swimmer { name, born: examples.date("1/1/1982"), times: Times { free: 2500 } })
  }

  var desk = Desk.new(Meet.from_json(club.to_json().replace("Twin", "Ayşe YILMAZ")))
  screen = desk.words("")
  expect screen.contains("12 of 12 coming")
  expect screen.contains("Ayşe Yılmaz 01/01") and screen.contains("Ayşe YILMAZ (2) 01/01")
  expect desk.times("\t").starts_with("1:51.00")
}
