import random
import unicode
import ./examples { club_meet, swimmer }

test "nobody can be listed twice" {
  var club = club_meet()
  twin = swimmer("ANN", none, 31, [0, 0, 0, 30])
  expect club.add_swimmer(twin) fails NameTaken { .. }
  expect club.replace_swimmer(1, twin) fails NameTaken { .. }
  expect club == club_meet()
  expect Meet.from_json(club.to_json().replace("Bob", " ann")) fails NameTaken { .. }

  club.replace_swimmer(0, twin)
  expect club.squad.swimmers[0] == twin
}

// Spellings that look like "Bea Wu": with each of Unicode's spaces, and with each of its invisible
// characters that a name may hold.
fn lookalikes() -> List<Name> {
  var spellings = List<Text>()
  for code in 0..0xe1000 {
    char = Char.of(u32(code)) else continue
    if char.is_space() and char != ' ' { spellings.push("Bea{char}Wu") }
    if unicode.is_default_ignorable(char) and unicode.category(char) is not :unassigned {
      spellings.append(["{char}Bea Wu", "Be{char}a Wu", "Bea {char} Wu"])
    }
  }

  spellings.filter_map(spelling => Name.of(spelling))
}

fn expect_same_name(plain: Name, lookalike: Name) {
  for (first, second) in [(plain, lookalike), (lookalike, plain)] {
    var club = Meet.new("State Relays", examples.date("31/12/2027"))
    club.add_swimmer(swimmer(first, none, 30, [0, 0, 0, 30]))
    club.add_event(first, :open, :medley)
    club = Meet.from_json(club.to_json())
    expect club.squad.swimmers[0].name == first and club.events[0].name == first
    expect club.add_swimmer(swimmer(second, none, 30, [0, 0, 0, 30])) fails NameTaken { .. }
    expect club.add_event(second, :open, :medley) fails NameTaken { .. }
  }
}

test "names that look the same are the same, whichever came first" {
  for lookalike in lookalikes() { expect_same_name("Bea Wu", lookalike) }
}

test "any two apostrophes are the same in a name, and so are any two hyphens" {
  marks = each("'\u{2018}\u{2019}\u{2bc}", "-\u{2010}\u{2011}\u{2012}\u{2013}\u{2014}")
  for mark in marks.chars {
    expect names.parse("A{mark}B{mark}C") == "A{mark}B{mark}C"
    for other in marks.chars { expect_same_name("A{mark}B{mark}C", "a{other}b{other}c") }
  }
}

test "a name is the same in capitals or in small letters, in any alphabet" {
  for code in 0..0x20000 {
    char = Char.of(u32(code)) else continue
    name = "a{char}b"
    if unicode.is_upper(char) { expect_same_name(name, unicode.lower(name)) }
    if unicode.is_lower(char) { expect_same_name(name, unicode.upper(name)) }
  }
}

test "I is one letter with or without its dot, however that's typed" {
  letters = ["I", "i", "İ", "ı", "I\u{307}", "i\u{307}"]
  accent = each("", "\u{302}")
  expect_same_name("Al{each(letters)}{accent}", "Al{each(letters)}{accent}")
}

// No earlier version counted two of these as the same. U+0149 is an apostrophe and an n in one.
const once_distinct: List<Name> = [
  "O'Neil",
  "O\u{2019}Neil",
  "o\u{2bc}neil",
  "O'Neil (2)",
  "O\u{2018}Neil (2)",
  "O\u{2019}Neil (3)",
  "O-Neil",
  "O\u{2014}Neil",
  "'n",
  "\u{149}",
  "O'Neıl",
  "O'NEİL",
  "O\u{2019}Neıl",
  "O'NEİL (2)",
]

test "a file opens whatever lookalikes it has, and only the repeats are numbered" (seed: u32) {
  var rng = random.new(seed), spellings = copy once_distinct
  rng.shuffle(edit spellings)
  spellings.truncate(rng.below(spellings.size + 1))
  swimmers = spellings.map(name => swimmer(name, none, 30, [0, 0, 0, 30]))
  club = Meet.from_json(json.encode(SavedMeet {
    name: "State Relays",
    squad: Squad { age_date: examples.date("31/12/2027"), swimmers },
    events: spellings.map(name => Event { name, category: :open, relay: :medley }),
  }))

  opened = club.squad.swimmers.map(member => member.name)
  expect opened.size == spellings.size and club.events.map(event => event.name) == opened
  var unchanged = 0
  for at, name in opened {
    expect name.starts_with(spellings[at])
    if name == spellings[at] { unchanged += 1 }
  }

  expect unchanged == Set.of(spellings.map(name => names.key(name))).size
}

test "of two names with a curly apostrophe, the one with a hidden character is still the odd one" {
  saved =
    club_meet().to_json().replace("Ann", "O\u{2019}Neil\u{2060}").replace("Bob", "O\u{2019}Neil")
  expect Meet.from_json(saved).to_json() == saved.replace("\u{2060}", "\u{2060} (2)")
}

test "a file that repeats one spelling of a Turkish name is refused" {
  saved = club_meet().to_json().replace("Ann", "Işık").replace("Bob", "IŞIK")
  expect Meet.from_json(saved.replace("Cat", each("Işık", "IŞIK"))) fails NameTaken { .. }
}

test "a meet reads back as it was saved" {
  expect Meet.from_json(club_meet().to_json()) == club_meet()
}

// One event, with two teams.
fn with_fixed(first: Places, second: Places) -> Meet {
  var club = club_meet()
  club.add_event("Event 1", :open, :medley)
  for entry, fixed in [first, second] {
    club.add_entry(0, :from_160)
    club.set_fixed(0, entry, fixed)
  }

  club
}

test "a file that already has lookalikes opens, with the odd ones numbered" {
  var club = with_fixed([0, 1, none, none], [none, 3, 2, none])
  club.add_event("Event 2", :open, :medley)
  saved = club.to_json()
    .replace("Ann", "Bob\u{a0}")
    .replace("Cat", "\u{feff}Bob")
    .replace("Dev", "Bob (2)")
    .replace("Eve\"", "Eve\u{2060}\"")
    .replace("Event 2", "Event\u{a0}1")
  expected = saved
    .replace("Bob\u{a0}", "Bob\u{a0} (3)")
    .replace("\u{feff}Bob", "\u{feff}Bob (4)")
    .replace("Event\u{a0}1", "Event\u{a0}1 (2)")
  expect Meet.from_json(saved).to_json() == expected
  expect Meet.from_json(expected).to_json() == expected
}

test "an event can't be listed twice" {
  var club = with_fixed(relay.all_open, relay.all_open)
  club.add_event("Event 2", :open, :medley)
  expect club.add_event("event 1", :men, :freestyle) fails NameTaken { .. }
  expect club.change_event(1, "Event 1", :open, :medley) fails NameTaken { .. }
  expect Meet.from_json(club.to_json().replace("Event 2", "Event 1")) fails NameTaken { .. }
}

test "nobody can be fixed twice in one event, though they can in two" {
  before = with_fixed([0, none, none, none], [none, 1, none, none])
  var club = copy before
  expect club.set_fixed(0, 1, [2, 1, 0, none]) fails AlreadyFixed { swimmer: 0 }
  expect club.set_fixed(0, 1, [none, 1, 1, none]) fails AlreadyFixed { swimmer: 1 }
  expect club == before

  club.add_event("Event 2", :open, :medley)
  club.add_entry(1, :from_160)
  club.set_fixed(1, 0, [0, 1, none, none])
  expect Meet.from_json(club.to_json()) == club
}

fn fixed_names(club: Meet) -> List<Text> {
  club.events[0].entries.flat_map(entry => entry.fixed.map(place => {
    if place is some(at) { club.squad.swimmers[at].name } else { "" }
  }))
}

test "deleting a swimmer opens their place, and leaves everyone else in theirs" {
  var club = with_fixed([7, none, 0, 3], [4, 1, none, 2])
  removed = each(0..8)
  name = club.squad.swimmers[removed].name
  expected = fixed_names(club).map(fixed => fixed.replace(name, ""))
  club.remove_swimmer(removed)
  expect fixed_names(club) == expected
}

fn compact_json(club: Meet) -> Text { club.to_json().lines().map(line => line.trim()).join("") }

test "a file that fixes someone who isn't in the squad is refused" {
  saved = compact_json(with_fixed([7, none, none, none], relay.all_open))
  expect Meet.from_json(saved.replace("[7,", "[8,")) fails json.Error { .. }
}

test "a file that fixes someone twice in an event is refused" {
  saved = compact_json(with_fixed([7, none, none, none], [6, none, none, none]))
  expect Meet.from_json(saved.replace("[7,", "[6,")) fails json.Error { .. }
}

test "deleting a swimmer leaves the same people sitting out" {
  var club = with_fixed(relay.all_open, relay.all_open)
  club.set_sitting_out(0, [0, 3, 7])
  removed = each(0..8)
  expected = ["Ann", "Dev", "Hal"].filter(name => name != club.squad.swimmers[removed].name)
  club.remove_swimmer(removed)
  expect club.events[0].sitting_out.map(at => club.squad.swimmers[at].name).join(" ")
    == expected.join(" ")
}

test "sitting out is saved, and a file that marks someone who isn't in the squad is refused" {
  var club = with_fixed(relay.all_open, relay.all_open)
  club.set_sitting_out(0, [7])
  expect Meet.from_json(club.to_json()) == club
  expect Meet.from_json(compact_json(club).replace("[7]", "[8]")) fails json.Error { .. }
}

test "a copy goes below its original, with its teams and the same people sitting out" {
  var club = examples.three_event_meet()
  original = each(0..3)
  club.add_entry(original, :from_200)
  club.set_fixed(original, 1, [none, 9, none, 1])
  club.set_sitting_out(original, [1, 4])
  var expected = copy club.events
  expected.insert(original + 1, Event {
    name: "Final",
    category: :women,
    relay: :medley,
    entries: [Entry { band: :from_160 }, Entry { band: :from_200, fixed: [none, 9, none, 1] }],
    sitting_out: [1, 4],
  })

  club.copy_event(original, "Final", :women, :medley)
  expect club.events == expected and Meet.from_json(club.to_json()) == club
}

test "a copy is refused if its name is taken, or it would fix someone in too many events" {
  var club = examples.limited_meet(2)
  club.set_fixed(0, 0, [2, 1, 0, none])
  club.copy_event(0, "Event 4", :open, :freestyle)
  before = copy club
  expect club.copy_event(2, "event 4", :open, :freestyle) fails NameTaken { .. }
  expect club.copy_event(each(0, 1), "Event 5", :open, :medley) fails OverLimit {
    name: "Ann",
    limit: 2,
  }

  expect club == before

  // They aren't fixed in this one, so their limit doesn't stop its copy.
  club.copy_event(2, "Event 5", :open, :freestyle)
}
