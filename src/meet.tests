import ./examples { club_meet, swimmer, with_fixed }

// A file that has a swimmer and an event of each name, whether or not a meet would accept them.
pub fn json_with_names(all_names: [Name]) -> Text {
  swimmers = all_names.map(name => swimmer(name, none, 30, [0, 0, 0, 30]))
  json.encode(SavedMeet {
    name: "State Relays",
    squad: Squad { age_date: examples.date("31/12/2027"), swimmers },
    events: all_names.map(name => Event { name, category: :open, relay: :medley }),
  })
}

test "a meet reads back as it was saved" {
  expect Meet.from_json(club_meet().to_json()) == club_meet()
}

test "nobody can be fixed twice in one event, though they can in two" {
  before = with_fixed([0, none, none, none], [none, 1, none, none])
  var club = copy before
  expect club.set_fixed(0, 1, [2, 1, 0, none]) fails AlreadyFixed { swimmer: 0 }
  expect club.set_fixed(0, 1, [none, 1, 1, none]) fails AlreadyFixed { swimmer: 1 }
  expect club == before

  club.add_event("Event 2", :open, :medley)
  club.add_entry(1, :from_160)
  club.set_fixed(1, 0, [0, 1, none, none])
  expect Meet.from_json(club.to_json()) == club
}

fn fixed_names(club: Meet) -> List<Text> {
  club.events[0].entries.flat_map(entry => entry.fixed.map(place => {
    if place is some(at) { club.squad.swimmers[at].name } else { "" }
  }))
}

test "deleting a swimmer opens their place, and leaves everyone else in theirs" {
  var club = with_fixed([7, none, 0, 3], [4, 1, none, 2])
  removed = each(0..8)
  name = club.squad.swimmers[removed].name
  expected = fixed_names(club).map(fixed => fixed.replace(name, ""))
  club.remove_swimmer(removed)
  expect fixed_names(club) == expected
}

fn compact_json(club: Meet) -> Text { club.to_json().lines().map(line => line.trim()).join("") }

test "a file that fixes someone who isn't in the squad is refused" {
  saved = compact_json(with_fixed([7, none, none, none], relay.all_open))
  expect Meet.from_json(saved.replace("[7,", "[8,")) fails json.Error { .. }
}

test "a file that fixes someone twice in an event is refused" {
  saved = compact_json(with_fixed([7, none, none, none], [6, none, none, none]))
  expect Meet.from_json(saved.replace("[7,", "[6,")) fails json.Error { .. }
}

test "deleting a swimmer leaves the same people sitting out" {
  var club = with_fixed(relay.all_open, relay.all_open)
  club.set_sitting_out(0, [0, 3, 7])
  removed = each(0..8)
  expected = ["Ann", "Dev", "Hal"].filter(name => name != club.squad.swimmers[removed].name)
  club.remove_swimmer(removed)
  expect club.events[0].sitting_out.map(at => club.squad.swimmers[at].name).join(" ")
    == expected.join(" ")
}

test "sitting out is saved, and a file that marks someone who isn't in the squad is refused" {
  var club = with_fixed(relay.all_open, relay.all_open)
  club.set_sitting_out(0, [7])
  expect Meet.from_json(club.to_json()) == club
  expect Meet.from_json(compact_json(club).replace("[7]", "[8]")) fails json.Error { .. }
}

test "a copy goes below its original, with its teams and the same people sitting out" {
  var club = examples.three_event_meet()
  original = each(0..3)
  club.add_entry(original, :from_200)
  club.set_fixed(original, 1, [none, 9, none, 1])
  club.set_sitting_out(original, [1, 4])
  var expected = copy club.events
  expected.insert(original + 1, Event {
    name: "Final",
    category: :women,
    relay: :medley,
    entries: [Entry { band: :from_160 }, Entry { band: :from_200, fixed: [none, 9, none, 1] }],
    sitting_out: [1, 4],
  })

  club.copy_event(original, "Final", :women, :medley)
  expect club.events == expected and Meet.from_json(club.to_json()) == club
}

test "a copy is refused if its name is taken, or it would fix someone in too many events" {
  var club = examples.limited_meet(2)
  club.set_fixed(0, 0, [2, 1, 0, none])
  club.copy_event(0, "Event 4", :open, :freestyle)
  before = copy club
  expect club.copy_event(2, "event 4", :open, :freestyle) fails NameTaken { .. }
  expect club.copy_event(each(0, 1), "Event 5", :open, :medley) fails OverLimit {
    name: "Ann",
    limit: 2,
  }

  expect club == before

  // They aren't fixed in this one, so their limit doesn't stop its copy.
  club.copy_event(2, "Event 5", :open, :freestyle)
}
