// These tests type into the view, which a Session runs with no terminal.
import random
import ./app { Row }
import ./desk {
  Desk, event_moves, expect_nobody_overused, freestyle_desk, has_times, medley_desk,
  own_limits_desk, set_meet_limit, set_own_limit, teams_by_event, to_event, to_team,
}
import ./examples { club_meet, limited_meet, three_event_meet, two_team_meet }
import ./key_codes { down, end, erase_field, escape, home, pasted, right, up }
import ./plan { Plan }
import ./relay
import ./sheet

test "a new meet asks for its name and date, and goes back to the field that's wrong" {
  var desk = Desk.new(none)
  expect desk.press("\r").contains("Type a name.")
  expect desk.press("State Relays\r").contains("Type a date as day/month/year")
  screen = desk.press("31/12/2027\r")
  expect screen.contains("State Relays") and screen.contains("Ages on 31/12/2027")
}

test "Esc quits if there's no meet yet" {
  var desk = Desk.new(none)
  _ = desk.press(escape)
  expect desk.session.has_quit()
}

test "the meet's date can be changed, and Esc leaves it as it was" {
  var desk = Desk.new(none)
  _ = desk.press("State Relays\t31/12/2027\r")
  expect desk.press("m\t{erase_field}1/5/2027{escape}").contains("Ages on 31/12/2027")
  expect desk.press("m\t{erase_field}1/5/2027\r").contains("Ages on 01/05/2027")
}

test "undo brings back a deleted swimmer, in their fixed place" {
  var desk = freestyle_desk()
  expect desk.press("f\td").contains("Deleted Ann. Press u to undo.")
  expect desk.teams("\t") == ["Eve* Dev* Bob* Cat"]
  screen = desk.press("u")
  expect screen.contains("8 of 8 coming") and not screen.contains("Deleted")
  expect desk.teams("") == ["Eve* Dev* Bob* Ann*"]
  expect desk.press("uuuu").contains("nothing to undo") and desk.app().plan.meet == club_meet()
}

// Single keys, and whole forms, which random letters would never fill in.
const moves: List<Text> = [
  "\t",
  "\r",
  " ",
  "1",
  "2",
  "3",
  "4",
  "b",
  "c",
  "d",
  "f",
  "o",
  "s",
  "t",
  "u",
  "x",
  "[",
  "]",
  up,
  down,
  down,
  end,
  escape,
  "t\r",
  "x \r",
  "{home}cFINAL\r",
  "aEvent 2\t\t{right}\r",
  "aIvy\t1/1/1950\tf\t50\t50\t50\t50\r",
  "m\t{erase_field}1/1/2000\r",
  "m\t\t{erase_field}1\r",
]

test "whatever is pressed, the teams are up to date and it can all be undone" (seed: u32) {
  var rng = random.new(seed), desk = freestyle_desk()
  desk.session.resize((1 + rng.below(100), 1 + rng.below(30)))
  for _ in 0..40 {
    _ = desk.press(moves[rng.below(moves.size)])
    plan = desk.app().plan
    expect plan.teams == Plan.new(Meet.from_json(plan.meet.to_json())).teams
  }

  _ = desk.press(escape)
  _ = desk.press("u".repeat(desk.app().history.size))
  expect desk.app().plan.meet == club_meet()
}

// What the screen has to show for each team on the sheet: its heading, and then its four legs.
fn teams_on_sheet(plan: Plan) -> List<List<Text>> {
  var teams = List<List<Text>>()
  for line in sheet.text(plan).replace(",", "").lines() {
    match line.words().list() {
      ["Team", number, "band", band, _, _, ages, _, _, time] => {
        teams.push(["Team {number}, {band} Ages {ages} {time}"])
      }
      [leg, stroke, name, _born, age, time] if leg is "1" | "2" | "3" | "4" => {
        teams[teams.size - 1].push("{leg} {stroke} {name} {age} {time}")
      }
      else => {}
    }
  }

  teams
}

// Keys that change who is in the teams.
const team_moves: List<Text> = [
  "f",
  "o",
  "[",
  "]",
  "u",
  up,
  down,
  "b{up}\r",
  "b{down}\r",
  "1{down}\r{escape}",
  "4{down}s{escape}",
  "\t{down} \t",
]

test "the sheet has the teams that are on the screen" (seed: u32) {
  var club = club_meet()
  for event, kind in relay.Relay.all {
    club.add_event("Event {event + 1}", :open, kind)
    for band in [relay.Band.from_160, :from_240] { club.add_entry(event, band) }
  }

  var rng = random.new(seed), desk = Desk.new(club)
  _ = desk.press("\t{down}")
  for _ in 0..8 { _ = desk.press(team_moves[rng.below(team_moves.size)]) }

  rows = desk.app().rows()
  var written = teams_on_sheet(desk.app().plan)
  desk.return_to_relays()
  _ = desk.press(up.repeat(rows.size))
  for row in rows {
    screen = desk.words("").replace(" * ", " ")
    if row.entry is some(entry) and desk.app().plan.teams[row.event][entry] is not none {
      lines = written.remove(0)
      expect lines.size == 5 and lines.all(line => screen.contains(line))
    }

    _ = desk.press(down)
  }

  expect written.is_empty()
}

test "a swap that changes another team says so, unless that one is fixed" {
  var desk = Desk.new(two_team_meet())
  expect desk.teams("\t{down}")[0] == "Dee Cat Bea Ann"
  screen = desk.words("1{down}s")
  expect has_times(screen, "2:11.00", "2:18.00") and screen.contains("Team 2 changed.")

  with_fixed = desk.words("u{down}f{up}1{down}s")
  expect has_times(with_fixed, "2:11.00", "2:22.00") and desk.app().notice is none
}

test "a new band that fills or empties another team says so" {
  var desk = Desk.new(two_team_meet())
  filled = desk.words("{end} {up} \t{down}b{up}\r")
  expect filled.contains("Team 1 120-159 no team") and filled.contains("Team 2 160-199 2:06.00")
  expect filled.contains("Team 2 changed.")

  emptied = desk.words("b{down}\r")
  expect has_times(emptied, "2:06.00", "no team") and emptied.contains("Team 2 now has no team.")
}

test "after any change to a team's places or band, just the other teams that changed are named" (
  seed: u32,
) {
  var rng = random.new(seed), club = club_meet()
  for at in 0..6 {
    var seconds = [30; 4]
    for edit time in seconds { time += rng.below(20) }
    club.add_swimmer(examples.swimmer("S{at}", none, 25 + rng.below(50), seconds))
  }

  club.add_event("Event 1", :open, relay.Relay.all[rng.below(2)])
  for _ in 0..4 { club.add_entry(0, relay.Band.all[2 + rng.below(2)]) }

  var desk = Desk.new(club)
  _ = desk.press("\t")
  for _ in 0..6 {
    (entry, leg) = (rng.below(4), 1 + rng.below(4))
    choice = "{leg}{down.repeat(rng.below(6))}"
    actions: List<Text> = ["f", "o", "b{up}\r", "b{down}\r", "{choice}\r", "{leg}{down}s", "{leg}o"]
    before = desk.app().plan.teams[0]
    screen = desk.words("{home}{down.repeat(entry + 1)}{actions[rng.below(actions.size)]}")
    for other, team in desk.app().plan.teams[0] {
      is_named = other != entry and team != before[other]
      expect screen.contains("Team {other + 1} changed.") == (is_named and team is not none)
      expect screen.contains("Team {other + 1} now has no team.") == (is_named and team is none)
    }

    _ = desk.press(escape)
  }
}

test "a message about other events keeps the one about a deletion or other teams" {
  var desk = Desk.new(limited_meet(1))
  expect desk.words("\td")
    .contains("Deleted Event 1. Press u to undo. This changes who swims in Event 2; Event 3.")
  expect not desk.press("u").contains("This changes")
  expect desk.words("t\r{up}b{up}\r").contains("Team 2 changed. This changes who swims in Event 2.")
}

test "after any change to an event or its teams, just the other events that changed are named" (
  seed: u32,
) {
  var rng = random.new(seed), desk = Desk.new(limited_meet(1 + rng.below(2)))
  _ = desk.press("\t")
  for _ in 0..12 {
    rows = desk.app().rows()
    if rows.is_empty() { break }
    row = rng.below(rows.size)
    before = desk.app().plan

    // On a team, the Tab that's meant for an event's form leads to the Squad page, which names
    // none.
    is_on_relays = desk.app().page is :relays
    _ = desk.press("{home}{down.repeat(row)}{event_moves[rng.below(event_moves.size)]}")

    message = desk.app().notice?.text else ""
    named = message.cut_text("who swims in").1 else ""
    for name, teams in teams_by_event(desk.app().plan) {
      is_other = is_on_relays and name != before.meet.events[rows[row].event].name
      expect named.contains(name) == (is_other and teams != teams_by_event(before)[name])
    }

    _ = desk.press(escape)
  }
}

fn event_names(meet: Meet) -> Text { meet.events.map(event => event.name).join(", ") }

// What the copy's form holds, if it's open.
fn copy_form(edit desk: Desk, keys: Str) -> forms.EventForm? {
  _ = desk.press(keys)
  some(:event_copy(_, form)) = desk.app().dialog else return none
  form
}

test "a copy goes below its original and is selected, and one u takes it away" {
  var desk = Desk.new(three_event_meet())
  expect copy_form(edit desk, "\tc") == forms.EventForm { name: "", category: 0, relay: 0 }
  expect desk.times("Event 4\r") == "2:06.00, 2:06.00, 2:06.00, 2:06.00"
  app = desk.app()
  expect event_names(app.plan.meet) == "Event 1, Event 4, Event 2, Event 3"
  expect app.selected_row() == Row { event: 1, entry: none }
  expect desk.press("").contains("Event 4: Open freestyle relay") and app.notice is none
  expect app.plan.meet.events.all(event => event.entries == [relay.Entry { band: :from_160 }])
  expect desk.sheet_headings() == "Event 1, Event 4, Event 2, Event 3"
  expect desk.press("u").contains("Event 1: Open") and desk.app().plan.meet == three_event_meet()
}

// Event 1 has three teams, with Jan fixed in the first and Bea sitting out, and Event 4 is its
// copy.
fn copied_desk() -> Desk {
  var desk = Desk.new(three_event_meet())
  _ = desk.press("\tt\rt{home}{down.repeat(3)}\r{to_team(1)}")
  desk.point_at(2, "Jan")
  _ = desk.press("\r{home}x{down} \rcEvent 4\r")
  desk
}

test "a copy has the same bands, fixed places and people sitting out" {
  var desk = copied_desk()
  expect desk.words("").count("2:14.00") == 2
  for at, event in desk.app().plan.meet.events[..2] {
    expect event.sitting_out == [1]
      and event.entries == [
        relay.Entry { band: :from_160, fixed: [none, 9, none, none] },
        relay.Entry { band: :from_160 },
        relay.Entry { band: :from_200 },
      ]
    screen = desk.words("{home}{down.repeat(4 * at)}")
    expect screen.contains("Sitting out: Bea │")
  }

  expect desk.times("") == "2:14.00, 2:22.00, no team, 2:14.00, 2:22.00, no team, 2:06.00, 2:06.00"
}

test "a change to a copy leaves its original alone, and the other way round" {
  var desk = copied_desk()
  (changed, other) = each((1, 0), (0, 1))
  before = desk.app().plan.meet.events[other]
  times = desk.times("{home}{down.repeat(4 * changed + 1)}o{up}x{down} \r")
    .split_text(", ")
    .map(time => copy time)
  expect times[3 * changed] == "2:06.00" and times[3 * other] == "2:14.00"
  expect desk.app().plan.meet.events[other] == before

  _ = desk.press("{down}b{down}\r")
  events = desk.app().plan.meet.events
  expect events[changed].entries[0].band is :from_200 and events[other] == before
}

test "a copy needs a name of its own, and Esc adds nothing" {
  var desk = Desk.new(three_event_meet())
  expect desk.press("\t{to_event(2)}c\r").contains("Type a name.")
  expect desk.press("{each("event 3", "Event 2")}\r").contains("Another event has that name.")
  _ = desk.press(escape)
  expect desk.press("u").contains("nothing to undo") and desk.app().plan.meet == three_event_meet()
}

test "c does nothing on a team, or with no events" {
  var desk = Desk.new(each(three_event_meet(), club_meet()))
  screen = desk.press("\t{to_team(2)}")
  expect desk.press("c") == screen and not screen.contains("copy")
}

test "a copy can be another kind of relay, and keeps its fixed places even so" {
  var desk = Desk.new(three_event_meet())
  _ = desk.press("\t{to_team(1)}")
  desk.point_at(1, "Ann")
  expect desk.times("\r{up}cEvent 4\t\t{right}\r") == "2:06.00, no team, 2:06.00, 2:06.00"
  screen = desk.words(down)
  expect screen.contains("1 Back * Ann") and screen.contains("Ann has no back time.")
  expect desk.press(home).contains("Event 1: Open freestyle relay")
  expect copy_form(edit desk, "{to_event(2)}c")
    == forms.EventForm { name: "", category: 0, relay: 1 }

  expect desk.press("Event 5\t{right}\r").contains("Event 5: Women's medley relay")
  expect desk.press("cEvent 6\r").contains("Event 6: Women's medley relay")
}

test "a copy's message names just the other events that it alters" {
  var desk = Desk.new(three_event_meet())
  expect desk.times("{set_meet_limit("2")}\tcEvent 4\r") == "2:06.00, 2:06.00, 2:22.00, 2:22.00"
  expect desk.press("").contains("This changes who swims in Event 2.")
}

test "a copy's message names the original, if it alters who swims there" {
  var club = limited_meet(2)
  club.set_fixed(1, 0, [0, none, none, none])
  club.set_sitting_out(1, [1])
  var desk = Desk.new(club)
  expect desk.times("{down.repeat(4)}{set_own_limit("1")}\t") == "2:06.00, 2:09.00, 2:19.00"

  // Ann's two relays are now fixed, so Eve's only one goes to Event 1.
  expect desk.times("{to_event(2)}cEvent 4\r") == "2:10.00, 2:10.00, 2:18.00, 2:22.00"
  expect desk.press("").contains("This changes who swims in Event 1; Event 2; Event 3.")
}

test "a copy that would have someone fixed too often is refused, and names them" {
  var club = limited_meet(1)
  club.set_fixed(1, 0, [9, 1, none, none])

  // They count as fixed even where there's no team.
  club.set_band(1, 0, each(:from_160, :from_360))
  var desk = Desk.new(club)
  expect desk.press("\t{to_event(2)}cEvent 4\r")
    .contains("Bea would be fixed in more events than their limit of 1.")
  expect desk.app().plan.meet == club and desk.app().history.is_empty()
}

// Copies the event at this position. The copy has to be exact, or else refused for a limit, and its
// message has to name just the events whose teams changed.
fn expect_copy(edit desk: Desk, original: Int, name: Str) {
  before = desk.app().plan
  row = desk.app().rows().find(Row { event: original, entry: none }) else panic("that event exists")
  screen = desk.press("{home}{down.repeat(row)}c{name}\r")
  after = desk.app().plan
  var expected = copy before.meet.events
  expected.insert(original + 1, relay.Event { ..expected[original], name })
  is_anyone_over = before.meet.squad.positions().any(swimmer => {
    limit = before.meet.squad.limit(swimmer) else return false
    expected.count(event => event.fixes(swimmer)) > limit
  })

  expect screen.contains("would be fixed in more events") == is_anyone_over
  expect after.meet.events == if is_anyone_over { before.meet.events } else { expected }
  expect after.teams == Plan.new(Meet.from_json(after.meet.to_json())).teams
  expect_nobody_overused(after.meet, after.teams)

  message = desk.app().notice?.text else ""
  expect not message.contains(name)
  for other, teams in teams_by_event(before) {
    expect message.contains(other) == (teams != teams_by_event(after)[other])
  }
}

test "after any changes, a copy is exact or refused, and names just the events it alters" (
  seed: u32,
) {
  var rng = random.new(seed), desk = own_limits_desk()
  _ = desk.press("\t")
  for name in ["Heat", "Semi", "Final"] {
    for _ in 0..2 {
      _ = desk.press("{home}{down.repeat(rng.below(7))}{event_moves[rng.below(event_moves.size)]}")
      desk.return_to_relays()
    }

    events = desk.app().plan.meet.events.size
    if events == 0 { break }
    expect_copy(edit desk, rng.below(events), name)
    _ = desk.press(escape)
  }
}
