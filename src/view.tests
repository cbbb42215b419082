// The meet's form, undo, and what has to hold whatever is pressed on either page.
import random
import ./desk { Desk, freestyle_desk }
import ./examples { club_meet }
import ./key_codes { down, end, erase_field, escape, home, right, up }
import ./plan { Plan }
import ./relay
import ./sheet

// ---- The meet's form

test "a new meet asks for its name and date, and goes back to the field that's wrong" {
  var desk = Desk.new(none)
  expect desk.press("\r").contains("Type a name.")
  expect desk.press("State Relays\r").contains("Type a date as day/month/year")
  screen = desk.press("31/12/2027\r")
  expect screen.contains("State Relays") and screen.contains("Ages on 31/12/2027")
}

test "Esc quits if there's no meet yet" {
  var desk = Desk.new(none)
  _ = desk.press(escape)
  expect desk.session.has_quit()
}

test "the meet's date can be changed, and Esc leaves it as it was" {
  var desk = Desk.new(none)
  _ = desk.press("State Relays\t31/12/2027\r")
  expect desk.press("m\t{erase_field}1/5/2027{escape}").contains("Ages on 31/12/2027")
  expect desk.press("m\t{erase_field}1/5/2027\r").contains("Ages on 01/05/2027")
}

// ---- Undo

test "undo brings back a deleted swimmer, in their fixed place" {
  var desk = freestyle_desk()
  expect desk.press("f\td").contains("Deleted Ann. Press u to undo.")
  expect desk.teams("\t") == ["Eve* Dev* Bob* Cat"]
  screen = desk.press("u")
  expect screen.contains("8 of 8 coming") and not screen.contains("Deleted")
  expect desk.teams("") == ["Eve* Dev* Bob* Ann*"]
  expect desk.press("uuuu").contains("nothing to undo") and desk.app().plan.meet == club_meet()
}

// Single keys, and whole forms, which random letters would never fill in.
const moves: List<Text> = [
  "\t",
  "\r",
  " ",
  "1",
  "2",
  "3",
  "4",
  "b",
  "c",
  "d",
  "f",
  "o",
  "s",
  "t",
  "u",
  "x",
  "[",
  "]",
  up,
  down,
  down,
  end,
  escape,
  "t\r",
  "x \r",
  "{home}cFINAL\r",
  "aEvent 2\t\t{right}\r",
  "aIvy\t1/1/1950\tf\t50\t50\t50\t50\r",
  "m\t{erase_field}1/1/2000\r",
  "m\t\t{erase_field}1\r",
]

test "whatever is pressed, the teams are up to date and it can all be undone" (seed: u32) {
  var rng = random.new(seed), desk = freestyle_desk()
  desk.session.resize((1 + rng.below(100), 1 + rng.below(30)))
  for _ in 0..40 {
    _ = desk.press(moves[rng.below(moves.size)])
    plan = desk.app().plan
    expect plan.teams == Plan.new(Meet.from_json(plan.meet.to_json())).teams
  }

  _ = desk.press(escape)
  _ = desk.press("u".repeat(desk.app().history.size))
  expect desk.app().plan.meet == club_meet()
}

// ---- The screen and the sheet

// What the screen has to show for each team on the sheet: its heading, and then its four legs.
fn teams_on_sheet(plan: Plan) -> List<List<Text>> {
  var teams = List<List<Text>>()
  for line in sheet.text(plan).replace(",", "").lines() {
    match line.words().list() {
      ["Team", number, "band", band, _, _, ages, _, _, time] => {
        teams.push(["Team {number}, {band} Ages {ages} {time}"])
      }
      [leg, stroke, name, _born, age, time] if leg is "1" | "2" | "3" | "4" => {
        teams[teams.size - 1].push("{leg} {stroke} {name} {age} {time}")
      }
      else => {}
    }
  }

  teams
}

// Keys that change who is in the teams.
const team_moves: List<Text> = [
  "f",
  "o",
  "[",
  "]",
  "u",
  up,
  down,
  "b{up}\r",
  "b{down}\r",
  "1{down}\r{escape}",
  "4{down}s{escape}",
  "\t{down} \t",
]

test "the sheet has the teams that are on the screen" (seed: u32) {
  var club = club_meet()
  for event_at, kind in relay.Relay.all {
    club.add_event("Event {event_at + 1}", :open, kind)
    for band in [relay.Band.from_160, :from_240] { club.add_entry(event_at, band) }
  }

  var rng = random.new(seed), desk = Desk.new(club)
  _ = desk.press("\t{down}")
  for _ in 0..8 { _ = desk.press(team_moves[rng.below(team_moves.size)]) }

  rows = desk.app().rows()
  var written = teams_on_sheet(desk.app().plan)
  desk.return_to_relays()
  _ = desk.press(up.repeat(rows.size))
  for row in rows {
    screen = desk.words("").replace(" * ", " ")
    if row.entry is some(entry) and desk.app().plan.teams[row.event_at][entry] is not none {
      lines = written.remove(0)
      expect lines.size == 5 and lines.all(line => screen.contains(line))
    }

    _ = desk.press(down)
  }

  expect written.is_empty()
}
