// The messages that name the other teams and events that a change has altered.
import random
import ./desk { Desk, event_moves, has_times, teams_by_event }
import ./examples { club_meet, limited_meet, two_team_meet, with_fixed }
import ./key_codes { down, end, escape, home, up }
import ./relay

test "a swap that changes another team says so, unless that one is fixed" {
  var desk = Desk.new(two_team_meet())
  expect desk.teams("\t{down}")[0] == "Dee Cat Bea Ann"
  screen = desk.words("1{down}s")
  expect has_times(screen, "2:11.00", "2:18.00") and screen.contains("Team 2 changed.")

  with_fixed = desk.words("u{down}f{up}1{down}s")
  expect has_times(with_fixed, "2:11.00", "2:22.00") and desk.app().notice is none
}

test "a new band that fills or empties another team says so" {
  var desk = Desk.new(two_team_meet())
  filled = desk.words("{end} {up} \t{down}b{up}\r")
  expect filled.contains("Team 1 120-159 no team") and filled.contains("Team 2 160-199 2:06.00")
  expect filled.contains("Team 2 changed.")

  emptied = desk.words("b{down}\r")
  expect has_times(emptied, "2:06.00", "no team") and emptied.contains("Team 2 now has no team.")
}

test "after any change to a team's places or band, just the other teams that changed are named" (
  seed: u32,
) {
  var rng = random.new(seed), club = club_meet()
  for at in 0..6 {
    var seconds = [30; 4]
    for edit time in seconds { time += rng.below(20) }
    club.add_swimmer(examples.swimmer("S{at}", none, 25 + rng.below(50), seconds))
  }

  club.add_event("Event 1", :open, relay.Relay.all[rng.below(2)])
  for _ in 0..4 { club.add_entry(0, relay.Band.all[2 + rng.below(2)]) }

  var desk = Desk.new(club)
  _ = desk.press("\t")
  for _ in 0..6 {
    (entry, leg) = (rng.below(4), 1 + rng.below(4))
    choice = "{leg}{down.repeat(rng.below(6))}"
    actions: List<Text> = ["f", "o", "b{up}\r", "b{down}\r", "{choice}\r", "{leg}{down}s", "{leg}o"]
    before = desk.app().plan.teams[0]
    screen = desk.words("{home}{down.repeat(entry + 1)}{actions[rng.below(actions.size)]}")
    for other, team in desk.app().plan.teams[0] {
      is_named = other != entry and team != before[other]
      expect screen.contains("Team {other + 1} changed.") == (is_named and team is not none)
      expect screen.contains("Team {other + 1} now has no team.") == (is_named and team is none)
    }

    _ = desk.press(escape)
  }
}

test "a message about other events keeps the one about a deletion or other teams" {
  var desk = Desk.new(limited_meet(1))
  expect desk.words("\td")
    .contains("Deleted Event 1. Press u to undo. This changes who swims in Event 2; Event 3.")
  expect not desk.press("u").contains("This changes")
  expect desk.words("t\r{up}b{up}\r").contains("Team 2 changed. This changes who swims in Event 2.")
}

test "after any change to an event or its teams, just the other events that changed are named" (
  seed: u32,
) {
  var rng = random.new(seed), desk = Desk.new(limited_meet(1 + rng.below(2)))
  _ = desk.press("\t")
  for _ in 0..12 {
    rows = desk.app().rows()
    if rows.is_empty() { break }
    row = rng.below(rows.size)
    before = desk.app().plan

    // On a team, the Tab that's meant for an event's form leads to the Squad page, which names
    // none.
    is_on_relays = desk.app().page is :relays
    _ = desk.press("{home}{down.repeat(row)}{event_moves[rng.below(event_moves.size)]}")

    message = desk.app().notice?.text else ""
    named = message.cut_text("who swims in").1 else ""
    for name, teams in teams_by_event(desk.app().plan) {
      is_other = is_on_relays and name != before.meet.events[rows[row].event_at].name
      expect named.contains(name) == (is_other and teams != teams_by_event(before)[name])
    }

    _ = desk.press(escape)
  }
}
