// Copying an event, with c.
import random
import ./app { Row }
import ./desk {
  Desk, event_moves, expect_nobody_overused, own_limits_desk, set_meet_limit, set_own_limit,
  teams_by_event, to_event, to_team,
}
import ./examples { club_meet, limited_meet, three_event_meet }
import ./forms
import ./key_codes { down, escape, home, right, up }
import ./meet { Meet }
import ./plan { Plan }
import ./relay

fn event_names(meet: Meet) -> Text { meet.events.map(event => event.name).join(", ") }

// What the copy's form holds, if it's open.
fn copy_form(edit desk: Desk, keys: Str) -> forms.EventForm? {
  _ = desk.press(keys)
  some(:event_copy(_, form)) = desk.app().dialog else return none
  form
}

// Event 1 has three teams, with Jan fixed in the first and Bea sitting out, and Event 4 is its
// copy.
fn copied_desk() -> Desk {
  var desk = Desk.new(three_event_meet())
  _ = desk.press("\tt\rt{home}{down.repeat(3)}\r{to_team(1)}")
  desk.point_at(2, "Jan")
  _ = desk.press("\r{home}x{down} \rcEvent 4\r")
  desk
}

// ---- What a copy has

test "a copy goes below its original and is selected, and one u takes it away" {
  var desk = Desk.new(three_event_meet())
  expect copy_form(edit desk, "\tc") == forms.EventForm { name: "", category: 0, relay: 0 }
  expect desk.times("Event 4\r") == "2:06.00, 2:06.00, 2:06.00, 2:06.00"
  app = desk.app()
  expect event_names(app.plan.meet) == "Event 1, Event 4, Event 2, Event 3"
  expect app.selected_row() == Row { event_at: 1, entry: none }
  expect desk.press("").contains("Event 4: Open freestyle relay") and app.notice is none
  expect app.plan.meet.events.all(event => event.entries == [relay.Entry { band: :from_160 }])
  expect desk.sheet_headings() == "Event 1, Event 4, Event 2, Event 3"
  expect desk.press("u").contains("Event 1: Open") and desk.app().plan.meet == three_event_meet()
}

test "a copy has the same bands, fixed places and people sitting out" {
  var desk = copied_desk()
  expect desk.words("").count("2:14.00") == 2
  for at, event in desk.app().plan.meet.events[..2] {
    expect event.sitting_out == [1]
      and event.entries == [
        relay.Entry { band: :from_160, fixed: [none, 9, none, none] },
        relay.Entry { band: :from_160 },
        relay.Entry { band: :from_200 },
      ]
    screen = desk.words("{home}{down.repeat(4 * at)}")
    expect screen.contains("Sitting out: Bea │")
  }

  expect desk.times("") == "2:14.00, 2:22.00, no team, 2:14.00, 2:22.00, no team, 2:06.00, 2:06.00"
}

test "a copy can be another kind of relay, and keeps its fixed places even so" {
  var desk = Desk.new(three_event_meet())
  _ = desk.press("\t{to_team(1)}")
  desk.point_at(1, "Ann")
  expect desk.times("\r{up}cEvent 4\t\t{right}\r") == "2:06.00, no team, 2:06.00, 2:06.00"
  screen = desk.words(down)
  expect screen.contains("1 Back * Ann") and screen.contains("Ann has no back time.")
  expect desk.press(home).contains("Event 1: Open freestyle relay")
  expect copy_form(edit desk, "{to_event(2)}c")
    == forms.EventForm { name: "", category: 0, relay: 1 }

  expect desk.press("Event 5\t{right}\r").contains("Event 5: Women's medley relay")
  expect desk.press("cEvent 6\r").contains("Event 6: Women's medley relay")
}

test "a change to a copy leaves its original alone, and the other way round" {
  var desk = copied_desk()
  (changed, other) = each((1, 0), (0, 1))
  before = desk.app().plan.meet.events[other]
  times = desk.times("{home}{down.repeat(4 * changed + 1)}o{up}x{down} \r")
    .split_text(", ")
    .map(time => copy time)
  expect times[3 * changed] == "2:06.00" and times[3 * other] == "2:14.00"
  expect desk.app().plan.meet.events[other] == before

  _ = desk.press("{down}b{down}\r")
  events = desk.app().plan.meet.events
  expect events[changed].entries[0].band is :from_200 and events[other] == before
}

// ---- When there's no copy

test "c does nothing on a team, or with no events" {
  var desk = Desk.new(each(three_event_meet(), club_meet()))
  screen = desk.press("\t{to_team(2)}")
  expect desk.press("c") == screen and not screen.contains("copy")
}

test "a copy needs a name of its own, and Esc adds nothing" {
  var desk = Desk.new(three_event_meet())
  expect desk.press("\t{to_event(2)}c\r").contains("Type a name.")
  expect desk.press("{each("event 3", "Event 2")}\r").contains("Another event has that name.")
  _ = desk.press(escape)
  expect desk.press("u").contains("nothing to undo") and desk.app().plan.meet == three_event_meet()
}

test "a copy that would have someone fixed too often is refused, and names them" {
  var club = limited_meet(1)
  club.set_fixed(1, 0, [9, 1, none, none])

  // They count as fixed even where there's no team.
  club.set_band(1, 0, each(:from_160, :from_360))
  var desk = Desk.new(club)
  expect desk.press("\t{to_event(2)}cEvent 4\r")
    .contains("Bea would be fixed in more events than their limit of 1.")
  expect desk.app().plan.meet == club and desk.app().history.is_empty()
}

// ---- What it does to the other events

test "a copy's message names just the other events that it alters" {
  var desk = Desk.new(three_event_meet())
  expect desk.times("{set_meet_limit("2")}\tcEvent 4\r") == "2:06.00, 2:06.00, 2:22.00, 2:22.00"
  expect desk.press("").contains("This changes who swims in Event 2.")
}

test "a copy's message names the original, if it alters who swims there" {
  var club = limited_meet(2)
  club.set_fixed(1, 0, [0, none, none, none])
  club.set_sitting_out(1, [1])
  var desk = Desk.new(club)
  expect desk.times("{down.repeat(4)}{set_own_limit("1")}\t") == "2:06.00, 2:09.00, 2:19.00"

  // Ann's two relays are now fixed, so Eve's only one goes to Event 1.
  expect desk.times("{to_event(2)}cEvent 4\r") == "2:10.00, 2:10.00, 2:18.00, 2:22.00"
  expect desk.press("").contains("This changes who swims in Event 1; Event 2; Event 3.")
}

// Copies the event at this position. The copy has to be exact, or else refused for a limit, and its
// message has to name just the events whose teams changed.
fn expect_copy(edit desk: Desk, original: Int, name: Str) {
  before = desk.app().plan
  row = desk.app().rows().find(Row { event_at: original, entry: none })
    else panic("that event exists")
  screen = desk.press("{home}{down.repeat(row)}c{name}\r")
  after = desk.app().plan
  var expected = copy before.meet.events
  expected.insert(original + 1, relay.Event { ..expected[original], name })
  is_anyone_over = before.meet.squad.positions().any(swimmer => {
    limit = before.meet.squad.limit(swimmer) else return false
    expected.count(event => event.fixes(swimmer)) > limit
  })

  expect screen.contains("would be fixed in more events") == is_anyone_over
  expect after.meet.events == if is_anyone_over { before.meet.events } else { expected }
  expect after.teams == Plan.new(Meet.from_json(after.meet.to_json())).teams
  expect_nobody_overused(after.meet, after.teams)

  message = desk.app().notice?.text else ""
  expect not message.contains(name)
  for other, teams in teams_by_event(before) {
    expect message.contains(other) == (teams != teams_by_event(after)[other])
  }
}

test "after any changes, a copy is exact or refused, and names just the events it alters" (
  seed: u32,
) {
  var rng = random.new(seed), desk = own_limits_desk()
  _ = desk.press("\t")
  for name in ["Heat", "Semi", "Final"] {
    for _ in 0..2 {
      _ = desk.press("{home}{down.repeat(rng.below(7))}{event_moves[rng.below(event_moves.size)]}")
      desk.return_to_relays()
    }

    events = desk.app().plan.meet.events.size
    if events == 0 { break }
    expect_copy(edit desk, rng.below(events), name)
    _ = desk.press(escape)
  }
}
