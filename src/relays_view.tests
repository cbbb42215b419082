// The Relays page: its events, their teams and their bands.
import ./desk { Desk, freestyle_desk, medley_desk, to_event, to_team }
import ./examples { club_meet, limited_meet, three_event_meet }
import ./key_codes { down, end, escape, right, up }
import ./relay

test "an event is edited and deleted" {
  var desk = medley_desk()
  expect desk.press("aevent 1\r").contains("Another event has that name.")
  _ = desk.press(escape)
  expect desk.press("{up}\r\t{right}{right}\r").contains("Event 1: Men's medley relay")
  expect desk.press("{down}d").contains("No teams yet.")
  expect desk.press("d").contains("No events yet.")
}

test "an event moves with all that it has, and the sheet follows" {
  var desk = Desk.new(limited_meet(2))
  _ = desk.press("\t{to_team(1)}f{up}x{end} \r")
  before = desk.app().plan.meet
  expect desk.times("[]]]") == "2:06.00, 2:22.00, 2:06.00"
  expect desk.app().plan.meet.events == [1, 2, 0].map(at => before.events[at])
  expect desk.sheet_headings() == "Event 2, Event 3, Event 1"
  expect desk.press("uu").contains("Event 1: Open") and desk.app().plan.meet == before
}

test "an event's keys fit 80 columns" {
  screen = Desk.new(three_event_meet()).press("\t{to_event(2)}")
  expect screen.lines().last()?.trim()
    == "a add event  t add team  d delete  enter edit  c copy  x sit out  [ up  ] down"
}

test "a new team is chosen from the fastest in each band" {
  var desk = Desk.new(club_meet())
  screen = desk.words("\taEvent 1\t{right}\rt")
  expect screen.contains("120-159 no team")
    and screen.contains("160-199 175 2:06.00 Fay, Eve, Cat, Ann")
  expect desk.words("\r").contains("Team 1, 160-199 Ages 175 2:06.00")
  expect desk.words("b{down}\r").contains("No four available swimmers fit 200-239.")
}

test "a team between two others gets what its band showed, around its fixed place" {
  var club = club_meet()
  for at, name in ["Ivy", "Jo", "Kim", "Lou", "Max", "Ned"] {
    club.add_swimmer(examples.swimmer(name, none, 25 + 10 * at, [0, 0, 0, 40 + at]))
  }

  club.add_event("Event 1", :open, :freestyle)
  for band in [relay.Band.from_120, :from_160, :from_200] { club.add_entry(0, band) }
  club.set_fixed(0, 1, [none, 7, none, none])
  club.set_fixed(0, 2, [4, none, none, none])
  var desk = Desk.new(club)
  expect desk.words("\t{down}{down}b").contains("240-279 245 2:44.00 Jo, Hal, Gus, Fay")
  expect desk.teams("{down}{down}\r")[..2] == ["Dev Cat Bob Ann", "Jo Hal* Gus Fay"]
}

test "a team that's moved up chooses first" {
  var desk = medley_desk()
  expect desk.words("t{up}{up}\r").contains("Team 2 160-199 no team")
  screen = desk.words("[")
  expect screen.contains("Team 1, 160-199 Ages") and screen.contains("Team 2 120-159 no team")
  expect desk.words("]").contains("Team 2, 160-199")
}

test "the teams follow the squad" {
  var desk = medley_desk()
  expect desk.words("").contains("2 Breast Bob 35 35.00")
  expect desk.words("\t{down} \t").contains("Team 1 120-159 no team")
  expect desk.words("\t \t").contains("2 Breast Bob 35 35.00")
}

test "the fastest substitutes are shown under each place" {
  expect medley_desk().words("").contains("3 Fly Dev 45 33.00│ │ ││ │ │ ││4 Free Cat 40 30.00│")
  var desk = Desk.new(club_meet())
  screen = desk.words("\taEvent 1\rt{down}\r")
  expect screen.contains("4 Free Ann 30 28.00│ │ ││ or Cat 40 30.00│ │ ││ or Fay 55 35.00│")
}

test "a short screen drops substitutes before it drops a swimmer" {
  var desk = freestyle_desk()
  desk.session.resize((80, each(11..30)))
  expect desk.words("").contains("4 Free Ann 30 28.00")
}
