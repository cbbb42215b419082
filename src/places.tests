// Fixing and opening places, and swapping in substitutes, from a place's list.
import ./desk { Desk, freestyle_desk, medley_desk }
import ./examples { three_event_meet }
import ./key_codes { down, end, up }
import ./squad { Sex, Swimmer, Times }

test "a place's list says what each choice would mean" {
  var desk = freestyle_desk()
  screen = desk.words("2")
  expect screen.contains("Dev 45 29.00 has this place")
  expect screen.contains("Fay 55 35.00 substitute, ages 170, 2:03.00")
  expect screen.contains("Bob 35 27.00 in team 1, leg 3")
  expect screen.contains("Hal 85 50.00 ages 200, outside the band")
}

test "in a mixed team's list, only someone of the same sex is a substitute" {
  var club = three_event_meet()
  for at, sex in [Sex.female, :female, :male, :male, :female, :male] {
    club.replace_swimmer(at, Swimmer { ..club.squad.swimmers[at], sex })
  }

  club.change_event(0, "Event 1", :mixed, :freestyle)
  var desk = Desk.new(club)
  expect desk.teams("\t{down}") == ["Dee Cat Bea Ann"]
  screen = desk.words("4")
  expect screen.contains("Eve 45 34.00 substitute, ages 180, 2:10.00")
  expect screen.contains("Fay 45 35.00 needs other changes")
  expect screen.contains("Gay 45 36.00 isn't marked F or M")
}

test "fixing a swimmer picks the other places again, and opening the place undoes that" {
  var desk = freestyle_desk()
  expect desk.teams("2{down}\r") == ["Dev Fay* Bob Ann"]
  expect desk.words("").contains("2 Free * Fay 55 35.00")
  expect desk.teams("2o") == ["Eve Dev Bob Ann"]
}

test "two fixed swimmers in a team change legs" {
  var desk = freestyle_desk()
  expect desk.teams("f1{down}{down}{down}{down}\r") == ["Bob* Dev* Eve* Ann*"]
}

test "two fixed swimmers change legs even if the other one can't swim their new stroke" {
  var club = three_event_meet()
  for at, times in [
    Times { back: 4000, free: 3000 },
    Times { breast: 4000, free: 3100 },
    Times { fly: 4000, free: 3200 },
  ] {
    club.replace_swimmer(at, Swimmer { ..club.squad.swimmers[at], times })
  }

  club.change_event(0, "Event 1", :open, :medley)
  var desk = Desk.new(club)
  expect desk.teams("\t{down}") == ["Ann Bea Cat Dee"] and desk.times("f").starts_with("2:33.00")
  desk.point_at(4, "Ann")
  expect desk.teams("\r") == ["Dee* Bea* Cat* Ann*"] and desk.times("").starts_with("no team")
  expect desk.press("").contains("Dee has no back time.")
  expect desk.times("u").starts_with("2:33.00")
}

test "a swimmer is taken from a suggested team, but not from a fixed place" {
  var desk = freestyle_desk()
  expect desk.teams("t\r") == ["Eve Dev Bob Ann", "Hal Gus Fay Cat"]
  take_bob = "1{down}\r"
  expect desk.teams(take_bob) == ["Eve Dev Cat Ann", "Bob* Hal Gus Fay"]
  expect desk.press("{up}{take_bob}")
    .contains("Bob is fixed in team 2, leg 1. Open that place first.")
}

test "a swimmer who can't swim the leg can't be fixed in it" {
  var desk = medley_desk()
  expect desk.press("3{end}\r").contains("Hal has no fly time.")
}

test "swapping in a substitute leaves the other three as they were" {
  var desk = freestyle_desk()
  expect desk.teams("2{down}s") == ["Eve* Fay* Bob* Ann*"]
  expect desk.teams("o") == ["Eve Dev Bob Ann"]
}

test "a fixed swimmer who pulls out is named, and a substitute mends the team" {
  var desk = freestyle_desk()
  expect desk.words("f\t{down}{down}{down} \t").contains("Dev isn't coming.")
  expect desk.teams("2s") == ["Eve* Fay* Bob* Ann*"]
}
