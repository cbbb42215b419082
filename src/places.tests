// Fixing and opening places, and swapping in substitutes, from a place's list.
import ./desk { freestyle_desk, medley_desk }
import ./key_codes { down, end, up }

test "a place's list says what each choice would mean" {
  var desk = freestyle_desk()
  screen = desk.words("2")
  expect screen.contains("Dev 45 29.00 has this place")
  expect screen.contains("Fay 55 35.00 substitute, ages 170, 2:03.00")
  expect screen.contains("Bob 35 27.00 in team 1, leg 3")
  expect screen.contains("Hal 85 50.00 ages 200, outside the band")
}

test "fixing a swimmer picks the other places again, and opening the place undoes that" {
  var desk = freestyle_desk()
  expect desk.teams("2{down}\r") == ["Dev Fay* Bob Ann"]
  expect desk.words("").contains("2 Free * Fay 55 35.00")
  expect desk.teams("2o") == ["Eve Dev Bob Ann"]
}

test "two fixed swimmers in a team change legs" {
  var desk = freestyle_desk()
  expect desk.teams("f1{down}{down}{down}{down}\r") == ["Bob* Dev* Eve* Ann*"]
}

test "a swimmer is taken from a suggested team, but not from a fixed place" {
  var desk = freestyle_desk()
  expect desk.teams("t\r") == ["Eve Dev Bob Ann", "Hal Gus Fay Cat"]
  take_bob = "1{down}\r"
  expect desk.teams(take_bob) == ["Eve Dev Cat Ann", "Bob* Hal Gus Fay"]
  expect desk.press("{up}{take_bob}")
    .contains("Bob is fixed in team 2, leg 1. Open that place first.")
}

test "a swimmer who can't swim the leg can't be fixed in it" {
  var desk = medley_desk()
  expect desk.press("3{end}\r").contains("Hal has no fly time.")
}

test "swapping in a substitute leaves the other three as they were" {
  var desk = freestyle_desk()
  expect desk.teams("2{down}s") == ["Eve* Fay* Bob* Ann*"]
  expect desk.teams("o") == ["Eve Dev Bob Ann"]
}

test "a fixed swimmer who pulls out is named, and a substitute mends the team" {
  var desk = freestyle_desk()
  expect desk.words("f\t{down}{down}{down} \t").contains("Dev isn't coming.")
  expect desk.teams("2s") == ["Eve* Fay* Bob* Ann*"]
}
