// Marking who sits an event out, with x.
import ./desk { Desk, to_event, to_team }
import ./examples { three_event_meet }
import ./key_codes { down, end, erase_field, escape, home, up }

test "someone who sits an event out isn't picked, offered or fixed there" {
  var desk = Desk.new(three_event_meet())
  expect desk.times("\t{to_event(2)}x \r") == "2:06.00, 2:10.00, 2:06.00"
  expect desk.words("").contains("Sitting out: Ann │")

  _ = desk.press(down)
  expect desk.substitutes() == "Fay Gay Hil Ivy Jan"
  desk.point_at(1, "Ann")
  expect desk.press("s\r").contains("Ann is sitting out.") and desk.app().history.size == 1
}

test "someone who's fixed and then sits out stays fixed, and the entry says why it has no team" {
  var desk = Desk.new(three_event_meet())
  _ = desk.press("\t{to_team(2)}")
  desk.point_at(1, "Ann")
  expect desk.times("\r{up}x \r") == "2:06.00, no team, 2:06.00"
  screen = desk.words(down)
  expect screen.contains("Ann is sitting out.") and screen.contains("1 Free * Ann")
}

test "a mark stays with its swimmer and event when they're edited, even with no teams" {
  var desk = Desk.new(three_event_meet())
  _ = desk.press("\t{to_event(2)}x \r\t\r{erase_field}Zoe\r\t")
  expect desk.words("\r{erase_field}Final\r{down}d{home}d").contains("Sitting out: Zoe │")
  expect desk.words("x \r").contains("Sitting out: Bea; Zoe │")
}

test "the list of who sits out is one change, or none if it's canceled or left as it was" {
  var desk = Desk.new(three_event_meet())
  expect desk.words("\tx {end} ").count("✗") == 2
  expect not desk.press(escape).contains("Sitting out")
  expect desk.words("x{end} {home} \r").contains("Sitting out: Ann; Jan │")
  _ = desk.press("x  \r")
  expect desk.app().history.size == 1
  _ = desk.press("u")
  expect desk.app().plan.meet == three_event_meet()
}

test "the list of who sits out opens with nobody in the squad" {
  var desk = Desk.new(none)
  expect desk.press("Relays\t31/12/2027\r\taEvent 1\rx {down} ").contains("Who sits out Event 1")
  expect not desk.press("\r").contains("Who sits out")
}
