// The Squad page, and the form for a swimmer.
import ./desk { Desk, own_limits_desk }
import ./examples { club_meet, limited_meet, three_event_meet }
import ./key_codes { down, end, erase_field, escape }

// ---- Adding, editing and deleting

test "a swimmer is added, and listed in order with their age on the meet's date" {
  var desk = Desk.new(club_meet())
  screen = desk.words("aBea Wu\t1/7/1960\tf\t45.5\t\t1:02.25\t39\r")
  expect screen.contains("28.00 0 │ │✓ Bea Wu F 01/07/1960 67 45.50 - 1:02.25 39.00")
  expect screen.contains("9 of 9 coming")
  expect desk.words("m\t{erase_field}30/6/2027\r").contains("Bea Wu F 01/07/1960 66")
}

test "a swimmer's form says what's wrong, and adds nobody" {
  (keys, message) = each(
    ("ann\t1/7/1960", "Someone has that name already."),
    ("Bea\t1/7/60", "Type a date"),
    ("Bea\t1/7/1960\tx", "Type F or M"),
    ("Bea\t1/7/1960\t\t1.02.25", "Type a time"),
  )
  var desk = Desk.new(club_meet())
  expect desk.press("a{keys}\r").contains(message)
  expect desk.press(escape).contains("8 of 8 coming")
}

test "a swimmer who isn't coming still isn't after an edit" {
  var desk = Desk.new(club_meet())
  expect desk.press("{down} ").contains("7 of 8 coming")
  screen = desk.words("\rby\r")
  expect screen.contains("Bobby M 15/06/1992 35 34.00") and screen.contains("7 of 8 coming")
}

test "swimmers are deleted one after another" {
  var desk = Desk.new(club_meet())
  screen = desk.words("{down}dd")
  expect screen.contains("Ann F") and not screen.contains("Bob") and screen.count("Cat") == 1
  expect screen.contains("Deleted Cat.")
  expect desk.press("ddddddd").contains("Nobody is in the squad yet.")
}

test "the squad opens at its first name" {
  var club = club_meet()
  club.add_swimmer(examples.swimmer("Abe", none, 60, [0, 0, 0, 40]))
  var desk = Desk.new(club)
  expect desk.press("d").contains("Deleted Abe.")
}

// ---- The columns

test "the Squad page shows each swimmer's swims and limit, and counts those who have none" {
  var desk = Desk.new(three_event_meet())
  expect desk.swims("") == "3 3 3 3 0 0 0 0 0 0"
  expect desk.press("").contains("10 of 10 coming, 6 have no swim")
  expect own_limits_desk().swims("") == "1/1 2/2 2/2 2/2 2/2 1/2 1/2 1/2 0/2 0/2"
  expect Desk.new(limited_meet(2)).press("{end} ").contains("9 of 10 coming, 1 has no swim")
}

test "the Squad page fits 80 columns" {
  var desk = Desk.new(limited_meet(99))
  screen = desk.words("aBob Papadopoulos\t1/1/1920\tm\t1:01\t1:02\t1:03\t1:04\r")
  expect screen.contains("In Name Sex Born Age Back Breast Fly Free Swims")
  expect screen.contains("✓ Bob Papadopoulos M 01/01/1920 107 1:01.00 1:02.00 1:03.00 1:04.00 0/99")
}

test "a long name isn't cut short by room for minutes that no time needs" {
  var desk = Desk.new(limited_meet(2))
  expect desk.words("aAlexandra Papadopoulos\t1/1/1982\tf\t59.99\t1:00\t10\t40\r")
    .contains("Alexandra Papadopoulos F 01/01/1982 45 59.99 1:00.00 10.00 40.00 0/2")
}
