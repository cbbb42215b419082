// These tests type into the view, which a Session runs with no terminal.
import ./examples { club_meet }

const down = "\x1b[B"
const escape = "\x1b"
const erase_field = "\x15"

type Desk { stage: Stage, session: ui.Session }

fn Desk.new(saved: Meet?) -> Desk {
  Desk { stage: Stage.new(saved), session: ui.Session.new((80, 24)) }
}

// Types the keys, and returns the text on the screen.
fn Desk.press(edit self, keys: Str) -> Text {
  @session.send_keys(keys)
  edit stage = @stage
  @session.render((edit provider) => with ui.View = edit provider { show(edit stage) }).text()
}

// The screen with one space between words, so that a test needn't spell out the columns.
fn Desk.words(edit self, keys: Str) -> Text { @press(keys).words().list().join(" ") }

test "a new meet asks for its name and date, and goes back to the field that's wrong" {
  var desk = Desk.new(none)
  expect desk.press("\r").contains("Type a name.")
  expect desk.press("State Relays\r").contains("Type a date as day/month/year")
  screen = desk.press("31/12/2027\r")
  expect screen.contains("State Relays") and screen.contains("Ages on 31/12/2027")
}

test "Esc quits if there's no meet yet" {
  var desk = Desk.new(none)
  _ = desk.press(escape)
  expect desk.session.has_quit()
}

test "the meet's date can be changed, and Esc leaves it as it was" {
  var desk = Desk.new(none)
  _ = desk.press("State Relays\t31/12/2027\r")
  expect desk.press("m\t{erase_field}1/5/2027{escape}").contains("Ages on 31/12/2027")
  expect desk.press("m\t{erase_field}1/5/2027\r").contains("Ages on 01/05/2027")
}

test "a swimmer is added, and listed in order with their age on the meet's date" {
  var desk = Desk.new(club_meet())
  screen = desk.words("aBea Wu\t1/7/1960\tf\t45.5\t\t1:02.25\t39\r")
  expect screen.contains("28.00 │ │✓ Bea Wu F 01/07/1960 67 45.50 - 1:02.25 39.00")
  expect screen.contains("9 of 9 coming")
  expect desk.words("m\t{erase_field}30/6/2027\r").contains("Bea Wu F 01/07/1960 66")
}

test "a swimmer's form says what's wrong, and adds nobody" {
  (keys, message) = each(
    ("ann\t1/7/1960", "Someone has that name already."),
    ("Bea\t1/7/60", "Type a date"),
    ("Bea\t1/7/1960\tx", "Type F or M"),
    ("Bea\t1/7/1960\t\t1.02.25", "Type a time"),
  )
  var desk = Desk.new(club_meet())
  expect desk.press("a{keys}\r").contains(message)
  expect desk.press(escape).contains("8 of 8 coming")
}

test "a swimmer who isn't coming still isn't after an edit" {
  var desk = Desk.new(club_meet())
  expect desk.press("{down} ").contains("7 of 8 coming")
  screen = desk.words("\rby\r")
  expect screen.contains("Bobby M 15/06/1992 35 34.00") and screen.contains("7 of 8 coming")
}

test "swimmers are deleted one after another" {
  var desk = Desk.new(club_meet())
  screen = desk.press("{down}dd")
  expect screen.contains("Ann") and not screen.contains("Bob") and not screen.contains("Cat")
  expect desk.press("ddddddd").contains("Nobody is in the squad yet.")
}
