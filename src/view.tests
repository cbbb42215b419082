// These tests type into the view, which a Session runs with no terminal.

const escape = "\x1b"
const erase_field = "\x15"

type Desk { stage: Stage, session: ui.Session }

fn Desk.new(saved: Meet?) -> Desk {
  Desk { stage: Stage.new(saved), session: ui.Session.new((80, 24)) }
}

// Types the keys, and returns the text on the screen.
fn Desk.press(edit self, keys: Str) -> Text {
  @session.send_keys(keys)
  edit stage = @stage
  @session.render((edit provider) => with ui.View = edit provider { show(edit stage) }).text()
}

test "a new meet asks for its name and date, and goes back to the field that's wrong" {
  var desk = Desk.new(none)
  expect desk.press("\r").contains("Type a name.")
  expect desk.press("State Relays\r").contains("Type a date as day/month/year")
  screen = desk.press("31/12/2027\r")
  expect screen.contains("State Relays") and screen.contains("Ages on 31/12/2027")
}

test "Esc quits if there's no meet yet" {
  var desk = Desk.new(none)
  _ = desk.press(escape)
  expect desk.session.has_quit()
}

test "the meet's date can be changed, and Esc leaves it as it was" {
  var desk = Desk.new(none)
  _ = desk.press("State Relays\t31/12/2027\r")
  expect desk.press("m\t{erase_field}1/5/2027{escape}").contains("Ages on 31/12/2027")
  expect desk.press("m\t{erase_field}1/5/2027\r").contains("Ages on 01/05/2027")
}
