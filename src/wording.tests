import ./examples { club_meet }
import ./relay { Category, Entry, Places }

fn reason(category: Category, fixed: Places) -> Text {
  var squad = club_meet().squad
  squad.swimmers[2].is_coming = false
  event = Event {
    name: "Event 1",
    category,
    relay: :medley,
    entries: [Entry { band: :from_280, fixed }],
  }

  expect selection.fill(squad, event, []) == [none]
  why_no_team(squad, event, 0)
}

test "an entry with no team says why" {
  expect reason(:open, [none, 2, none, none]) == "Cat isn't coming."
  expect reason(:open, [none, none, 4, none]) == "Eve has no fly time."
  expect reason(:women, [0, 1, none, none]) == "Bob can't swim a women's relay."
  expect reason(:mixed, [0, 4, 5, none]) == "A mixed team is two women and two men."
  expect reason(:open, [0, 1, 3, 4]) == "Their ages total 160, which is outside 280-319."
  expect reason(:open, relay.all_open) == "No four available swimmers fit 280-319."
  expect reason(:open, [0, none, none, none])
    == "No available swimmers complete the fixed places within 280-319."
}
