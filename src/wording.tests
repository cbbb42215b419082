import ./examples { club_meet, limited_meet }
import ./relay { Category, Places }

fn reason(category: Category, fixed: Places) -> Text {
  var club = club_meet()
  club.set_coming(2, false)
  club.add_event("Event 1", category, :medley)
  club.add_entry(0, :from_280)
  club.set_fixed(0, 0, fixed)

  plan = Plan.new(club)
  expect plan.teams[0] == [none]
  why_no_team(plan, 0, 0)
}

test "an entry with no team says why" {
  expect reason(:open, [none, 2, none, none]) == "Cat isn't coming."
  expect reason(:open, [none, none, 4, none]) == "Eve has no fly time."
  expect reason(:women, [0, 1, none, none]) == "Bob can't swim a women's relay."
  expect reason(:mixed, [0, 4, 5, none]) == "A mixed team is two women and two men."
  expect reason(:open, [0, 1, 3, 4]) == "Their ages total 160, which is outside 280-319."
  expect reason(:open, relay.all_open) == "No four available swimmers fit 280-319."
  expect reason(:open, [0, none, none, none])
    == "No available swimmers complete the fixed places within 280-319."
}

test "the limit is the reason only if those who are at theirs would fill the entry" {
  var club = limited_meet(1)
  expect why_no_team(Plan.new(club), 2, 0) == "It needs swimmers who are at their limit."

  club.set_sitting_out(2, [0, 1, 2, 3, 4, 5, 6])
  expect why_no_team(Plan.new(club), 2, 0) == "No four available swimmers fit 160-199."

  club.set_band(1, 0, :from_200)
  expect why_no_team(Plan.new(club), 1, 0) == "No four available swimmers fit 200-239."
}
