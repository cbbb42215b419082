import ./examples { club_meet }

test "only a substitute can be swapped in, even if the view were to offer someone else" {
  var club = club_meet()
  club.add_event("Event 1", :open, :freestyle)
  club.add_entry(0, :from_160)
  club.add_entry(0, :from_360)
  club.set_fixed(0, 1, [6, none, none, none])
  club.set_coming(2, false)
  var app = App.new(club)

  // Dev has the place, Bob has another, Gus is fixed below, Cat is away and Hal is too old.
  name = each("Dev", "Bob", "Gus", "Cat", "Hal")
  listed = choices.for_place(app.plan, 0, 0, 1)
  selected = listed.find_where(choice => club.squad.swimmers[choice.swimmer].name == name)
    else panic("the whole squad is listed")
  app.dialog = :place(PlacePicker { event_at: 0, entry: 0, leg: 1, choices: listed, selected })
  expect app.answer_dialog(:substituted) fails Mistake { .. }
  expect app.plan.meet == club and app.history.is_empty()
}
