import ./examples { club_meet }
import ./meet { Meet }
import ./relay { Category }

// Its fastest open team is Eve, Dev, Bob and Ann, whose ages total 160.
fn freestyle(category: Category) -> Meet {
  var club = club_meet()
  club.add_event("Event 1", category, :freestyle)
  club.add_entry(0, :from_160)
  club
}

fn names(club: Meet, leg: Leg) -> Text {
  find(Plan.new(club), 0, 0, leg).map(swimmer => club.squad.swimmers[swimmer].name).join(" ")
}

test "a substitute keeps the total in the band, at both ends" {
  club = freestyle(:open)
  expect names(club, 0) == "Fay Gus Hal"  // Cat would make it 150.
  expect names(club, 1) == "Fay Gus"      // Hal would make it 200.
  expect names(club, 3) == "Cat Fay"      // Gus would make it 200.
}

test "a substitute in a mixed team is of the same sex" {
  expect names(freestyle(:mixed), 0) == "Fay"
}

test "nobody in another team is offered, even one below or one that isn't complete" {
  var club = freestyle(:open)
  club.add_entry(0, :from_240)
  expect names(club, 0) == ""

  club.set_band(0, 1, :from_360)
  club.set_fixed(0, 1, [6, none, none, none])
  expect names(club, 0) == "Fay Hal"
}

test "when someone pulls out of a fixed team, only their place has substitutes" {
  var club = freestyle(:open)
  club.set_fixed(0, 0, [4, 3, 1, 0])
  club.set_coming(3, false)
  club.set_coming(6, false)
  expect names(club, 1) == "Fay" and names(club, 0) == ""
}
