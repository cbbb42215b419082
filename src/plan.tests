import ./examples { club_meet, date }
import ./relay

test "a revised plan is the one that a fresh start would give" {
  var club = club_meet()
  for event_at, name in ["Event 1", "Event 2"] {
    club.add_event(name, :open, relay.Relay.all[event_at])
    club.add_entry(event_at, :from_160)
  }

  before = Plan.new(club)
  match each(0..5) {
    0 => club.set_coming(1, false)
    1 => club.set_details(club.name, date("1/1/2027"), none)
    2 => club.set_band(1, 0, :from_200)
    3 => club.remove_event(0)
    else => club.remove_swimmer(0)
  }

  after = before.revised(club)
  expect after.teams == Plan.new(club).teams and after.teams != before.teams
}

test "an event that's the same is picked again if a limit is now reached, or no longer is" {
  var club = examples.limited_meet(2)
  before = Plan.new(club)
  match each(0..4) {
    0 => club.set_fixed(2, 0, [0, none, none, none])
    1 => club.set_sitting_out(0, [0])
    2 => club.set_band(1, 0, :from_200)
    else => club.remove_event(0)
  }

  after = before.revised(club)
  expect after.teams == Plan.new(club).teams and after.teams.last() != before.teams.last()
}
