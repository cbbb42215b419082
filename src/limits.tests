// Limits on relays, as the coach sets them and sees them.
import random
import ./desk {
  Desk, event_moves, expect_nobody_overused, own_limits_desk, set_meet_limit, set_own_limit,
  to_event, to_team,
}
import ./examples { limited_meet, three_event_meet }
import ./key_codes { down, erase_field, escape, home }
import ./plan { Plan }
import ./substitutes

// ---- Setting a limit

test "a new meet can have a limit" {
  var desk = Desk.new(none)
  _ = desk.press("State Relays\t31/12/2027\t3\r")
  expect desk.app().plan.meet.squad.max_relays == 3
}

test "either form refuses a limit that isn't a whole number from 1 to 99, at its field" {
  var desk = Desk.new(three_event_meet())
  is_own = each(false, true)
  typed = "{each("0", "100", "1.5", "two", "-1", "1 2", "99999999999999999999")}\t"
  expect desk.press(if is_own { set_own_limit(typed) } else { set_meet_limit(typed) })
    .contains("Type a whole number from 1 to 99")
  expect desk.app().plan.meet == three_event_meet()

  _ = desk.press("{erase_field}3\r")
  expect desk.app().plan.meet.squad.limit(0) == 3
}

test "a swimmer's limit is the lower of the two, and each form keeps its own" {
  (of_meet, own, expected) = each(
    ("1", "99", some(1)),
    ("99", " 2 ", some(2)),
    ("", "4", some(4)),
    ("5", "", some(5)),
    ("", "", none),
  )
  var desk = Desk.new(limited_meet(7))
  _ = desk.press("{set_own_limit("7")}{set_meet_limit(of_meet)}{set_own_limit(own)}m\r\r\r")
  meet = desk.app().plan.meet
  expect meet.squad.limit(0) == expected and Meet.from_json(meet.to_json()) == meet
}

// ---- Sharing out the swims

test "the meet's limit shares out the swims from the top, and is undone" {
  var desk = Desk.new(three_event_meet())
  expect desk.times("\t") == "2:06.00, 2:06.00, 2:06.00"
  expect desk.times(set_meet_limit("2")) == "2:06.00, 2:06.00, 2:22.00"
  expect desk.words("{to_team(3)}b").contains("160-199 180 2:22.00 Hil, Gay, Fay, Eve")
  _ = desk.press(escape)
  expect desk.times(set_meet_limit("1")) == "2:06.00, 2:22.00, no team"
  expect desk.press("").contains("It needs swimmers who are at their limit.")
  expect desk.times("u") == "2:06.00, 2:06.00, 2:22.00" and desk.app().plan.meet == limited_meet(2)
}

test "a swimmer's own limit can lower the meet's, but can't raise it" {
  expect own_limits_desk().times("\t") == "2:06.00, 2:10.00, 2:22.00"
  expect own_limits_desk().words("\t{to_event(2)}").contains("Eve, Dee, Cat, Bea")
}

test "nobody is over their limit or swims an event they sit out, even with any one substitute" (
  seed: u32,
) {
  var rng = random.new(seed), desk = own_limits_desk()
  _ = desk.press("\t")
  for _ in 0..12 {
    _ = desk.press(
      "{home}{down.repeat(rng.below(7))}{event_moves[rng.below(event_moves.size)]}{escape}"
    )
    plan = desk.app().plan
    expect plan.teams == Plan.new(Meet.from_json(plan.meet.to_json())).teams
    expect_nobody_overused(plan.meet, plan.teams)
    for row in desk.app().rows() {
      entry = row.entry else continue
      leg = rng.below(4)
      for swimmer in substitutes.find(plan, row.event_at, entry, leg) {
        var teams = copy plan.teams
        teams[row.event_at][entry] =
          substitutes.swapped(plan.places(row.event_at, entry), leg, swimmer)
        expect_nobody_overused(plan.meet, teams)
      }
    }
  }
}

// ---- Fixed places

test "a fix or a lower limit that has someone fixed too often is refused, and names them" {
  var club = limited_meet(2)
  club.set_fixed(0, 0, [3, 2, 1, 0])
  club.set_fixed(2, 0, [0, none, none, none])

  // She counts as fixed even where there's no team.
  club.set_band(2, 0, each(:from_160, :from_360))
  var desk = Desk.new(club)
  screen = match each("fix", "own limit", "meet's limit") {
    "fix" => {
      _ = desk.press("\t{to_team(2)}")
      desk.point_at(1, "Ann")
      desk.press("\r")
    }
    "own limit" => desk.press(set_own_limit("1"))
    else => desk.press(set_meet_limit("1"))
  }

  expect screen.contains("Ann would be fixed in more events than their limit of")
  expect desk.app().plan.meet == club and desk.app().history.is_empty()
}

test "someone who's fixed up to their limit can still change legs" {
  var club = limited_meet(1)
  club.set_fixed(0, 0, [3, 2, 1, 0])
  var desk = Desk.new(club)
  _ = desk.press("\t{to_team(1)}")
  desk.point_at(1, "Ann")
  expect desk.teams("\r") == ["Ann* Cat* Bea* Dee*"]
}

test "someone who's fixed at their limit drops out of their lowest suggested team" {
  var desk = Desk.new(limited_meet(2))
  _ = desk.press("\t{to_team(3)}")
  desk.point_at(1, "Ann")
  expect desk.times("\r") == "2:06.00, 2:10.00, 2:15.00"
  expect desk.press("").contains("This changes who swims in Event 2.")

  before = desk.app().plan.teams
  expect desk.teams("{to_team(1)}f") == ["Dee* Cat* Bea* Ann*"] and desk.app().plan.teams == before
}

test "a fixed place in an entry with no team counts toward the limit" {
  var club = three_event_meet()
  club.set_fixed(1, 0, [0, none, none, none])
  club.set_sitting_out(1, [0])
  var desk = Desk.new(club)
  expect desk.times("{set_own_limit("1")}\t") == "2:10.00, no team, 2:10.00"
  expect desk.swims("\t") == "0/1 2 2 2 2 0 0 0 0 0"
}

// ---- Substitutes

test "a substitute has a relay to spare, counting the events above and below" {
  (limit, event) = each((1, 1), (1, 2), (2, 3))
  var desk = Desk.new(limited_meet(limit))
  _ = desk.press("\t{to_team(event)}")
  expect desk.substitutes() == "Ivy Jan"
}

test "a place's list says who's at their limit, and s doesn't accept them" {
  var desk = own_limits_desk()
  before = desk.app().plan.meet
  _ = desk.press("\t{to_team(1)}")
  desk.point_at(1, "Eve")
  rows = desk.press("s").replace("│", "").lines().map(line => copy line)
  marked = rows.filter(row => row.contains("at limit"))
  expect marked.filter_map(row => row.words().first()).join(" ") == "Dee Ann Bea Cat Eve"
  expect desk.app().plan.meet == before

  _ = desk.press(escape)
  expect desk.substitutes() == "Fay Gay Hil Ivy Jan"
}

test "swapping in a substitute gives the swimmer a relay to spare for a later event" {
  var desk = Desk.new(limited_meet(2))
  _ = desk.press("\t{to_team(1)}")
  desk.point_at(4, "Jan")
  expect desk.times("s") == "2:15.00, 2:06.00, 2:15.00"
  expect desk.press("").contains("This changes who swims in Event 3.")
  expect desk.words(to_event(3)).contains("Gay, Fay, Eve, Ann")
}
