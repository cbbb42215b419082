// Impossible times and ages, as the form refuses them and the screen marks them.
import random
import ./desk { Desk, has_times }
import ./examples { club_meet, two_team_meet }
import ./forms
import ./key_codes { erase_field }
import ./meet { Meet }
import ./squad { Swimmer, Times }

test "an impossible time or birth is refused at its field, with the limit" {
  (keys, message, correction) = each(
    ("1/1/1982\t\t\t\t\t1.04", "Free can't be under 10.00.", "40"),
    ("1/1/1982\t\t\t\t\t9.99", "Free can't be under 10.00.", "40"),
    ("1/1/1982\t\t9.99", "Back can't be under 10.00.", "40"),
    ("31/12/1916", "Nobody can be over 110 on 31/12/2027.", "1/1/1982"),
    ("1/1/2028", "Nobody can be born after the meet's date, 31/12/2027.", "1/1/1982"),
  )
  var desk = Desk.new(two_team_meet())
  expect desk.press("aZoe\t{keys}\t\r").contains(message)
  expect desk.app().plan.meet == two_team_meet()
  expect desk.press("{erase_field}{correction}\r").contains("10 of 10 coming")
}

test "a time or a birth at its limit is accepted, and isn't marked" {
  (born, free, first, second) = each(
    ("1/1/1982", "10.00", "1:43.00", "2:18.00"),
    ("1/1/1917", "59.00", "2:06.00", "2:22.00"),
    ("31/12/2027", "10.00", "2:06.00", "2:22.00"),
  )
  var desk = Desk.new(two_team_meet())
  screen = desk.press("aZoe\t{born}\t\t\t\t\t{free}\r")
  expect screen.contains("10 of 10 coming") and not screen.contains("!")
  expect has_times(desk.words("\t"), first, second)
}

test "a new date for the meet is accepted, and the ages that it makes impossible are marked" {
  var desk = Desk.new(club_meet())
  screen = desk.words("m\t{erase_field}15/6/2053\r")
  expect screen.contains("Hal M 15/06/1942 !111") and screen.contains("Gus M 15/06/1957 96")
  expect screen.contains(
    "! Check: a time under 10.00, born after the meet's date, or aged over 110"
  )
  expect desk.words("m\t{erase_field}14/6/1997\r").contains("Ann F 15/06/1997 !-1")
}

// A swimmer whose age and four times are each at a limit or beyond it, and which of those five are
// beyond it.
fn drawn_swimmer(edit rng: random.Rng, name: Str) -> (Swimmer, List<Bool>) {
  slips = List.filled_by(5, _ => rng.below(5) == 0)
  births = if slips[0] {
    ["31/12/1916", "5/5/1868", "1/1/2028", "1/1/9182"]
  } else {
    ["1/1/1917", "1/1/1982", "31/12/2009", "31/12/2027"]
  }

  times = slips[1..].map(is_slip => {
    distance = rng.below(2) * rng.below(999)
    if is_slip { 999 - distance } else { 1000 + distance }
  })

  swimmer = Swimmer {
    name,
    born: examples.date(births[rng.below(4)]),
    times: Times { back: times[0], breast: times[1], fly: times[2], free: times[3] },
  }

  (swimmer, slips)
}

test "a swimmer, new or edited, is refused exactly if a figure is impossible" (seed: u32) {
  var rng = random.new(seed), desk = Desk.new(club_meet())
  (zoe, slips) = drawn_swimmer(edit rng, "Zoe")
  form = forms.SwimmerForm.of(zoe)
  fields = [form.name, form.born, form.sex] + form.times
  _ = desk.press("{each("a", "\r")}{fields.map(field => "{erase_field}{field}").join("\t")}\r")
  meet = desk.app().plan.meet
  expect if slips.has(true) { meet == club_meet() } else { meet.squad.swimmers.has(zoe) }
}

test "each impossible figure is marked, and w warns of just those that are entered" (seed: u32) {
  var rng = random.new(seed), club = Meet.new("State Relays", examples.date("31/12/2027"))
  drawn = List.filled_by(10, at => drawn_swimmer(edit rng, "S{at}"))
  for (swimmer, _) in drawn { club.add_swimmer(swimmer) }
  for event_at, kind in [relay.Relay.medley, :freestyle] {
    club.add_event(kind.title, :open, kind)
    club.add_entry(event_at, relay.Band.all[rng.below(8)])
  }

  var desk = Desk.new(Meet.from_json(club.to_json())), app = desk.app()
  rows = desk.press("").lines()
  app.note_written()
  notice = app.notice else panic("w leaves a notice")
  for at, (swimmer, slips) in drawn {
    expect rows.first_where(row => row.contains(swimmer.name))?.count("!") == slips.count(it => it)

    medley_leg = app.plan.places(0, 0).find(at)
    is_warned_of = (medley_leg is some(leg) and (slips[0] or slips[1 + leg]))
      or (app.plan.places(1, 0).has(at) and (slips[0] or slips[4]))
    expect notice.text.count(swimmer.name) == if is_warned_of { 1 } else { 0 }
    expect notice.is_warning or not is_warned_of
  }
}
