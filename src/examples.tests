// Values that several modules' tests use.
import time { Date }
import ./dates
import ./meet { Meet }
import ./squad { MaxRelays, Sex, Swimmer, Times }
import ./swim_time
import ./relay { Places }

pub fn date(text: Str) -> Date { dates.parse(text) else panic("{text} isn't a date") }

// A swimmer of this age on 31/12/2027, with times in seconds for back, breast, fly and free. A time
// of 0 stands for none.
pub fn swimmer(name: Str, sex: Sex?, age: Int, seconds: [Int; 4]) -> Swimmer {
  times = seconds.map(time => swim_time.SwimTime.of(time * 100))
  Swimmer {
    name,
    born: date("15/6/{2027 - age}"),
    sex,
    times: Times { back: times[0], breast: times[1], fly: times[2], free: times[3] },
  }
}

pub fn club_meet() -> Meet {
  var club = Meet.new("State Relays", date("31/12/2027"))
  for member in [
    swimmer("Ann", :female, 30, [33, 41, 32, 28]),
    swimmer("Bob", :male, 35, [34, 35, 30, 27]),
    swimmer("Cat", :female, 40, [38, 39, 36, 30]),
    swimmer("Dev", :male, 45, [36, 40, 33, 29]),
    swimmer("Eve", :female, 50, [42, 46, 0, 33]),
    swimmer("Fay", :female, 55, [44, 47, 45, 35]),
    swimmer("Gus", :male, 70, [50, 0, 0, 38]),
    swimmer("Hal", :male, 85, [0, 65, 0, 50]),
  ] {
    club.add_swimmer(member) catch _ { panic("these names differ") }
  }

  club
}

// Nine swimmers aged 45, with free times from 30.00 to 38.00, and two freestyle teams in 160-199.
// Those swim 2:06.00 and 2:22.00, and Ivy is left over.
pub fn two_team_meet() -> Meet {
  var club = Meet.new("State Relays", date("31/12/2027"))
  for at, name in ["Ann", "Bea", "Cat", "Dee", "Eve", "Fay", "Gay", "Hil", "Ivy O'Neil"] {
    member = Swimmer { name, born: date("1/1/1982"), times: Times { free: 3000 + 100 * at } }
    club.add_swimmer(member) catch _ { panic("these names differ") }
  }

  club.add_event("Event 1", :open, :freestyle) catch _ { panic("it's the only event") }
  for _ in 0..2 { club.add_entry(0, :from_160) }
  club
}

// Ten swimmers aged 45, with free times from 30.00 to 39.00, and three freestyle events that each
// have a team in 160-199. It's read from a file as that was before limits and sitting out.
pub fn three_event_meet() -> Meet {
  names = ["Ann", "Bea", "Cat", "Dee", "Eve", "Fay", "Gay", "Hil", "Ivy", "Jan"]
  swimmer_json =
    `{"name": "NAME", "born": "1982-01-01", "is_coming": true, "times": {"free": TIME}}`
  event_json = `{"name": "NAME", "category": "open", "relay": "freestyle", `
    + `"entries": [{"band": "from_160", "fixed": [null, null, null, null]}]}`
  swimmers = List.filled_by(
    names.size,
    at => swimmer_json.replace("NAME", names[at]).replace("TIME", "{3000 + 100 * at}"),
  )
  events = [1, 2, 3].map(number => event_json.replace("NAME", "Event {number}"))
  saved = `{"name": "State Relays", "squad": {"age_date": "2027-12-31", "swimmers": [`
    + swimmers.join(", ")
    + `]}, "events": [`
    + events.join(", ")
    + `]}`
  Meet.from_json(saved) catch _ { panic("an older file still opens") }
}

pub fn limited_meet(max_relays: MaxRelays) -> Meet {
  var club = three_event_meet()
  club.set_details(club.name, club.squad.age_date, max_relays) catch _ { panic("nobody is fixed") }
  club
}

// `club_meet` with one medley event, whose two teams have these places fixed.
pub fn with_fixed(first: Places, second: Places) -> Meet {
  var club = club_meet()
  club.add_event("Event 1", :open, :medley)
  for entry, fixed in [first, second] {
    club.add_entry(0, :from_160)
    club.set_fixed(0, entry, fixed)
  }

  club
}
