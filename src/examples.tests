// Values that several modules' tests use.
import time { Date }
import ./dates
import ./meet { Meet }
import ./squad { Sex, Swimmer, Times }
import ./swim_time

pub fn date(text: Str) -> Date { dates.parse(text) else panic("{text} isn't a date") }

// A swimmer of this age on 31/12/2027, with times in seconds for back, breast, fly and free. A time
// of 0 stands for none.
pub fn swimmer(name: Str, sex: Sex?, age: Int, seconds: [Int; 4]) -> Swimmer {
  times = seconds.map(time => swim_time.SwimTime.of(time * 100))
  Swimmer {
    name,
    born: date("15/6/{2027 - age}"),
    sex,
    times: Times { back: times[0], breast: times[1], fly: times[2], free: times[3] },
  }
}

pub fn club_meet() -> Meet {
  var club = Meet.new("State Relays", date("31/12/2027"))
  for member in [
    swimmer("Ann", :female, 30, [33, 41, 32, 28]),
    swimmer("Bob", :male, 35, [34, 35, 30, 27]),
    swimmer("Cat", :female, 40, [38, 39, 36, 30]),
    swimmer("Dev", :male, 45, [36, 40, 33, 29]),
    swimmer("Eve", :female, 50, [42, 46, 0, 33]),
    swimmer("Fay", :female, 55, [44, 47, 45, 35]),
    swimmer("Gus", :male, 70, [50, 0, 0, 38]),
    swimmer("Hal", :male, 85, [0, 65, 0, 50]),
  ] {
    club.add_swimmer(member) catch _ { panic("these names differ") }
  }

  club
}
