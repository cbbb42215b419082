// The swimmers, and their ages for the meet.
import time { Date }
import ./names { Name }
import ./swim_time { SwimTime }

// These are in the order of a medley relay.
pub table Stroke | title: Str {
  back           | "Back"
  breast         | "Breast"
  fly            | "Fly"
  free           | "Free"
}

pub table Sex | letter: Str {
  female      | "F"
  male        | "M"
}

pub data Times {
  back: SwimTime? = none,
  breast: SwimTime? = none,
  fly: SwimTime? = none,
  free: SwimTime? = none,
}

pub fn Times.get(self, stroke: Stroke) -> SwimTime? {
  match stroke {
    :back => @back
    :breast => @breast
    :fly => @fly
    :free => @free
  }
}

pub type MaxRelays = Int where 1 <= it <= 99

pub data Swimmer {
  name: Name,
  born: Date,
  sex: Sex? = none,
  is_coming: Bool = true,
  times: Times,
  max_relays: MaxRelays? = none,
}

// Elsewhere, a swimmer is known by their position in `swimmers`. The date and `max_relays` are the
// meet's, and apply to everyone.
pub data Squad { age_date: Date, max_relays: MaxRelays? = none, swimmers: List<Swimmer> = [] }

pub fn Squad.age(self, swimmer: Size) -> Int { age_on(@swimmers[swimmer].born, @age_date) }

// The lower of the meet's limit and the swimmer's own.
pub fn Squad.limit(self, swimmer: Size) -> MaxRelays? {
  own = @swimmers[swimmer].max_relays else return @max_relays
  min(own, @max_relays else own)
}

pub fn Squad.positions(self) -> List<Size> { List.filled_by(@swimmers.size, at => Size(at)) }

// The swimmers' positions, in the order of their names.
pub fn Squad.by_name(self) -> List<Size> {
  keys = @swimmers.map(swimmer => names.key(swimmer.name))
  @positions().sorted_by(swimmer => keys[swimmer][..])
}

// Someone who was born on 29 February is a year older on 1 March, in a year that has no such day.
pub fn age_on(born: Date, date: Date) -> Int {
  // That birthday has come by the date, and the next one hasn't.
  claim day_key(born.year + result, born.month, born.day)
    <= day_key(date.year, date.month, date.day)
  claim day_key(born.year + result + 1, born.month, born.day)
    > day_key(date.year, date.month, date.day)

  has_had_birthday = (date.month, date.day) >= (born.month, born.day)
  date.year - born.year - if has_had_birthday { 0 } else { 1 }
}

// A date's digits as one number, such as 20271231, so that later dates are larger.
spec fn day_key(year: Int, month: Int, day: Int) -> Int { year * 10_000 + month * 100 + day }
