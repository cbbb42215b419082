// What's typed into each form, and how it's read.
import time { Date }
import ./dates
import ./meet { Meet }
import ./names { Name }
import ./relay { Category, Event, Relay }
import ./rules
import ./slips
import ./squad { MaxRelays, Sex, Stroke, Swimmer, Times }
import ./swim_time { SwimTime }

// Why a form can't be accepted, and the label of the field to correct.
pub data Mistake { field: Text, message: Text }

pub data MeetForm { name: Text = "", age_date: Text = "", max_relays: Text = "" }

pub fn MeetForm.of(meet: Meet) -> MeetForm {
  MeetForm {
    name: meet.name,
    age_date: dates.format(meet.squad.age_date),
    max_relays: format_max_relays(meet.squad.max_relays),
  }
}

pub fn MeetForm.read(self) -> (Name, Date, MaxRelays?) {
  (read_name(@name), read_date("Ages on", @age_date), read_max_relays(@max_relays))
}

pub data SwimmerForm {
  name: Text = "",
  born: Text = "",
  sex: Text = "",
  // In the order of `Stroke.all`.
  times: List<Text> = ["", "", "", ""],
  max_relays: Text = "",
  is_coming: Bool = true,
}

pub fn SwimmerForm.of(swimmer: Swimmer) -> SwimmerForm {
  SwimmerForm {
    name: swimmer.name,
    born: dates.format(swimmer.born),
    sex: swimmer.sex?.letter else "",
    times: Stroke.all.map(
      stroke => swimmer.times.get(stroke).map(time => swim_time.format(time)) else ""
    ),
    max_relays: format_max_relays(swimmer.max_relays),
    is_coming: swimmer.is_coming,
  }
}

pub fn SwimmerForm.read(self, age_date: Date) -> Swimmer {
  claim if succeeds { rules.is_plausible(result, age_date) }

  Swimmer {
    name: read_name(@name),
    born: read_birth(@born, age_date),
    sex: read_sex(@sex),
    is_coming: @is_coming,
    times: Times {
      back: @read_time(:back),
      breast: @read_time(:breast),
      fly: @read_time(:fly),
      free: @read_time(:free),
    },
    max_relays: read_max_relays(@max_relays),
  }
}

fn SwimmerForm.read_time(self, stroke: Stroke) -> SwimTime? {
  text = @times[Int(stroke)].trim()
  if text.is_empty() { return none }
  time = swim_time.parse(text) else fail Mistake {
    field: stroke.title,
    message: "Type a time like 34.56 or 1:04.56, or leave it blank.",
  }

  if slips.is_too_fast(time) {
    fail Mistake {
      field: stroke.title,
      message: "{stroke.title} can't be under {swim_time.format(slips.min_time)}. For minutes, type 1:04.56.",
    }
  }

  time
}

fn read_birth(text: Str, age_date: Date) -> Date {
  born = read_date("Born", text)
  slip = slips.in_birth(born, age_date) else return born
  message = match slip {
    :after_meet => "Nobody can be born after the meet's date, {dates.format(age_date)}."
    :too_old => "Nobody can be over {slips.max_age} on {dates.format(age_date)}."
  }

  fail Mistake { field: "Born", message }
}

fn read_sex(text: Str) -> Sex? {
  if text.is_blank() { return none }
  sex = Sex.all.first_where(each => each.letter.equals_no_case_ascii(text.trim()))
    else fail Mistake { field: "Sex", message: "Type F or M, or leave it blank." }
  sex
}

fn format_max_relays(limit: MaxRelays?) -> Text { limit.map(most => "{most}") else "" }

fn read_max_relays(text: Str) -> MaxRelays? {
  if text.is_blank() { return none }
  if text.trim().parse_digits(10) is some(number) and MaxRelays.of(number) is some(limit) {
    return limit
  }

  fail Mistake {
    field: "Max relays",
    message: "Type a whole number from 1 to 99, or leave it blank.",
  }
}

// The choices are positions in `Category.all` and `Relay.all`.
pub data EventForm { name: Text = "", category: Size = 0, relay: Size = 0 }

pub fn EventForm.of(event: Event) -> EventForm {
  EventForm { name: event.name, category: Int(event.category), relay: Int(event.relay) }
}

pub fn EventForm.read(self) -> (Name, Category, Relay) {
  (read_name(@name), Category.all[@category], Relay.all[@relay])
}

fn read_name(text: Str) -> Name {
  names.parse(text) else fail Mistake { field: "Name", message: "Type a name." }
}

fn read_date(field: Str, text: Str) -> Date {
  dates.parse(text.trim())
    else fail Mistake { field, message: "Type a date as day/month/year, like 31/12/1975." }
}
