// What's typed into each form, and how it's read.
import time { Date }
import ./dates
import ./meet { Meet }
import ./names { Name }

// Why a form can't be accepted, and the label of the field to correct.
pub data Mistake { field: Text, message: Text }

pub data MeetForm { name: Text = "", age_date: Text = "" }

pub fn MeetForm.of(meet: Meet) -> MeetForm {
  MeetForm { name: meet.name, age_date: dates.format(meet.squad.age_date) }
}

pub fn MeetForm.read(self) -> (Name, Date) { (read_name(@name), read_date("Ages on", @age_date)) }

fn read_name(text: Str) -> Name {
  names.parse(text) else fail Mistake { field: "Name", message: "Type a name." }
}

fn read_date(field: Str, text: Str) -> Date {
  dates.parse(text.trim())
    else fail Mistake { field, message: "Type a date as day/month/year, like 31/12/1975." }
}
