// All that the coach has entered for one meet.
import json { Json }
import time { Date }
import ./names { Name }

pub type Meet { pub readonly name: Name, pub readonly age_date: Date }

pub Meet is Json { is_saved = true }

pub fn Meet.new(name: Name, age_date: Date) -> Meet { Meet { name, age_date } }

pub fn Meet.set_details(edit self, name: Name, age_date: Date) {
  @name = name
  @age_date = age_date
}
