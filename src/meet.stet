// All that the coach has entered for one meet.
import json { Json }
import time { Date }
import ./names { Name }
import ./squad { Squad, Swimmer }

pub type Meet { pub readonly name: Name, pub readonly squad: Squad }

pub Meet is Json { is_saved = true }

// Someone who was listed twice could be picked twice for one event.
pub data NameTaken { name: Text }

NameTaken is Shown {
  fn text(self) -> LogLine { "the name {@name} is used twice" }
}

pub fn Meet.new(name: Name, age_date: Date) -> Meet { Meet { name, squad: Squad { age_date } } }

pub fn Meet.from_json(saved: [u8]) -> Meet {
  meet = json.decode_saved<Meet>(saved)
  check_names(meet.squad.swimmers.map(swimmer => swimmer.name))
  meet
}

pub fn Meet.to_json(self) -> Text { json.pretty(json.encode(self)) + "\n" }

pub fn Meet.set_details(edit self, name: Name, age_date: Date) {
  @name = name
  @squad.age_date = age_date
}

pub fn Meet.add_swimmer(edit self, swimmer: Swimmer) {
  check_names(@squad.swimmers.map(other => other.name) + [swimmer.name])
  @squad.swimmers.push(swimmer)
}

pub fn Meet.replace_swimmer(edit self, at: Size, swimmer: Swimmer) {
  var all_names = @squad.swimmers.map(other => other.name)
  all_names[at] = swimmer.name
  check_names(all_names)
  @squad.swimmers[at] = swimmer
}

pub fn Meet.set_coming(edit self, swimmer: Size, is_coming: Bool) {
  @squad.swimmers[swimmer].is_coming = is_coming
}

pub fn Meet.remove_swimmer(edit self, swimmer: Size) { @squad.swimmers.remove(swimmer) }

fn check_names(all_names: [Name]) {
  var seen = Set<Text>()
  for name in all_names {
    if not seen.add(names.key(name)) { fail NameTaken { name } }
  }
}
