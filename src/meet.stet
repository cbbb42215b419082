// All that the coach has entered for one meet.
import json { Json }
import time { Date }
import ./names { Name }
import ./relay { Band, Category, Entry, Event, Leg, Places, Relay }
import ./squad { Squad, Swimmer }

pub type Meet {
  pub readonly name: Name,
  pub readonly squad: Squad,
  pub readonly events: List<Event> = [],
}
  // Whoever is fixed in a place is in the squad.
  claim every event in @events {
    every entry in event.entries {
      every leg in 0..4 {
        if entry.fixed[leg] is some(swimmer) { swimmer < @squad.swimmers.size }
      }
    }
  }

  // Nobody is fixed twice in one event.
  claim every event in @events { is_fixed_once(event.entries) }

spec fn is_fixed_once(entries: [Entry]) -> Bool {
  every first in 0..entries.size {
    every second in 0..entries.size {
      every leg in 0..4 {
        every other_leg in 0..4 {
          entries[first].fixed[leg] is none
            or entries[first].fixed[leg] != entries[second].fixed[other_leg]
            or (first == second and leg == other_leg)
        }
      }
    }
  }
}

pub Meet is Json { is_saved = true }

// If a swimmer or an event were listed twice, someone could be picked twice for one event.
pub data NameTaken { name: Text }

NameTaken is Shown {
  fn text(self) -> LogLine { "the name {@name} is used twice" }
}

pub fn Meet.new(name: Name, age_date: Date) -> Meet { Meet { name, squad: Squad { age_date } } }

pub fn Meet.from_json(saved: [u8]) -> Meet {
  meet = json.decode_saved<Meet>(saved)
  check_names(meet.squad.swimmers.map(swimmer => swimmer.name))
  check_names(meet.events.map(event => event.name))
  meet
}

pub fn Meet.to_json(self) -> Text { json.pretty(json.encode(self)) + "\n" }

pub fn Meet.set_details(edit self, name: Name, age_date: Date) {
  @name = name
  @squad.age_date = age_date
}

pub fn Meet.add_swimmer(edit self, swimmer: Swimmer) {
  check_names(@squad.swimmers.map(other => other.name) + [swimmer.name])
  @squad.swimmers.push(swimmer)
}

pub fn Meet.replace_swimmer(edit self, at: Size, swimmer: Swimmer) {
  var all_names = @squad.swimmers.map(other => other.name)
  all_names[at] = swimmer.name
  check_names(all_names)
  @squad.swimmers[at] = swimmer
}

pub fn Meet.set_coming(edit self, swimmer: Size, is_coming: Bool) {
  @squad.swimmers[swimmer].is_coming = is_coming
}

// Opens the places that were fixed for the swimmer. Those after them in the squad move down by one.
pub fn Meet.remove_swimmer(edit self, swimmer: Size) {
  require swimmer < @squad.swimmers.size

  @squad.swimmers.remove(swimmer)
  @events = @events.map(event => Event {
    ..event,
    entries: event.entries.map(entry => Entry { ..entry, fixed: renumbered(entry.fixed, swimmer) }),
  })
}

fn renumbered(fixed: Places, removed: Size) -> Places {
  var places = relay.all_open
  for leg in 0..4 {
    swimmer = fixed[leg] else continue
    if swimmer < removed { places[leg] = swimmer }
    if swimmer > removed { places[leg] = swimmer - 1 }
  }

  places
}

pub fn Meet.add_event(edit self, name: Name, category: Category, relay: Relay) {
  check_names(@events.map(event => event.name) + [name])
  @events.push(Event { name, category, relay })
}

pub fn Meet.change_event(edit self, at: Size, name: Name, category: Category, relay: Relay) {
  var all_names = @events.map(event => event.name)
  all_names[at] = name
  check_names(all_names)
  edit event = @events[at]
  (event.name, event.category, event.relay) = (name, category, relay)
}

pub fn Meet.remove_event(edit self, event: Size) { @events.remove(event) }

pub fn Meet.add_entry(edit self, event: Size, band: Band) {
  @events[event].entries.push(Entry { band })
}

pub fn Meet.remove_entry(edit self, event: Size, entry: Size) {
  @events[event].entries.remove(entry)
}

pub fn Meet.swap_entries(edit self, event: Size, first: Size, second: Size) {
  @events[event].entries.swap(first, second)
}

pub fn Meet.set_band(edit self, event: Size, entry: Size, band: Band) {
  @events[event].entries[entry].band = band
}

pub data AlreadyFixed { swimmer: Size }

// Sets all four of an entry's places. This refuses a swimmer who would then be fixed twice in the
// event, since it's for the coach to say which place they give up.
pub fn Meet.set_fixed(edit self, event: Size, entry: Size, fixed: Places) {
  require every leg in 0..4 {
    if fixed[leg] is some(swimmer) { swimmer < @squad.swimmers.size }
  }

  claim if fails { self == old self }
  claim if succeeds { @events[event].entries[entry].fixed == fixed }

  for leg in 0..4 {
    swimmer = fixed[leg] else continue
    if fixed[..leg].has(swimmer) or @events[event].is_fixed_outside(entry, swimmer) {
      fail AlreadyFixed { swimmer }
    }
  }

  @events[event].entries[entry].fixed = fixed
}

fn check_names(all_names: [Name]) {
  var seen = Set<Text>()
  for name in all_names {
    if not seen.add(names.key(name)) { fail NameTaken { name } }
  }
}
