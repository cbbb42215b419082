// All that the coach has entered for one meet.
import json { Json }
import time { Date }
import ./names { Name }
import ./relay { Band, Category, Entry, Event, Leg, Places, Relay }
import ./rules
import ./squad { MaxRelays, Squad, Swimmer }

pub type Meet {
  pub readonly name: Name,
  pub readonly squad: Squad,
  pub readonly events: List<Event> = [],
}
  claim are_places_valid(@squad, @events)
  claim are_marks_valid(@squad, @events)
  claim rules.are_fixed_within_limits(@squad, @events)

  // Nobody is in the squad twice, and no event is listed twice.
  claim names.all_differ(@squad.swimmers.map(swimmer => swimmer.name))
  claim names.all_differ(@events.map(event => event.name))

  // A change leaves every fixed place as it was. Each exception claims just what it does instead.
  claim every method except [
    remove_swimmer,
    copy_event,
    remove_event,
    remove_entry,
    swap_events,
    swap_entries,
    set_fixed,
  ] { keeps_fixed_places(old self, self) }

  // A place holds a position in the squad, so that has to go on meaning the same person.
  claim every method except [remove_swimmer, replace_swimmer] {
    every at, was in (old self).squad.swimmers {
      @squad.swimmers.get(at) is some(now) and now == Swimmer { ..was, is_coming: now.is_coming }
    }
  }

// Every entry is still there, with the same places fixed and the same ones open.
pub spec fn keeps_fixed_places(before: Meet, after: Meet) -> Bool {
  every event in 0..before.events.size {
    every entry in 0..before.events[event].entries.size {
      event < after.events.size
        and entry < after.events[event].entries.size
        and after.events[event].entries[entry].fixed == before.events[event].entries[entry].fixed
    }
  }
}

// Nothing differs but this event's entries.
pub spec fn is_same_outside(before: Meet, after: Meet, event: Size) -> Bool {
  after.name == before.name
    and after.squad == before.squad
    and event < before.events.size
    and event < after.events.size
    and after.events == before.events.with_item_at(event, Event {
      ..before.events[event],
      entries: after.events[event].entries,
    })
}

// Every other event is as it was.
pub spec fn keeps_other_events(before: Meet, after: Meet, changed: Size) -> Bool {
  after.events.size == before.events.size
    and every at, event in before.events { at == changed or after.events[at] == event }
}

// The meet's date and its limit are the same.
spec fn has_same_terms(before: Squad, after: Squad) -> Bool {
  after.age_date == before.age_date and after.max_relays == before.max_relays
}

// The person who is fixed in a place, whatever their position in the squad.
pub spec fn fixed_swimmer(meet: Meet, event: Int, entry: Int, leg: Leg) -> Swimmer? {
  if not (0 <= event < meet.events.size and 0 <= entry < meet.events[event].entries.size) {
    return none
  }

  meet.squad.swimmers.get(try meet.events[event].entries[entry].fixed[leg])
}

// Whoever is fixed in a place is in the squad, and nobody is fixed twice in one event.
spec fn are_places_valid(squad: Squad, events: [Event]) -> Bool {
  every event in events {
    is_fixed_once(event.entries) and every entry in event.entries {
      every leg in 0..4 {
        if entry.fixed[leg] is some(swimmer) { swimmer < squad.swimmers.size }
      }
    }
  }
}

// Whoever is marked as sitting out is in the squad.
spec fn are_marks_valid(squad: Squad, events: [Event]) -> Bool {
  every event in events {
    every swimmer in event.sitting_out { swimmer < squad.swimmers.size }
  }
}

spec fn is_fixed_once(entries: [Entry]) -> Bool {
  every first in 0..entries.size {
    every second in 0..entries.size {
      every leg in 0..4 {
        every other_leg in 0..4 {
          entries[first].fixed[leg] is none
            or entries[first].fixed[leg] != entries[second].fixed[other_leg]
            or (first == second and leg == other_leg)
        }
      }
    }
  }
}

// A meet as its file holds it. Its names are left to `check_names`, which says which one is
// repeated, and is much faster than testing `Meet`'s claims on every pair.
type SavedMeet { name: Name, squad: Squad, events: List<Event> = [] }
  claim are_places_valid(@squad, @events)
  claim are_marks_valid(@squad, @events)

SavedMeet is Json { is_saved = true }

// If a swimmer or an event were listed twice, someone could be picked twice for one event.
pub data NameTaken { name: Text }

NameTaken is Shown {
  fn text(self) -> LogLine { "the name {@name} is used twice" }
}

// It's for the coach to say which of their fixed places this swimmer gives up.
pub data OverLimit { name: Text, limit: MaxRelays }

OverLimit is Shown {
  fn text(self) -> LogLine {
    "{@name} is fixed in more events than their limit of {@limit}"
  }
}

pub fn Meet.new(name: Name, age_date: Date, max_relays: MaxRelays? = none) -> Meet {
  Meet { name, squad: Squad { age_date, max_relays } }
}

pub fn Meet.from_json(contents: [u8]) -> Meet {
  saved = json.decode_saved<SavedMeet>(contents)
  swimmer_names = names.number_lookalikes(saved.squad.swimmers.map(swimmer => swimmer.name))
  event_names = names.number_lookalikes(saved.events.map(event => event.name))
  check_names(swimmer_names)
  check_names(event_names)

  swimmers = List.filled_by(swimmer_names.size, at => Swimmer {
    ..saved.squad.swimmers[at],
    name: swimmer_names[at],
  })

  events =
    List.filled_by(event_names.size, at => Event { ..saved.events[at], name: event_names[at] })
  squad = Squad { ..saved.squad, swimmers }
  check_limits(squad, events)
  Meet { name: saved.name, squad, events }
}

pub fn Meet.to_json(self) -> Text {
  json.pretty(json.encode(SavedMeet { name: @name, squad: @squad, events: @events })) + "\n"
}

pub fn Meet.set_details(edit self, name: Name, age_date: Date, max_relays: MaxRelays?) {
  claim succeeds == rules.are_fixed_within_limits(Squad { ..old @squad, max_relays }, old @events)
  claim if fails { self == old self }
  claim if succeeds {
    @name == name and @squad.age_date == age_date and @squad.max_relays == max_relays
  }

  claim @squad.swimmers == old @squad.swimmers and @events == old @events

  squad = Squad { ..@squad, age_date, max_relays }
  check_limits(squad, @events)
  (@name, @squad) = (name, squad)
}

pub fn Meet.add_swimmer(edit self, swimmer: Swimmer) {
  claim succeeds
    == names.all_differ((old @squad.swimmers).map(other => other.name) + [swimmer.name])
  claim if fails { self == old self } else { @squad.swimmers == old @squad.swimmers + [swimmer] }
  claim has_same_terms(old @squad, @squad) and @events == old @events

  check_names(@squad.swimmers.map(other => other.name) + [swimmer.name])
  @squad.swimmers.push(swimmer)
}

pub fn Meet.replace_swimmer(edit self, at: Size, swimmer: Swimmer) {
  spec is_name_free =
    names.all_differ((old @squad.swimmers).map(other => other.name).with_item_at(at, swimmer.name))
  spec is_limit_too_low =
    swimmer.max_relays is some(own) and rules.times_fixed(old @events, at) > own
  claim succeeds == (is_name_free and not is_limit_too_low)
  claim if fails { self == old self }
  claim if succeeds {
    @squad.swimmers == (old @squad.swimmers).with_item_at(at, swimmer)
  }

  claim has_same_terms(old @squad, @squad) and @events == old @events

  var all_names = @squad.swimmers.map(other => other.name)
  all_names[at] = swimmer.name
  check_names(all_names)

  var squad = copy @squad
  squad.swimmers[at] = swimmer
  check_limits(squad, @events)
  @squad = squad
}

pub fn Meet.set_coming(edit self, swimmer: Size, is_coming: Bool) {
  claim @squad.swimmers == (old @squad.swimmers).with_item_at(swimmer, Swimmer {
    ..(old @squad.swimmers)[swimmer],
    is_coming,
  })

  claim has_same_terms(old @squad, @squad) and @events == old @events

  @squad.swimmers[swimmer].is_coming = is_coming
}

// Opens the places that were fixed for the swimmer. Those after them in the squad move down by one.
pub fn Meet.remove_swimmer(edit self, swimmer: Size) {
  require swimmer < @squad.swimmers.size
  claim @squad.swimmers == (old @squad.swimmers).without(swimmer)
  claim has_same_terms(old @squad, @squad) and has_same_entries(old self, self)
  claim opens_only_places_of(old self, self, swimmer)
  claim keeps_others_sitting_out(old self, self, swimmer)

  @squad.swimmers.remove(swimmer)
  @events = @events.map(event => Event {
    ..event,
    entries: event.entries.map(entry => Entry { ..entry, fixed: renumbered(entry.fixed, swimmer) }),
    sitting_out: event.sitting_out.filter_map(other => new_position(other, swimmer)),
  })

  prove every other in 0..@squad.swimmers.size {
    rules.times_fixed(@events, other)
      <= rules.times_fixed(old @events, old_position(other, swimmer))
  } by {
    is_fixed_no_more(old @events, old_position(other, swimmer), @events, other)
  }
}

proof fn is_fixed_no_more(before: [Event], was: Size, after: [Event], now: Size) {
  require after.size == before.size
  require every at, event in after {
    if rules.is_fixed_in(event, now) { rules.is_fixed_in(before[at], was) }
  }

  claim rules.times_fixed(after, now) <= rules.times_fixed(before, was)
}

spec fn old_position(swimmer: Size, removed: Size) -> Int {
  if swimmer < removed { swimmer } else { swimmer + 1 }
}

// The events and their entries are the same, apart from who is fixed in them or sits them out.
spec fn has_same_entries(before: Meet, after: Meet) -> Bool {
  after.events.size == before.events.size and every at, event in after.events {
    event == Event { ..before.events[at], entries: event.entries, sitting_out: event.sitting_out }
      and event.entries.size == before.events[at].entries.size
      and every entry in 0..event.entries.size {
        event.entries[entry].band == before.events[at].entries[entry].band
      }
  }
}

pub spec fn opens_only_places_of(before: Meet, after: Meet, removed: Size) -> Bool {
  every event in 0..before.events.size {
    every entry in 0..before.events[event].entries.size {
      every leg in 0..4 {
        fixed_swimmer(after, event, entry, leg)
          == if before.events[event].entries[entry].fixed[leg] == removed {
            none
          } else {
            fixed_swimmer(before, event, entry, leg)
          }
      }
    }
  }
}

// Everyone who's left sits out the same events as before.
spec fn keeps_others_sitting_out(before: Meet, after: Meet, removed: Size) -> Bool {
  after.events.size == before.events.size and every at, event in after.events {
    every swimmer in 0..after.squad.swimmers.size {
      event.sitting_out.has(swimmer)
        == before.events[at].sitting_out.has(old_position(swimmer, removed))
    }
  }
}

fn renumbered(fixed: Places, removed: Size) -> Places {
  var places = relay.all_open
  for leg in 0..4 {
    swimmer = fixed[leg] else continue
    places[leg] = new_position(swimmer, removed)
  }

  places
}

fn new_position(swimmer: Size, removed: Size) -> Size? {
  if swimmer < removed { swimmer } else if swimmer > removed { swimmer - 1 } else { none }
}

pub fn Meet.add_event(edit self, name: Name, category: Category, relay: Relay) {
  claim succeeds == names.all_differ((old @events).map(event => event.name) + [name])
  claim if fails { self == old self }
  claim if succeeds { @events == old @events + [Event { name, category, relay }] }
  claim @squad == old @squad

  check_names(@events.map(event => event.name) + [name])
  @events.push(Event { name, category, relay })
}

// Adds the copy directly below the original. Whoever is fixed there is then fixed in one event
// more, so this refuses a copy that would take them over their limit.
pub fn Meet.copy_event(edit self, original: Size, name: Name, category: Category, relay: Relay) {
  spec is_name_free = names.all_differ((old @events).map(event => event.name) + [name])
  claim succeeds == (is_name_free and not would_copy_pass_limit(old self, original))
  claim if fails { self == old self }
  claim if succeeds { only_adds_copy(old self, self, original) }
  claim if succeeds {
    @events[original + 1] == Event { ..@events[original + 1], name, category, relay }
  }

  check_names(@events.map(event => event.name) + [name])
  var events = copy @events
  events.insert(original + 1, Event { ..@events[original], name, category, relay })
  check_limits(@squad, events)
  @events = events
}

// Nothing differs but a new event below the original, with the same entries and people sitting out.
pub spec fn only_adds_copy(before: Meet, after: Meet, original: Size) -> Bool {
  after.name == before.name
    and after.squad == before.squad
    and original + 1 < after.events.size
    and after.events.without(original + 1) == before.events
    and after.events[original + 1].entries == after.events[original].entries
    and after.events[original + 1].sitting_out == after.events[original].sitting_out
}

// Someone who's fixed in the original can't be fixed in one event more.
spec fn would_copy_pass_limit(meet: Meet, original: Size) -> Bool {
  original < meet.events.size and any swimmer in 0..meet.squad.swimmers.size {
    rules.is_fixed_in(meet.events[original], swimmer)
      and not rules.is_within_limit(
        meet.squad,
        swimmer,
        rules.times_fixed(meet.events, swimmer) + 1,
      )
  }
}

pub fn Meet.change_event(edit self, at: Size, name: Name, category: Category, relay: Relay) {
  claim succeeds == names.all_differ((old @events).map(event => event.name).with_item_at(at, name))
  claim if fails { self == old self }
  claim if succeeds {
    @events == (old @events).with_item_at(at, Event { ..(old @events)[at], name, category, relay })
  }

  claim @squad == old @squad

  var all_names = @events.map(event => event.name)
  all_names[at] = name
  check_names(all_names)
  edit event = @events[at]
  (event.name, event.category, event.relay) = (name, category, relay)
}

pub fn Meet.remove_event(edit self, event: Size) {
  claim @events == (old @events).without(event) and @squad == old @squad

  @events.remove(event)
}

// Each event takes all that it has with it.
pub fn Meet.swap_events(edit self, first: Size, second: Size) {
  spec before = old @events
  claim @events == before.with_item_at(first, before[second]).with_item_at(second, before[first])
  claim @squad == old @squad

  @events.swap(first, second)
}

pub fn Meet.set_sitting_out(edit self, event: Size, sitting_out: List<Size>) {
  require every swimmer in sitting_out { swimmer < @squad.swimmers.size }
  claim @events == (old @events).with_item_at(event, Event { ..(old @events)[event], sitting_out })
  claim @squad == old @squad

  @events[event].sitting_out = sitting_out
}

pub fn Meet.add_entry(edit self, event: Size, band: Band) {
  claim is_same_outside(old self, self, event)
  claim @events[event].entries == (old @events)[event].entries + [Entry { band, fixed: [none; 4] }]

  @events[event].entries.push(Entry { band })
}

pub fn Meet.remove_entry(edit self, event: Size, entry: Size) {
  claim is_same_outside(old self, self, event)
  claim @events[event].entries == (old @events)[event].entries.without(entry)

  @events[event].entries.remove(entry)
}

// Each entry takes its band and its fixed places with it.
pub fn Meet.swap_entries(edit self, event: Size, first: Size, second: Size) {
  spec before = (old @events)[event].entries
  claim is_same_outside(old self, self, event)
  claim @events[event].entries
    == before.with_item_at(first, before[second]).with_item_at(second, before[first])

  @events[event].entries.swap(first, second)
}

pub fn Meet.set_band(edit self, event: Size, entry: Size, band: Band) {
  spec before = (old @events)[event].entries
  claim is_same_outside(old self, self, event)
  claim @events[event].entries == before.with_item_at(entry, Entry { ..before[entry], band })

  @events[event].entries[entry].band = band
}

pub data AlreadyFixed { swimmer: Size }

// Sets all four of an entry's places. This refuses a swimmer who would then be fixed twice in the
// event, or in more events than their limit, since it's for the coach to say which place they give
// up.
pub fn Meet.set_fixed(edit self, event: Size, entry: Size, fixed: Places) {
  require event < @events.size and entry < @events[event].entries.size
  require every leg in 0..4 {
    if fixed[leg] is some(swimmer) { swimmer < @squad.swimmers.size }
  }

  claim fails
    == (would_fix_twice((old @events)[event], entry, fixed)
      or would_pass_limit(old self, event, fixed))
  claim if fails { self == old self }
  claim if succeeds { only_fixes(old self, self, event, entry, fixed) }

  if fixed_twice(@events[event], entry, fixed) is some(swimmer) { fail AlreadyFixed { swimmer } }
  for place in fixed {
    if place is some(swimmer) and not @events[event].fixes(swimmer) {
      check_limit(@squad, swimmer, times_fixed(@events, swimmer) + 1)
    }
  }

  @events[event].entries[entry].fixed = fixed
  proof stays_fixed_once((old @events)[event], entry, @events[event].entries)
}

fn fixed_twice(event: Event, entry: Size, fixed: Places) -> Size? {
  claim (result is not none) == would_fix_twice(event, entry, fixed)

  for leg in 0..4 {
    swimmer = fixed[leg] else continue
    if fixed[..leg].has(swimmer) or event.is_fixed_outside(entry, swimmer) { return swimmer }
  }

  none
}

// The entry has just these places fixed now, and nothing else differs.
pub spec fn only_fixes(before: Meet, after: Meet, event: Size, entry: Size, fixed: Places) -> Bool {
  if not is_same_outside(before, after, event) { return false }
  entries = before.events[event].entries
  entry < entries.size
    and after.events[event].entries
      == entries.with_item_at(entry, Entry { ..entries[entry], fixed })
}

// Nothing differs but who is fixed in this entry.
pub spec fn only_places_differ(before: Meet, after: Meet, event: Size, entry: Size) -> Bool {
  opaque
  event < after.events.size
    and entry < after.events[event].entries.size
    and only_fixes(before, after, event, entry, after.events[event].entries[entry].fixed)
}

// Someone is in two of these places, or is already fixed in another of the event's entries.
pub spec fn would_fix_twice(event: Event, entry: Size, fixed: Places) -> Bool {
  any leg in 0..4 {
    fixed[leg] is some(swimmer)
      and ((any other_leg in 0..4 { other_leg != leg and fixed[other_leg] == swimmer })
        or rules.is_spoken_for(event, entry, [], swimmer))
  }
}

// One of these swimmers is new to the event's fixed places, and can't be fixed in one event more.
pub spec fn would_pass_limit(meet: Meet, event: Size, fixed: Places) -> Bool {
  event < meet.events.size and any leg in 0..4 {
    fixed[leg] is some(swimmer)
      and not rules.is_fixed_in(meet.events[event], swimmer)
      and not rules.is_within_limit(
        meet.squad,
        swimmer,
        rules.times_fixed(meet.events, swimmer) + 1,
      )
  }
}

proof fn stays_fixed_once(before: Event, entry: Size, after: [Entry]) {
  require is_fixed_once(before.entries), entry < before.entries.size, entry < after.size
  require after == before.entries.with_item_at(entry, after[entry])
  require not would_fix_twice(before, entry, after[entry].fixed)
  claim is_fixed_once(after)
}

fn check_names(all_names: [Name]) {
  claim succeeds == names.all_differ(all_names)

  var seen = Set<Text>()
  for name in all_names {
    if not seen.add(names.key(name)) { fail NameTaken { name } }
  }
}

fn check_limits(squad: Squad, events: [Event]) {
  claim succeeds == rules.are_fixed_within_limits(squad, events)

  for swimmer in 0..squad.swimmers.size {
    check_limit(squad, swimmer, times_fixed(events, swimmer))
  }
}

fn check_limit(squad: Squad, swimmer: Size, relays: Int) {
  claim succeeds == rules.is_within_limit(squad, swimmer, relays)

  if squad.limit(swimmer) is some(limit) and relays > limit {
    fail OverLimit { name: squad.swimmers[swimmer].name, limit }
  }
}

fn times_fixed(events: [Event], swimmer: Size) -> Int {
  claim result == rules.times_fixed(events, swimmer)

  events.count(event => event.fixes(swimmer))
}
