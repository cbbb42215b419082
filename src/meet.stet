// All that the coach has entered for one meet, and each change that can be made to it.
part meet_json, meet_proof, meet_refusals

import json { Json }
import time { Date }
import ./names { Name }
import ./relay { Band, Category, Entry, Event, Leg, Places, Relay }
import ./rules
import ./squad { MaxRelays, Squad, Swimmer }

pub type Meet {
  pub readonly name: Name,
  pub readonly squad: Squad,
  pub readonly events: List<Event> = [],
}
  claim are_places_valid(@squad, @events)
  claim are_marks_valid(@squad, @events)
  claim rules.are_fixed_within_limits(@squad, @events)

  // Nobody is in the squad twice, and no event is listed twice.
  claim names.all_differ(@squad.swimmers.map(swimmer => swimmer.name))
  claim names.all_differ(@events.map(event => event.name))

  // A change leaves every fixed place as it was. Each exception claims just what it does instead.
  claim every method except [
    remove_swimmer,
    copy_event,
    remove_event,
    remove_entry,
    swap_events,
    swap_entries,
    set_fixed,
  ] { keeps_fixed_places(old self, self) }

  // A place holds a position in the squad, so that has to go on meaning the same person.
  claim every method except [remove_swimmer, replace_swimmer] {
    every at, was in (old self).squad.swimmers {
      @squad.swimmers.get(at) is some(now) and now == Swimmer { ..was, is_coming: now.is_coming }
    }
  }

pub fn Meet.new(name: Name, age_date: Date, max_relays: MaxRelays? = none) -> Meet {
  Meet { name, squad: Squad { age_date, max_relays } }
}

pub fn Meet.set_details(edit self, name: Name, age_date: Date, max_relays: MaxRelays?) {
  claim succeeds == rules.are_fixed_within_limits(Squad { ..old @squad, max_relays }, old @events)
  claim if fails { self == old self }
  claim if succeeds {
    @name == name and @squad.age_date == age_date and @squad.max_relays == max_relays
  }

  claim @squad.swimmers == old @squad.swimmers and @events == old @events

  squad = Squad { ..@squad, age_date, max_relays }
  check_limits(squad, @events)
  (@name, @squad) = (name, squad)
}

// ---- Swimmers

pub fn Meet.add_swimmer(edit self, swimmer: Swimmer) {
  claim succeeds
    == names.all_differ((old @squad.swimmers).map(other => other.name) + [swimmer.name])
  claim if fails { self == old self } else { @squad.swimmers == old @squad.swimmers + [swimmer] }
  claim has_same_terms(old @squad, @squad) and @events == old @events

  check_names(@squad.swimmers.map(other => other.name) + [swimmer.name])
  @squad.swimmers.push(swimmer)
}

pub fn Meet.replace_swimmer(edit self, at: Size, swimmer: Swimmer) {
  spec is_name_free =
    names.all_differ((old @squad.swimmers).map(other => other.name).with_item_at(at, swimmer.name))
  spec is_limit_too_low =
    swimmer.max_relays is some(own) and rules.times_fixed(old @events, at) > own
  claim succeeds == (is_name_free and not is_limit_too_low)
  claim if fails { self == old self }
  claim if succeeds {
    @squad.swimmers == (old @squad.swimmers).with_item_at(at, swimmer)
  }

  claim has_same_terms(old @squad, @squad) and @events == old @events

  var all_names = @squad.swimmers.map(other => other.name)
  all_names[at] = swimmer.name
  check_names(all_names)

  var squad = copy @squad
  squad.swimmers[at] = swimmer
  check_limits(squad, @events)
  @squad = squad
}

pub fn Meet.set_coming(edit self, swimmer: Size, is_coming: Bool) {
  claim @squad.swimmers == (old @squad.swimmers).with_item_at(swimmer, Swimmer {
    ..(old @squad.swimmers)[swimmer],
    is_coming,
  })

  claim has_same_terms(old @squad, @squad) and @events == old @events

  @squad.swimmers[swimmer].is_coming = is_coming
}

// Opens the places that were fixed for the swimmer. Those after them in the squad move down by one.
pub fn Meet.remove_swimmer(edit self, swimmer: Size) {
  require swimmer < @squad.swimmers.size
  claim @squad.swimmers == (old @squad.swimmers).without(swimmer)
  claim has_same_terms(old @squad, @squad) and has_same_entries(old self, self)
  claim opens_only_places_of(old self, self, swimmer)
  claim keeps_others_sitting_out(old self, self, swimmer)

  @squad.swimmers.remove(swimmer)
  @events = @events.map(event => Event {
    ..event,
    entries: event.entries.map(entry => Entry { ..entry, fixed: renumbered(entry.fixed, swimmer) }),
    sitting_out: event.sitting_out.filter_map(other => new_position(other, swimmer)),
  })

  prove every other in 0..@squad.swimmers.size {
    rules.times_fixed(@events, other)
      <= rules.times_fixed(old @events, old_position(other, swimmer))
  } by {
    is_fixed_no_more(old @events, old_position(other, swimmer), @events, other)
  }
}

fn renumbered(fixed: Places, removed: Size) -> Places {
  var places = relay.all_open
  for leg in 0..4 {
    swimmer = fixed[leg] else continue
    places[leg] = new_position(swimmer, removed)
  }

  places
}

fn new_position(swimmer: Size, removed: Size) -> Size? {
  if swimmer < removed { swimmer } else if swimmer > removed { swimmer - 1 } else { none }
}

// ---- Events

pub fn Meet.add_event(edit self, name: Name, category: Category, relay: Relay) {
  claim succeeds == names.all_differ((old @events).map(event => event.name) + [name])
  claim if fails { self == old self }
  claim if succeeds { @events == old @events + [Event { name, category, relay }] }
  claim @squad == old @squad

  check_names(@events.map(event => event.name) + [name])
  @events.push(Event { name, category, relay })
}

// Adds the copy directly below the original. Whoever is fixed there is then fixed in one event
// more, so this refuses a copy that would take them over their limit.
pub fn Meet.copy_event(edit self, original: Size, name: Name, category: Category, relay: Relay) {
  spec is_name_free = names.all_differ((old @events).map(event => event.name) + [name])
  claim succeeds == (is_name_free and not would_copy_pass_limit(old self, original))
  claim if fails { self == old self }
  claim if succeeds { only_adds_copy(old self, self, original) }
  claim if succeeds {
    @events[original + 1] == Event { ..@events[original + 1], name, category, relay }
  }

  check_names(@events.map(event => event.name) + [name])
  var events = copy @events
  events.insert(original + 1, Event { ..@events[original], name, category, relay })
  check_limits(@squad, events)
  @events = events
}

pub fn Meet.change_event(edit self, event_at: Size, name: Name, category: Category, relay: Relay) {
  claim succeeds
    == names.all_differ((old @events).map(event => event.name).with_item_at(event_at, name))
  claim if fails { self == old self }
  claim if succeeds {
    @events == (old @events).with_item_at(event_at, Event {
      ..(old @events)[event_at],
      name,
      category,
      relay,
    })
  }

  claim @squad == old @squad

  var all_names = @events.map(event => event.name)
  all_names[event_at] = name
  check_names(all_names)
  edit event = @events[event_at]
  (event.name, event.category, event.relay) = (name, category, relay)
}

pub fn Meet.remove_event(edit self, event_at: Size) {
  claim @events == (old @events).without(event_at) and @squad == old @squad

  @events.remove(event_at)
}

// Each event takes all that it has with it.
pub fn Meet.swap_events(edit self, first: Size, second: Size) {
  spec before = old @events
  claim @events == before.with_item_at(first, before[second]).with_item_at(second, before[first])
  claim @squad == old @squad

  @events.swap(first, second)
}

pub fn Meet.set_sitting_out(edit self, event_at: Size, sitting_out: List<Size>) {
  proved require every swimmer in sitting_out { swimmer < @squad.swimmers.size }
  claim @events
    == (old @events).with_item_at(event_at, Event { ..(old @events)[event_at], sitting_out })
  claim @squad == old @squad

  @events[event_at].sitting_out = sitting_out
}

// ---- An event's entries

pub fn Meet.add_entry(edit self, event_at: Size, band: Band) {
  claim is_same_outside(old self, self, event_at)
  claim @events[event_at].entries
    == (old @events)[event_at].entries + [Entry { band, fixed: [none; 4] }]

  @events[event_at].entries.push(Entry { band })
}

pub fn Meet.remove_entry(edit self, event_at: Size, entry: Size) {
  claim is_same_outside(old self, self, event_at)
  claim @events[event_at].entries == (old @events)[event_at].entries.without(entry)

  @events[event_at].entries.remove(entry)
}

// Each entry takes its band and its fixed places with it.
pub fn Meet.swap_entries(edit self, event_at: Size, first: Size, second: Size) {
  spec before = (old @events)[event_at].entries
  claim is_same_outside(old self, self, event_at)
  claim @events[event_at].entries
    == before.with_item_at(first, before[second]).with_item_at(second, before[first])

  @events[event_at].entries.swap(first, second)
}

pub fn Meet.set_band(edit self, event_at: Size, entry: Size, band: Band) {
  spec before = (old @events)[event_at].entries
  claim is_same_outside(old self, self, event_at)
  claim @events[event_at].entries == before.with_item_at(entry, Entry { ..before[entry], band })

  @events[event_at].entries[entry].band = band
}

// Sets all four of an entry's places. This refuses a swimmer who would then be fixed twice in the
// event, or in more events than their limit, since it's for the coach to say which place they give
// up.
pub fn Meet.set_fixed(edit self, event_at: Size, entry: Size, fixed: Places) {
  require event_at < @events.size and entry < @events[event_at].entries.size
  require every leg in 0..4 {
    if fixed[leg] is some(swimmer) { swimmer < @squad.swimmers.size }
  }

  claim fails
    == (would_fix_twice((old @events)[event_at], entry, fixed)
      or would_pass_limit(old self, event_at, fixed))
  claim if fails { self == old self }
  claim if succeeds { only_fixes(old self, self, event_at, entry, fixed) }

  if fixed_twice(@events[event_at], entry, fixed) is some(swimmer) { fail AlreadyFixed { swimmer } }
  for place in fixed {
    if place is some(swimmer) and not @events[event_at].fixes(swimmer) {
      check_limit(@squad, swimmer, times_fixed(@events, swimmer) + 1)
    }
  }

  @events[event_at].entries[entry].fixed = fixed
  proof stays_fixed_once((old @events)[event_at], entry, @events[event_at].entries)
}
