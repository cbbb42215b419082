// The terms and lemmas of a meet's claims. The terms are written apart from the edits and their
// checks, and have to stay so, or one slip would change both.
part of meet

// ---- What every meet keeps to

// Whoever is fixed in a place is in the squad, and nobody is fixed twice in one event.
spec fn are_places_valid(squad: Squad, events: [Event]) -> Bool {
  every event in events {
    is_fixed_once(event.entries) and every entry in event.entries {
      every leg in 0..4 {
        if entry.fixed[leg] is some(swimmer) { swimmer < squad.swimmers.size }
      }
    }
  }
}

spec fn is_fixed_once(entries: [Entry]) -> Bool {
  every first in 0..entries.size {
    every second in 0..entries.size {
      every leg in 0..4 {
        every other_leg in 0..4 {
          entries[first].fixed[leg] is none
            or entries[first].fixed[leg] != entries[second].fixed[other_leg]
            or (first == second and leg == other_leg)
        }
      }
    }
  }
}

// Whoever is marked as sitting out is in the squad.
spec fn are_marks_valid(squad: Squad, events: [Event]) -> Bool {
  every event in events {
    every swimmer in event.sitting_out { swimmer < squad.swimmers.size }
  }
}

// ---- What a change leaves alone

// Every entry is still there, with the same places fixed and the same ones open.
pub spec fn keeps_fixed_places(before: Meet, after: Meet) -> Bool {
  every event_at in 0..before.events.size {
    every entry in 0..before.events[event_at].entries.size {
      event_at < after.events.size
        and entry < after.events[event_at].entries.size
        and after.events[event_at].entries[entry].fixed
          == before.events[event_at].entries[entry].fixed
    }
  }
}

// Every other event is as it was.
pub spec fn keeps_other_events(before: Meet, after: Meet, changed: Size) -> Bool {
  after.events.size == before.events.size and every event_at, event in before.events {
    event_at == changed or after.events[event_at] == event
  }
}

// Nothing differs but this event's entries.
pub spec fn is_same_outside(before: Meet, after: Meet, event_at: Size) -> Bool {
  after.name == before.name
    and after.squad == before.squad
    and event_at < before.events.size
    and event_at < after.events.size
    and after.events == before.events.with_item_at(event_at, Event {
      ..before.events[event_at],
      entries: after.events[event_at].entries,
    })
}

// The meet's date and its limit are the same.
spec fn has_same_terms(before: Squad, after: Squad) -> Bool {
  after.age_date == before.age_date and after.max_relays == before.max_relays
}

// ---- Deleting a swimmer

// The events and their entries are the same, apart from who is fixed in them or sits them out.
spec fn has_same_entries(before: Meet, after: Meet) -> Bool {
  after.events.size == before.events.size and every event_at, event in after.events {
    event == Event {
      ..before.events[event_at],
      entries: event.entries,
      sitting_out: event.sitting_out,
    }
      and event.entries.size == before.events[event_at].entries.size
      and every entry in 0..event.entries.size {
        event.entries[entry].band == before.events[event_at].entries[entry].band
      }
  }
}

pub spec fn opens_only_places_of(before: Meet, after: Meet, removed: Size) -> Bool {
  every event_at in 0..before.events.size {
    every entry in 0..before.events[event_at].entries.size {
      every leg in 0..4 {
        fixed_swimmer(after, event_at, entry, leg)
          == if before.events[event_at].entries[entry].fixed[leg] == removed {
            none
          } else {
            fixed_swimmer(before, event_at, entry, leg)
          }
      }
    }
  }
}

// The person who is fixed in a place, whatever their position in the squad.
pub spec fn fixed_swimmer(meet: Meet, event_at: Int, entry: Int, leg: Leg) -> Swimmer? {
  if not (0 <= event_at < meet.events.size and 0 <= entry < meet.events[event_at].entries.size) {
    return none
  }

  meet.squad.swimmers.get(try meet.events[event_at].entries[entry].fixed[leg])
}

// Everyone who's left sits out the same events as before.
spec fn keeps_others_sitting_out(before: Meet, after: Meet, removed: Size) -> Bool {
  after.events.size == before.events.size and every event_at, event in after.events {
    every swimmer in 0..after.squad.swimmers.size {
      event.sitting_out.has(swimmer)
        == before.events[event_at].sitting_out.has(old_position(swimmer, removed))
    }
  }
}

spec fn old_position(swimmer: Size, removed: Size) -> Int {
  if swimmer < removed { swimmer } else { swimmer + 1 }
}

proof fn is_fixed_no_more(before: [Event], was: Size, after: [Event], now: Size) {
  require after.size == before.size
  require every event_at, event in after {
    if rules.is_fixed_in(event, now) { rules.is_fixed_in(before[event_at], was) }
  }

  claim rules.times_fixed(after, now) <= rules.times_fixed(before, was)
}

// ---- Copying an event

// Nothing differs but a new event below the original, with the same entries and people sitting out.
pub spec fn only_adds_copy(before: Meet, after: Meet, original: Size) -> Bool {
  after.name == before.name
    and after.squad == before.squad
    and original + 1 < after.events.size
    and after.events.without(original + 1) == before.events
    and after.events[original + 1].entries == after.events[original].entries
    and after.events[original + 1].sitting_out == after.events[original].sitting_out
}

// Someone who's fixed in the original can't be fixed in one event more.
spec fn would_copy_pass_limit(meet: Meet, original: Size) -> Bool {
  original < meet.events.size and any swimmer in 0..meet.squad.swimmers.size {
    rules.is_fixed_in(meet.events[original], swimmer)
      and not rules.is_within_limit(
        meet.squad,
        swimmer,
        rules.times_fixed(meet.events, swimmer) + 1,
      )
  }
}

// ---- Fixing places

// The entry has just these places fixed now, and nothing else differs.
pub spec fn only_fixes(
  before: Meet,
  after: Meet,
  event_at: Size,
  entry: Size,
  fixed: Places,
) -> Bool {
  if not is_same_outside(before, after, event_at) { return false }
  entries = before.events[event_at].entries
  entry < entries.size
    and after.events[event_at].entries
      == entries.with_item_at(entry, Entry { ..entries[entry], fixed })
}

// Nothing differs but who is fixed in this entry.
pub spec fn only_places_differ(before: Meet, after: Meet, event_at: Size, entry: Size) -> Bool {
  opaque
  event_at < after.events.size
    and entry < after.events[event_at].entries.size
    and only_fixes(before, after, event_at, entry, after.events[event_at].entries[entry].fixed)
}

// Someone is in two of these places, or is already fixed in another of the event's entries.
pub spec fn would_fix_twice(event: Event, entry: Size, fixed: Places) -> Bool {
  any leg in 0..4 {
    fixed[leg] is some(swimmer)
      and ((any other_leg in 0..4 { other_leg != leg and fixed[other_leg] == swimmer })
        or rules.is_spoken_for(event, entry, [], swimmer))
  }
}

// One of these swimmers is new to the event's fixed places, and can't be fixed in one event more.
pub spec fn would_pass_limit(meet: Meet, event_at: Size, fixed: Places) -> Bool {
  event_at < meet.events.size and any leg in 0..4 {
    fixed[leg] is some(swimmer)
      and not rules.is_fixed_in(meet.events[event_at], swimmer)
      and not rules.is_within_limit(
        meet.squad,
        swimmer,
        rules.times_fixed(meet.events, swimmer) + 1,
      )
  }
}

proof fn stays_fixed_once(before: Event, entry: Size, after: [Entry]) {
  require is_fixed_once(before.entries), entry < before.entries.size, entry < after.size
  require after == before.entries.with_item_at(entry, after[entry])
  require not would_fix_twice(before, entry, after[entry].fixed)
  claim is_fixed_once(after)
}
