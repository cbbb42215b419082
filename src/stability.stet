// Why the teams stay as they are, through a change that doesn't rule out any of them.
import ./counting
import ./meet { Meet, is_same_outside }
import ./relay { Band, Entry, Event, Places }
import ./rules
import ./search { Team }
import ./squad { Squad }

// For the first `count` entries, the change allows no new team, and still allows the one they have.
spec fn only_narrows(
  squad: Squad,
  before: Event,
  after: Event,
  at_limit: [Size],
  teams: [Team?],
  count: Int,
) -> Bool {
  after.relay == before.relay
    and 0 <= count <= teams.size
    and count <= after.entries.size
    and every entry in 0..count {
      narrows_entry(squad, before, after, at_limit, entry, teams[..entry], teams[entry])
    }
}

spec fn narrows_entry(
  squad: Squad,
  before: Event,
  after: Event,
  at_limit: [Size],
  entry: Int,
  above: [Team?],
  picked: Team?,
) -> Bool {
  (if picked is some(team) {
    rules.is_possible(squad, after, at_limit, entry, above, team)
  } else {
    true
  })
    and every team: Team {
      if rules.is_possible(squad, after, at_limit, entry, above, team) {
        rules.is_possible(squad, before, at_limit, entry, above, team)
      }
    }
}

// Each entry in turn has the same teams above it, and its old team is still preferred to any other.
proof fn narrowing_keeps_teams(
  squad: Squad,
  before: Event,
  after: Event,
  at_limit: [Size],
  teams: [Team?],
  new_teams: [Team?],
  count: Int,
) {
  require rules.is_filled(squad, before, at_limit, teams),
    rules.is_filled(squad, after, at_limit, new_teams)
  require only_narrows(squad, before, after, at_limit, teams, count)
  decreases count
  claim new_teams[..count] == teams[..count]

  if count == 0 { return }
  entry = count - 1
  narrowing_keeps_teams(squad, before, after, at_limit, teams, new_teams, entry)
  narrowing_keeps_team(
    squad,
    before,
    after,
    at_limit,
    entry,
    teams[..entry],
    teams[entry],
    new_teams[entry],
  )
}

proof fn narrowing_keeps_team(
  squad: Squad,
  before: Event,
  after: Event,
  at_limit: [Size],
  entry: Int,
  above: [Team?],
  picked: Team?,
  new_pick: Team?,
) {
  require rules.is_best(squad, before, at_limit, entry, above, picked),
    rules.is_best(squad, after, at_limit, entry, above, new_pick)
  require after.relay == before.relay,
    narrows_entry(squad, before, after, at_limit, entry, above, picked)
  claim new_pick == picked

  if picked is some(team) and new_pick is some(rival) {
    prove rules.is_preferred(squad, before, team, rival)
    prove rules.is_preferred(squad, after, rival, team)
  }
}

// The rules leave no choice, so an event's teams don't depend on how it came to be as it is.
pub proof fn teams_are_unique(
  squad: Squad,
  event: Event,
  at_limit: [Size],
  teams: [Team?],
  others: [Team?],
) {
  require rules.is_filled(squad, event, at_limit, teams),
    rules.is_filled(squad, event, at_limit, others)
  claim others == teams

  narrowing_keeps_teams(squad, event, event, at_limit, teams, others, teams.size)
}

pub proof fn plans_are_unique(meet: Meet, teams: [List<Team?>], others: [List<Team?>], count: Int) {
  require rules.is_planned(meet, teams), rules.is_planned(meet, others)
  require 0 <= count <= min(teams.size, others.size)
  decreases count
  claim others[..count] == teams[..count]

  if count == 0 { return }
  event_at = count - 1
  plans_are_unique(meet, teams, others, event_at)
  at_limit = rules.who_is_at_limit(meet, teams[..event_at])
  teams_are_unique(meet.squad, meet.events[event_at], at_limit, teams[event_at], others[event_at])
}

// The entry is in this band now, or if there's no entry, a new one in it has been added.
pub spec fn is_band_change(before: Event, after: Event, entry: Size?, band: Band) -> Bool {
  if after != Event { ..before, entries: after.entries } { return false }
  entry_at = entry else return after.entries == before.entries + [Entry { band, fixed: [none; 4] }]
  entry_at < before.entries.size
    and after.entries
      == before.entries.with_item_at(entry_at, Entry { ..before.entries[entry_at], band })
}

// A band doesn't affect who's fixed, so the same swimmers reach their limits below the same teams.
pub proof fn band_keeps_limits(
  before: Meet,
  after: Meet,
  event_at: Size,
  entry: Size?,
  band: Band,
  above: [List<Team?>],
) {
  require is_same_outside(before, after, event_at)
  require is_band_change(before.events[event_at], after.events[event_at], entry, band)
  claim rules.who_is_at_limit(after, above) == rules.who_is_at_limit(before, above)

  prove every swimmer: Size {
    rules.relays_outside(after, above, above.size, swimmer)
      == rules.relays_outside(before, above, above.size, swimmer)
  } by {
    prove rules.is_fixed_in(after.events[event_at], swimmer)
      == rules.is_fixed_in(before.events[event_at], swimmer)
    counting.counts_no_more(before, above, after, above, above.size, swimmer)
    counting.counts_no_more(after, above, before, above, above.size, swimmer)
  }

  everyone = before.squad.positions()
  prove everyone.filter(swimmer => not rules.has_relay_to_spare(after, above, above.size, swimmer))
    == everyone.filter(swimmer => not rules.has_relay_to_spare(before, above, above.size, swimmer))
}

// An entry's band makes no difference to the teams above it, so it can be tried with those.
pub proof fn band_can_be_tried(
  squad: Squad,
  before: Event,
  after: Event,
  at_limit: [Size],
  entry: Size?,
  band: Band,
  teams: [Team?],
  new_teams: [Team?],
  tried: Team?,
) {
  spec entry_at = entry else teams.size

  require rules.is_filled(squad, before, at_limit, teams),
    rules.is_filled(squad, after, at_limit, new_teams)
  require is_band_change(before, after, entry, band)
  require rules.is_best(squad, after, at_limit, entry_at, teams[..entry_at], tried)

  claim new_teams[entry_at] == tried

  prove every above in 0..entry_at {
    narrows_entry(squad, before, after, at_limit, above, teams[..above], teams[above])
  }

  narrowing_keeps_teams(squad, before, after, at_limit, teams, new_teams, entry_at)
  narrowing_keeps_team(
    squad,
    after,
    after,
    at_limit,
    entry_at,
    teams[..entry_at],
    tried,
    new_teams[entry_at],
  )
}

// Fixing a team takes its swimmers away from the teams above it, but those didn't pick them.
pub proof fn fixing_keeps_teams(
  squad: Squad,
  before: Event,
  after: Event,
  at_limit: [Size],
  entry: Size,
  fixed: Places,
  teams: [Team?],
) {
  require rules.is_filled(squad, before, at_limit, teams)
  require rules.nobody_swims_twice(teams)
  require entry < teams.size,
    teams[entry] is some(team) and every leg in 0..4 { fixed[leg] == team[leg] }
  require after == Event { ..before, entries: after.entries }
  require after.entries
    == before.entries.with_item_at(entry, Entry { ..before.entries[entry], fixed })
  claim rules.is_filled(squad, after, at_limit, teams)

  prove every entry_at in 0..teams.size {
    narrows_entry(squad, before, after, at_limit, entry_at, teams[..entry_at], teams[entry_at])
  } by {
    prove rules.is_best(squad, before, at_limit, entry_at, teams[..entry_at], teams[entry_at])
    prove every swimmer: Size {
      rules.is_spoken_for(after, entry_at, teams[..entry_at], swimmer)
        == (rules.is_spoken_for(before, entry_at, teams[..entry_at], swimmer)
          or (entry_at != entry and fixed.has(swimmer)))
    }
  }
}

// Everyone is still fixed in the same events, and is newly fixed only where they already swam.
pub spec fn only_fixes_swimmers(before: Meet, after: Meet, teams: [List<Team?>]) -> Bool {
  after.squad == before.squad
    and after.events.size == before.events.size
    and every event_at, event in after.events {
      every swimmer: Size {
        if rules.is_fixed_in(event, swimmer) {
          rules.is_counted(before, teams, event_at, swimmer)
        } else {
          not rules.is_fixed_in(before.events[event_at], swimmer)
        }
      }
    }
}

// Fixing a team may put its swimmers at their limit in a higher event, but only if that didn't pick
// them.
pub proof fn fixing_bars_nobody_picked(
  before: Meet,
  after: Meet,
  teams: [List<Team?>],
  event_at: Size,
) {
  require rules.is_planned(before, teams),
    event_at < teams.size,
    only_fixes_swimmers(before, after, teams)
  claim rules.is_filled(
    before.squad,
    before.events[event_at],
    rules.who_is_at_limit(after, teams[..event_at]),
    teams[event_at],
  )

  was = rules.who_is_at_limit(before, teams[..event_at])
  now = rules.who_is_at_limit(after, teams[..event_at])
  prove every swimmer in was { now.has(swimmer) } by {
    counting.counts_no_more(before, teams[..event_at], after, teams[..event_at], event_at, swimmer)
  }

  prove every swimmer in now { not rules.swims_in(teams[event_at], swimmer) } by {
    // A newly fixed place was already counted in the finished plan, which kept every limit.
    counting.counts_no_more(after, teams[..event_at], before, teams, event_at, swimmer)
    if rules.swims_in(teams[event_at], swimmer) {
      counting.has_relay_for_own_event(before, teams, event_at, swimmer)
    }
  }

  barring_keeps_teams(before.squad, before.events[event_at], was, now, teams[event_at])
}

proof fn barring_keeps_teams(squad: Squad, event: Event, was: [Size], now: [Size], teams: [Team?]) {
  require rules.is_filled(squad, event, was, teams)
  require every swimmer in was { now.has(swimmer) }
  require every swimmer in now { not rules.swims_in(teams, swimmer) }
  claim rules.is_filled(squad, event, now, teams)
}
