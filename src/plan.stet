// A meet, and the teams that follow from it. Teams are never saved, so they can't go out of date.
part plan_proof

import ./counting
import ./limits
import ./meet { Meet, is_same_outside, only_fixes, would_pass_limit }
import ./relay { Band, Entry, Event, Leg, Places }
import ./rules
import ./search { Team }
import ./selection
import ./squad { Squad }
import ./stability

// `teams` has a list for each event, with a team or none for each of its entries.
pub type Plan {
  pub readonly meet: Meet,
  pub readonly teams: List<List<Team?>>,
  // For each entry, whether only the limits leave it empty. It's kept since it takes a search.
  pub readonly held_back: List<List<Bool>>,
}
  claim @teams.size == @meet.events.size and @held_back.size == @teams.size
  claim rules.is_planned(@meet, @teams)
  claim every of_event in @teams { rules.nobody_swims_twice(of_event) }
  claim every event_at, event in @meet.events {
    rules.are_held_back(@meet.squad, event, @teams[event_at], @held_back[event_at])
  }

pub fn Plan.new(meet: Meet) -> Plan {
  claim result.meet == meet

  empty = Plan { meet: Meet.new(meet.name, meet.squad.age_date), teams: [], held_back: [] }
  empty.revised(meet)
}

// The plan for a changed meet. Most keys change one event, so the others' teams are reused, unless
// different swimmers are now at their limit there.
pub fn Plan.revised(self, meet: Meet) -> Plan {
  claim result.meet == meet

  var teams = List<List<Team?>>(), held_back = List<List<Bool>>()
  for event_at, event in meet.events {
    // The events above are settled, so they decide who is at their limit in this one.
    invariant teams.size == event_at and rules.is_planned(meet, teams)

    at_limit = limits.barred_from_next_event(meet, teams)
    if @find_alike(meet.squad, event, at_limit) is some(same) {
      teams.push(@teams[same])
      held_back.push(@held_back[same])
    } else {
      teams.push(selection.fill(meet.squad, event, at_limit))
      held_back.push(selection.held_back(meet.squad, event, at_limit, teams[event_at]))
    }
  }

  Plan { meet, teams, held_back }
}

// Where this plan has filled the same event from the same swimmers.
fn Plan.find_alike(self, squad: Squad, event: Event, at_limit: [Size]) -> Size? {
  same = try @meet.events.find(event)
  if squad == @meet.squad and at_limit == limits.barred_from_next_event(@meet, @teams[..same]) {
    same
  } else {
    none
  }
}

// A meet has the same teams whether it was reached by changes, by undo or by opening its file.
pub proof fn meet_decides_teams(plan: Plan, other: Plan) {
  require plan.meet == other.meet
  claim plan.teams == other.teams

  stability.plans_are_unique(plan.meet, plan.teams, other.teams, plan.teams.size)
}

// Who is in each of an entry's places. If it has no team, that's just its fixed swimmers.
pub fn Plan.places(self, event_at: Size, entry: Size) -> Places {
  claim if @teams[event_at][entry] is some(team) {
    every leg in 0..4 { result[leg] == team[leg] }
  } else {
    result == @meet.events[event_at].entries[entry].fixed
  }

  team = @teams[event_at][entry] else return @meet.events[event_at].entries[entry].fixed
  [team[0], team[1], team[2], team[3]]
}

// The event and the entry of each team that the swimmer is in, from the top.
pub fn Plan.swims(self, swimmer: Size) -> List<(Size, Size)> {
  var found = List<(Size, Size)>()
  for event_at, teams in @teams {
    for entry, picked in teams {
      if picked is some(team) and team.has(swimmer) { found.push((event_at, entry)) }
    }
  }

  found
}

// No limit stops an entry's places from being fixed, as they stand or with substitutes.
pub proof fn places_can_be_fixed(plan: Plan, event_at: Size, entry: Size, places: Places) {
  require event_at < plan.teams.size and entry < plan.teams[event_at].size
  require every leg in 0..4 {
    places[leg] == plan.places(event_at, entry)[leg]
      or (places[leg] is some(swimmer)
        and rules.has_relay_to_spare(plan.meet, plan.teams, event_at, swimmer))
  }

  claim not would_pass_limit(plan.meet, event_at, places)

  prove every swimmer: Size {
    if places.has(swimmer) and not rules.is_fixed_in(plan.meet.events[event_at], swimmer) {
      rules.is_within_limit(
        plan.meet.squad,
        swimmer,
        rules.times_fixed(plan.meet.events, swimmer) + 1,
      )
    }
  } by {
    if plan.places(event_at, entry).has(swimmer) {
      counting.has_relay_for_own_event(plan.meet, plan.teams, event_at, swimmer)
    }

    counting.spare_relay_can_be_fixed(plan.meet, plan.teams, event_at, swimmer)
  }
}

// Fixing an entry's places as they stand changes no team, in its own event or in another.
pub proof fn fixing_changes_no_team(before: Plan, after: Plan, event_at: Size, entry: Size) {
  require event_at < before.teams.size and entry < before.teams[event_at].size
  require only_fixes(before.meet, after.meet, event_at, entry, before.places(event_at, entry))
  claim after.teams == before.teams

  teams = before.teams
  squad = before.meet.squad
  prove stability.only_fixes_swimmers(before.meet, after.meet, teams)
  prove every each_at, now in after.meet.events {
    rules.is_filled(squad, now, rules.who_is_at_limit(after.meet, teams[..each_at]), teams[each_at])
  } by {
    stability.fixing_bars_nobody_picked(before.meet, after.meet, teams, each_at)
    if each_at == event_at and teams[event_at][entry] is not none {
      stability.fixing_keeps_teams(
        squad,
        before.meet.events[each_at],
        now,
        rules.who_is_at_limit(after.meet, teams[..each_at]),
        entry,
        before.places(event_at, entry),
        teams[each_at],
      )
    }
  }

  stability.plans_are_unique(after.meet, teams, after.teams, teams.size)
}

// A legal team that's fixed in full is entered, whatever else is in the meet.
pub proof fn fixed_team_is_entered(plan: Plan, event_at: Size, entry: Size, team: Team) {
  require event_at < plan.teams.size and entry < plan.meet.events[event_at].entries.size

  spec event = plan.meet.events[event_at]

  require every leg in 0..4 { event.entries[entry].fixed[leg] == team[leg] }
  require rules.is_legal(plan.meet.squad, event, event.entries[entry].band, team)

  claim plan.teams[event_at][entry] == team

  teams = plan.teams[event_at]
  at_limit = rules.who_is_at_limit(plan.meet, plan.teams[..event_at])
  prove every leg in 0..4 {
    not rules.is_spoken_for(event, entry, teams[..entry], team[leg])
  } by {
    prove every above in 0..entry {
      not (teams[above] is some(other) and other.has(team[leg]))
    } by {
      prove rules.is_best(plan.meet.squad, event, at_limit, above, teams[..above], teams[above])
    }
  }

  prove every leg in 0..4 { not at_limit.has(team[leg]) } by {
    counting.has_relay_for_own_event(plan.meet, plan.teams, event_at, team[leg])
  }

  prove rules.is_possible(plan.meet.squad, event, at_limit, entry, teams[..entry], team)
}

// The team that an entry would get in this band. With no entry, it's for a new one below the rest.
pub fn Plan.team_in_band(self, event_at: Size, entry: Size?, band: Band) -> Team? {
  claim every later: Plan {
    if later.follows_band_change(self, event_at, entry, band) {
      later.teams[event_at][entry else @teams[event_at].size] == result
    }
  }

  var trial = copy @meet.events[event_at]
  entry_at = entry else trial.entries.size
  if entry is none {
    trial.entries.push(Entry { band })
  } else {
    trial.entries[entry_at].band = band
  }

  at_limit = limits.barred_from_next_event(@meet, @teams[..event_at])
  team = selection.suggest(@meet.squad, trial, at_limit, entry_at, @teams[event_at][..entry_at])
  prove every later: Plan {
    if later.follows_band_change(self, event_at, entry, band) {
      later.teams[event_at][entry_at] == team
    }
  } by {
    band_keeps_events_above(self, later, event_at, entry, band)
    stability.band_can_be_tried(
      @meet.squad,
      @meet.events[event_at],
      trial,
      at_limit,
      entry,
      band,
      @teams[event_at],
      later.teams[event_at],
      team,
    )
  }

  team
}

pub spec fn Plan.follows_band_change(
  self,
  before: Plan,
  event_at: Size,
  entry: Size?,
  band: Band,
) -> Bool {
  is_same_outside(before.meet, @meet, event_at)
    and stability.is_band_change(before.meet.events[event_at], @meet.events[event_at], entry, band)
}

proof fn band_keeps_events_above(
  before: Plan,
  after: Plan,
  event_at: Size,
  entry: Size?,
  band: Band,
) {
  require after.follows_band_change(before, event_at, entry, band)
  claim rules.who_is_at_limit(after.meet, after.teams[..event_at])
    == rules.who_is_at_limit(before.meet, before.teams[..event_at])

  prove every each_at in 0..=event_at {
    rules.who_is_at_limit(after.meet, before.teams[..each_at])
      == rules.who_is_at_limit(before.meet, before.teams[..each_at])
  } by {
    stability.band_keeps_limits(
      before.meet,
      after.meet,
      event_at,
      entry,
      band,
      before.teams[..each_at],
    )
  }

  stability.plans_are_unique(after.meet, before.teams[..event_at], after.teams, event_at)
}
