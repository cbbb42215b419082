// A meet, and the teams that follow from it. Teams are never saved, so they can't go out of date.
part plan_proof

import ./counting
import ./limits
import ./meet { Meet, is_same_outside, only_fixes, would_pass_limit }
import ./relay { Band, Entry, Event, Leg, Places }
import ./rules
import ./search { Team }
import ./selection
import ./squad { Squad }
import ./stability

// `teams` has a list for each event, with a team or none for each of its entries.
pub type Plan {
  pub readonly meet: Meet,
  pub readonly teams: List<List<Team?>>,
  // For each entry, whether only the limits leave it empty. It's kept since it takes a search.
  pub readonly held_back: List<List<Bool>>,
}
  claim @teams.size == @meet.events.size and @held_back.size == @teams.size
  claim rules.is_planned(@meet, @teams)
  claim every of_event in @teams { rules.nobody_swims_twice(of_event) }
  claim every at, event in @meet.events {
    rules.are_held_back(@meet.squad, event, @teams[at], @held_back[at])
  }

pub fn Plan.new(meet: Meet) -> Plan {
  claim result.meet == meet

  empty = Plan { meet: Meet.new(meet.name, meet.squad.age_date), teams: [], held_back: [] }
  empty.revised(meet)
}

// The plan for a changed meet. Most keys change one event, so the others' teams are reused, unless
// different swimmers are now at their limit there.
pub fn Plan.revised(self, meet: Meet) -> Plan {
  claim result.meet == meet

  var teams = List<List<Team?>>(), held_back = List<List<Bool>>()
  for at, event in meet.events {
    invariant teams.size == at and rules.is_planned(meet, teams)

    at_limit = limits.barred_from_next_event(meet, teams)
    if @find_alike(meet.squad, event, at_limit) is some(same) {
      teams.push(@teams[same])
      held_back.push(@held_back[same])
    } else {
      teams.push(selection.fill(meet.squad, event, at_limit))
      held_back.push(selection.held_back(meet.squad, event, at_limit, teams[at]))
    }
  }

  Plan { meet, teams, held_back }
}

// Where this plan has filled the same event from the same swimmers.
fn Plan.find_alike(self, squad: Squad, event: Event, at_limit: [Size]) -> Size? {
  same = try @meet.events.find(event)
  if squad == @meet.squad and at_limit == limits.barred_from_next_event(@meet, @teams[..same]) {
    same
  } else {
    none
  }
}

// A meet has the same teams whether it was reached by changes, by undo or by opening its file.
pub proof fn meet_decides_teams(plan: Plan, other: Plan) {
  require plan.meet == other.meet
  claim plan.teams == other.teams

  stability.plans_are_unique(plan.meet, plan.teams, other.teams, plan.teams.size)
}

// Who is in each of an entry's places. If it has no team, that's just its fixed swimmers.
pub fn Plan.places(self, event: Size, entry: Size) -> Places {
  claim if @teams[event][entry] is some(team) {
    every leg in 0..4 { result[leg] == team[leg] }
  } else {
    result == @meet.events[event].entries[entry].fixed
  }

  team = @teams[event][entry] else return @meet.events[event].entries[entry].fixed
  [team[0], team[1], team[2], team[3]]
}

// The event and the entry of each team that the swimmer is in, from the top.
pub fn Plan.swims(self, swimmer: Size) -> List<(Size, Size)> {
  var found = List<(Size, Size)>()
  for event, teams in @teams {
    for entry, picked in teams {
      if picked is some(team) and team.has(swimmer) { found.push((event, entry)) }
    }
  }

  found
}

// No limit stops an entry's places from being fixed, as they stand or with substitutes.
pub proof fn places_can_be_fixed(plan: Plan, event: Size, entry: Size, places: Places) {
  require event < plan.teams.size and entry < plan.teams[event].size
  require every leg in 0..4 {
    places[leg] == plan.places(event, entry)[leg]
      or (places[leg] is some(swimmer)
        and rules.has_relay_to_spare(plan.meet, plan.teams, event, swimmer))
  }

  claim not would_pass_limit(plan.meet, event, places)

  prove every swimmer: Size {
    if places.has(swimmer) and not rules.is_fixed_in(plan.meet.events[event], swimmer) {
      rules.is_within_limit(
        plan.meet.squad,
        swimmer,
        rules.times_fixed(plan.meet.events, swimmer) + 1,
      )
    }
  } by {
    if plan.places(event, entry).has(swimmer) {
      counting.has_relay_for_own_event(plan.meet, plan.teams, event, swimmer)
    }

    counting.spare_relay_can_be_fixed(plan.meet, plan.teams, event, swimmer)
  }
}

// Fixing an entry's places as they stand changes no team, in its own event or in another.
pub proof fn fixing_changes_no_team(before: Plan, after: Plan, event: Size, entry: Size) {
  require event < before.teams.size and entry < before.teams[event].size
  require only_fixes(before.meet, after.meet, event, entry, before.places(event, entry))
  claim after.teams == before.teams

  teams = before.teams
  squad = before.meet.squad
  prove stability.only_fixes_swimmers(before.meet, after.meet, teams)
  prove every at, now in after.meet.events {
    rules.is_filled(squad, now, rules.who_is_at_limit(after.meet, teams[..at]), teams[at])
  } by {
    stability.fixing_bars_nobody_picked(before.meet, after.meet, teams, at)
    if at == event and teams[event][entry] is not none {
      stability.fixing_keeps_teams(
        squad,
        before.meet.events[at],
        now,
        rules.who_is_at_limit(after.meet, teams[..at]),
        entry,
        before.places(event, entry),
        teams[at],
      )
    }
  }

  stability.plans_are_unique(after.meet, teams, after.teams, teams.size)
}

// A legal team that's fixed in full is entered, whatever else is in the meet.
pub proof fn fixed_team_is_entered(plan: Plan, at: Size, entry: Size, team: Team) {
  require at < plan.teams.size and entry < plan.meet.events[at].entries.size

  spec event = plan.meet.events[at]

  require every leg in 0..4 { event.entries[entry].fixed[leg] == team[leg] }
  require rules.is_legal(plan.meet.squad, event, event.entries[entry].band, team)

  claim plan.teams[at][entry] == team

  teams = plan.teams[at]
  at_limit = rules.who_is_at_limit(plan.meet, plan.teams[..at])
  prove every leg in 0..4 {
    not rules.is_spoken_for(event, entry, teams[..entry], team[leg])
  } by {
    prove every above in 0..entry {
      not (teams[above] is some(other) and other.has(team[leg]))
    } by {
      prove rules.is_best(plan.meet.squad, event, at_limit, above, teams[..above], teams[above])
    }
  }

  prove every leg in 0..4 { not at_limit.has(team[leg]) } by {
    counting.has_relay_for_own_event(plan.meet, plan.teams, at, team[leg])
  }

  prove rules.is_possible(plan.meet.squad, event, at_limit, entry, teams[..entry], team)
}

// The team that an entry would get in this band. With no entry, it's for a new one below the rest.
pub fn Plan.team_in_band(self, event: Size, entry: Size?, band: Band) -> Team? {
  claim every later: Plan {
    if later.follows_band_change(self, event, entry, band) {
      later.teams[event][entry else @teams[event].size] == result
    }
  }

  var trial = copy @meet.events[event]
  at = entry else trial.entries.size
  if entry is none { trial.entries.push(Entry { band }) } else { trial.entries[at].band = band }
  at_limit = limits.barred_from_next_event(@meet, @teams[..event])
  team = selection.suggest(@meet.squad, trial, at_limit, at, @teams[event][..at])
  prove every later: Plan {
    if later.follows_band_change(self, event, entry, band) { later.teams[event][at] == team }
  } by {
    band_keeps_events_above(self, later, event, entry, band)
    stability.band_can_be_tried(
      @meet.squad,
      @meet.events[event],
      trial,
      at_limit,
      entry,
      band,
      @teams[event],
      later.teams[event],
      team,
    )
  }

  team
}

pub spec fn Plan.follows_band_change(
  self,
  before: Plan,
  event: Size,
  entry: Size?,
  band: Band,
) -> Bool {
  is_same_outside(before.meet, @meet, event)
    and stability.is_band_change(before.meet.events[event], @meet.events[event], entry, band)
}

proof fn band_keeps_events_above(before: Plan, after: Plan, event: Size, entry: Size?, band: Band) {
  require after.follows_band_change(before, event, entry, band)
  claim rules.who_is_at_limit(after.meet, after.teams[..event])
    == rules.who_is_at_limit(before.meet, before.teams[..event])

  prove every at in 0..=event {
    rules.who_is_at_limit(after.meet, before.teams[..at])
      == rules.who_is_at_limit(before.meet, before.teams[..at])
  } by {
    stability.band_keeps_limits(before.meet, after.meet, event, entry, band, before.teams[..at])
  }

  stability.plans_are_unique(after.meet, before.teams[..event], after.teams, event)
}
