// A meet, and the teams that follow from it. Teams are never saved, so they can't go out of date.
import ./limits
import ./meet { Meet, only_fixes }
import ./relay { Band, Entry, Event, Places }
import ./rules
import ./search { Team }
import ./selection
import ./squad { Squad }
import ./stability

// `teams` has a list for each event, with a team or none for each of its entries.
pub type Plan {
  pub readonly meet: Meet,
  pub readonly teams: List<List<Team?>>,
  // For each entry, whether only the limits leave it empty. It's kept since it takes a search.
  pub readonly held_back: List<List<Bool>>,
}
  claim @teams.size == @meet.events.size and @held_back.size == @teams.size
  claim rules.is_planned(@meet, @teams)
  claim every of_event in @teams { rules.nobody_swims_twice(of_event) }
  claim every at, event in @meet.events {
    rules.are_held_back(@meet.squad, event, @teams[at], @held_back[at])
  }

pub fn Plan.new(meet: Meet) -> Plan {
  claim result.meet == meet

  empty = Plan { meet: Meet.new(meet.name, meet.squad.age_date), teams: [], held_back: [] }
  empty.revised(meet)
}

// The plan for a changed meet. Most keys change one event, so the others' teams are reused, unless
// different swimmers are now at their limit there.
pub fn Plan.revised(self, meet: Meet) -> Plan {
  claim result.meet == meet

  var teams = List<List<Team?>>(), held_back = List<List<Bool>>()
  for at, event in meet.events {
    invariant teams.size == at and rules.is_planned(meet, teams)

    at_limit = limits.reached(meet, teams)
    if @find_alike(meet.squad, event, at_limit) is some(same) {
      teams.push(@teams[same])
      held_back.push(@held_back[same])
    } else {
      teams.push(selection.fill(meet.squad, event, at_limit))
      held_back.push(selection.held_back(meet.squad, event, at_limit, teams[at]))
    }
  }

  Plan { meet, teams, held_back }
}

// Where this plan has filled the same event from the same swimmers.
fn Plan.find_alike(self, squad: Squad, event: Event, at_limit: [Size]) -> Size? {
  same = try @meet.events.find(event)
  if squad == @meet.squad and at_limit == limits.reached(@meet, @teams[..same]) {
    same
  } else {
    none
  }
}

// A meet has the same teams whether it was reached by changes, by undo or by opening its file.
pub proof fn meet_decides_teams(plan: Plan, other: Plan) {
  require plan.meet == other.meet
  claim plan.teams == other.teams

  prove every event in 0..plan.teams.size { plan.teams[event] == other.teams[event] } by {
    stability.teams_are_unique(
      plan.meet.squad,
      plan.meet.events[event],
      rules.who_is_at_limit(plan.meet, plan.teams[..event]),
      plan.teams[event],
      other.teams[event],
    )
  }
}

// Who is in each of an entry's places. If it has no team, that's just its fixed swimmers.
pub fn Plan.places(self, event: Size, entry: Size) -> Places {
  claim if @teams[event][entry] is some(team) {
    every leg in 0..4 { result[leg] == team[leg] }
  } else {
    result == @meet.events[event].entries[entry].fixed
  }

  team = @teams[event][entry] else return @meet.events[event].entries[entry].fixed
  [team[0], team[1], team[2], team[3]]
}

// The event and the entry of each team that the swimmer is in, from the top.
pub fn Plan.swims(self, swimmer: Size) -> List<(Size, Size)> {
  var found = List<(Size, Size)>()
  for event, teams in @teams {
    for entry, picked in teams {
      if picked is some(team) and team.has(swimmer) { found.push((event, entry)) }
    }
  }

  found
}

// Fixing an entry's places as they stand changes no team, in its own event or in another.
pub proof fn fixing_changes_no_team(before: Plan, after: Plan, event: Size, entry: Size) {
  require event < before.teams.size and entry < before.teams[event].size
  require only_fixes(before.meet, after.meet, event, entry, before.places(event, entry))
  claim after.teams == before.teams

  prove every at in 0..before.teams.size { after.teams[at] == before.teams[at] } by {
    if at == event and before.teams[event][entry] is not none {
      stability.fixing_keeps_teams(
        before.meet.squad,
        before.meet.events[at],
        after.meet.events[at],
        rules.who_is_at_limit(before.meet, before.teams[..at]),
        entry,
        before.places(event, entry),
        before.teams[at],
        after.teams[at],
      )
    } else {
      stability.teams_are_unique(
        before.meet.squad,
        before.meet.events[at],
        rules.who_is_at_limit(before.meet, before.teams[..at]),
        before.teams[at],
        after.teams[at],
      )
    }
  }
}

// A legal team that's fixed in full is entered, whatever else is in the meet.
pub proof fn fixed_team_is_entered(plan: Plan, at: Size, entry: Size, team: Team) {
  require at < plan.teams.size and entry < plan.meet.events[at].entries.size

  spec event = plan.meet.events[at]

  require every leg in 0..4 { event.entries[entry].fixed[leg] == team[leg] }
  require rules.is_legal(plan.meet.squad, event, event.entries[entry].band, team)

  claim plan.teams[at][entry] == team

  teams = plan.teams[at]
  at_limit = rules.who_is_at_limit(plan.meet, plan.teams[..at])
  prove every leg in 0..4 {
    not rules.is_spoken_for(event, entry, teams[..entry], team[leg])
  } by {
    prove every above in 0..entry {
      not (teams[above] is some(other) and other.has(team[leg]))
    } by {
      prove rules.is_best(plan.meet.squad, event, at_limit, above, teams[..above], teams[above])
    }
  }

  prove rules.is_possible(plan.meet.squad, event, at_limit, entry, teams[..entry], team)
}

// The team that an entry would get in this band. With no entry, it's for a new one below the rest.
pub fn Plan.team_in_band(self, event: Size, entry: Size?, band: Band) -> Team? {
  claim every later: Plan {
    if later.follows_band_change(self, event, entry, band) {
      later.teams[event][entry else @teams[event].size] == result
    }
  }

  var trial = copy @meet.events[event]
  at = entry else trial.entries.size
  if entry is none { trial.entries.push(Entry { band }) } else { trial.entries[at].band = band }
  at_limit = limits.reached(@meet, @teams[..event])
  team = selection.suggest(@meet.squad, trial, at_limit, at, @teams[event][..at])
  prove every later: Plan {
    if later.follows_band_change(self, event, entry, band) { later.teams[event][at] == team }
  } by {
    stability.band_can_be_tried(
      @meet.squad,
      @meet.events[event],
      trial,
      at_limit,
      entry,
      band,
      @teams[event],
      later.teams[event],
      team,
    )
  }

  team
}

pub spec fn Plan.follows_band_change(
  self,
  before: Plan,
  event: Size,
  entry: Size?,
  band: Band,
) -> Bool {
  @meet.squad == before.meet.squad
    and event < min(@meet.events.size, before.meet.events.size)
    and stability.is_band_change(before.meet.events[event], @meet.events[event], entry, band)
}
