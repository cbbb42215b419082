// Who may swim where, and the team that's suggested for each entry.
import ./relay { Band, Category, Event, Leg, stroke_of }
import ./rules
import ./search { Candidate, Goal, Team }
import ./squad { Sex, Squad }
import ./swim_time { SwimTime }

const masters_age = 18

// Why a swimmer can't take a leg, whoever else is in the team.
pub type Obstacle = not_coming | sitting_out | too_young | wrong_category | no_time

pub fn obstacle(squad: Squad, event: Event, swimmer: Size, leg: Leg) -> Obstacle? {
  claim (result is none) == rules.can_swim(squad, event, swimmer, leg)

  member = squad.swimmers[swimmer]
  if not member.is_coming { return :not_coming }
  if event.sitting_out.has(swimmer) { return :sitting_out }
  if squad.age(swimmer) < masters_age { return :too_young }
  if not admits(event.category, member.sex) { return :wrong_category }
  if leg_time(squad, event, swimmer, leg) is none { return :no_time }
  none
}

table admits(category: Category, sex: Sex?) -> Bool {
  :open            | _             => true
  :women or :mixed | some(:female) => true
  :men or :mixed   | some(:male)   => true
  _                | _             => false
}

// Whether the meet would accept this team in this band.
pub fn is_legal(squad: Squad, event: Event, band: Band, team: Team) -> Bool {
  claim result == rules.is_legal(squad, event, band, team)

  var women = 0
  for leg in 0..4 {
    if team[..leg].has(team[leg]) { return false }
    if obstacle(squad, event, team[leg], leg) is not none { return false }
    if squad.swimmers[team[leg]].sex is some(:female) { women += 1 }
  }

  band.has(total_age(squad, team)) and (event.category is not :mixed or women == 2)
}

pub fn leg_time(squad: Squad, event: Event, swimmer: Size, leg: Leg) -> SwimTime? {
  squad.swimmers[swimmer].times.get(stroke_of(event.relay, leg))
}

pub fn total_age(squad: Squad, team: Team) -> Int {
  claim result == rules.age_of(squad, team)

  squad.age(team[0]) + squad.age(team[1]) + squad.age(team[2]) + squad.age(team[3])
}

pub fn total_time(squad: Squad, event: Event, team: Team) -> Int {
  claim result == rules.time_of(squad, event, team)

  var total = 0
  for leg in 0..4 {
    total += leg_time(squad, event, team[leg], leg) else panic("nobody is picked without a time")
  }

  total
}

// A team for each of the event's entries, or none for one that can't be filled. Those in `at_limit`
// are at their limit, and aren't picked.
pub fn fill(squad: Squad, event: Event, at_limit: [Size]) -> List<Team?> {
  claim rules.is_filled(squad, event, at_limit, result)
  claim rules.nobody_swims_twice(result)

  var teams = List<Team?>()
  for entry in 0..event.entries.size {
    invariant teams.size == entry
    invariant rules.nobody_swims_twice(teams)

    teams.push(suggest(squad, event, at_limit, entry, teams))
  }

  teams
}

// For each entry, whether it has no team, but could be filled by also using those at their limit.
pub fn held_back(squad: Squad, event: Event, at_limit: [Size], teams: [Team?]) -> List<Bool> {
  proved require rules.is_filled(squad, event, at_limit, teams)
  claim rules.are_held_back(squad, event, teams, result)

  List.filled_by(teams.size, entry => {
    teams[entry] is none
      and not at_limit.is_empty()
      and suggest(squad, event, [], entry, teams[..entry]) is not none
  })
}

// The fastest team for an entry, given the teams of the entries above it.
pub fn suggest(squad: Squad, event: Event, at_limit: [Size], entry: Size, above: [Team?]) -> Team? {
  claim rules.is_best(squad, event, at_limit, entry, above, result)

  band = event.entries[entry].band
  goal = Goal {
    min_age: band.low,
    max_age: band.high,
    women: if event.category is :mixed { 2 } else { 0 },
  }

  candidates = List.filled_by(
    squad.swimmers.size,
    swimmer => candidate(squad, event, at_limit, entry, above, swimmer),
  )
  prove every team: Team {
    search.is_allowed(candidates, goal, team)
      == rules.is_possible(squad, event, at_limit, entry, above, team)
  }

  prove every team: Team {
    if search.is_allowed(candidates, goal, team) {
      search.team_time(candidates, team) == rules.time_of(squad, event, team)
        and search.team_age(candidates, team) == rules.age_of(squad, team)
    }
  }

  search.fastest(candidates, goal)
}

// A fixed place needs no case of its own in the search, since only its swimmer has a time for it.
fn candidate(
  squad: Squad,
  event: Event,
  at_limit: [Size],
  entry: Size,
  above: [Team?],
  swimmer: Size,
) -> Candidate {
  age = Size.of(squad.age(swimmer)) else {
    // They were born after the meet's date, so they're too young for any leg.
    return Candidate { age: 0, counts_as_woman: false, times: [none; 4] }
  }

  var times: [SwimTime?; 4] = [none; 4]
  if is_free(event, entry, above, swimmer) and not at_limit.has(swimmer) {
    fixed = event.entries[entry].fixed
    for leg in 0..4 {
      is_theirs = fixed[leg] is none or fixed[leg] == swimmer
      if is_theirs and obstacle(squad, event, swimmer, leg) is none {
        times[leg] = leg_time(squad, event, swimmer, leg)
      }
    }
  }

  Candidate {
    age,
    counts_as_woman: event.category is :mixed and squad.swimmers[swimmer].sex is some(:female),
    times,
  }
}

// Whether the swimmer is neither in one of these teams nor fixed in another entry.
pub fn is_free(event: Event, entry: Size, teams: [Team?], swimmer: Size) -> Bool {
  claim result == not rules.is_spoken_for(event, entry, teams, swimmer)

  if teams.any(picked => picked is some(team) and team.has(swimmer)) { return false }
  not event.is_fixed_outside(entry, swimmer)
}
