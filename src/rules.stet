// The rules of NOTES.md, as terms for claims. They're written apart from the code that picks teams,
// and have to stay so, or one slip would change both.
import time { Date }
import ./meet { Meet }
import ./plan { Plan }
import ./relay { Band, Entry, Event, Leg }
import ./search { Team }
import ./squad { Squad, Stroke, Swimmer, age_on }
import ./swim_time { SwimTime }

// From the top, each of these events is filled without those who have reached their limit.
pub spec fn is_planned(meet: Meet, teams: [List<Team?>]) -> Bool {
  teams.size <= meet.events.size and every event_at in 0..teams.size {
    is_filled(
      meet.squad,
      meet.events[event_at],
      who_is_at_limit(meet, teams[..event_at]),
      teams[event_at],
    )
  }
}

// Every entry has the fastest team that's possible for it, or has none because none is.
pub spec fn is_filled(squad: Squad, event: Event, at_limit: [Size], teams: [Team?]) -> Bool {
  teams.size == event.entries.size and every entry in 0..teams.size {
    is_best(squad, event, at_limit, entry, teams[..entry], teams[entry])
  }
}

pub spec fn is_best(
  squad: Squad,
  event: Event,
  at_limit: [Size],
  entry: Int,
  above: [Team?],
  picked: Team?,
) -> Bool {
  (if picked is some(team) {
    is_possible(squad, event, at_limit, entry, above, team)
  } else {
    true
  })
    and every rival: Team {
      if is_possible(squad, event, at_limit, entry, above, rival) {
        picked is some(team) and is_preferred(squad, event, team, rival)
      }
    }
}

// The team is at least as fast as its rival. If they tie, it's younger, or else it's listed first.
pub spec fn is_preferred(squad: Squad, event: Event, team: Team, rival: Team) -> Bool {
  if time_of(squad, event, team) != time_of(squad, event, rival) {
    time_of(squad, event, team) < time_of(squad, event, rival)
  } else if age_of(squad, team) != age_of(squad, rival) {
    age_of(squad, team) < age_of(squad, rival)
  } else {
    search.is_listed_first(team, rival)
  }
}

// The team is legal, keeps the entry's fixed places, and takes nobody who is spoken for or is at
// their limit.
pub spec fn is_possible(
  squad: Squad,
  event: Event,
  at_limit: [Size],
  entry: Int,
  above: [Team?],
  team: Team,
) -> Bool {
  0 <= entry < event.entries.size
    and is_legal(squad, event, event.entries[entry].band, team)
    and every leg in 0..4 {
      (event.entries[entry].fixed[leg] is none or event.entries[entry].fixed[leg] == team[leg])
        and not is_spoken_for(event, entry, above, team[leg])
        and not at_limit.has(team[leg])
    }
}

// These are just the entries that have no team, but would have one if nobody were at their limit.
pub spec fn are_held_back(squad: Squad, event: Event, teams: [Team?], held_back: [Bool]) -> Bool {
  held_back.size == teams.size and every entry in 0..teams.size {
    held_back[entry]
      == (teams[entry] is none and not is_best(squad, event, [], entry, teams[..entry], none))
  }
}

// The swimmer is in one of these teams, or is fixed in another of the event's entries.
pub spec fn is_spoken_for(event: Event, entry: Int, teams: [Team?], swimmer: Size) -> Bool {
  (any picked in teams { picked is some(team) and team.has(swimmer) })
    or any other in 0..event.entries.size {
      other != entry and event.entries[other].fixed.has(swimmer)
    }
}

pub spec fn is_substitute(
  plan: Plan,
  event_at: Size,
  entry: Size,
  leg: Leg,
  swimmer: Size,
) -> Bool {
  fits_place(plan, event_at, entry, leg, swimmer)
    and has_relay_to_spare(plan.meet, plan.teams, event_at, swimmer)
}

pub spec fn has_substitute(plan: Plan, event_at: Size, entry: Size) -> Bool {
  any leg in 0..4 {
    any swimmer in 0..plan.meet.squad.swimmers.size {
      is_substitute(plan, event_at, entry, leg, swimmer)
    }
  }
}

pub spec fn anyone_fits(plan: Plan, event_at: Size, entry: Size) -> Bool {
  any leg in 0..4 {
    any swimmer in 0..plan.meet.squad.swimmers.size {
      fits_place(plan, event_at, entry, leg, swimmer)
    }
  }
}

// The swimmer isn't in the event yet, and makes a legal team with the entry's other three.
pub spec fn fits_place(plan: Plan, event_at: Size, entry: Size, leg: Leg, swimmer: Size) -> Bool {
  if event_at >= plan.teams.size { return false }
  (squad, event, teams) = (plan.meet.squad, plan.meet.events[event_at], plan.teams[event_at])
  if entry >= teams.size or entry >= event.entries.size { return false }
  first = member(event.entries[entry], teams[entry], 0, leg, swimmer) else return false
  second = member(event.entries[entry], teams[entry], 1, leg, swimmer) else return false
  third = member(event.entries[entry], teams[entry], 2, leg, swimmer) else return false
  fourth = member(event.entries[entry], teams[entry], 3, leg, swimmer) else return false
  is_legal(squad, event, event.entries[entry].band, [first, second, third, fourth])
    and not is_spoken_for(event, entry, teams, swimmer)
}

// Who swims a leg once the substitute has stepped in.
spec fn member(entry: Entry, picked: Team?, leg: Leg, changed: Leg, substitute: Size) -> Size? {
  if leg == changed {
    substitute
  } else if picked is some(team) {
    team[leg]
  } else {
    entry.fixed[leg]
  }
}

// The meet would accept this team in this band.
pub spec fn is_legal(squad: Squad, event: Event, band: Band, team: Team) -> Bool {
  can_swim(squad, event, team[0], 0)
    and can_swim(squad, event, team[1], 1)
    and can_swim(squad, event, team[2], 2)
    and can_swim(squad, event, team[3], 3)
    and team[0] != team[1]
    and team[0] != team[2]
    and team[0] != team[3]
    and team[1] != team[2]
    and team[1] != team[3]
    and team[2] != team[3]
    and is_in_band(band, age_of(squad, team))
    and (event.category is not :mixed or women_in(squad, team) == 2)
}

// The first band is 72-119, and the rest go up in steps of 40 from 120, as far as 399.
pub spec fn is_in_band(band: Band, total_age: Int) -> Bool {
  72 <= total_age <= 399 and Int(band) == if total_age < 120 { 0 } else { total_age / 40 - 2 }
}

pub spec fn can_swim(squad: Squad, event: Event, at: Size, leg: Leg) -> Bool {
  swimmer = squad.swimmers.get(at) else return false
  suits_category = match event.category {
    :open => true
    :women => swimmer.sex is some(:female)
    :men => swimmer.sex is some(:male)
    :mixed => swimmer.sex is not none
  }

  swimmer.is_coming
    and not event.sitting_out.has(at)
    and age(squad, at) >= 18
    and suits_category
    and time_for(event, swimmer, leg) is not none
}

pub spec fn age_of(squad: Squad, team: Team) -> Int {
  age(squad, team[0]) + age(squad, team[1]) + age(squad, team[2]) + age(squad, team[3])
}

spec fn age(squad: Squad, at: Size) -> Int {
  if at < squad.swimmers.size { age_on(squad.swimmers[at].born, squad.age_date) } else { 0 }
}

spec fn women_in(squad: Squad, team: Team) -> Int {
  woman(squad, team[0]) + woman(squad, team[1]) + woman(squad, team[2]) + woman(squad, team[3])
}

spec fn woman(squad: Squad, at: Size) -> Int {
  if at < squad.swimmers.size and squad.swimmers[at].sex is some(:female) { 1 } else { 0 }
}

pub spec fn time_of(squad: Squad, event: Event, team: Team) -> Int {
  time(squad, event, team[0], 0)
    + time(squad, event, team[1], 1)
    + time(squad, event, team[2], 2)
    + time(squad, event, team[3], 3)
}

pub spec fn time(squad: Squad, event: Event, at: Size, leg: Leg) -> Int {
  if at < squad.swimmers.size { time_for(event, squad.swimmers[at], leg) else 0 } else { 0 }
}

spec fn time_for(event: Event, swimmer: Swimmer, leg: Leg) -> SwimTime? {
  if event.relay is :freestyle { return swimmer.times.free }
  match leg {
    0 => swimmer.times.back
    1 => swimmer.times.breast
    2 => swimmer.times.fly
    else => swimmer.times.free
  }
}

// This many relays are over neither the meet's limit nor the swimmer's own.
pub spec fn is_within_limit(squad: Squad, at: Size, relays: Int) -> Bool {
  (if squad.max_relays is some(most) { relays <= most } else { true })
    and if squad.swimmers.get(at)?.max_relays is some(own) { relays <= own } else { true }
}

pub spec fn is_fixed_in(event: Event, swimmer: Size) -> Bool {
  any entry in event.entries { entry.fixed.has(swimmer) }
}

pub spec fn times_fixed(events: [Event], swimmer: Size) -> Int {
  events.count(event => is_fixed_in(event, swimmer))
}

// Nobody is fixed in more events than their limit.
pub spec fn are_fixed_within_limits(squad: Squad, events: [Event]) -> Bool {
  every swimmer in 0..squad.swimmers.size {
    is_within_limit(squad, swimmer, times_fixed(events, swimmer))
  }
}

pub spec fn swims_in(teams: [Team?], swimmer: Size) -> Bool {
  any picked in teams { picked is some(team) and team.has(swimmer) }
}

// The event counts toward the swimmer's limit. `teams` has the events that have been filled so far.
pub spec fn is_counted(meet: Meet, teams: [List<Team?>], event_at: Int, swimmer: Size) -> Bool {
  0 <= event_at < meet.events.size
    and (is_fixed_in(meet.events[event_at], swimmer)
      or (event_at < teams.size and swims_in(teams[event_at], swimmer)))
}

pub spec fn relays_outside(
  meet: Meet,
  teams: [List<Team?>],
  left_out: Size?,
  swimmer: Size,
) -> Int {
  range_list(0, meet.events.size)
    .count(event => event != left_out and is_counted(meet, teams, event, swimmer))
}

pub spec fn has_relay_to_spare(
  meet: Meet,
  teams: [List<Team?>],
  event_at: Size,
  swimmer: Size,
) -> Bool {
  is_within_limit(meet.squad, swimmer, relays_outside(meet, teams, event_at, swimmer) + 1)
}

// Those who have no relay to spare for the next event below these.
pub spec fn who_is_at_limit(meet: Meet, above: [List<Team?>]) -> [Size] {
  meet.squad.positions().filter(swimmer => not has_relay_to_spare(meet, above, above.size, swimmer))
}

pub spec fn relays_swum(teams: [List<Team?>], swimmer: Size) -> Int {
  teams.count(of_event => swims_in(of_event, swimmer))
}

// Nobody swims more relays than the meet or they themselves allow, or one that they sit out.
pub spec fn overuses_nobody(meet: Meet, teams: [List<Team?>]) -> Bool {
  teams.size == meet.events.size and every swimmer in 0..meet.squad.swimmers.size {
    is_within_limit(meet.squad, swimmer, relays_swum(teams, swimmer))
      and every event_at, event in meet.events {
        not (event.sitting_out.has(swimmer) and swims_in(teams[event_at], swimmer))
      }
  }
}

// No two legs of the event, in one team or in two, have the same swimmer.
pub spec fn nobody_swims_twice(teams: [Team?]) -> Bool {
  every first in 0..teams.size {
    every second in 0..teams.size {
      if teams[first] is some(one) and teams[second] is some(other) {
        every leg in 0..4 {
          every other_leg in 0..4 {
            one[leg] != other[other_leg] or (first == second and leg == other_leg)
          }
        }
      }
    }
  }
}

// The swimmer has been born by the date, isn't over 110 on it, and has no time under 10.00.
pub spec fn is_plausible(swimmer: Swimmer, age_date: Date) -> Bool {
  0 <= age_on(swimmer.born, age_date) <= 110 and every stroke: Stroke {
    if swimmer.times.get(stroke) is some(hundredths) { hundredths >= 1000 }
  }
}
