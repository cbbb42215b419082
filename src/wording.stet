// How teams are described, both on the screen and in the written entries.
import ./meet { OverLimit }
import ./plan { Plan }
import ./relay { Event, Leg, stroke_of }
import ./search { Team }
import ./selection { Obstacle }
import ./squad { Sex, Squad }
import ./swim_time

pub fn team_names(squad: Squad, team: Team) -> Text {
  team.map(swimmer => squad.swimmers[swimmer].name).join(", ")
}

pub fn team_time(squad: Squad, event: Event, team: Team) -> Text {
  swim_time.format(selection.total_time(squad, event, team))
}

pub fn leg_time(squad: Squad, event: Event, swimmer: Size, leg: Leg) -> Text {
  selection.leg_time(squad, event, swimmer, leg).map(time => swim_time.format(time)) else "-"
}

// How many teams the swimmer is in, and any limit, as in 2 or 2/3.
pub fn swim_count(plan: Plan, swimmer: Size) -> Text {
  count = plan.swims(swimmer).size
  if plan.meet.squad.limit(swimmer) is some(limit) { "{count}/{limit}" } else { "{count}" }
}

// This reads on from the swimmer's name.
pub fn obstacle(found: Obstacle, squad: Squad, event: Event, swimmer: Size, leg: Leg) -> Text {
  match found {
    :not_coming => "isn't coming"
    :sitting_out => "is sitting out"
    :too_young => "is under 18"
    :wrong_category if squad.swimmers[swimmer].sex is none => "isn't marked F or M"
    :wrong_category => "can't swim a {event.category.title.lower_ascii()} relay"
    :no_time => "has no {stroke_of(event.relay, leg).title.lower_ascii()} time"
  }
}

pub fn why_no_team(plan: Plan, event_at: Size, entry: Size) -> Text {
  if plan.held_back[event_at][entry] { return "It needs swimmers who are at their limit." }

  (squad, event) = (plan.meet.squad, plan.meet.events[event_at])
  (band, places) = (event.entries[entry].band, event.entries[entry].fixed)
  for leg in relay.legs {
    swimmer = places[leg] else continue
    found = selection.obstacle(squad, event, swimmer, leg) else continue
    return "{squad.swimmers[swimmer].name} {obstacle(found, squad, event, swimmer, leg)}."
  }

  fixed = places.filter_map(place => place)
  for sex in Sex.all {
    if event.category is :mixed and fixed.count(swimmer => squad.swimmers[swimmer].sex == sex) > 2 {
      return "A mixed team is two women and two men."
    }
  }

  match fixed.size {
    0 => "No four available swimmers fit {band.title()}."
    4 => "Their ages total {fixed.sum(swimmer => squad.age(swimmer))}, which is outside {band.title()}."
    else => "No available swimmers complete the fixed places within {band.title()}."
  }
}

pub fn over_limit(refusal: OverLimit) -> Text {
  "{refusal.name} would be fixed in more events than their limit of {refusal.limit}."
}

// Names each of an event's teams, apart from this entry's, that has someone else in any leg.
pub fn other_teams(before: [Team?], after: [Team?], entry: Size) -> Text? {
  var sentences = List<Text>()
  for other, team in after {
    if other == entry or team == before[other] { continue }
    sentences.push("Team {other + 1} {if team is none { "now has no team" } else { "changed" }}.")
  }

  if sentences.is_empty() { none } else { sentences.join(" ") }
}

// Names each event that has someone else in any leg, apart from one that's new or was at `changed`.
// No other event's details differ, so each is found by those, wherever it has moved to.
pub fn other_events(before: Plan, after: Plan, changed: Size?) -> Text? {
  var altered = List<Text>()
  for event_at, event in after.meet.events {
    was_at = before.meet.events.find(event) else continue
    if was_at != changed and after.teams[event_at] != before.teams[was_at] {
      altered.push(event.name)
    }
  }

  if altered.is_empty() { none } else { "This changes who swims in {altered.join("; ")}." }
}
