// How many relays count toward a swimmer's limit. `teams` has the events that have been filled so
// far, from the top, and in the rest only the fixed places count.
import ./meet { Meet }
import ./rules
import ./search { Team }

// Those who can't be picked for the event below these teams, since the other events use up their
// limit. A fixed place in that event itself isn't counted.
pub fn barred_from_next_event(meet: Meet, teams: [List<Team?>]) -> List<Size> {
  claim result == rules.who_is_at_limit(meet, teams)

  meet.squad.positions().filter(swimmer => not has_relay_to_spare(meet, teams, teams.size, swimmer))
}

// Whether the other events leave the swimmer a relay for this one.
pub fn has_relay_to_spare(meet: Meet, teams: [List<Team?>], event_at: Size, swimmer: Size) -> Bool {
  claim result == rules.has_relay_to_spare(meet, teams, event_at, swimmer)

  limit = meet.squad.limit(swimmer) else return true
  relays_outside(meet, teams, event_at, swimmer) < limit
}

// Whether all of the events together use up the swimmer's limit.
pub fn is_used_up(meet: Meet, teams: [List<Team?>], swimmer: Size) -> Bool {
  meet.squad.limit(swimmer) is some(limit) and relays_outside(meet, teams, none, swimmer) >= limit
}

fn relays_outside(meet: Meet, teams: [List<Team?>], left_out: Size?, swimmer: Size) -> Int {
  claim result == rules.relays_outside(meet, teams, left_out, swimmer)

  var relays = 0
  for event_at, event in meet.events {
    is_in_team = event_at < teams.size
      and teams[event_at].any(picked => picked is some(team) and team.has(swimmer))
    if event_at != left_out and (is_in_team or event.fixes(swimmer)) { relays += 1 }
  }

  relays
}
