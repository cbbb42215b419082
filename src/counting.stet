// Why nobody passes their limit, when the events are filled from the top.
import ./meet { Meet }
import ./rules {
  has_relay_to_spare, is_counted, is_planned, is_within_limit, relays_outside, swims_in,
  who_is_at_limit,
}
import ./search { Team }

pub proof fn event_counts_once(meet: Meet, teams: [List<Team?>], event_at: Size, swimmer: Size) {
  claim relays_outside(meet, teams, none, swimmer)
    == relays_outside(meet, teams, event_at, swimmer)
      + if is_counted(meet, teams, event_at, swimmer) { 1 } else { 0 }
}

pub proof fn swims_are_counted(meet: Meet, teams: [List<Team?>], swimmer: Size) {
  require teams.size == meet.events.size
  claim rules.relays_swum(teams, swimmer) <= relays_outside(meet, teams, none, swimmer)
}

pub proof fn counts_no_more(
  meet: Meet,
  teams: [List<Team?>],
  other: Meet,
  other_teams: [List<Team?>],
  event_at: Size,
  swimmer: Size,
) {
  require meet.events.size == other.events.size
  require every each_at in 0..meet.events.size {
    if each_at != event_at and is_counted(meet, teams, each_at, swimmer) {
      is_counted(other, other_teams, each_at, swimmer)
    }
  }

  claim relays_outside(meet, teams, event_at, swimmer)
    <= relays_outside(other, other_teams, event_at, swimmer)
}

proof fn was_free_to_pick(meet: Meet, teams: [List<Team?>], event_at: Size, swimmer: Size) {
  require is_planned(meet, teams), event_at < teams.size, swims_in(teams[event_at], swimmer)
  claim has_relay_to_spare(meet, teams[..event_at], event_at, swimmer)

  prove swimmer < meet.squad.swimmers.size
    and not who_is_at_limit(meet, teams[..event_at]).has(swimmer)
  prove meet.squad.positions()[swimmer] == swimmer
}

// The fixed places are within the limit, and each event in turn takes only a relay that's to spare.
pub proof fn stays_within_limit(meet: Meet, teams: [List<Team?>], swimmer: Size) {
  require is_planned(meet, teams), swimmer < meet.squad.swimmers.size
  decreases teams.size
  claim is_within_limit(meet.squad, swimmer, relays_outside(meet, teams, none, swimmer))

  if teams.is_empty() { return }

  event = teams.size - 1
  above = teams[..event]
  stays_within_limit(meet, above, swimmer)
  counts_no_more(meet, teams, meet, above, event, swimmer)
  event_counts_once(meet, teams, event, swimmer)
  if swims_in(teams[event], swimmer) { was_free_to_pick(meet, teams, event, swimmer) }
}

// Someone who's in an event has a relay for it, both at its turn and once the rest are filled.
pub proof fn has_relay_for_own_event(
  meet: Meet,
  teams: [List<Team?>],
  event_at: Size,
  swimmer: Size,
) {
  require is_planned(meet, teams), event_at < teams.size, swimmer < meet.squad.swimmers.size
  require is_counted(meet, teams, event_at, swimmer)
  claim has_relay_to_spare(meet, teams, event_at, swimmer)
  claim not who_is_at_limit(meet, teams[..event_at]).has(swimmer)

  stays_within_limit(meet, teams, swimmer)
  event_counts_once(meet, teams, event_at, swimmer)
  counts_no_more(meet, teams[..event_at], meet, teams, event_at, swimmer)
}

pub proof fn spare_relay_can_be_fixed(
  meet: Meet,
  teams: [List<Team?>],
  event_at: Size,
  swimmer: Size,
) {
  require event_at < meet.events.size, has_relay_to_spare(meet, teams, event_at, swimmer)
  claim rules.is_fixed_in(meet.events[event_at], swimmer)
    or is_within_limit(meet.squad, swimmer, rules.times_fixed(meet.events, swimmer) + 1)
}
