// Why nobody passes their limit, when the events are filled from the top.
import ./meet { Meet }
import ./rules {
  has_relay_to_spare, is_counted, is_planned, is_within_limit, relays_outside, swims_in,
  who_is_at_limit,
}
import ./search { Team }

pub proof fn event_counts_once(meet: Meet, teams: [List<Team?>], event: Size, swimmer: Size) {
  claim relays_outside(meet, teams, none, swimmer)
    == relays_outside(meet, teams, event, swimmer)
      + if is_counted(meet, teams, event, swimmer) { 1 } else { 0 }
}

pub proof fn swims_are_counted(meet: Meet, teams: [List<Team?>], swimmer: Size) {
  require teams.size == meet.events.size
  claim rules.relays_swum(teams, swimmer) <= relays_outside(meet, teams, none, swimmer)
}

pub proof fn counts_no_more(
  meet: Meet,
  teams: [List<Team?>],
  other: Meet,
  other_teams: [List<Team?>],
  event: Size,
  swimmer: Size,
) {
  require meet.events.size == other.events.size
  require every at in 0..meet.events.size {
    if at != event and is_counted(meet, teams, at, swimmer) {
      is_counted(other, other_teams, at, swimmer)
    }
  }

  claim relays_outside(meet, teams, event, swimmer)
    <= relays_outside(other, other_teams, event, swimmer)
}

proof fn was_free_to_pick(meet: Meet, teams: [List<Team?>], event: Size, swimmer: Size) {
  require is_planned(meet, teams), event < teams.size, swims_in(teams[event], swimmer)
  claim has_relay_to_spare(meet, teams[..event], event, swimmer)

  prove swimmer < meet.squad.swimmers.size
    and not who_is_at_limit(meet, teams[..event]).has(swimmer)
  prove meet.squad.positions()[swimmer] == swimmer
}

// The fixed places are within the limit, and each event in turn takes only a relay that's to spare.
pub proof fn stays_within_limit(meet: Meet, teams: [List<Team?>], swimmer: Size) {
  require is_planned(meet, teams), swimmer < meet.squad.swimmers.size
  decreases teams.size
  claim is_within_limit(meet.squad, swimmer, relays_outside(meet, teams, none, swimmer))

  if teams.is_empty() { return }

  event = teams.size - 1
  above = teams[..event]
  stays_within_limit(meet, above, swimmer)
  counts_no_more(meet, teams, meet, above, event, swimmer)
  event_counts_once(meet, teams, event, swimmer)
  if swims_in(teams[event], swimmer) { was_free_to_pick(meet, teams, event, swimmer) }
}

// Someone who's in an event has a relay for it, both at its turn and once the rest are filled.
pub proof fn has_relay_for_own_event(meet: Meet, teams: [List<Team?>], event: Size, swimmer: Size) {
  require is_planned(meet, teams), event < teams.size, swimmer < meet.squad.swimmers.size
  require is_counted(meet, teams, event, swimmer)
  claim has_relay_to_spare(meet, teams, event, swimmer)
  claim not who_is_at_limit(meet, teams[..event]).has(swimmer)

  stays_within_limit(meet, teams, swimmer)
  event_counts_once(meet, teams, event, swimmer)
  counts_no_more(meet, teams[..event], meet, teams, event, swimmer)
}

pub proof fn spare_relay_can_be_fixed(
  meet: Meet,
  teams: [List<Team?>],
  event: Size,
  swimmer: Size,
) {
  require event < meet.events.size, has_relay_to_spare(meet, teams, event, swimmer)
  claim rules.is_fixed_in(meet.events[event], swimmer)
    or is_within_limit(meet.squad, swimmer, rules.times_fixed(meet.events, swimmer) + 1)
}
