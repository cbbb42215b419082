// What the limits and sitting out guarantee of every plan. Nothing has to call these.
part of plan

pub proof fn nobody_is_overused(plan: Plan) {
  claim rules.overuses_nobody(plan.meet, plan.teams)

  prove every swimmer in 0..plan.meet.squad.swimmers.size {
    rules.is_within_limit(plan.meet.squad, swimmer, rules.relays_swum(plan.teams, swimmer))
  } by {
    counting.stays_within_limit(plan.meet, plan.teams, swimmer)
  }
}

// This is for a swap on the day, when no team is picked again. `swapped` has the event's teams
// then.
pub proof fn no_substitute_is_overused(
  plan: Plan,
  event_at: Size,
  entry: Size,
  leg: Leg,
  team: Team,
  swapped: List<Team?>,
) {
  require rules.is_substitute(plan, event_at, entry, leg, team[leg])
  require every other in 0..4 {
    other == leg or team[other] == plan.places(event_at, entry)[other]
  }

  require swapped == plan.teams[event_at].with_item_at(entry, team)

  spec teams = plan.teams.with_item_at(event_at, swapped)
  claim rules.overuses_nobody(plan.meet, teams)

  nobody_is_overused(plan)
  prove every swimmer in team { not plan.meet.events[event_at].sitting_out.has(swimmer) }
  prove every swimmer in 0..plan.meet.squad.swimmers.size {
    rules.is_within_limit(plan.meet.squad, swimmer, rules.relays_swum(teams, swimmer))
  } by {
    counting.stays_within_limit(plan.meet, plan.teams, swimmer)
    counting.event_counts_once(plan.meet, plan.teams, event_at, swimmer)
    counting.swims_are_counted(plan.meet, teams, swimmer)
    prove if swimmer != team[leg] and rules.swims_in(swapped, swimmer) {
      rules.is_counted(plan.meet, plan.teams, event_at, swimmer)
    }
  }
}

// With no limits, the other events bar nobody from an event's teams or from its substitutes.
pub proof fn unlimited_event_stands_alone(plan: Plan, event_at: Size) {
  spec squad = plan.meet.squad

  require event_at < plan.teams.size, squad.max_relays is none
  require every swimmer in squad.swimmers { swimmer.max_relays is none }

  claim rules.is_filled(squad, plan.meet.events[event_at], [], plan.teams[event_at])
  claim every swimmer: Size {
    rules.has_relay_to_spare(plan.meet, plan.teams, event_at, swimmer)
  }
}
