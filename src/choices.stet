// The list that a place's swimmer is chosen from.
import ./limits
import ./plan { Plan }
import ./relay { Leg }
import ./selection
import ./substitutes
import ./wording

// These are in the order that they're listed.
pub type Standing = current | substitute | other | unable

// `note` says what choosing this swimmer would mean.
pub data Choice { swimmer: Size, standing: Standing, note: Text, is_at_limit: Bool }

// The whole squad, with the likeliest choices first.
pub fn for_place(plan: Plan, event_at: Size, entry: Size, leg: Leg) -> List<Choice> {
  (squad, event) = (plan.meet.squad, plan.meet.events[event_at])
  found = Set.of(substitutes.find(plan, event_at, entry, leg))
  choices = squad.by_name().map(swimmer => {
    is_at_limit = limits.is_used_up(plan.meet, plan.teams, swimmer)
    if selection.obstacle(squad, event, swimmer, leg) is some(obstacle) {
      Choice {
        swimmer,
        standing: :unable,
        note: wording.obstacle(obstacle, squad, event, swimmer, leg),
        is_at_limit,
      }
    } else if plan.places(event_at, entry)[leg] == swimmer {
      Choice { swimmer, standing: :current, note: "has this place", is_at_limit }
    } else if found.has(swimmer) {
      Choice {
        swimmer,
        standing: :substitute,
        note: "substitute, {effect(plan, event_at, entry, leg, swimmer)}",
        is_at_limit,
      }
    } else {
      Choice {
        swimmer,
        standing: :other,
        note: whereabouts(plan, event_at, swimmer) else effect(plan, event_at, entry, leg, swimmer),
        is_at_limit,
      }
    }
  })

  choices.sorted_by(choice => {
    time = selection.leg_time(squad, event, choice.swimmer, leg)
    (Int(choice.standing), time is none, time else 1)
  })
}

// Where the swimmer already is in this event.
fn whereabouts(plan: Plan, event_at: Size, swimmer: Size) -> Text? {
  if plan.meet.events[event_at].fixed_place(swimmer) is some((entry, leg)) {
    return "fixed in team {entry + 1}, leg {leg + 1}"
  }

  for entry in 0..plan.teams[event_at].size {
    if plan.places(event_at, entry).find(swimmer) is some(leg) {
      return "in team {entry + 1}, leg {leg + 1}"
    }
  }

  none
}

// The team's total age and time, if the swimmer took this place and the other three stayed.
fn effect(plan: Plan, event_at: Size, entry: Size, leg: Leg, swimmer: Size) -> Text {
  (squad, event) = (plan.meet.squad, plan.meet.events[event_at])
  team = substitutes.swapped(plan.places(event_at, entry), leg, swimmer) else return ""
  ages = selection.total_age(squad, team)
  if not event.entries[entry].band.has(ages) { return "ages {ages}, outside the band" }
  if not selection.is_legal(squad, event, event.entries[entry].band, team) {
    return "needs other changes"
  }

  "ages {ages}, {wording.team_time(squad, event, team)}"
}
