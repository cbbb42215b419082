// Who could step into a place, with the rest of the team left as it is.
import ./limits
import ./plan { Plan }
import ./relay { Leg, Places }
import ./rules
import ./search { Team }
import ./selection

// Everyone who keeps the team in its band, isn't swimming in the event and has a relay to spare,
// fastest first. This also works for an entry with no team if its other three places are fixed, as
// when someone pulls out.
pub fn find(plan: Plan, event_at: Size, entry: Size, leg: Leg) -> List<Size> {
  claim every swimmer in result { is_substitute(plan, event_at, entry, leg, swimmer) }
  claim every swimmer in 0..plan.meet.squad.swimmers.size {
    if is_substitute(plan, event_at, entry, leg, swimmer) { result.has(swimmer) }
  }

  // Nobody is listed twice, or above someone faster.
  claim every lower in 0..result.size {
    every higher in 0..lower {
      result[higher] != result[lower]
        and rules.time(plan.meet.squad, plan.meet.events[event_at], result[higher], leg)
          <= rules.time(plan.meet.squad, plan.meet.events[event_at], result[lower], leg)
    }
  }

  (squad, event) = (plan.meet.squad, plan.meet.events[event_at])
  var found = List<Size>()
  for swimmer in 0..squad.swimmers.size {
    invariant every earlier in found { earlier < swimmer }
    invariant every lower in 0..found.size {
      every higher in 0..lower { found[higher] != found[lower] }
    }

    if is_substitute(plan, event_at, entry, leg, swimmer) { found.push(swimmer) }
  }

  found.sorted_by(
    swimmer => selection.leg_time(squad, event, swimmer, leg) else panic("a substitute has a time")
  )
}

pub fn is_substitute(plan: Plan, event_at: Size, entry: Size, leg: Leg, swimmer: Size) -> Bool {
  claim result == rules.is_substitute(plan, event_at, entry, leg, swimmer)

  fits_place(plan, event_at, entry, leg, swimmer)
    and limits.has_relay_to_spare(plan.meet, plan.teams, event_at, swimmer)
}

// Who could step into any of an entry's places.
pub type Cover = nobody_fits | only_at_limit | has_substitute

pub fn cover(plan: Plan, event_at: Size, entry: Size) -> Cover {
  claim (result is :has_substitute) == rules.has_substitute(plan, event_at, entry)
  claim (result is :nobody_fits) == not rules.anyone_fits(plan, event_at, entry)

  var anyone_fits = false
  for leg in 0..4 {
    invariant every earlier in 0..leg {
      every swimmer in 0..plan.meet.squad.swimmers.size {
        not rules.is_substitute(plan, event_at, entry, earlier, swimmer)
          and (anyone_fits or not rules.fits_place(plan, event_at, entry, earlier, swimmer))
      }
    }

    for swimmer in 0..plan.meet.squad.swimmers.size {
      if not fits_place(plan, event_at, entry, leg, swimmer) { continue }
      if limits.has_relay_to_spare(plan.meet, plan.teams, event_at, swimmer) {
        return :has_substitute
      }

      anyone_fits = true
    }
  }

  if anyone_fits { :only_at_limit } else { :nobody_fits }
}

// Whether the swimmer would be a substitute, leaving their limit aside.
fn fits_place(plan: Plan, event_at: Size, entry: Size, leg: Leg, swimmer: Size) -> Bool {
  claim result == rules.fits_place(plan, event_at, entry, leg, swimmer)

  event = plan.meet.events[event_at]
  team = swapped(plan.places(event_at, entry), leg, swimmer) else return false
  selection.is_legal(plan.meet.squad, event, event.entries[entry].band, team)
    and selection.is_free(event, entry, plan.teams[event_at], swimmer)
}

// The team with this swimmer in the leg, unless another of its places is empty.
pub fn swapped(places: Places, leg: Leg, swimmer: Size) -> Team? {
  var changed = places
  changed[leg] = swimmer
  [try changed[0], try changed[1], try changed[2], try changed[3]]
}
