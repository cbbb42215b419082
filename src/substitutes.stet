// Who could step into a place, with the rest of the team left as it is.
import ./limits
import ./plan { Plan }
import ./relay { Band, Event, Leg, Places }
import ./rules
import ./search { Team }
import ./selection
import ./squad { Squad }

// Everyone who keeps the team in its band, isn't swimming in the event and has a relay to spare,
// fastest first. This also works for an entry with no team if its other three places are fixed, as
// when someone pulls out.
pub fn find(plan: Plan, at: Size, entry: Size, leg: Leg) -> List<Size> {
  claim every swimmer in result { is_substitute(plan, at, entry, leg, swimmer) }
  claim every swimmer in 0..plan.meet.squad.swimmers.size {
    if is_substitute(plan, at, entry, leg, swimmer) { result.has(swimmer) }
  }

  // Nobody is listed twice, or above someone faster.
  claim every lower in 0..result.size {
    every higher in 0..lower {
      result[higher] != result[lower]
        and rules.time(plan.meet.squad, plan.meet.events[at], result[higher], leg)
          <= rules.time(plan.meet.squad, plan.meet.events[at], result[lower], leg)
    }
  }

  (squad, event) = (plan.meet.squad, plan.meet.events[at])
  var found = List<Size>()
  for swimmer in 0..squad.swimmers.size {
    invariant every earlier in found { earlier < swimmer }
    invariant every lower in 0..found.size {
      every higher in 0..lower { found[higher] != found[lower] }
    }

    if is_substitute(plan, at, entry, leg, swimmer) { found.push(swimmer) }
  }

  found.sorted_by(
    swimmer => selection.leg_time(squad, event, swimmer, leg) else panic("a substitute has a time")
  )
}

pub fn is_substitute(plan: Plan, at: Size, entry: Size, leg: Leg, swimmer: Size) -> Bool {
  claim result == rules.is_substitute(plan, at, entry, leg, swimmer)

  fits_place(plan, at, entry, leg, swimmer)
    and limits.has_relay_to_spare(plan.meet, plan.teams, at, swimmer)
}

pub fn has_any(plan: Plan, at: Size, entry: Size) -> Bool {
  claim result == rules.has_substitute(plan, at, entry)

  for leg in 0..4 {
    for swimmer in 0..plan.meet.squad.swimmers.size {
      if is_substitute(plan, at, entry, leg, swimmer) { return true }
    }
  }

  false
}

// Whether someone would be a substitute for one of the entry's places, leaving their limit aside.
pub fn anyone_fits(plan: Plan, at: Size, entry: Size) -> Bool {
  claim result == rules.anyone_fits(plan, at, entry)

  for leg in 0..4 {
    for swimmer in 0..plan.meet.squad.swimmers.size {
      if fits_place(plan, at, entry, leg, swimmer) { return true }
    }
  }

  false
}

fn fits_place(plan: Plan, at: Size, entry: Size, leg: Leg, swimmer: Size) -> Bool {
  claim result == rules.fits_place(plan, at, entry, leg, swimmer)

  event = plan.meet.events[at]
  team = swapped(plan.places(at, entry), leg, swimmer) else return false
  is_legal(plan.meet.squad, event, event.entries[entry].band, team)
    and selection.is_free(event, entry, plan.teams[at], swimmer)
}

// The team with this swimmer in the leg, unless another of its places is empty.
pub fn swapped(places: Places, leg: Leg, swimmer: Size) -> Team? {
  var changed = places
  changed[leg] = swimmer
  [try changed[0], try changed[1], try changed[2], try changed[3]]
}

pub fn is_legal(squad: Squad, event: Event, band: Band, team: Team) -> Bool {
  claim result == rules.is_legal(squad, event, band, team)

  var women = 0
  for leg in 0..4 {
    if team[..leg].has(team[leg]) { return false }
    if selection.obstacle(squad, event, team[leg], leg) is not none { return false }
    if squad.swimmers[team[leg]].sex is some(:female) { women += 1 }
  }

  band.has(selection.total_age(squad, team)) and (event.category is not :mixed or women == 2)
}
