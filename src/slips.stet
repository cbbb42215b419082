// Figures that can't be right, and so must be slips of the finger. The swimmer's form refuses them,
// but a meet's file or a new date can still bring one in, and then it counts like any other.
import time { Date }
import ./plan { Plan }
import ./relay
import ./selection
import ./squad { Squad, Stroke, age_on }
import ./swim_time { SwimTime }

pub const min_time = 1000
pub const max_age = 110

pub type BirthSlip = after_meet | too_old

pub fn in_birth(born: Date, age_date: Date) -> BirthSlip? {
  age = age_on(born, age_date)
  if age < 0 { :after_meet } else if age > max_age { :too_old } else { none }
}

pub fn is_too_fast(time: SwimTime) -> Bool { time < min_time }

pub fn are_in(squad: Squad) -> Bool {
  squad.swimmers.any(swimmer => {
    in_birth(swimmer.born, squad.age_date) is not none
      or Stroke.all.any(stroke => swimmer.times.get(stroke) is some(time) and is_too_fast(time))
  })
}

// Those who are in a team with a slip in their age or their leg's time, in the order of their
// names.
pub fn entered_swimmers(plan: Plan) -> List<Size> {
  squad = plan.meet.squad
  var found = Set<Size>()
  for event_at, event in plan.meet.events {
    for picked in plan.teams[event_at] {
      team = picked else continue
      for leg in relay.legs {
        has_slip = in_birth(squad.swimmers[team[leg]].born, squad.age_date) is not none
          or (selection.leg_time(squad, event, team[leg], leg) is some(time) and is_too_fast(time))
        if has_slip { _ = found.add(team[leg]) }
      }
    }
  }

  squad.by_name().filter(swimmer => found.has(swimmer))
}
