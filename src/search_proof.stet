// The terms of the search's claims, and why no team is missed.
part of search

pub spec fn is_allowed(candidates: [Candidate], goal: Goal, team: Team) -> Bool {
  places = places_of(team)
  fits(candidates, places, candidates.size)
    and goal.min_age <= age_of(candidates, places) <= goal.max_age
    and women_in(candidates, places) == goal.women
}

pub spec fn team_time(candidates: [Candidate], team: Team) -> Int {
  time_of(candidates, places_of(team))
}

pub spec fn team_age(candidates: [Candidate], team: Team) -> Int {
  age_of(candidates, places_of(team))
}

// An order of all teams, which settles a tie in both time and age. It depends only on the two
// teams.
pub spec fn is_listed_first(team: Team, rival: Team) -> Bool {
  comes_first(places_of(team), places_of(rival))
}

// Of the legs in which they differ, the rival has the one that the search would try last.
spec fn comes_first(places: Places, rival: Places) -> Bool {
  last_difference(places, rival) <= last_difference(rival, places)
}

spec fn last_difference(places: Places, rival: Places) -> Int {
  max(
    max(turn_if_different(places, rival, 0), turn_if_different(places, rival, 1)),
    max(turn_if_different(places, rival, 2), turn_if_different(places, rival, 3)),
  )
}

// The search takes the candidates in order, and tries each in the four legs in order.
spec fn turn_if_different(places: Places, rival: Places, leg: Leg) -> Int {
  if places[leg] is some(at) and rival[leg] != at { 4 * at + leg } else { -1 }
}

spec fn places_of(team: Team) -> Places { [team[0], team[1], team[2], team[3]] }

// The places hold different swimmers from among the first `count`, each in a leg that they may
// take.
spec fn fits(candidates: [Candidate], places: Places, count: Int) -> Bool {
  fits_leg(candidates, places, count, 0)
    and fits_leg(candidates, places, count, 1)
    and fits_leg(candidates, places, count, 2)
    and fits_leg(candidates, places, count, 3)
}

spec fn fits_leg(candidates: [Candidate], places: Places, count: Int, leg: Leg) -> Bool {
  at = places[leg] else return true
  at < count
    and at < candidates.size
    and candidates[at].times[leg] is not none
    and (leg == 0 or places[0] != at)
    and (leg == 1 or places[1] != at)
    and (leg == 2 or places[2] != at)
    and (leg == 3 or places[3] != at)
}

spec fn age_of(candidates: [Candidate], places: Places) -> Int {
  age_in(candidates, places[0])
    + age_in(candidates, places[1])
    + age_in(candidates, places[2])
    + age_in(candidates, places[3])
}

spec fn age_in(candidates: [Candidate], place: Size?) -> Int {
  if place is some(at) and at < candidates.size { candidates[at].age } else { 0 }
}

spec fn women_in(candidates: [Candidate], places: Places) -> Int {
  woman_in(candidates, places[0])
    + woman_in(candidates, places[1])
    + woman_in(candidates, places[2])
    + woman_in(candidates, places[3])
}

spec fn woman_in(candidates: [Candidate], place: Size?) -> Int {
  if place is some(at) and at < candidates.size and candidates[at].counts_as_woman { 1 } else { 0 }
}

spec fn time_of(candidates: [Candidate], places: Places) -> Int {
  time_in(candidates, places, 0)
    + time_in(candidates, places, 1)
    + time_in(candidates, places, 2)
    + time_in(candidates, places, 3)
}

spec fn time_in(candidates: [Candidate], places: Places, leg: Leg) -> Int {
  if places[leg] is some(at) and at < candidates.size {
    candidates[at].times[leg] else 0
  } else {
    0
  }
}

spec fn shape_of(candidates: [Candidate], places: Places) -> Shape {
  Shape {
    filled: [
      places[0] is not none,
      places[1] is not none,
      places[2] is not none,
      places[3] is not none,
    ],
    age: age_of(candidates, places),
    women: women_in(candidates, places),
  }
}

spec fn is_within(goal: Goal, shape: Shape) -> Bool {
  shape.age <= goal.max_age and shape.women <= goal.women
}

spec fn has_as_fast(best: Map<Shape, Partial>, shape: Shape, time: Int) -> Bool {
  best.get(shape) is some(known) and known.time <= time
}

// Each partial team is made from the first `count` candidates, and is what it's recorded to be.
spec fn is_sound(candidates: [Candidate], best: Map<Shape, Partial>, count: Int) -> Bool {
  every shape, partial in best {
    fits(candidates, partial.places, count)
      and shape == shape_of(candidates, partial.places)
      and partial.time == time_of(candidates, partial.places)
  }
}

// No partial team of the first `count` candidates beats the one that's kept for its shape.
spec fn is_complete(
  candidates: [Candidate],
  goal: Goal,
  best: Map<Shape, Partial>,
  count: Int,
) -> Bool {
  every places: Places {
    if fits(candidates, places, count) and is_within(goal, shape_of(candidates, places)) {
      has_as_fast(best, shape_of(candidates, places), time_of(candidates, places))
    }
  }
}

// The same, partway through adding the next candidate, who has been tried in the first `legs` legs.
spec fn is_complete_before(
  candidates: [Candidate],
  goal: Goal,
  best: Map<Shape, Partial>,
  next: Size,
  legs: Int,
) -> Bool {
  every places: Places {
    if is_reached(candidates, places, next, legs)
        and is_within(goal, shape_of(candidates, places)) {
      has_as_fast(best, shape_of(candidates, places), time_of(candidates, places))
    }
  }
}

spec fn is_reached(candidates: [Candidate], places: Places, next: Size, legs: Int) -> Bool {
  fits(candidates, places, next + 1)
    and (legs > 0 or places[0] != next)
    and (legs > 1 or places[1] != next)
    and (legs > 2 or places[2] != next)
    and (legs > 3 or places[3] != next)
}

spec fn are_earliest(candidates: [Candidate], best: Map<Shape, Partial>) -> Bool {
  every _, partial in best { is_earliest(candidates, partial.places) }
}

// It comes before any other partial team that has its shape and is as fast.
spec fn is_earliest(candidates: [Candidate], places: Places) -> Bool {
  opaque
  every rival: Places {
    if is_as_good(candidates, rival, places) { comes_first(places, rival) }
  }
}

spec fn is_as_good(candidates: [Candidate], rival: Places, places: Places) -> Bool {
  fits(candidates, rival, candidates.size)
    and shape_of(candidates, rival) == shape_of(candidates, places)
    and time_of(candidates, rival) <= time_of(candidates, places)
}

spec fn with_leg_open(places: Places, leg: Leg) -> Places {
  [
    if leg == 0 { none } else { places[0] },
    if leg == 1 { none } else { places[1] },
    if leg == 2 { none } else { places[2] },
    if leg == 3 { none } else { places[3] },
  ]
}

spec fn is_no_slower(after: Map<Shape, Partial>, before: Map<Shape, Partial>) -> Bool {
  every shape, partial in before { has_as_fast(after, shape, partial.time) }
}

spec fn was_tried(
  candidate: Candidate,
  goal: Goal,
  leg: Leg,
  without: Map<Shape, Partial>,
  best: Map<Shape, Partial>,
) -> Bool {
  every shape, partial in without {
    was_extended(candidate, goal, leg, shape, partial.time, best)
  }
}

spec fn was_extended(
  candidate: Candidate,
  goal: Goal,
  leg: Leg,
  shape: Shape,
  time: Int,
  best: Map<Shape, Partial>,
) -> Bool {
  leg_time = candidate.times[leg] else return true
  longer = shape.with_swimmer(candidate, leg)
  shape.filled[leg] or not is_within(goal, longer) or has_as_fast(best, longer, time + leg_time)
}

proof fn are_all_covered(
  candidates: [Candidate],
  goal: Goal,
  next: Size,
  legs: Int,
  without: Map<Shape, Partial>,
  best: Map<Shape, Partial>,
) {
  require next < candidates.size,
    is_complete(candidates, goal, without, next),
    is_no_slower(best, without)
  require legs <= 4, every leg in 0..legs { was_tried(candidates[next], goal, leg, without, best) }
  claim is_complete_before(candidates, goal, best, next, legs)

  prove every places: Places {
    if is_reached(candidates, places, next, legs)
        and is_within(goal, shape_of(candidates, places)) {
      has_as_fast(best, shape_of(candidates, places), time_of(candidates, places))
    }
  } by {
    is_covered(candidates, goal, next, legs, without, best, places)
  }
}

// A partial team either leaves out the next candidate, or is a shorter one with them added.
proof fn is_covered(
  candidates: [Candidate],
  goal: Goal,
  next: Size,
  legs: Int,
  without: Map<Shape, Partial>,
  best: Map<Shape, Partial>,
  places: Places,
) {
  require next < candidates.size,
    is_complete(candidates, goal, without, next),
    is_no_slower(best, without)
  require legs <= 4, every leg in 0..legs { was_tried(candidates[next], goal, leg, without, best) }
  claim if is_reached(candidates, places, next, legs)
      and is_within(goal, shape_of(candidates, places)) {
    has_as_fast(best, shape_of(candidates, places), time_of(candidates, places))
  }

  if not (is_reached(candidates, places, next, legs)
      and is_within(goal, shape_of(candidates, places))) {
    return
  }

  if places[0] != next and places[1] != next and places[2] != next and places[3] != next { return }

  leg: Leg = if places[0] == next {
    0
  } else if places[1] == next {
    1
  } else if places[2] == next {
    2
  } else {
    3
  }

  shorter = with_leg_open(places, leg)
  prove shape_of(candidates, shorter).with_swimmer(candidates[next], leg)
    == shape_of(candidates, places)

  // A team as fast as the shorter one was kept.
  prove has_as_fast(without, shape_of(candidates, shorter), time_of(candidates, shorter))

  // The candidate was tried in that leg of it.
  prove was_tried(candidates[next], goal, leg, without, best)
}

// A partial team is only kept if it beats all of its shape that the search has reached.
proof fn stays_earliest(
  candidates: [Candidate],
  goal: Goal,
  next: Size,
  leg: Leg,
  best: Map<Shape, Partial>,
  shorter: Places,
  places: Places,
) {
  require fits(candidates, shorter, next), is_earliest(candidates, shorter)
  require fits(candidates, places, next + 1),
    places[leg] == next,
    with_leg_open(places, leg) == shorter
  require is_complete_before(candidates, goal, best, next, leg)
  require is_within(goal, shape_of(candidates, places))
  require not has_as_fast(best, shape_of(candidates, places), time_of(candidates, places))
  claim is_earliest(candidates, places)

  prove every rival: Places {
    if is_as_good(candidates, rival, places) { comes_first(places, rival) }
  } by {
    precedes_unreached(candidates, next, leg, places, rival)
  }
}

// A rival that hasn't been reached either ends with the same turn, or has a later one.
proof fn precedes_unreached(
  candidates: [Candidate],
  next: Size,
  leg: Leg,
  places: Places,
  rival: Places,
) {
  require fits(candidates, with_leg_open(places, leg), next), places[leg] == next
  require is_earliest(candidates, with_leg_open(places, leg))
  require is_as_good(candidates, rival, places), not is_reached(candidates, rival, next, leg)
  claim comes_first(places, rival)

  if rival[leg] == next {
    prove is_as_good(candidates, with_leg_open(rival, leg), with_leg_open(places, leg))
  }
}
