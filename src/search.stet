// Finds the fastest four swimmers whose ages add up to a total in a range.
//
// Trying every team would take n⁴ steps. But two partial teams that have the same legs filled, the
// same total age and as many women can be finished in the same ways, so only the faster is worth
// keeping. That leaves a few thousand, and each swimmer in turn is tried in each of those.
part search_proof

import ./relay { Leg, Places }
import ./swim_time { SwimTime }

// The swimmer in each leg.
pub type Team = [Size; 4]

pub data Candidate {
  age: Size,
  // Whether they count toward the goal's `women`.
  counts_as_woman: Bool,
  // Their time in each leg that they may take.
  times: [SwimTime?; 4],
}

pub data Goal { min_age: Int, max_age: Int, women: Int }

// All that decides how a partial team can be finished.
data Shape { filled: [Bool; 4], age: Int, women: Int }
data Partial { places: Places, time: Int }

// Returns positions in `candidates`. Among teams that tie, the youngest wins, and the choice never
// depends on a candidate who isn't in it, so that a suggestion doesn't change for no reason.
pub fn fastest(candidates: [Candidate], goal: Goal) -> Team? {
  claim if result is some(team) { is_allowed(candidates, goal, team) }
  claim every rival: Team {
    if is_allowed(candidates, goal, rival) {
      result is some(team) and team_time(candidates, team) <= team_time(candidates, rival)
    }
  }

  claim every rival: Team {
    if result is some(team)
        and is_allowed(candidates, goal, rival)
        and team_time(candidates, team) == team_time(candidates, rival) {
      team_age(candidates, team) < team_age(candidates, rival)
        or (team_age(candidates, team) == team_age(candidates, rival)
          and is_listed_first(team, rival))
    }
  }

  var best = Map<Shape, Partial>()
  best[Shape { filled: [false; 4], age: 0, women: 0 }] = Partial { places: relay.all_open, time: 0 }
  for next in 0..candidates.size {
    invariant is_sound(candidates, best, next)
    invariant is_complete(candidates, goal, best, next)

    // Of the partial teams that tie, the one that's kept is the first to be tried.
    invariant are_earliest(candidates, best)

    add_candidate(candidates, goal, next, edit best)
  }

  [some(first), some(second), some(third), some(fourth)] =
    (try fastest_finished(best, goal)).places else panic("a finished team has no open place")
  [first, second, third, fourth]
}

fn add_candidate(candidates: [Candidate], goal: Goal, next: Size, edit best: Map<Shape, Partial>) {
  proved require next < candidates.size
  proved require is_sound(candidates, best, next), is_complete(candidates, goal, best, next)
  proved require are_earliest(candidates, best)
  claim is_sound(candidates, best, next + 1)
  claim is_complete(candidates, goal, best, next + 1)
  claim are_earliest(candidates, best)

  without = copy best
  for leg in 0..4 {
    // The candidate has been tried in each earlier leg, which is what the lemma needs.
    invariant every done in 0..leg { was_tried(candidates[next], goal, done, without, best) }

    proof are_all_covered(candidates, goal, next, leg, without, best)
    try_in_leg(candidates, goal, next, leg, without, edit best)
  }

  proof are_all_covered(candidates, goal, next, 4, without, best)
}

// Tries the next candidate in this leg of each partial team that was made without them.
fn try_in_leg(
  candidates: [Candidate],
  goal: Goal,
  next: Size,
  leg: Leg,
  without: Map<Shape, Partial>,
  edit best: Map<Shape, Partial>,
) {
  proved require next < candidates.size
  proved require is_sound(candidates, without, next), is_sound(candidates, best, next + 1)
  proved require are_earliest(candidates, without), are_earliest(candidates, best)
  proved require is_complete_before(candidates, goal, best, next, leg)
  claim is_sound(candidates, best, next + 1)
  claim are_earliest(candidates, best)
  claim is_no_slower(best, old best)
  claim was_tried(candidates[next], goal, leg, without, best)

  candidate = candidates[next]
  time = candidate.times[leg] else return
  for shape, partial in without {
    invariant is_no_slower(best, old best)

    if shape.filled[leg] { continue }
    longer = shape.with_swimmer(candidate, leg)
    if longer.age > goal.max_age or longer.women > goal.women { continue }
    if best.get(longer) is some(known) and known.time <= partial.time + time { continue }

    var places = partial.places
    places[leg] = next
    prove shape_of(candidates, places) == longer
    prove time_of(candidates, places) == partial.time + time
    proof stays_earliest(candidates, goal, next, leg, old best, partial.places, places)
    best[longer] = Partial { places, time: partial.time + time }
  }
}

fn Shape.with_swimmer(self, candidate: Candidate, leg: Leg) -> Shape {
  var filled = @filled
  filled[leg] = true
  Shape {
    filled,
    age: @age + candidate.age,
    women: @women + if candidate.counts_as_woman { 1 } else { 0 },
  }
}

fn fastest_finished(best: Map<Shape, Partial>, goal: Goal) -> Partial? {
  claim if result is some(winner) {
    any age in goal.min_age..goal.max_age + 1 {
      best.get(finished(age, goal)) == winner and every younger in goal.min_age..age {
        not has_as_fast(best, finished(younger, goal), winner.time)
      }
    }
  }

  claim every age in goal.min_age..goal.max_age + 1 {
    if best.get(finished(age, goal)) is some(team) {
      result is some(winner) and winner.time <= team.time
    }
  }

  var winner: Partial? = none
  for age in goal.min_age..goal.max_age + 1 {
    team = best.get(finished(age, goal)) else continue
    if winner is some(known) and known.time <= team.time { continue }
    winner = team
  }

  winner
}

fn finished(age: Int, goal: Goal) -> Shape { Shape { filled: [true; 4], age, women: goal.women } }
