import random

// Ages and times come from narrow ranges, so that ties and teams at the edge of a band are common.
fn some_candidates(edit rng: random.Rng, count: Int) -> List<Candidate> {
  List.filled_by(count, _ => Candidate {
    age: 20 + rng.below(6),
    counts_as_woman: rng.below(2) == 0,
    times: [some_time(edit rng), some_time(edit rng), some_time(edit rng), some_time(edit rng)],
  })
}

fn some_time(edit rng: random.Rng) -> SwimTime? { SwimTime.of(rng.below(5)) }

fn some_goal(edit rng: random.Rng) -> Goal {
  min_age = 80 + rng.below(20)
  Goal { min_age, max_age: min_age + rng.below(5), women: 1 + rng.below(3) }
}

// The team's time, if it's allowed.
fn plain_time(candidates: [Candidate], goal: Goal, team: Team) -> Int? {
  if Set.of(team).size < 4 { return none }
  if not goal.min_age <= team.sum(at => candidates[at].age) <= goal.max_age { return none }
  if team.count(at => candidates[at].counts_as_woman) != goal.women { return none }

  var total = 0
  for leg, at in team { total += try candidates[at].times[leg] }
  total
}

fn plain_best_time(candidates: [Candidate], goal: Goal) -> Int? {
  var times = List<Int>()
  count = candidates.size
  for code in 0..count.pow(4) {
    team: Team = [
      code % count,
      code / count % count,
      code / count.pow(2) % count,
      code / count.pow(3),
    ]
    if plain_time(candidates, goal, team) is some(time) { times.push(time) }
  }

  times.min()
}

test "it finds as fast a team as trying every team does" (seed: u32) {
  var rng = random.new(seed)
  count = 3 + rng.below(6)
  candidates = some_candidates(edit rng, count)
  goal = some_goal(edit rng)
  team = fastest(candidates, goal) else {
    expect plain_best_time(candidates, goal) is none
    return
  }

  expect plain_time(candidates, goal, team) is some(time)
    and time == plain_best_time(candidates, goal)
}

test "losing someone who wasn't picked doesn't change the team" (seed: u32) {
  var rng = random.new(seed)
  var candidates = some_candidates(edit rng, 10)
  goal = some_goal(edit rng)
  team = fastest(candidates, goal) else return
  for at in 0..candidates.size {
    if not team.has(at) { candidates[at].times = [none; 4] }
    expect fastest(candidates, goal) == team
  }
}

expect fastest([], Goal { min_age: 0, max_age: 100, women: 0 }) is none

test "of teams that tie, the youngest is picked" {
  candidates =
    [50, 20, 40, 60, 30].map(age => Candidate { age, counts_as_woman: false, times: [3000; 4] })
  expect fastest(candidates, Goal { min_age: 120, max_age: 199, women: 0 }) is some(team)
    and not team.has(3)
}
