import ./examples { club_meet, date, swimmer }
import ./relay { Entry, Relay }

fn event_of(category: Category, kind: Relay, entries: List<Entry>) -> Event {
  Event { name: "Event 1", category, relay: kind, entries }
}

// Each team's names, total age and time.
fn picks(squad: Squad, event: Event) -> List<Text> {
  fill(squad, event, []).map(picked => {
    team = picked else return "no team"
    names = team.map(at => squad.swimmers[at].name).join(" ")
    "{names} {total_age(squad, team)} {swim_time.format(total_time(squad, event, team))}"
  })
}

fn club_picks(category: Category, kind: Relay, entries: List<Entry>) -> List<Text> {
  picks(club_meet().squad, event_of(category, kind, entries))
}

test "a medley is picked as a whole, and not by giving each stroke to its fastest swimmer" {
  // Bob is the fastest at fly, but gains the team more at breaststroke.
  expect club_picks(:open, :medley, [Entry { band: :from_120 }]) == ["Ann Bob Dev Cat 150 2:11.00"]
}

test "a slower, older swimmer is picked to lift the team into its band" {
  expect club_picks(:open, :freestyle, [Entry { band: :from_120 }])
    == ["Dev Cat Bob Ann 150 1:54.00"]
  expect club_picks(:open, :freestyle, [Entry { band: :from_160 }])
    == ["Eve Dev Bob Ann 160 1:57.00"]
  expect club_picks(:open, :freestyle, [Entry { band: :from_280 }]) == ["no team"]
}

test "a birthday after the meet's date doesn't count" {
  early = Squad { ..club_meet().squad, age_date: date("14/6/2027") }
  expect picks(early, event_of(:open, :freestyle, [Entry { band: :from_160 }]))
    == ["Fay Dev Bob Ann 161 1:59.00"]
}

test "the open places are filled around a fixed one" {
  entry = Entry { band: :from_160, fixed: [none, none, none, 6] }
  expect club_picks(:open, :medley, [entry]) == ["Ann Bob Dev Gus 180 2:19.00"]
}

test "a later team gets who is left, but keeps its fixed swimmers" {
  expect club_picks(:open, :freestyle, [Entry { band: :from_120 }, Entry { band: :from_240 }])
    == ["Dev Cat Bob Ann 150 1:54.00", "Hal Gus Fay Eve 260 2:36.00"]

  with_bob = Entry { band: :from_240, fixed: [1, none, none, none] }
  expect club_picks(:open, :freestyle, [Entry { band: :from_160 }, with_bob])
    == ["Eve Dev Cat Ann 165 2:00.00", "Bob Hal Gus Fay 245 2:30.00"]
}

test "a fixed swimmer who can't swim isn't replaced behind the coach's back" {
  entry = Entry { band: :from_160, fixed: [1, none, none, none] }
  var squad = club_meet().squad, event = event_of(:mixed, :freestyle, [entry])
  match each(Obstacle.all) {
    :not_coming => squad.swimmers[1].is_coming = false
    :sitting_out => event.sitting_out = [1]
    :too_young => squad.swimmers[1].born = date("1/1/2010")
    :wrong_category => squad.swimmers[1].sex = none
    :no_time => squad.swimmers[1].times.free = none
  }

  expect picks(squad, event) == ["no team"]
}

test "a team suits its event's category" {
  expect club_picks(:women, :freestyle, [Entry { band: :from_160 }])
    == ["Fay Eve Cat Ann 175 2:06.00"]
  expect club_picks(:men, :freestyle, [Entry { band: :from_200 }])
    == ["Hal Gus Dev Bob 235 2:24.00"]
  expect club_picks(:mixed, :freestyle, [Entry { band: :from_240 }])
    == ["Hal Gus Fay Ann 240 2:31.00"]
}

test "a swimmer has to be 18, and born" {
  var squad = club_meet().squad
  age = each(-1, 17, 18)
  squad.swimmers.push(swimmer("Ivy", :female, age, [0, 0, 0, 20]))
  expect picks(squad, event_of(:open, :freestyle, [Entry { band: :from_120 }]))[0].contains("Ivy")
    == (age == 18)
}
