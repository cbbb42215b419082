// Why a change to a meet, or its file, may be refused, and the checks that find each reason.
part of meet

// If a swimmer or an event were listed twice, someone could be picked twice for one event.
pub data NameTaken { name: Text }

NameTaken is Shown {
  fn text(self) -> LogLine { "the name {@name} is used twice" }
}

fn check_names(all_names: [Name]) {
  claim succeeds == names.all_differ(all_names)

  var seen = Set<Text>()
  for name in all_names {
    if not seen.add(names.key(name)) { fail NameTaken { name } }
  }
}

// It's for the coach to say which of their two places in the event this swimmer gives up.
pub data AlreadyFixed { swimmer: Size }

fn fixed_twice(event: Event, entry: Size, fixed: Places) -> Size? {
  claim (result is not none) == would_fix_twice(event, entry, fixed)

  for leg in 0..4 {
    swimmer = fixed[leg] else continue
    if fixed[..leg].has(swimmer) or event.is_fixed_outside(entry, swimmer) { return swimmer }
  }

  none
}

// It's for the coach to say which of their fixed places this swimmer gives up.
pub data OverLimit { name: Text, limit: MaxRelays }

OverLimit is Shown {
  fn text(self) -> LogLine {
    "{@name} is fixed in more events than their limit of {@limit}"
  }
}

fn check_limits(squad: Squad, events: [Event]) {
  claim succeeds == rules.are_fixed_within_limits(squad, events)

  for swimmer in 0..squad.swimmers.size {
    check_limit(squad, swimmer, times_fixed(events, swimmer))
  }
}

fn check_limit(squad: Squad, swimmer: Size, relays: Int) {
  claim succeeds == rules.is_within_limit(squad, swimmer, relays)

  if squad.limit(swimmer) is some(limit) and relays > limit {
    fail OverLimit { name: squad.swimmers[swimmer].name, limit }
  }
}

fn times_fixed(events: [Event], swimmer: Size) -> Int {
  claim result == rules.times_fixed(events, swimmer)

  events.count(event => event.fixes(swimmer))
}
