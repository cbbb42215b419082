// A meet as its file holds it.
part of meet

// Its names are left to `read_names`, which says which one is repeated, and is much faster than
// testing `Meet`'s claims on every pair.
type SavedMeet { name: Name, squad: Squad, events: List<Event> = [] }
  claim are_places_valid(@squad, @events)
  claim are_marks_valid(@squad, @events)

SavedMeet is Json { is_saved = true }

pub fn Meet.to_json(self) -> Text {
  json.pretty(json.encode(SavedMeet { name: @name, squad: @squad, events: @events })) + "\n"
}

pub fn Meet.from_json(contents: [u8]) -> Meet {
  saved = json.decode_saved<SavedMeet>(contents)
  swimmer_names = read_names(saved.squad.swimmers.map(swimmer => swimmer.name))
  event_names = read_names(saved.events.map(event => event.name))

  swimmers = List.filled_by(swimmer_names.size, at => Swimmer {
    ..saved.squad.swimmers[at],
    name: swimmer_names[at],
  })

  events =
    List.filled_by(event_names.size, at => Event { ..saved.events[at], name: event_names[at] })
  squad = Squad { ..saved.squad, swimmers }
  check_limits(squad, events)
  Meet { name: saved.name, squad, events }
}

fn read_names(saved: [Name]) -> List<Name> {
  claim if succeeds { result.size == saved.size and names.all_differ(result) }

  if names.first_repeat(saved) is some(name) { fail NameTaken { name } }
  numbered = names.number_lookalikes(saved)

  // The numbering is only tested, so the claim rests on this check.
  check_names(numbered)
  numbered
}
