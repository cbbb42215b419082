// The written entries: a plain text sheet to send to the meet, or to print for the day.
import file_changes
import unicode
import ./dates
import ./plan { Plan }
import ./relay { stroke_of }
import ./rules
import ./search { Team }
import ./selection
import ./substitutes
import ./wording

const heading = "RELAY ENTRIES"
const date_label = "Ages on "
const listed_substitutes = 3

pub data OtherFile {}

OtherFile is Shown {
  fn text(self) -> LogLine { "that file holds something other than relay entries" }
}

pub fn read(path: Path) -> List<u8>? { existing(path).bytes }

pub fn write(path: Path, plan: Plan) {
  claim if succeeds { file_changes.Snapshot.replace_if_unchanged returned _ }
  claim before file_changes.Snapshot.replace_if_unchanged(found, _, contents) {
    contents == text(plan).bytes
      and if found.bytes is some(bytes) {
        bytes.is_empty() or (bytes.starts_with("RELAY ENTRIES") and is_sheet(bytes))
      } else {
        true
      }
  }

  existing(path).replace_if_unchanged(path, text(plan))
}

// This refuses any other file, so that a slip on the command line can't overwrite the meet or the
// coach's notes.
fn existing(path: Path) -> file_changes.Snapshot {
  found = file_changes.snapshot(path)
  if found.bytes is some(bytes) and not bytes.is_empty() and not is_sheet(bytes) {
    fail OtherFile {}
  }

  found
}

// A sheet opens with three lines: the heading alone, the meet's name and its date.
fn is_sheet(contents: [u8]) -> Bool {
  claim if result { contents.starts_with("RELAY ENTRIES") }

  rest = contents.strip_prefix(heading) else return false
  ["", _name, date_line, ..] = rest.utf8_lossy().lines() else return false
  date_line.strip_prefix(date_label) is some(date) and dates.parse(date) is not none
}

// Whether writing this plan's sheet would give the same contents.
pub fn is_current(contents: List<u8>?, plan: Plan) -> Bool {
  contents is some(bytes) and bytes == text(plan).bytes
}

pub fn text(plan: Plan) -> Text {
  squad = plan.meet.squad
  var entered = "", left_out = ""
  for event_at, event in plan.meet.events {
    if plan.teams[event_at].any(picked => picked is not none) {
      entered.add("\n{event.name}: {event.kind()}\n")
    }

    for entry, picked in plan.teams[event_at] {
      if picked is some(team) {
        entered.add("\n{team_text(plan, event_at, entry, team)}")
      } else {
        left_out.add(
          "  {event.name}, team {entry + 1}: {wording.why_no_team(plan, event_at, entry)}\n"
        )
      }
    }
  }

  var sheet = "{heading}\n{plan.meet.name}\n{date_label}{dates.format(squad.age_date)}\n{entered}"
  if not left_out.is_empty() { sheet.add("\nNOT ENTERED\n{left_out}") }
  "{sheet}\nSWIMS\n{swims_text(plan)}"
}

fn swims_text(plan: Plan) -> Text {
  var lines = ""
  for swimmer_at in plan.meet.squad.by_name() {
    swimmer = plan.meet.squad.swimmers[swimmer_at]
    if not swimmer.is_coming { continue }
    teams = plan.swims(swimmer_at)
      .map(((event_at, entry)) => "{plan.meet.events[event_at].name} team {entry + 1}")
    listed = if teams.is_empty() { "no swim" } else { teams.join("; ") }
    lines.add("{swimmer.name} ({wording.swim_count(plan, swimmer_at)}): {listed}\n")
  }

  lines
}

fn team_text(plan: Plan, event_at: Size, entry: Size, team: Team) -> Text {
  (squad, event) = (plan.meet.squad, plan.meet.events[event_at])
  rows = relay.legs.map(leg => {
    swimmer = squad.swimmers[team[leg]]
    cells: List<Text> = [
      "    {leg + 1} {stroke_of(event.relay, leg).title}",
      swimmer.name,
      dates.format(swimmer.born),
      "{squad.age(team[leg])}",
      wording.leg_time(squad, event, team[leg], leg),
    ]
    cells
  })

  band = event.entries[entry].band
  "  Team {entry + 1}, band {band.title()}, total age {selection.total_age(squad, team)}, "
    + "entry time {wording.team_time(squad, event, team)}\n"
    + unicode.format_table(rows, [:left, :left, :left, :right, :right])
    + substitutes_text(plan, event_at, entry, team)
}

fn substitutes_text(plan: Plan, event_at: Size, entry: Size, team: Team) -> Text {
  claim (result == "    No substitute keeps the band.\n")
    == not rules.anyone_fits(plan, event_at, entry)
  claim (result == "    Only swimmers who are at their limit keep the band.\n")
    == (rules.anyone_fits(plan, event_at, entry)
      and not rules.has_substitute(plan, event_at, entry))

  match substitutes.cover(plan, event_at, entry) {
    :nobody_fits => return "    No substitute keeps the band.\n"
    :only_at_limit => return "    Only swimmers who are at their limit keep the band.\n"
    :has_substitute => {}
  }

  swimmers = plan.meet.squad.swimmers
  var lines = ""
  for leg in relay.legs {
    found = substitutes.find(plan, event_at, entry, leg)
      .first_items(listed_substitutes)
      .map(swimmer => swimmers[swimmer].name)
    if not found.is_empty() {
      lines.add("      for {swimmers[team[leg]].name}: {found.join("; ")}\n")
    }
  }

  "    Any one substitute keeps the band. Each may swim only once in the event.\n{lines}"
}
