import system { FakeDisk }
import time { Date }
import ./examples { club_meet }
import ./meet { Meet }
import ./names { Name }
import ./squad { Swimmer }

with Fs, Disk, FileInfo, FileControl = FakeDisk.new()

test "the sheet has each team and its substitutes, and then those that couldn't be entered" {
  var club = club_meet()
  club.add_event("Event 1", :open, :medley)
  club.add_entry(0, :from_120)
  club.add_entry(0, :from_320)
  club.add_event("Event 2", :mixed, :freestyle)
  club.add_entry(1, :from_160)
  club.add_event("Event 3", :men, :medley)
  expect text(Plan.new(club)) == """
    RELAY ENTRIES
    State Relays
    Ages on 31/12/2027

    Event 1: Open medley relay

      Team 1, band 120-159, total age 150, entry time 2:11.00
        1 Back    Ann  15/06/1997  30  33.00
        2 Breast  Bob  15/06/1992  35  35.00
        3 Fly     Dev  15/06/1982  45  33.00
        4 Free    Cat  15/06/1987  40  30.00
        No substitute keeps the band.

    Event 2: Mixed freestyle relay

      Team 1, band 160-199, total age 160, entry time 1:57.00
        1 Free  Eve  15/06/1977  50  33.00
        2 Free  Dev  15/06/1982  45  29.00
        3 Free  Bob  15/06/1992  35  27.00
        4 Free  Ann  15/06/1997  30  28.00
        Any one substitute keeps the band. Each may swim only once in the event.
          for Eve: Fay
          for Dev: Gus
          for Bob: Gus
          for Ann: Cat; Fay

    NOT ENTERED
      Event 1, team 2: No four available swimmers fit 320-359.

    SWIMS
    Ann (2): Event 1 team 1; Event 2 team 1
    Bob (2): Event 1 team 1; Event 2 team 1
    Cat (1): Event 1 team 1
    Dev (2): Event 1 team 1; Event 2 team 1
    Eve (1): Event 2 team 1
    Fay (0): no swim
    Gus (0): no swim
    Hal (0): no swim

    """
}

const no_substitute = "No substitute keeps the band."
const only_at_limit = "Only swimmers who are at their limit keep the band."

// Ann to Hil, with a limit of 2.
fn eight_swimmer_meet() -> Meet {
  var club = examples.limited_meet(2)
  for _ in 0..2 { club.remove_swimmer(8) }
  club
}

// The line below Event 3's team, which has to be Eve, Fay, Gay and Hil.
fn line_below_last_team(club: Meet) -> Text {
  lines = text(Plan.new(club)).cut_text("\n\nSWIMS").0.lines().map(line => copy line.trim())
  expect lines[lines.size - 6] == "Team 1, band 160-199, total age 180, entry time 2:22.00"
  lines[lines.size - 1]
}

test "the sheet says if only their limits keep swimmers from being substitutes" {
  var club = eight_swimmer_meet()
  expect line_below_last_team(club) == only_at_limit
  expect text(Plan.new(club)).count(": Eve; Fay; Gay\n") == 8

  club.set_sitting_out(2, [0, 1, 2, 3])
  expect line_below_last_team(club) == no_substitute
}

fn Meet.set_birth(edit self, swimmer: Size, born: Str) {
  @replace_swimmer(swimmer, Swimmer { ..@squad.swimmers[swimmer], born: examples.date(born) })
}

test "the limits aren't blamed unless someone who's at theirs would keep the band" {
  var club = eight_swimmer_meet()
  for swimmer in 0..4 { club.set_birth(swimmer, "1/1/1962") }
  for event_at in 0..2 { club.set_band(event_at, 0, :from_240) }
  expect line_below_last_team(club) == no_substitute

  club.set_birth(0, "1/1/1963")
  expect line_below_last_team(club) == only_at_limit
}

// Whether writing the entries replaces a file with these contents. If not, it has to be untouched.
fn is_overwritten(contents: Str) -> Bool {
  Fs.files["entries.txt"] = copy contents.bytes
  write("entries.txt", Plan.new(club_meet())) catch _ {
    expect Fs.files["entries.txt"] == contents.bytes
    return false
  }

  true
}

test "a file that follows only part of a sheet's opening lines is left alone" (notes: List<Name>) {
  opening = text(Plan.new(club_meet())).lines()[..3].join("\n")
  shared = opening.first_bytes(each(0..=opening.size))
  expect not is_overwritten("{shared} (notes)\n{notes.map(note => "- {note}\n").join("")}")
}

test "any meet's sheet is overwritten, with either line ending" (name: Name, age_date: Date) {
  var earlier = Meet.new(name, age_date)
  earlier.add_event("Event 1", :open, :medley)
  earlier.add_entry(0, :from_120)
  expect is_overwritten(text(Plan.new(earlier)).replace("\n", each("\n", "\r\n")))
}

test "an empty file is overwritten" { expect is_overwritten("") }
