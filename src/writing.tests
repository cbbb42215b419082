// Writing the entries with w, in runs on a simulated machine.
import random
import server/scenarios {
  read_file, remove_file, run_command, set_disk_fault, start_command, wait, write_file,
}
import ./examples { club_meet, two_team_meet }
import ./key_codes { down, end, erase_field, up }
import ./machine {
  arguments, end_run, on_machine, press, saved_meet, screen, start_form, start_new_meet, start_on,
}
import ./meet { Meet }
import ./plan { Plan }
import ./sheet

// ---- What w writes

test "the example in README.md goes from no file to its sheet" with scenarios {
  on_machine(() => {
    program = start_new_meet()
    for (name, born, free) in [
      ("Ann", "14/3/1997", "28.40"),
      ("Bob", "2/8/1992", "27.15"),
      ("Cat", "30/11/1987", "30.20"),
      ("Dev", "9/1/1982", "29.05"),
      ("Eve", "21/6/1977", "33.60"),
      ("Fay", "5/5/1972", "35.90"),
    ] {
      press(program, "a{name}\t{born}\t\t\t\t\t{free}\r", "✓  {name}")
    }

    press(
      program,
      "\taEvent 1\rt{down}\r",
      """
        ╭ Events ─────────────────────╮╭ Event 1: Open freestyle relay ────────────────╮
        │Event 1 Open freestyle       ││Team 1, 160-199              Ages 160   1:58.20│
        │  Team 1  160-199  1:58.20   ││                                               │
        │                             ││1 Free     Eve                      50    33.60│
        │                             ││        or Fay                      55    35.90│
        """,
    )

    end_run(program, :keys("wq"))
    expect read_file("entries.txt") == """
      RELAY ENTRIES
      State Relays
      Ages on 31/12/2027

      Event 1: Open freestyle relay

        Team 1, band 160-199, total age 160, entry time 1:58.20
          1 Free  Eve  21/06/1977  50  33.60
          2 Free  Dev  09/01/1982  45  29.05
          3 Free  Bob  02/08/1992  35  27.15
          4 Free  Ann  14/03/1997  30  28.40
          Any one substitute keeps the band. Each may swim only once in the event.
            for Eve: Fay
            for Dev: Fay
            for Bob: Cat; Fay
            for Ann: Cat; Fay

      SWIMS
      Ann (1): Event 1 team 1
      Bob (1): Event 1 team 1
      Cat (0): no swim
      Dev (1): Event 1 team 1
      Eve (1): Event 1 team 1
      Fay (0): no swim

      """
  })
}

test "w writes the teams on the screen, and the screen says when they're out of date"
    with scenarios {
  on_machine(() => {
    first = start_on(club_meet())
    press(first, "\taEvent 1\rt\rt\rt\r", "no team")
    expect read_file("entries.txt") is none
    press(first, "w", "Wrote the entries for 2 teams. 1 more couldn't be filled.")
    expect read_file("entries.txt") is some(text)
      and text.contains("band 120-159, total age 150, entry time 1:54.00")
    first.type_text("q")
    expect first.wait_for_exit(5s) == 0

    second = start_form()
    press(second, "", "Entries written")
    press(second, " ", "Entries not written")
    press(second, "w", "Entries written")
    expect read_file("entries.txt") is some(text) and not text.contains("Ann")
  })
}

test "the sheet ends with everyone's swims, so a new limit puts it out of date" with scenarios {
  on_machine(() => {
    program = start_on(examples.limited_meet(2))
    press(program, "{end} w", "Entries written")
    written = read_file("entries.txt") else panic("w wrote the sheet")
    expect written.ends_with("""

      SWIMS
      Ann (2/2): Event 1 team 1; Event 2 team 1
      Bea (2/2): Event 1 team 1; Event 2 team 1
      Cat (2/2): Event 1 team 1; Event 2 team 1
      Dee (2/2): Event 1 team 1; Event 2 team 1
      Eve (1/2): Event 3 team 1
      Fay (1/2): Event 3 team 1
      Gay (1/2): Event 3 team 1
      Hil (1/2): Event 3 team 1
      Ivy (0/2): no swim

      """)

    press(program, "{up}\r{"\t".repeat(7)}1\r", "Entries not written")
    press(program, "w", "Entries written")
    expect read_file("entries.txt") == written.replace("Ivy (0/2)", "Ivy (0/1)")
  })
}

test "an impossible time that's saved counts, but is marked and warned of until it's mended"
    with scenarios {
  on_machine(() => {
    write_file("meet.json", two_team_meet().to_json().replace("3800", "104"))
    program = start_form()
    press(program, "", "!1.04")
    press(program, "\t", "1:34.04")
    press(program, "w", "Check the age or time of Ivy O'Neil.")
    expect read_file("entries.txt") is some(text) and text.contains("entry time 1:34.04")

    press(program, "\t{end}\r\t\t\t\t\t\t{erase_field}38.00\r", "-   38.00")
    press(program, "w", "Wrote the entries for 2 teams.")
    expect not screen(program).contains("!") and not screen(program).contains("Check")
  })
}

test "a w that's typed into a form writes nothing" with scenarios {
  on_machine(() => {
    press(start_new_meet(), "aEwan", "Ewan")
    expect read_file("entries.txt") is none
  })
}

// ---- What it never overwrites

test "the entries never overwrite the meet" with scenarios {
  on_machine(() => {
    program = start_command("meet.json meet.json", has_terminal: true)
    press(program, "State Relays\t31/12/2027\r", "Ages on 31/12/2027")
    wait(1s)
    press(program, "w", "something other than relay")
    expect run_command("entries.txt meet.json", has_terminal: true).exit_code == 1
    expect saved_meet().name == "State Relays"
  })
}

test "the entries never overwrite notes that have the same title as a sheet" with scenarios {
  on_machine(() => {
    notes = "RELAY ENTRIES due Friday\nAnn owes $20\n"
    program = start_new_meet()
    write_file("entries.txt", notes)
    program.type_text("w")
    wait(1s)
    expect read_file("entries.txt") == notes
    expect screen(program).contains("Can't write the entries")
    expect run_command(arguments, has_terminal: true).exit_code == 1
  })
}

// ---- When the heading says "Entries written"

test "the entries count as written whenever the sheet would be the same" with scenarios {
  on_machine(() => {
    program = start_on(two_team_meet())
    press(program, "w", "Entries written")
    press(program, "\t{down}f", "* Dee")
    expect screen(program).contains("Entries written")

    // The sheet lists Ivy as a substitute.
    press(program, "\t{end} ", "Entries not written")
    press(program, " ", "Entries written")
  })
}

test "a sheet that's found at the start counts once the meet matches it" with scenarios {
  on_machine(() => {
    earlier = Meet.new("State Relays", examples.date("31/12/2027"))
    write_file("entries.txt", sheet.text(Plan.new(earlier)))
    is_new = each(false, true)
    if not is_new {
      write_file("meet.json", earlier.to_json().replace("State", "Club"))
    }

    program = start_form()
    press(program, if is_new { "Club Relays\t31/12/2027\r" } else { "" }, "Entries not written")
    press(program, "m{erase_field}State Relays\r", "Entries written")
  })
}

test "the sheet's file is looked at only at the start, and w replaces notes below a sheet"
    with scenarios {
  on_machine(() => {
    first = start_on(examples.three_event_meet())
    press(first, "w", "Entries written")
    written = read_file("entries.txt") else panic("w wrote the sheet")
    remove_file("entries.txt")
    press(first, "\t", "Events")
    expect screen(first).contains("Entries written")
    press(first, "w", "Wrote the entries")
    expect read_file("entries.txt") == written
    end_run(first, :keys("q"))

    write_file("entries.txt", "{written}Ann owes $20\n")
    second = start_form()
    press(second, "", "Entries not written")
    press(second, "w", "Entries written")
    expect read_file("entries.txt") == written
  })
}

test "entries that can't be written aren't shown as written" with scenarios {
  on_machine(() => {
    program = start_new_meet()
    set_disk_fault(:full)
    press(program, "w", "Can't write the entries")
    expect screen(program).contains("Entries not written")
  })
}

test "after a w that fails, the entries aren't written until one succeeds" with scenarios {
  on_machine(() => {
    program = start_new_meet()
    press(program, "w", "Entries written")
    set_disk_fault(:full)
    press(program, "w", "Entries not written")
    set_disk_fault(:ok)
    press(program, "m{erase_field}Nationals\r", "Nationals")
    press(program, "u", "State Relays")
    expect screen(program).contains("Entries not written")
    press(program, "w", "Entries written")
  })
}

// Keys for the relays page. Some change the sheet, some only the meet, and some change it back.
const heading_moves: List<Text> = ["w", "u", "q", "{end}f", "{end}o", "{end}[", "\t{end} \t"]

test "the heading says written exactly when w would leave the file as it is" (seed: u32)
    with scenarios {
  on_machine(() => {
    write_file("meet.json", two_team_meet().to_json())
    write_file("entries.txt", sheet.text(Plan.new(two_team_meet())))
    var rng = random.new(seed), program = start_form()
    for _ in 0..8 {
      press(program, if screen(program).contains("Events") { "" } else { "\t" }, "Events")
      program.type_text(heading_moves[rng.below(heading_moves.size)])
      if program.wait_for_exit(300ms) is not none { program = start_form() }
      press(program, "", "Ages on")

      is_same = read_file("entries.txt") == sheet.text(Plan.new(saved_meet()))
      expect screen(program).contains("Entries written") == is_same
    }
  })
}
