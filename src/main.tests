// These tests run the real main on a simulated machine.
import random
import unix { SignalKind }
import extra/tui
import server/scenarios {
  HostProcess, becomes_true, read_file, remove_file, run_command, set_disk_fault, start_command,
  wait, write_file,
}
import ./examples { club_meet, two_team_meet }
import ./key_codes {
  backspace, ctrl_c, down, end, erase_field, escape, page_down, pasted, right, shift_tab, up,
}
import ./plan { Plan }

const arguments = "meet.json entries.txt"
const leave_full_screen = "\x1b[?1049l"

fn on_machine(scene: fn()) { scenarios.run(main, autostart: false, scene) }

fn screen(program: HostProcess) -> Text {
  var pane = tui.Pane.new(80, 24, 0)
  _ = pane.push(program.terminal_output().bytes)
  pane.frame(0).text()
}

// Types the keys, and waits for the screen to show the text.
fn press(program: HostProcess, keys: Str, expected: Str) {
  program.type_text(keys)
  expect becomes_true(2s, () => screen(program).contains(expected))
}

fn start_form() -> HostProcess { start_command(arguments, has_terminal: true) }

fn start_on(club: Meet) -> HostProcess {
  write_file("meet.json", club.to_json())
  start_form()
}

fn start_new_meet() -> HostProcess {
  program = start_form()
  press(program, "State Relays\t31/12/2027\r", "Ages on 31/12/2027")
  wait(1s)
  program
}

fn saved_meet() -> Meet {
  Meet.from_json(read_file("meet.json") else panic("the meet is saved"))
}

test "a change is kept and the terminal is put back, however the program ends" with scenarios {
  on_machine(() => {
    program = start_new_meet()
    press(program, "m{erase_field}Nationals\r", "Nationals")
    ending = each("q", "Ctrl-C", "SIGTERM", "SIGHUP", "SIGKILL")
    match ending {
      "q" => {
        program.type_text("q")
        expect program.wait_for_exit(5s) == 0
      }
      "Ctrl-C" => {
        program.type_text(ctrl_c)
        expect program.wait_for_exit(5s) == 130
      }
      "SIGTERM" => program.signal(:term)
      "SIGHUP" => program.signal(:hup)
      else => {
        wait(300ms)
        program.signal(:kill)
      }
    }

    expect program.wait_for_exit(5s) is not none
    expect ending == "SIGKILL" or program.terminal_output().contains(leave_full_screen)
    press(start_form(), "", "Nationals")
  })
}

test "whatever fails during a save, the file holds the old meet or the new one" with scenarios {
  on_machine(() => {
    program = start_new_meet()
    simulate(() => {
      program.type_text("m{erase_field}Nationals\r")
      wait(1s)
    })

    expect saved_meet().name is "State Relays" | "Nationals"
  })
}

test "a save that fails is shown, and is made once there's room" with scenarios {
  on_machine(() => {
    program = start_new_meet()
    set_disk_fault(:full)
    press(program, "m{erase_field}Nationals\r", "Not saved")
    set_disk_fault(:ok)
    expect becomes_true(1s, () => not screen(program).contains("Not saved"))
    expect saved_meet().name == "Nationals"
  })
}

test "of two runs on one file, the second to save overwrites nothing and prints its meet"
    with scenarios {
  on_machine(() => {
    first = start_new_meet()
    second = start_form()
    press(second, "", "State Relays")
    press(first, "m{erase_field}Nationals\r", "Nationals")
    wait(1s)
    press(second, "m{erase_field}Worlds\r", "Not saved")
    second.type_text("q")
    expect second.wait_for_exit(5s) == 1 and second.terminal_output().contains(`"name": "Worlds"`)
    expect saved_meet().name == "Nationals"
  })
}

test "of two runs that save at once, one is saved and the other is told" with scenarios {
  on_machine(() => {
    first = start_new_meet()
    second = start_form()
    press(second, "", "State Relays")
    first.type_text("m{erase_field}Nationals\r")
    second.type_text("m{erase_field}Worlds\r")
    wait(2s)
    expect screen(first).contains("Not saved") == (saved_meet().name != "Nationals")
    expect screen(second).contains("Not saved") == (saved_meet().name != "Worlds")
    expect saved_meet().name != "State Relays"
  })
}

test "a file that isn't a meet is left alone" with scenarios {
  on_machine(() => {
    write_file("meet.json", "shopping list")
    expect run_command(arguments, has_terminal: true).exit_code == 1
    expect read_file("meet.json") == "shopping list"
  })
}

test "a file that has someone fixed over their limit is refused, and names them" with scenarios {
  on_machine(() => {
    var club = examples.limited_meet(2)
    for event in 0..2 { club.set_fixed(event, 0, [1, none, none, none]) }
    saved = each(
      club.to_json().replace(`"max_relays": 2`, `"max_relays": 1`),
      club.to_json().replace(`"Bea",`, `"Bea", "max_relays": 1,`),
    )
    write_file("meet.json", saved)
    program = start_form()
    expect program.wait_for_exit(5s) == 1 and read_file("meet.json") == saved
    expect program.terminal_output().contains(`"Bea" is fixed in more events than their limit of 1`)
  })
}

test "it says so if there's no terminal" with scenarios {
  on_machine(() => {
    result = run_command(arguments)
    expect result.exit_code == 1 and result.stderr.contains("can't use the terminal")
  })
}

test "w writes the teams on the screen, and the screen says when they're out of date"
    with scenarios {
  on_machine(() => {
    first = start_on(club_meet())
    press(first, "\taEvent 1\rt\rt\rt\r", "no team")
    expect read_file("entries.txt") is none
    press(first, "w", "Wrote the entries for 2 teams. 1 more couldn't be filled.")
    expect read_file("entries.txt") is some(text)
      and text.contains("band 120-159, total age 150, entry time 1:54.00")
    first.type_text("q")
    expect first.wait_for_exit(5s) == 0

    second = start_form()
    press(second, "", "Entries written")
    press(second, " ", "Entries not written")
    press(second, "w", "Entries written")
    expect read_file("entries.txt") is some(text) and not text.contains("Ann")
  })
}

test "a w that's typed into a form writes nothing" with scenarios {
  on_machine(() => {
    press(start_new_meet(), "aEwan", "Ewan")
    expect read_file("entries.txt") is none
  })
}

test "entries that can't be written aren't shown as written" with scenarios {
  on_machine(() => {
    program = start_new_meet()
    set_disk_fault(:full)
    press(program, "w", "Can't write the entries")
    expect screen(program).contains("Entries not written")
  })
}

test "the entries never overwrite the meet" with scenarios {
  on_machine(() => {
    program = start_command("meet.json meet.json", has_terminal: true)
    press(program, "State Relays\t31/12/2027\r", "Ages on 31/12/2027")
    wait(1s)
    press(program, "w", "something other than relay")
    expect run_command("entries.txt meet.json", has_terminal: true).exit_code == 1
    expect saved_meet().name == "State Relays"
  })
}

test "the entries never overwrite notes that have the same title as a sheet" with scenarios {
  on_machine(() => {
    notes = "RELAY ENTRIES due Friday\nAnn owes $20\n"
    program = start_new_meet()
    write_file("entries.txt", notes)
    program.type_text("w")
    wait(1s)
    expect read_file("entries.txt") == notes
    expect screen(program).contains("Can't write the entries")
    expect run_command(arguments, has_terminal: true).exit_code == 1
  })
}

test "an impossible time that's saved counts, but is marked and warned of until it's mended"
    with scenarios {
  on_machine(() => {
    write_file("meet.json", two_team_meet().to_json().replace("3800", "104"))
    program = start_form()
    press(program, "", "!1.04")
    press(program, "\t", "1:34.04")
    press(program, "w", "Check the age or time of Ivy O'Neil.")
    expect read_file("entries.txt") is some(text) and text.contains("entry time 1:34.04")

    press(program, "\t{end}\r\t\t\t\t\t\t{erase_field}38.00\r", "-   38.00")
    press(program, "w", "Wrote the entries for 2 teams.")
    expect not screen(program).contains("!") and not screen(program).contains("Check")
  })
}

type Work = saved | unsaved

// A run on `two_team_meet` that has added a tenth swimmer. To leave that unsaved, it takes the
// meet's file away first.
fn start_and_add(name: Str, work: Work) -> HostProcess {
  program = start_on(two_team_meet())
  press(program, "", "9 of 9 coming")
  if work is :unsaved { remove_file("meet.json") }
  press(program, "a{name}\t15/6/1982\r", "10 of 10 coming")
  match work {
    :unsaved => press(program, "", "Not saved")
    :saved => {
      expect becomes_true(1s, () => read_file("meet.json") == json_with(name))
      wait(1s)
    }
  }

  program
}

// The meet that `start_and_add` makes, as a file holds it.
fn json_with(name: Str) -> Text {
  var club = two_team_meet()
  club.add_swimmer(examples.swimmer(name, none, 45, [0; 4]))
  club.to_json()
}

test "closing the window keeps unsaved work in a copy, which the next run names" with scenarios {
  on_machine(() => {
    first = start_and_add("Zoe", :unsaved)
    first.signal(:hup)
    expect first.wait_for_exit(5s) is not none
    expect read_file("meet.json.unsaved") == json_with("Zoe") and read_file("meet.json") is none
    press(start_command("meet.json.unsaved entries.txt", has_terminal: true), "", "10 of 10 coming")

    new_meet = start_form()
    press(new_meet, "", "The meet")
    expect screen(new_meet).contains("meet.json.unsaved")

    second = start_and_add("Yve", :unsaved)
    second.signal(:hup)
    expect second.wait_for_exit(5s) is not none
    expect read_file("meet.json.unsaved-2") == json_with("Yve")
    expect read_file("meet.json.unsaved") == json_with("Zoe")
  })
}

type WayOut = keys(Text) | signal(SignalKind) | end_of_input

const usual_ways_out: List<WayOut> = [:keys("q"), :keys(ctrl_c), :signal(:hup), :signal(:term)]

// This has every signal that ends a program and can be caught.
fn ways_out() -> List<WayOut> {
  var ways: List<WayOut> = [:keys("q"), :keys(ctrl_c), :end_of_input]
  for kind in SignalKind.all {
    if kind.can_be_received and kind is not :winch | :chld | :cont | :tstp {
      ways.push(:signal(kind))
    }
  }

  ways
}

fn end_run(program: HostProcess, way: WayOut) {
  match way {
    :keys(keys) => program.type_text(keys)
    :signal(kind) => program.signal(kind)
    :end_of_input => program.close_input()
  }

  expect program.wait_for_exit(10s) is not none
  if way is :signal(kind) { expect program.exit_code() == 128 + kind.number }
}

// What was printed once the screen had been put back.
fn last_words(program: HostProcess) -> Text {
  program.terminal_output().cut_text(leave_full_screen).1 else panic("the screen wasn't put back")
}

test "however a run ends, its work is in the meet's file or else in a copy" with scenarios {
  on_machine(() => {
    program = start_and_add("Zoe", :unsaved)
    is_file_back = each(false, true)
    if is_file_back { write_file("meet.json", two_team_meet().to_json()) }
    end_run(program, each(ways_out()))
    if is_file_back {
      expect read_file("meet.json") == json_with("Zoe") and read_file("meet.json.unsaved") is none
    } else {
      expect read_file("meet.json.unsaved") == json_with("Zoe") and read_file("meet.json") is none
      expect last_words(program).contains(`"name": "Zoe"`)
    }

    expect last_words(program).contains("meet.json.unsaved") != is_file_back
  })
}

test "saved work is copied and printed if the older file has been put back" with scenarios {
  on_machine(() => {
    program = start_and_add("Zed", :saved)
    write_file("meet.json", two_team_meet().to_json())
    end_run(program, :keys("q"))
    expect read_file("meet.json.unsaved") == json_with("Zed")
    expect read_file("meet.json") == two_team_meet().to_json()
    expect program.exit_code() == 1 and last_words(program).contains(`"name": "Zed"`)
    expect last_words(program).trim_end().ends_with("meet.json.unsaved")
  })
}

// What something else may do to the meet's file, and whether that leaves the same meet in it.
table Meddling | keeps_meet: Bool {
  nothing      | true
  blank_line   | true
  one_line     | true
  other_time   | false
  other_band   | false
  cut_short    | false
  emptied      | false
  deleted      | false
  denied       | false
}

// Returns what the file then holds.
fn meddle(meddling: Meddling) -> Text? {
  saved = read_file("meet.json") else panic("the meet is saved")
  left: Text? = match meddling {
    :nothing | :denied => saved
    :blank_line => "{saved}\n"
    :one_line => saved.replace("\n", "")
    :other_time => saved.replace("3800", "3801")
    :other_band => saved.replace("from_160", "from_200")
    :cut_short => saved.first_bytes(saved.size / 2)
    :emptied => ""
    :deleted => none
  }

  if left is some(text) { write_file("meet.json", text) } else { remove_file("meet.json") }
  if meddling is :denied {
    scenarios.main_host().edit_disk(disk => disk.denied.push("meet.json"))
  }

  left
}

test "however a run ends, saved work is copied just if its file no longer has it" with scenarios {
  on_machine(() => {
    program = start_and_add("Zed", :saved)
    meddling = each(Meddling.all)
    left = meddle(meddling)
    end_run(program, each(usual_ways_out))
    expect read_file("meet.json") == left
    expect read_file("meet.json.unsaved")
      == if meddling.keeps_meet { none } else { some(json_with("Zed")) }
    expect last_words(program).contains(`"name": "Zed"`) != meddling.keeps_meet
  })
}

test "a run that saved and then undid its change still copies a meet that's gone" with scenarios {
  on_machine(() => {
    program = start_and_add("Zed", :saved)
    press(program, "u", "9 of 9 coming")
    wait(1s)
    remove_file("meet.json")
    end_run(program, each(ways_out()))
    expect read_file("meet.json.unsaved") == two_team_meet().to_json()
    expect read_file("meet.json") is none
  })
}

test "a run that changed nothing leaves no copy, whatever became of its file" with scenarios {
  on_machine(() => {
    program = start_on(two_team_meet())
    press(program, "", "9 of 9 coming")
    left = meddle(each(Meddling.all))
    end_run(program, :keys("\r\rq"))
    expect program.exit_code() == 0 and read_file("meet.json") == left
    expect read_file("meet.json.unsaved") is none
  })
}

test "a copy takes the first free name, and replaces nothing" with scenarios {
  on_machine(() => {
    names = ["", "-2", "-3", "-4"].map(ending => "meet.json.unsaved{ending}")
    var expected = List<Text?>()
    for name in names[..3] {
      is_taken = each(false, true)
      if is_taken { write_file(name, "notes") }
      expected.push(read_file(name))
    }

    expected.push(none)
    first_free = expected.find(none) else panic("the last is free")
    expected[first_free] = json_with("Zoe")

    program = start_and_add("Zoe", :unsaved)
    end_run(program, :keys("q"))
    expect names.map(name => read_file(name)) == expected
    expect last_words(program).trim_end().ends_with(names[first_free])
  })
}

test "two runs that end at once each get a copy of their own" with scenarios {
  on_machine(() => {
    write_file("meet.json", two_team_meet().to_json())
    programs = [start_form(), start_form()]
    for program in programs { press(program, "", "9 of 9 coming") }
    remove_file("meet.json")
    press(programs[0], "aYve\t15/6/1982\r", "Not saved")
    press(programs[1], "aZoe\t15/6/1982\r", "Not saved")
    for program in programs { program.signal(:hup) }
    wait(5s)
    copies = [read_file("meet.json.unsaved"), read_file("meet.json.unsaved-2")]
    expect copies.has(json_with("Yve")) and copies.has(json_with("Zoe"))
  })
}

test "if the copy can't be made either, the meet is printed and it says so" with scenarios {
  on_machine(() => {
    program = start_and_add("Zoe", :unsaved)
    set_disk_fault(:full)
    end_run(program, :keys("q"))
    expect program.exit_code() == 1 and read_file("meet.json.unsaved") is none
    expect last_words(program).contains(`"name": "Zoe"`)
    expect last_words(program).contains("a copy couldn't be made")
  })
}

test "the first screen names a copy just if there is one, for a new meet or an old one"
    with scenarios {
  on_machine(() => {
    has_copy = each(false, true)
    if has_copy { write_file("meet.json.unsaved", json_with("Zoe")) }
    if each(false, true) { write_file("meet.json", club_meet().to_json()) }
    program = start_form()
    press(program, "", "Ages on")
    expect screen(program).contains("meet.json.unsaved") == has_copy
  })
}

test "closing the window just after q doesn't cut short a slow save or copy" with scenarios {
  on_machine(() => {
    program = start_and_add("Zoe", :unsaved)
    set_disk_fault(:slow(3s))
    is_file_back = each(false, true)
    if is_file_back { write_file("meet.json", two_team_meet().to_json()) }
    program.type_text("q")
    wait(100ms)
    program.signal(:hup)
    expect program.wait_for_exit(30s) is not none
    expect (read_file("meet.json") == json_with("Zoe")) == is_file_back
    expect read_file("meet.json.unsaved")
      == if is_file_back { none } else { some(json_with("Zoe")) }
  })
}

test "the entries count as written whenever the sheet would be the same" with scenarios {
  on_machine(() => {
    program = start_on(two_team_meet())
    press(program, "w", "Entries written")
    press(program, "\t{down}f", "* Dee")
    expect screen(program).contains("Entries written")

    // The sheet lists Ivy as a substitute.
    press(program, "\t{end} ", "Entries not written")
    press(program, " ", "Entries written")
  })
}

// Keys for the relays page. Some change the sheet, some only the meet, and some change it back.
const heading_moves: List<Text> = ["w", "u", "q", "{end}f", "{end}o", "{end}[", "\t{end} \t"]

test "the heading says written exactly when w would leave the file as it is" (seed: u32)
    with scenarios {
  on_machine(() => {
    write_file("meet.json", two_team_meet().to_json())
    write_file("entries.txt", sheet.text(Plan.new(two_team_meet())))
    var rng = random.new(seed), program = start_form()
    for _ in 0..8 {
      press(program, if screen(program).contains("Events") { "" } else { "\t" }, "Events")
      program.type_text(heading_moves[rng.below(heading_moves.size)])
      if program.wait_for_exit(300ms) is not none { program = start_form() }
      press(program, "", "Ages on")

      is_same = read_file("entries.txt") == sheet.text(Plan.new(saved_meet()))
      expect screen(program).contains("Entries written") == is_same
    }
  })
}

test "a sheet that's found at the start counts once the meet matches it" with scenarios {
  on_machine(() => {
    earlier = Meet.new("State Relays", examples.date("31/12/2027"))
    write_file("entries.txt", sheet.text(Plan.new(earlier)))
    is_new = each(false, true)
    if not is_new {
      write_file("meet.json", earlier.to_json().replace("State", "Club"))
    }

    program = start_form()
    press(program, if is_new { "Club Relays\t31/12/2027\r" } else { "" }, "Entries not written")
    press(program, "m{erase_field}State Relays\r", "Entries written")
  })
}

test "after a w that fails, the entries aren't written until one succeeds" with scenarios {
  on_machine(() => {
    program = start_new_meet()
    press(program, "w", "Entries written")
    set_disk_fault(:full)
    press(program, "w", "Entries not written")
    set_disk_fault(:ok)
    press(program, "m{erase_field}Nationals\r", "Nationals")
    press(program, "u", "State Relays")
    expect screen(program).contains("Entries not written")
    press(program, "w", "Entries written")
  })
}

test "limits, sitting out and the events' order are the same after a restart" with scenarios {
  on_machine(() => {
    first = start_on(examples.three_event_meet())
    press(first, "m\t\t2\r\t{end}{up}x{down.repeat(4)} \r", "2:26.00")
    press(first, "[", "2:22.00")
    expect screen(first).count("2:06.00") == 2
    expect screen(first).contains("This changes who swims in Event 2.")
    press(first, "\td\t", "2:11.00")
    shown = screen(first)
    expect shown.contains("Event 3: Open") and shown.contains("Sitting out: Eve  ")
    expect shown.words().filter(word => word.starts_with("2:")).join(" ")
      == "2:10.00 2:11.00 2:22.00"

    end_run(first, :keys("q"))
    press(start_form(), "\t{down}{down}", shown)
  })
}

test "the sheet ends with everyone's swims, so a new limit puts it out of date" with scenarios {
  on_machine(() => {
    program = start_on(examples.limited_meet(2))
    press(program, "{end} w", "Entries written")
    written = read_file("entries.txt") else panic("w wrote the sheet")
    expect written.ends_with("""

      SWIMS
      Ann (2/2): Event 1 team 1; Event 2 team 1
      Bea (2/2): Event 1 team 1; Event 2 team 1
      Cat (2/2): Event 1 team 1; Event 2 team 1
      Dee (2/2): Event 1 team 1; Event 2 team 1
      Eve (1/2): Event 3 team 1
      Fay (1/2): Event 3 team 1
      Gay (1/2): Event 3 team 1
      Hil (1/2): Event 3 team 1
      Ivy (0/2): no swim

      """)

    press(program, "{up}\r{"\t".repeat(7)}1\r", "Entries not written")
    press(program, "w", "Entries written")
    expect read_file("entries.txt") == written.replace("Ivy (0/2)", "Ivy (0/1)")
  })
}

test "a copy is the same after a restart, and is still an event of its own" with scenarios {
  on_machine(() => {
    var club = examples.three_event_meet()
    club.add_entry(0, :from_160)
    club.add_entry(0, :from_200)
    club.set_fixed(0, 0, [none, 9, none, none])
    club.set_sitting_out(0, [1])
    first = start_on(club)
    press(first, "\tcEvent 4\r", "Event 4: Open")
    shown = screen(first)
    expect shown.count("2:14.00") == 2 and shown.count("2:22.00") == 2
    expect shown.contains("Sitting out: Bea  ")
    end_run(first, :keys("q"))

    second = start_form()
    press(second, "\t{down.repeat(4)}", shown)
    press(second, down, "2 Free   * Jan")
    press(second, "o{up}x{down} \r", "Dee, Cat, Bea, Ann")
    expect screen(second).count("2:14.00") == 1
    end_run(second, :keys("q"))
    saved = saved_meet()
    expect saved.events[0] == club.events[0] and saved.events[2..] == club.events[1..]
  })
}

test "Esc cancels a form even if Tab arrives with it" with scenarios {
  on_machine(() => {
    var club = examples.three_event_meet()
    program = start_on(club)
    press(program, "\r", "Esc cancel")
    program.type_text("{escape}\taEvent 4\r")
    end_run(program, :keys("q"))
    club.add_event("Event 4", :open, :freestyle)
    expect read_file("meet.json") == club.to_json()
  })
}

// The screen and the meet after a run that's sent these pieces of input, with a gap after each.
fn outcome_of(pieces: [List<u8>], gap: Duration) -> (Text, Text?) {
  write_file("meet.json", examples.three_event_meet().to_json())
  write_file("entries.txt", "")
  program = start_form()
  press(program, "", "10 of 10 coming")
  for piece in pieces {
    program.type_bytes(piece)
    wait(gap)
  }

  wait(2s)
  shown = screen(program)
  end_run(program, :keys(ctrl_c))
  (shown, read_file("meet.json"))
}

// The keys may come slowly, or all at once, or a byte at a time as a poor connection has them.
fn expect_same_at_any_speed(keys: [Text]) {
  bytes = keys.join("").into_bytes()
  slowly = outcome_of(keys.map(key => copy key.bytes), 300ms)
  expect outcome_of([bytes], 0s) == slowly
  expect outcome_of(bytes.map(byte => List.filled(1, byte)), 5ms) == slowly
}

// The keys that open each form and list.
const openings: List<List<Text>> = [
  ["m"],
  ["a"],
  ["\r"],
  ["\t", down, down, "\r"],
  ["\t", down, down, "c"],
  ["\t", down, down, "x", " "],
  ["\t", down, "t", "\r", "b", down],
  ["\t", down, "t", "\r", up, "1", down],
]

// Keys of every kind, a paste and a click. There are no capitals, as Esc [ A is the up arrow.
const any_keys: List<Text> = "acdtxbfosmuw14[] _".chars.map(char => "{char}") + [
  escape,
  "\t",
  "\r",
  backspace,
  "é",
  down,
  up,
  "\x1bOB",  // down, as some terminals send it
  right,
  page_down,
  shift_tab,
  pasted("Zoe"),
  "\x1b[<0;5;7M\x1b[<0;5;7m",  // a click
]

test "the key after Esc does the same however soon it comes" with scenarios {
  key = each(any_keys + ["O", "P", "X"])
  on_machine(() => expect_same_at_any_speed(["\t", down, down, "\r", escape, key, "\r"]))
}

test "the same keys make the same meet, however fast they're pressed" (seed: u32) with scenarios {
  var rng = random.new(seed), keys = List<Text>()
  for _ in 0..3 {
    keys.extend(openings[rng.below(openings.size)])
    for _ in 0..rng.below(3) { keys.push(any_keys[rng.below(any_keys.size)]) }
    keys.push(escape)
    for _ in 0..rng.below(3) { keys.push(["[", "]", "1"][rng.below(3)]) }
    for _ in 0..rng.below(4) { keys.push(any_keys[rng.below(any_keys.size)]) }
  }

  on_machine(() => expect_same_at_any_speed(keys))
}
