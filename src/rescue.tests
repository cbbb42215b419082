// Rescue copies, in runs on a simulated machine.
import unix { SignalKind }
import server/scenarios {
  HostProcess, becomes_true, read_file, remove_file, set_disk_fault, start_command, wait,
  write_file,
}
import ./examples { club_meet, two_team_meet }
import ./key_codes { ctrl_c }
import ./machine { WayOut, end_run, last_words, on_machine, press, screen, start_form, start_on }

type Work = saved | unsaved

// A run on `two_team_meet` that has added a tenth swimmer. To leave that unsaved, it takes the
// meet's file away first.
fn start_and_add(name: Str, work: Work) -> HostProcess {
  program = start_on(two_team_meet())
  press(program, "", "9 of 9 coming")
  if work is :unsaved { remove_file("meet.json") }
  press(program, "a{name}\t15/6/1982\r", "10 of 10 coming")
  match work {
    :unsaved => press(program, "", "Not saved")
    :saved => {
      expect becomes_true(1s, () => read_file("meet.json") == json_with(name))
      wait(1s)
    }
  }

  program
}

// The meet that `start_and_add` makes, as a file holds it.
fn json_with(name: Str) -> Text {
  var club = two_team_meet()
  club.add_swimmer(examples.swimmer(name, none, 45, [0; 4]))
  club.to_json()
}

const usual_ways_out: List<WayOut> = [:keys("q"), :keys(ctrl_c), :signal(:hup), :signal(:term)]

// This has every signal that ends a program and can be caught.
fn ways_out() -> List<WayOut> {
  var ways: List<WayOut> = [:keys("q"), :keys(ctrl_c), :end_of_input]
  for kind in SignalKind.all {
    if kind.can_be_received and kind is not :winch | :chld | :cont | :tstp {
      ways.push(:signal(kind))
    }
  }

  ways
}

// What something else may do to the meet's file, and whether that leaves the same meet in it.
table Meddling | keeps_meet: Bool {
  nothing      | true
  blank_line   | true
  one_line     | true
  other_time   | false
  other_band   | false
  cut_short    | false
  emptied      | false
  deleted      | false
  denied       | false
}

// Returns what the file then holds.
fn meddle(meddling: Meddling) -> Text? {
  saved = read_file("meet.json") else panic("the meet is saved")
  left: Text? = match meddling {
    :nothing | :denied => saved
    :blank_line => "{saved}\n"
    :one_line => saved.replace("\n", "")
    :other_time => saved.replace("3800", "3801")
    :other_band => saved.replace("from_160", "from_200")
    :cut_short => saved.first_bytes(saved.size / 2)
    :emptied => ""
    :deleted => none
  }

  if left is some(text) { write_file("meet.json", text) } else { remove_file("meet.json") }
  if meddling is :denied {
    scenarios.main_host().edit_disk(disk => disk.denied.push("meet.json"))
  }

  left
}

fn names_on_disk() -> List<Text> {
  var found = List<Text>()
  scenarios.main_host().edit_disk(disk => { found = disk.files.keys() + disk.folders.keys() })
  found
}

// ---- Work that can't be saved

test "closing the window keeps unsaved work in a copy, which the next run names" with scenarios {
  on_machine(() => {
    first = start_and_add("Zoe", :unsaved)
    first.signal(:hup)
    expect first.wait_for_exit(5s) is not none
    expect read_file("meet.json.unsaved") == json_with("Zoe") and read_file("meet.json") is none
    press(start_command("meet.json.unsaved entries.txt", has_terminal: true), "", "10 of 10 coming")

    new_meet = start_form()
    press(new_meet, "", "The meet")
    expect screen(new_meet).contains("meet.json.unsaved")

    second = start_and_add("Yve", :unsaved)
    second.signal(:hup)
    expect second.wait_for_exit(5s) is not none
    expect read_file("meet.json.unsaved-2") == json_with("Yve")
    expect read_file("meet.json.unsaved") == json_with("Zoe")
  })
}

test "however a run ends, its work is in the meet's file or else in a copy" with scenarios {
  on_machine(() => {
    program = start_and_add("Zoe", :unsaved)
    is_file_back = each(false, true)
    if is_file_back { write_file("meet.json", two_team_meet().to_json()) }
    end_run(program, each(ways_out()))
    if is_file_back {
      expect read_file("meet.json") == json_with("Zoe") and read_file("meet.json.unsaved") is none
    } else {
      expect read_file("meet.json.unsaved") == json_with("Zoe") and read_file("meet.json") is none
      expect last_words(program).contains(`"name": "Zoe"`)
    }

    expect last_words(program).contains("meet.json.unsaved") != is_file_back
  })
}

test "closing the window just after q doesn't cut short a slow save or copy" with scenarios {
  on_machine(() => {
    program = start_and_add("Zoe", :unsaved)
    set_disk_fault(:slow(3s))
    is_file_back = each(false, true)
    if is_file_back { write_file("meet.json", two_team_meet().to_json()) }
    program.type_text("q")
    wait(100ms)
    program.signal(:hup)
    expect program.wait_for_exit(30s) is not none
    expect (read_file("meet.json") == json_with("Zoe")) == is_file_back
    expect read_file("meet.json.unsaved")
      == if is_file_back { none } else { some(json_with("Zoe")) }
  })
}

// ---- Work that was saved, in a file that has changed since

test "saved work is copied and printed if the older file has been put back" with scenarios {
  on_machine(() => {
    program = start_and_add("Zed", :saved)
    write_file("meet.json", two_team_meet().to_json())
    end_run(program, :keys("q"))
    expect read_file("meet.json.unsaved") == json_with("Zed")
    expect read_file("meet.json") == two_team_meet().to_json()
    expect program.exit_code() == 1 and last_words(program).contains(`"name": "Zed"`)
    expect last_words(program).trim_end().ends_with("meet.json.unsaved")
  })
}

test "however a run ends, saved work is copied just if its file no longer has it" with scenarios {
  on_machine(() => {
    program = start_and_add("Zed", :saved)
    meddling = each(Meddling.all)
    left = meddle(meddling)
    end_run(program, each(usual_ways_out))
    expect read_file("meet.json") == left
    expect read_file("meet.json.unsaved")
      == if meddling.keeps_meet { none } else { some(json_with("Zed")) }
    expect last_words(program).contains(`"name": "Zed"`) != meddling.keeps_meet
  })
}

test "a run that saved and then undid its change still copies a meet that's gone" with scenarios {
  on_machine(() => {
    program = start_and_add("Zed", :saved)
    press(program, "u", "9 of 9 coming")
    wait(1s)
    remove_file("meet.json")
    end_run(program, each(ways_out()))
    expect read_file("meet.json.unsaved") == two_team_meet().to_json()
    expect read_file("meet.json") is none
  })
}

test "a run that changed nothing leaves no copy, whatever became of its file" with scenarios {
  on_machine(() => {
    program = start_on(two_team_meet())
    press(program, "", "9 of 9 coming")
    left = meddle(each(Meddling.all))
    end_run(program, :keys("\r\rq"))
    expect program.exit_code() == 0 and read_file("meet.json") == left
    expect read_file("meet.json.unsaved") is none
  })
}

// ---- Making the copy

test "a copy takes the first free name, and replaces nothing" with scenarios {
  on_machine(() => {
    names = ["", "-2", "-3", "-4"].map(ending => "meet.json.unsaved{ending}")
    var expected = List<Text?>()
    for name in names[..3] {
      is_taken = each(false, true)
      if is_taken { write_file(name, "notes") }
      expected.push(read_file(name))
    }

    expected.push(none)
    first_free = expected.find(none) else panic("the last is free")
    expected[first_free] = json_with("Zoe")

    program = start_and_add("Zoe", :unsaved)
    end_run(program, :keys("q"))
    expect names.map(name => read_file(name)) == expected
    expect last_words(program).trim_end().ends_with(names[first_free])
  })
}

test "two runs that end at once each get a copy of their own" with scenarios {
  on_machine(() => {
    write_file("meet.json", two_team_meet().to_json())
    programs = [start_form(), start_form()]
    for program in programs { press(program, "", "9 of 9 coming") }
    remove_file("meet.json")
    press(programs[0], "aYve\t15/6/1982\r", "Not saved")
    press(programs[1], "aZoe\t15/6/1982\r", "Not saved")
    for program in programs { program.signal(:hup) }
    wait(5s)
    copies = [read_file("meet.json.unsaved"), read_file("meet.json.unsaved-2")]
    expect copies.has(json_with("Yve")) and copies.has(json_with("Zoe"))
  })
}

test "if the copy can't be made either, the meet is printed and it says so" with scenarios {
  on_machine(() => {
    program = start_and_add("Zoe", :unsaved)
    set_disk_fault(:full)
    end_run(program, :keys("q"))
    expect program.exit_code() == 1 and read_file("meet.json.unsaved") is none
    expect last_words(program).contains(`"name": "Zoe"`)
    expect last_words(program).contains("a copy couldn't be made")
  })
}

test "a meet whose folder is missing is only printed, and no folder is made" with scenarios {
  on_machine(() => {
    before = names_on_disk()
    program = start_command("no/meet.json entries.txt", has_terminal: true)
    press(program, "State Relays\t31/12/2027\r", "Not saved")
    end_run(program, :keys("q"))
    printed = last_words(program)
    expect program.exit_code() == 1 and printed.contains(`"name": "State Relays"`)
    expect printed.trim_end().lines().last() is some(line)
      and line.contains("a copy couldn't be made")
    expect names_on_disk() == before
  })
}

// ---- The reminder

test "the first screen names a copy just if there is one, for a new meet or an old one"
    with scenarios {
  on_machine(() => {
    has_copy = each(false, true)
    if has_copy { write_file("meet.json.unsaved", json_with("Zoe")) }
    if each(false, true) { write_file("meet.json", club_meet().to_json()) }
    program = start_form()
    press(program, "", "Ages on")
    expect screen(program).contains("meet.json.unsaved") == has_copy
  })
}

test "a later copy isn't looked for or removed, and undo doesn't reach an earlier run"
    with scenarios {
  on_machine(() => {
    write_file("meet.json.unsaved-2", json_with("Zoe"))
    first = start_on(examples.three_event_meet())
    press(first, "", "10 of 10 coming")
    expect not screen(first).contains("unsaved")
    press(first, "d", "Deleted Ann.")
    end_run(first, :keys("q"))

    second = start_form()
    press(second, "u", "There's nothing to undo.")
    expect screen(second).contains("9 of 9 coming")
    expect read_file("meet.json.unsaved-2") == json_with("Zoe")
  })
}
