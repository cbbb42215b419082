// Opening and saving the meet's file, in runs on a simulated machine.
import server/scenarios { becomes_true, read_file, run_command, set_disk_fault, wait, write_file }
import ./examples
import ./key_codes { down, end, erase_field, up }
import ./machine {
  arguments, end_run, on_machine, press, saved_meet, screen, start_form, start_new_meet, start_on,
}

// ---- Opening

test "a file that isn't a meet is left alone" with scenarios {
  on_machine(() => {
    write_file("meet.json", "shopping list")
    expect run_command(arguments, has_terminal: true).exit_code == 1
    expect read_file("meet.json") == "shopping list"
  })
}

test "a file that has someone fixed over their limit is refused, and names them" with scenarios {
  on_machine(() => {
    var club = examples.limited_meet(2)
    for event_at in 0..2 { club.set_fixed(event_at, 0, [1, none, none, none]) }
    saved = each(
      club.to_json().replace(`"max_relays": 2`, `"max_relays": 1`),
      club.to_json().replace(`"Bea",`, `"Bea", "max_relays": 1,`),
    )
    write_file("meet.json", saved)
    program = start_form()
    expect program.wait_for_exit(5s) == 1 and read_file("meet.json") == saved
    expect program.terminal_output().contains(`"Bea" is fixed in more events than their limit of 1`)
  })
}

test "limits, sitting out and the events' order are the same after a restart" with scenarios {
  on_machine(() => {
    first = start_on(examples.three_event_meet())
    press(first, "m\t\t2\r\t{end}{up}x{down.repeat(4)} \r", "2:26.00")
    press(first, "[", "2:22.00")
    expect screen(first).count("2:06.00") == 2
    expect screen(first).contains("This changes who swims in Event 2.")
    press(first, "\td\t", "2:11.00")
    shown = screen(first)
    expect shown.contains("Event 3: Open") and shown.contains("Sitting out: Eve  ")
    expect shown.words().filter(word => word.starts_with("2:")).join(" ")
      == "2:10.00 2:11.00 2:22.00"

    end_run(first, :keys("q"))
    press(start_form(), "\t{down}{down}", shown)
  })
}

test "a copy is the same after a restart, and is still an event of its own" with scenarios {
  on_machine(() => {
    var club = examples.three_event_meet()
    club.add_entry(0, :from_160)
    club.add_entry(0, :from_200)
    club.set_fixed(0, 0, [none, 9, none, none])
    club.set_sitting_out(0, [1])
    first = start_on(club)
    press(first, "\tcEvent 4\r", "Event 4: Open")
    shown = screen(first)
    expect shown.count("2:14.00") == 2 and shown.count("2:22.00") == 2
    expect shown.contains("Sitting out: Bea  ")
    end_run(first, :keys("q"))

    second = start_form()
    press(second, "\t{down.repeat(4)}", shown)
    press(second, down, "2 Free   * Jan")
    press(second, "o{up}x{down} \r", "Dee, Cat, Bea, Ann")
    expect screen(second).count("2:14.00") == 1
    end_run(second, :keys("q"))
    saved = saved_meet()
    expect saved.events[0] == club.events[0] and saved.events[2..] == club.events[1..]
  })
}

// ---- A save that fails

test "whatever fails during a save, the file holds the old meet or the new one" with scenarios {
  on_machine(() => {
    program = start_new_meet()
    simulate(() => {
      program.type_text("m{erase_field}Nationals\r")
      wait(1s)
    })

    expect saved_meet().name is "State Relays" | "Nationals"
  })
}

test "a save that fails is shown, and is made once there's room" with scenarios {
  on_machine(() => {
    program = start_new_meet()
    set_disk_fault(:full)
    press(program, "m{erase_field}Nationals\r", "Not saved")
    set_disk_fault(:ok)
    expect becomes_true(1s, () => not screen(program).contains("Not saved"))
    expect saved_meet().name == "Nationals"
  })
}

// ---- Two runs on one file

test "of two runs on one file, the second to save overwrites nothing and prints its meet"
    with scenarios {
  on_machine(() => {
    first = start_new_meet()
    second = start_form()
    press(second, "", "State Relays")
    press(first, "m{erase_field}Nationals\r", "Nationals")
    wait(1s)
    press(second, "m{erase_field}Worlds\r", "Not saved")
    second.type_text("q")
    expect second.wait_for_exit(5s) == 1 and second.terminal_output().contains(`"name": "Worlds"`)
    expect saved_meet().name == "Nationals"
  })
}

test "of two runs that save at once, one is saved and the other is told" with scenarios {
  on_machine(() => {
    first = start_new_meet()
    second = start_form()
    press(second, "", "State Relays")
    first.type_text("m{erase_field}Nationals\r")
    second.type_text("m{erase_field}Worlds\r")
    wait(2s)
    expect screen(first).contains("Not saved") == (saved_meet().name != "Nationals")
    expect screen(second).contains("Not saved") == (saved_meet().name != "Worlds")
    expect saved_meet().name != "State Relays"
  })
}
