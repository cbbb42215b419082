// Taking over the terminal and putting it back, in runs on a simulated machine.
import server/scenarios { run_command, wait }
import ./key_codes { ctrl_c, erase_field }
import ./machine { arguments, leave_full_screen, on_machine, press, start_form, start_new_meet }

test "it says so if there's no terminal" with scenarios {
  on_machine(() => {
    result = run_command(arguments)
    expect result.exit_code == 1 and result.stderr.contains("can't use the terminal")
  })
}

test "a change is kept and the terminal is put back, however the program ends" with scenarios {
  on_machine(() => {
    program = start_new_meet()
    press(program, "m{erase_field}Nationals\r", "Nationals")
    ending = each("q", "Ctrl-C", "SIGTERM", "SIGHUP", "SIGKILL")
    match ending {
      "q" => {
        program.type_text("q")
        expect program.wait_for_exit(5s) == 0
      }
      "Ctrl-C" => {
        program.type_text(ctrl_c)
        expect program.wait_for_exit(5s) == 130
      }
      "SIGTERM" => program.signal(:term)
      "SIGHUP" => program.signal(:hup)
      else => {
        wait(300ms)
        program.signal(:kill)
      }
    }

    expect program.wait_for_exit(5s) is not none
    expect ending == "SIGKILL" or program.terminal_output().contains(leave_full_screen)
    press(start_form(), "", "Nationals")
  })
}
