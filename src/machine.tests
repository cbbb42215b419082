// Helpers for the tests that run the real main on a simulated machine.
import unix { SignalKind }
import extra/tui
import server/scenarios { HostProcess, becomes_true, read_file, start_command, wait, write_file }
import ./main
import ./meet { Meet }

pub const arguments = "meet.json entries.txt"
pub const leave_full_screen = "\x1b[?1049l"

pub fn on_machine(scene: fn()) { scenarios.run(main.main, autostart: false, scene) }

// ---- Starting a run

pub fn start_form() -> HostProcess { start_command(arguments, has_terminal: true) }

pub fn start_on(club: Meet) -> HostProcess {
  write_file("meet.json", club.to_json())
  start_form()
}

pub fn start_new_meet() -> HostProcess {
  program = start_form()
  press(program, "State Relays\t31/12/2027\r", "Ages on 31/12/2027")
  wait(1s)
  program
}

// ---- During a run

// Types the keys, and waits for the screen to show the text.
pub fn press(program: HostProcess, keys: Str, expected: Str) {
  program.type_text(keys)
  expect becomes_true(2s, () => screen(program).contains(expected))
}

pub fn screen(program: HostProcess) -> Text {
  var pane = tui.Pane.new(80, 24, 0)
  _ = pane.push(program.terminal_output().bytes)
  pane.frame(0).text()
}

pub fn saved_meet() -> Meet {
  Meet.from_json(read_file("meet.json") else panic("the meet is saved"))
}

// ---- Ending a run

pub type WayOut = keys(Text) | signal(SignalKind) | end_of_input

pub fn end_run(program: HostProcess, way: WayOut) {
  match way {
    :keys(keys) => program.type_text(keys)
    :signal(kind) => program.signal(kind)
    :end_of_input => program.close_input()
  }

  expect program.wait_for_exit(10s) is not none
  if way is :signal(kind) { expect program.exit_code() == 128 + kind.number }
}

// What was printed once the screen had been put back.
pub fn last_words(program: HostProcess) -> Text {
  program.terminal_output().cut_text(leave_full_screen).1 else panic("the screen wasn't put back")
}
