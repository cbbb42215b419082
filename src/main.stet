// relays MEET ENTRIES
//
// An entry form for the relays at a Masters swim meet. The form is saved in MEET as it changes,
// and the entries are written to ENTRIES when the coach asks.
import cli
import io
import screen_io { ScreenIo }
import sockets
import tasks
import terminal
import unix { SignalKind }
import extra/term_ui as ui
import ./app { App, Findings, Notice, Stage }
import ./keyboard { Backlog, Keyboard, Typed }
import ./meet { Meet }
import ./meet_file { MeetFile }
import ./rescue
import ./sheet
import ./view

// Picks relay teams for a Masters swim meet.
data Options {
  meet: cli.File,     // where the form is kept, which is created if it's new
  entries: cli.File,  // where to write the entries, as text
}

Options is cli.Cli { meet as "MEET", entries as "ENTRIES" }

// How long the program has to finish after a signal such as SIGTERM. Picking the teams can't be
// interrupted, so with any limit, a large enough meet would be killed before it was saved.
const time_to_stop = forever
const save_interval = 200ms

// Every signal that would end the program, and can be caught.
const ending_signals: List<SignalKind> =
  SignalKind.all.filter(kind => kind.can_be_received and kind is not :winch | :chld | :cont | :tstp)

// Nothing else changes a file.
claim never uses files except [files.read, MeetFile.save, rescue.save, sheet.write]

type State { stage: Stage, file: MeetFile }

// After a failure the coach can go on working, and the save is tried again.
fn autosave(options: Options, edit file: MeetFile, edit app: App) {
  if not file.holds(app.plan.meet) and ui.every("save", save_interval) {
    app.save_problem = none
    file.save(options.meet.path(), app.plan.meet) catch e { app.save_problem = "{e.unquoted()}" }
  }
}

fn write_entries(options: Options, edit app: App) {
  // The screen says that the entries are written exactly if this plan's sheet was.
  claim app.plan == old app.plan
  claim app.is_written == any sheet.write(_, plan) returned _ { plan == app.plan }

  sheet.write(options.entries.path(), app.plan) catch e { return app.note_failed_write("{e}") }
  app.note_written()
}

fn run_view(options: Options, edit state: State) -> ui.Ending {
  ui.run(edit state, (edit draft, edit provider) => with ui.View = edit provider {
    // A signal only arrives at a wait. Quitting drops the keys that haven't been handled yet.
    if tasks.sleep(0s) is not :woke { return ui.quit() }

    view.show(edit draft.stage)
    if edit draft.stage is :running(app) {
      autosave(options, edit draft.file, edit app)
      if ui.is_pressed(:char('w')) { write_entries(options, edit app) }
    }
  })
}

// `full_screen` takes the usual signals, such as SIGTERM, and the rest come through a queue. So
// does SIGINT, since `full_screen` would kill the program at a second one.
fn run_until_signal(options: Options, edit state: State) -> ui.Ending {
  sockets.ignore_signals([:int], () => sockets.receive_signals(ending_signals, signals => {
    tasks.cancel_when(() => run_view(options, edit state), () => exit_by(signals.next()))
  }))
}

// Takes over the terminal, runs the view until it ends or a signal comes, and then puts the
// terminal back. Returns the exit code.
fn run_on_screen(options: Options, edit state: State) -> u8 {
  (ending, received) = terminal.full_screen(time_to_stop, screen => with ScreenIo = screen.io() {
    with Typed = Backlog.new(), ScreenIo = Keyboard {} { run_until_signal(options, edit state) }
  }) catch e {
    return io.report(1, "relays: can't use the terminal: {e}")
  }

  exit_by(received)
  match ending {
    :quit => 0
    :interrupted => 130  // as a shell reports Ctrl-C
  }
}

// If a signal stopped the program, it exits by that signal once main has returned.
fn exit_by(received: SignalKind?) {
  if received is some(signal) { Signals.exit_with_signal(signal) }
}

// Returns whether the meet is in its file. If it can't be, it's copied and printed.
fn save_at_end(path: Path, edit state: State) -> Bool {
  // A copy is tried exactly when the last save or look at the file fails, and it's of the latest
  // meet.
  claim after MeetFile.save failed _ { rescue.save called }
  claim after MeetFile.finish failed _ { rescue.save called }
  claim before rescue.save(_, copied) {
    MeetFile.finish failed _ and old state.stage is :running(shown) and copied == shown.plan.meet
  }

  :running(app) = state.stage else return true
  meet = app.plan.meet
  state.file.finish(path, meet) catch e {
    // The copy comes first, since there may be no window left to print in.
    about_copy = make_copy(path, meet)
    Console.print(meet.to_json())
    Log.line("relays: can't save the meet, so it's printed above: {e}")
    Log.line(about_copy)
    return false
  }

  true
}

fn make_copy(meet_path: Path, meet: Meet) -> LogLine {
  path = rescue.save(meet_path, meet) catch e { return "relays: a copy couldn't be made: {e}" }
  "relays: a copy is saved in {path}"
}

pub fn main() -> u8 {
  options = cli.read<Options>("relays") catch e { return cli.report(e) }
  file = MeetFile.open(options.meet.path()) catch e {
    return io.report(1, "relays: can't read the meet: {e}")
  }

  last_sheet = sheet.read(options.entries.path()) catch e {
    return io.report(1, "relays: can't use the file for the entries: {e}")
  }

  found = Findings { sheet: last_sheet, warning: rescue.reminder(options.meet.path()) }
  var state = State { stage: Stage.new(file.meet(), found), file }

  // This queue is never read, so no signal can cut the last save short.
  sockets.receive_signals(ending_signals, _ => {
    exit_code = run_on_screen(options, edit state)
    if save_at_end(options.meet.path(), edit state) { exit_code } else { 1 }
  })
}
