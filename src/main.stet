// relays MEET ENTRIES
//
// An entry form for the relays at a Masters swim meet. The form is saved in MEET as it changes,
// and the entries are written to ENTRIES when the coach asks.
import cli
import io
import screen_io { ScreenIo }
import terminal
import extra/term_ui as ui
import ./app { App, Notice, Stage }
import ./meet_file { MeetFile }
import ./sheet
import ./view

// Picks relay teams for a Masters swim meet.
data Options {
  meet: cli.File,     // where the form is kept, which is created if it's new
  entries: cli.File,  // where to write the entries, as text
}

Options is cli.Cli { meet as "MEET", entries as "ENTRIES" }

// How long the program has to finish after a signal such as SIGTERM.
const time_to_stop = 5s
const save_interval = 200ms

// Nothing else changes a file.
claim never uses files except [files.read, MeetFile.save, sheet.write]

type State { stage: Stage, file: MeetFile }

// After a failure the coach can go on working, and the save is tried again.
fn autosave(options: Options, edit file: MeetFile, edit app: App) {
  if not file.holds(app.plan.meet) and ui.every("save", save_interval) {
    app.save_problem = none
    file.save(options.meet.path(), app.plan.meet) catch e { app.save_problem = "{e.unquoted()}" }
  }
}

fn write_entries(options: Options, edit app: App) {
  // The screen says that the entries are written only if this plan's sheet was.
  claim app.plan == old app.plan
  claim if app.written is some(meet) {
    meet == app.plan.meet and any sheet.write(_, plan) returned _ { plan == app.plan }
  }

  app.written = none
  sheet.write(options.entries.path(), app.plan) catch e {
    app.notice = Notice { text: "Can't write the entries: {e}", is_warning: true }
    return
  }

  app.note_written()
}

// Takes over the terminal, runs the view until it ends, and then puts the terminal back.
fn run_on_screen(options: Options, edit state: State) -> ui.Ending {
  (ending, received) = terminal.full_screen(time_to_stop, screen => with ScreenIo = screen.io() {
    ui.run(edit state, (edit draft, edit provider) => with ui.View = edit provider {
      view.show(edit draft.stage)
      if edit draft.stage is :running(app) {
        autosave(options, edit draft.file, edit app)
        if ui.is_pressed(:char('w')) { write_entries(options, edit app) }
      }
    })
  })

  // If a signal stopped the program, it exits by that signal once main has returned.
  if received is some(signal) { Signals.exit_with_signal(signal) }
  ending
}

fn main() -> u8 {
  options = cli.read<Options>("relays") catch e { return cli.report(e) }
  file = MeetFile.open(options.meet.path()) catch e {
    return io.report(1, "relays: can't read the meet: {e}")
  }

  var state = State { stage: Stage.new(file.meet()), file }
  written = sheet.read(options.entries.path()) catch e {
    return io.report(1, "relays: can't use the file for the entries: {e}")
  }

  if edit state.stage is :running(app) and written == sheet.text(app.plan).into_bytes() {
    app.written = app.plan.meet
  }

  ending = run_on_screen(options, edit state) catch e {
    return io.report(1, "relays: can't use the terminal: {e}")
  }

  if state.stage is :running(app) and not state.file.holds(app.plan.meet) {
    state.file.save(options.meet.path(), app.plan.meet) catch e {
      Console.print(app.plan.meet.to_json())
      return io.report(1, "relays: can't save the meet, so it's printed above: {e}")
    }
  }

  match ending {
    :quit => 0
    :interrupted => 130  // as a shell reports Ctrl-C
  }
}
