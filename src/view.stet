// The frame of the screen, and the keys that work on every page.
import extra/term_ui as ui
import extra/tui { Style }
import ./app { App, Stage }
import ./dates
import ./form_view
import ./forms { MeetForm, Mistake }
import ./meet { Meet }
import ./picker_view
import ./relays_view
import ./squad_view
import ./styles

// This runs again after every key or timer, so it changes the state only inside a handler.
pub fn show(edit stage: Stage) {
  match edit stage {
    :running(app) => show_app(edit app)
    :setup(form, mistake, found) => {
      meet = ask_for_meet(edit form, edit mistake, found.warning) else return
      stage = Stage.new(meet, found)
    }
  }
}

fn ask_for_meet(edit form: MeetForm, edit mistake: Mistake?, notice: Text?) -> Meet? {
  ui.label(" Masters relay entry form", style: Style { bold: true })
  if notice is some(text) { ui.text(text, style: styles.warning) }
  answer = form_view.meet_form(edit form, mistake)
  if answer is :canceled { ui.quit() }
  if answer is not :submitted { return none }

  (name, age_date, max_relays) = form.read() catch found {
    point_out(found, edit mistake)
    return none
  }

  Meet.new(name, age_date, max_relays)
}

fn show_app(edit app: App) {
  ui.intercept_keys(_ => {
    app.notice = none
    false
  })

  header(app)
  match app.page {
    :squad => squad_view.show(edit app)
    :relays => relays_view.show(edit app)
  }

  if ui.is_pressed(:tab) {
    app.page = if app.page is :squad { :relays } else { :squad }
  }

  if ui.is_pressed(:char('m')) { app.dialog = :meet(MeetForm.of(app.plan.meet)) }
  if ui.is_pressed(:char('u')) { app.undo() }
  if ui.is_pressed(:char('q')) { ui.quit() }
  messages(app)
  if app.dialog is none { ui.key_help() } else { ui.label("") }
  show_dialog(edit app) catch found { point_out(found, edit app.mistake) }
}

fn header(app: App) {
  ui.row(gap: 2, padding: (1, 0), () => {
    ui.label(app.plan.meet.name, style: Style { bold: true }, width: :fill)
    if app.is_written {
      ui.label("Entries written", style: Style { color: :green })
    } else {
      ui.label("Entries not written", style: Style { color: :yellow })
    }

    ui.label("Ages on {dates.format(app.plan.meet.squad.age_date)}")
  })

  ui.row(gap: 1, padding: (1, 0), () => {
    ui.label(" Squad ", style: Style { reverse: app.page is :squad })
    ui.label(" Relays ", style: Style { reverse: app.page is :relays })
    ui.label(
      "Tab page  m meet  w write  u undo  q quit",
      style: Style { dim: true },
      align: :right,
      width: :fill,
    )
  })
}

fn messages(app: App) {
  if app.save_problem is some(problem) { ui.text("Not saved: {problem}", style: styles.warning) }
  if app.notice is some(notice) {
    ui.text(
      notice.text,
      style: if notice.is_warning { styles.warning } else { Style { color: :green } },
    )
  }
}

fn show_dialog(edit app: App) {
  edit dialog = app.dialog else return
  answer = match edit dialog {
    :meet(form) => form_view.meet_form(edit form, app.mistake)
    :swimmer(_, form) => form_view.swimmer_form(edit form, app.mistake)
    :event(_, form) | :event_copy(_, form) => form_view.event_form(edit form, app.mistake)
    :band(picker) => picker_view.band_picker(app.plan, edit picker)
    :place(picker) => picker_view.place_picker(app.plan, edit picker, app.mistake)
    :sitting_out(picker) => picker_view.sitting_out_picker(app.plan, edit picker)
  }

  app.answer_dialog(answer)
}

fn point_out(found: Mistake, edit shown: Mistake?) {
  ui.focus(found.field)
  shown = found
}
