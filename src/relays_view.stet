// The page that lists the events and their teams, and shows the selected one in full.
import extra/term_ui as ui
import extra/tui { Style }
import ./app { App, Row }
import ./forms { EventForm }
import ./plan { Plan }
import ./relay { Event, Leg, stroke_of }
import ./selection
import ./squad { Squad }
import ./styles
import ./substitutes
import ./wording

const list_width = 31
const title_width = 10
const bold = Style { bold: true }

pub fn show(edit app: App) {
  ui.row(height: :fill, () => {
    ui.panel(
      "Events",
      width: if app.plan.teams.is_empty() { :fill } else { :fixed(list_width) },
      () => event_list(edit app),
    )
    if app.selected_row() is some(row) {
      event = app.plan.meet.events[row.event_at]
      ui.panel("{event.name}: {event.kind()}", width: :fill, () => {
        if row.entry is some(entry) {
          team_details(app.plan, row.event_at, entry)
        } else {
          event_details(app.plan, row.event_at)
        }
      })
    }
  })

  if ui.is_pressed(:char('a'), help: "add event") { app.dialog = :event(none, EventForm {}) }
  row = app.selected_row() else return
  if ui.is_pressed(:char('t'), help: "add team") { app.open_bands(row.event_at, none) }
  if ui.is_pressed(:char('d'), help: "delete") { return app.remove_row(row) }
  if row.entry is some(entry) {
    team_keys(edit app, row.event_at, entry)
  } else {
    event_keys(edit app, row.event_at)
  }
}

fn event_keys(edit app: App, event_at: Size) {
  if ui.is_pressed(:enter, help: "edit") {
    app.dialog = :event(event_at, EventForm.of(app.plan.meet.events[event_at]))
  }

  if ui.is_pressed(:char('c'), help: "copy") { app.open_copy(event_at) }
  if ui.is_pressed(:char('x'), help: "sit out") { app.open_sitting_out(event_at) }
  if event_at > 0 and ui.is_pressed(:char('['), help: "up") {
    app.move_event(event_at, event_at - 1)
  }

  is_last = event_at + 1 == app.plan.teams.size
  if not is_last and ui.is_pressed(:char(']'), help: "down") {
    app.move_event(event_at, event_at + 1)
  }
}

fn team_keys(edit app: App, event_at: Size, entry: Size) {
  for leg, key in ['1', '2', '3', '4'] {
    if ui.is_pressed(:char(key)) { app.open_choices(event_at, entry, leg) }
  }

  fixed = app.plan.meet.events[event_at].entries[entry].fixed
  if app.plan.places(event_at, entry) != fixed and ui.is_pressed(:char('f'), help: "fix") {
    app.fix_team(event_at, entry)
  }

  if fixed != relay.all_open and ui.is_pressed(:char('o'), help: "open") {
    app.unfix_team(event_at, entry)
  }

  if ui.is_pressed(:char('b'), help: "band") { app.open_bands(event_at, entry) }
  if entry > 0 and ui.is_pressed(:char('['), help: "up") {
    app.move_entry(event_at, entry, entry - 1)
  }

  is_last = entry + 1 == app.plan.teams[event_at].size
  if not is_last and ui.is_pressed(:char(']'), help: "down") {
    app.move_entry(event_at, entry, entry + 1)
  }
}

fn event_list(edit app: App) {
  rows = app.rows()
  if rows.is_empty() { return ui.text("No events yet. Press a to add one.") }
  app.row = ui.list("events", rows.size, app.row, at => list_row(app.plan, rows[at]))
}

fn list_row(plan: Plan, row: Row) {
  event = plan.meet.events[row.event_at]
  entry = row.entry else return ui.label(
    "{event.name} {event.category.title} {event.relay.title.lower_ascii()}",
    style: bold,
  )

  picked = plan.teams[row.event_at][entry]
  time = picked.map(team => wording.team_time(plan.meet.squad, event, team)) else "no team"
  ui.label(
    "  Team {entry + 1}  {event.entries[entry].band.title().pad_start(7)} {time.pad_start(8)}",
    style: if picked is none { styles.no_team } else { Style {} },
  )
}

fn event_details(plan: Plan, event_at: Size) {
  squad = plan.meet.squad
  who_sits_out(squad, plan.meet.events[event_at])
  if plan.teams[event_at].is_empty() { return ui.text("No teams yet. Press t to add one.") }
  for entry, picked in plan.teams[event_at] {
    band = plan.meet.events[event_at].entries[entry].band
    ui.label("Team {entry + 1}, {band.title()}", style: bold)
    if picked is some(team) {
      ui.text(wording.team_names(squad, team))
    } else {
      ui.text(wording.why_no_team(plan, event_at, entry), style: styles.no_team)
    }

    ui.label("")
  }
}

fn who_sits_out(squad: Squad, event: Event) {
  if event.sitting_out.is_empty() { return }
  marked = squad.by_name().filter(swimmer => event.sitting_out.has(swimmer))
  ui.text("Sitting out: {marked.map(swimmer => squad.swimmers[swimmer].name).join("; ")}")
  ui.label("")
}

fn team_details(plan: Plan, event_at: Size, entry: Size) {
  (squad, event) = (plan.meet.squad, plan.meet.events[event_at])
  heading = "Team {entry + 1}, {event.entries[entry].band.title()}"
  if plan.teams[event_at][entry] is some(team) {
    ui.row(() => {
      ui.label(heading, style: bold, width: :fill)
      ui.label(
        "Ages {selection.total_age(squad, team)}   {wording.team_time(squad, event, team)}",
        style: Style { bold: true, color: :green },
      )
    })
  } else {
    ui.label(heading, style: bold)
    ui.text(wording.why_no_team(plan, event_at, entry), style: styles.no_team)
  }

  // All four swimmers come first, then a substitute each, then gaps, and then more substitutes.
  ui.with_size(
    (_, rows) => for leg in relay.legs {
      has_gap = rows / 4 >= 3
      if has_gap { ui.label("") }
      place_rows(plan, event_at, entry, leg, max(rows / 4 - if has_gap { 2 } else { 1 }, 0))
    }
  )

  ui.label("1 to 4 choose a swimmer   * fixed", style: Style { dim: true })
}

fn place_rows(plan: Plan, event_at: Size, entry: Size, leg: Leg, shown_substitutes: Size) {
  (squad, event) = (plan.meet.squad, plan.meet.events[event_at])
  mark = if event.entries[entry].fixed[leg] is none { " " } else { "*" }
  title = "{leg + 1} {stroke_of(event.relay, leg).title.pad_end(6)} {mark}"
  if plan.places(event_at, entry)[leg] is some(swimmer) {
    can_swim = selection.obstacle(squad, event, swimmer, leg) is none
    swimmer_row(title, squad, event, swimmer, leg, if can_swim { bold } else { styles.no_team })
  } else {
    ui.label("{title} open")
  }

  for swimmer in substitutes.find(plan, event_at, entry, leg).first_items(shown_substitutes) {
    swimmer_row("or".pad_start(title_width), squad, event, swimmer, leg, Style { dim: true })
  }
}

fn swimmer_row(title: Str, squad: Squad, event: Event, swimmer: Size, leg: Leg, style: Style) {
  ui.row(gap: 1, () => {
    ui.label(title, style: style, width: :fixed(title_width))
    ui.label(squad.swimmers[swimmer].name, style: style, width: :fill)
    ui.label("{squad.age(swimmer)}", style: style, align: :right, width: :fixed(4))
    ui.label(
      wording.leg_time(squad, event, swimmer, leg),
      style: style,
      align: :right,
      width: :fixed(8),
    )
  })
}
