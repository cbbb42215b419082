// The page that lists the swimmers.
import extra/term_ui as ui
import extra/tui { Style }
import ./app { App }
import ./dates
import ./forms { SwimmerForm }
import ./plan { Plan }
import ./slips
import ./squad { Squad, Stroke }
import ./swim_time
import ./wording

// What 80 columns leave for a name, if every time has room for minutes.
const name_width = 16

fn columns_for(squad: Squad) -> List<ui.TableColumn> {
  [
    ui.TableColumn { title: "In", width: :fixed(2) },
    ui.TableColumn { title: "Name" },
    ui.TableColumn { title: "Sex", width: :fixed(3) },
    ui.TableColumn { title: "Born", width: :fixed(10) },
    ui.TableColumn { title: "Age", width: :fixed(4), align: :right },
    time_column(squad, :back),
    time_column(squad, :breast),
    time_column(squad, :fly),
    time_column(squad, :free),
    ui.TableColumn { title: "Swims", width: :fixed(5), align: :right },
  ]
}

// It gives up its room for minutes to a long name, unless a time needs that.
fn time_column(squad: Squad, stroke: Stroke) -> ui.TableColumn {
  has_minutes =
    squad.swimmers.any(swimmer => swimmer.times.get(stroke) is some(time) and time >= 6000)
  is_narrow = not has_minutes and squad.swimmers.any(swimmer => swimmer.name.size > name_width)
  width = if is_narrow { max("34.56".size, stroke.title.size) } else { "1:04.56".size }
  ui.TableColumn { title: stroke.title, width: :fixed(width), align: :right }
}

pub fn show(edit app: App) {
  ui.panel(summary(app.plan), height: :fill, () => {
    if ui.is_pressed(:char('a'), help: "add") { app.dialog = :swimmer(none, SwimmerForm {}) }
    if app.plan.meet.squad.swimmers.is_empty() {
      return ui.text("Nobody is in the squad yet. Press a to add a swimmer.")
    }

    swimmer_table(edit app)
    if slips.are_in(app.plan.meet.squad) { explain_marks() }
    if ui.is_pressed(:enter, help: "edit") { app.open_swimmer() }
    if ui.is_pressed(:char(' '), help: "coming") { app.toggle_coming() }
    if ui.is_pressed(:char('d'), help: "delete") { app.remove_swimmer() }
  })
}

fn summary(plan: Plan) -> Text {
  squad = plan.meet.squad
  coming = squad.positions().filter(at => squad.swimmers[at].is_coming)
  left_out = coming.count(at => plan.swims(at).is_empty())
  "{coming.size} of {squad.swimmers.size} coming, {left_out.with_noun("has", "have")} no swim"
}

fn swimmer_table(edit app: App) {
  columns = columns_for(app.plan.meet.squad)
  order = app.plan.meet.squad.by_name()
  current = order.find(app.swimmer) else panic("the selected swimmer is in the squad")
  selected = ui.table_list("swimmers", columns, order.size, current, (row, column) => {
    style = Style { dim: not app.plan.meet.squad.swimmers[order[row]].is_coming }
    ui.label(cell(app.plan, order[row], column), style: style, align: columns[column].align)
  })

  app.swimmer = order[selected]
}

fn cell(plan: Plan, at: Size, column: Size) -> Text {
  squad = plan.meet.squad
  swimmer = squad.swimmers[at]
  match column {
    0 => if swimmer.is_coming { "✓" } else { "" }
    1 => swimmer.name
    2 => swimmer.sex?.letter else ""
    3 => dates.format(swimmer.born)
    4 => marked("{squad.age(at)}", slips.in_birth(swimmer.born, squad.age_date) is not none)
    5..=8 => {
      time = swimmer.times.get(Stroke.all[column - 5]) else return "-"
      marked(swim_time.format(time), slips.is_too_fast(time))
    }
    else => wording.swim_count(plan, at)
  }
}

// The mark comes first, so that it shows even if the figure is too long for its column.
fn marked(figure: Str, is_slip: Bool) -> Text {
  if is_slip { "!{figure}" } else { figure }
}

fn explain_marks() {
  ui.text(
    "! Check: a time under {swim_time.format(slips.min_time)}, born after the meet's date, "
      + "or aged over {slips.max_age}",
    style: Style { color: :yellow },
  )
}
