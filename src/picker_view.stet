// The dialogs that are chosen from.
import extra/term_ui as ui
import extra/tui { Style }
import ./app { Answer, BandPicker, PlacePicker, SittingOutPicker }
import ./forms { Mistake }
import ./plan { Plan }
import ./relay { Band, stroke_of }
import ./selection
import ./styles
import ./wording

const width = 78

const band_columns = [
  ui.TableColumn { title: "Band", width: :fixed(7), align: :right },
  ui.TableColumn { title: "Ages", width: :fixed(4), align: :right },
  ui.TableColumn { title: "Time", width: :fixed(8), align: :right },
  ui.TableColumn { title: " Fastest available team" },
]

const place_columns = [
  ui.TableColumn { title: "Name" },
  ui.TableColumn { title: "Age", width: :fixed(4), align: :right },
  ui.TableColumn { title: "Time", width: :fixed(8), align: :right },
  ui.TableColumn { title: "", width: :fixed(32) },
  ui.TableColumn { title: "", width: :fixed(8) },
]

const sitting_out_columns = [
  ui.TableColumn { title: "Out", width: :fixed(3) },
  ui.TableColumn { title: "Name" },
]

const max_choice_rows = 12

pub fn band_picker(plan: Plan, edit picker: BandPicker) -> Answer {
  (squad, event) = (plan.meet.squad, plan.meet.events[picker.event_at])
  dialog("bands", "Age band", none, (edit answer) => {
    count = Band.all.size
    picker.selected = ui.table_list(
      "bands",
      band_columns,
      count,
      picker.selected,
      height: :fixed(count + 1),
      (row, column) => {
        picked = picker.teams[row]
        text: Text = match (column, picked) {
          (0, _) => Band.all[row].title()
          (1, some(team)) => "{selection.total_age(squad, team)}"
          (2, some(team)) => wording.team_time(squad, event, team)
          (_, some(team)) => " {wording.team_names(squad, team)}"
          (3, none) => " no team"
          (_, none) => ""
        }

        ui.label(text, style: Style { dim: picked is none }, align: band_columns[column].align)
      },
    )

    if ui.is_pressed(:enter, help: "choose") { answer = :submitted }
  })
}

pub fn place_picker(plan: Plan, edit picker: PlacePicker, mistake: Mistake?) -> Answer {
  (squad, event) = (plan.meet.squad, plan.meet.events[picker.event_at])
  entry = event.entries[picker.entry]
  stroke = stroke_of(event.relay, picker.leg)
  title = "Team {picker.entry + 1}, {entry.band.title()}, leg {picker.leg + 1}: {stroke.title}"
  dialog("place", title, mistake, (edit answer) => {
    count = picker.choices.size

    // The last column takes room from the names, so it's left out if it would be blank.
    is_any_at_limit = picker.choices.any(choice => choice.is_at_limit)
    picker.selected = ui.table_list(
      "choices",
      place_columns[..if is_any_at_limit { 5 } else { 4 }],
      count,
      picker.selected,
      height: :fixed(min(count, max_choice_rows) + 1),
      (row, column) => {
        choice = picker.choices[row]
        text: Text = match column {
          0 => squad.swimmers[choice.swimmer].name
          1 => "{squad.age(choice.swimmer)}"
          2 => wording.leg_time(squad, event, choice.swimmer, picker.leg)
          3 => " {choice.note}"
          else => if choice.is_at_limit { "at limit" } else { "" }
        }

        style = Style {
          dim: choice.standing is :unable,
          color: if choice.standing is :substitute { :green } else { :usual },
        }

        ui.label(text, style: style, align: place_columns[column].align)
      },
    )

    if count > 0 and ui.is_pressed(:enter, help: "fix here") { answer = :submitted }
    is_substitute = picker.choices.get(picker.selected)?.standing is some(:substitute)
    if is_substitute and ui.is_pressed(:char('s'), help: "swap in, fixing all four") {
      answer = :substituted
    }

    is_fixed = entry.fixed[picker.leg] is not none
    if is_fixed and ui.is_pressed(:char('o'), help: "open place") { answer = :unfixed }
  })
}

pub fn sitting_out_picker(plan: Plan, edit picker: SittingOutPicker) -> Answer {
  squad = plan.meet.squad
  order = squad.by_name()
  title = "Who sits out {plan.meet.events[picker.event_at].name}"
  dialog("sitting out", title, none, (edit answer) => {
    picker.selected = ui.table_list(
      "marks",
      sitting_out_columns,
      order.size,
      picker.selected,
      height: :fixed(min(order.size, max_choice_rows) + 1),
      (row, column) => {
        swimmer = squad.swimmers[order[row]]
        text: Text = match column {
          0 => if picker.is_out[order[row]] { "✗" } else { "" }
          else => swimmer.name
        }

        ui.label(text, style: Style { dim: not swimmer.is_coming })
      },
    )

    if order.get(picker.selected) is some(swimmer) and ui.is_pressed(:char(' '), help: "mark") {
      picker.is_out[swimmer] = not picker.is_out[swimmer]
    }

    if ui.is_pressed(:enter, help: "accept") { answer = :submitted }
  })
}

// `list` draws the choices and handles their keys, setting the answer if one is given.
fn dialog(name: Str, title: Str, mistake: Mistake?, list: fn(edit Answer)) -> Answer {
  var answer = Answer.undecided
  ui.dialog(name, title, width: :fixed(width), () => {
    list(edit answer)
    if ui.is_pressed(:escape, help: "cancel") { answer = :canceled }
    ui.text(mistake?.message else "", style: styles.warning)
    ui.key_help()
  })

  answer
}
