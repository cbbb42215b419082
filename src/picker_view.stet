// The dialogs that are chosen from.
import extra/term_ui as ui
import extra/tui { Style }
import ./app { BandPicker }
import ./form_view { Answer }
import ./plan { Plan }
import ./relay { Band }
import ./selection
import ./wording

const width = 78

const band_columns = [
  ui.TableColumn { title: "Band", width: :fixed(7), align: :right },
  ui.TableColumn { title: "Ages", width: :fixed(4), align: :right },
  ui.TableColumn { title: "Time", width: :fixed(8), align: :right },
  ui.TableColumn { title: " Fastest available team" },
]

pub fn band_picker(plan: Plan, edit picker: BandPicker) -> Answer {
  (squad, event) = (plan.meet.squad, plan.meet.events[picker.event])
  var answer = Answer.undecided
  ui.dialog("bands", "Age band", width: :fixed(width), () => {
    count = Band.all.size
    picker.selected = ui.table_list(
      "bands",
      band_columns,
      count,
      picker.selected,
      height: :fixed(count + 1),
      (row, column) => {
        picked = picker.teams[row]
        text: Text = match (column, picked) {
          (0, _) => Band.all[row].title()
          (1, some(team)) => "{selection.total_age(squad, team)}"
          (2, some(team)) => wording.team_time(squad, event, team)
          (_, some(team)) => " {wording.team_names(squad, team)}"
          (3, none) => " no team"
          (_, none) => ""
        }

        ui.label(text, style: Style { dim: picked is none }, align: band_columns[column].align)
      },
    )

    if ui.is_pressed(:enter, help: "choose") { answer = :submitted }
    if ui.is_pressed(:escape, help: "cancel") { answer = :canceled }
    ui.label("")
    ui.key_help()
  })

  answer
}
