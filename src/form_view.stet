// The dialogs that are typed into.
import extra/term_ui as ui
import extra/tui { Style }
import ./app { Answer }
import ./forms { EventForm, MeetForm, Mistake, SwimmerForm }
import ./relay { Category, Relay }
import ./squad { Stroke }
import ./styles

const width = 62
const label_width = 12

pub fn meet_form(edit form: MeetForm, mistake: Mistake?) -> Answer {
  dialog("The meet", mistake, () => {
    field("Name", edit form.name, "NSW State Relay Meet")
    field("Ages on", edit form.age_date, "the meet's stated date, as day/month/year")
    field("Max relays", edit form.max_relays, "for each swimmer, or blank for no limit")
  })
}

pub fn swimmer_form(edit form: SwimmerForm, mistake: Mistake?) -> Answer {
  dialog("Swimmer", mistake, () => {
    field("Name", edit form.name, "")
    field("Born", edit form.born, "day/month/year")
    field("Sex", edit form.sex, "F or M, for women's, men's and mixed relays")
    for stroke in Stroke.all {
      field(
        stroke.title,
        edit form.times[Int(stroke)],
        "like 34.56, or blank if they don't swim it",
      )
    }

    field("Max relays", edit form.max_relays, "or blank for no limit of their own")
  })
}

pub fn event_form(edit form: EventForm, mistake: Mistake?) -> Answer {
  dialog("Event", mistake, () => {
    field("Name", edit form.name, "as in the program, like Event 12")
    choice("For", Category.all.map(category => copy category.title), edit form.category)
    choice("Relay", Relay.all.map(kind => copy kind.title), edit form.relay)
  })
}

fn dialog(title: Str, mistake: Mistake?, fields: fn()) -> Answer {
  var answer = Answer.undecided
  ui.dialog("form", title, width: :fixed(width), () => {
    // Enter accepts the whole form, whichever field it's pressed in.
    ui.intercept_keys(event => {
      if event is :key(:enter, :plain) { answer = :submitted }
      event is :key(:enter, :plain)
    })

    fields()
    ui.text(mistake?.message else "", style: styles.warning)
    ui.label("Tab next field   Enter accept   Esc cancel", style: Style { dim: true })
    if ui.is_pressed(:escape) { answer = :canceled }
  })

  answer
}

fn field(label: Str, edit value: Text, hint: Str) {
  ui.row(() => {
    ui.label(label, width: :fixed(label_width))
    _ = ui.text_input(label, edit value, placeholder: hint)
  })
}

fn choice(label: Str, titles: [Text], edit selected: Size) {
  ui.row(() => {
    ui.label(label, width: :fixed(label_width))
    ui.tabs(label, titles.map(title => title[..]), edit selected)
    ui.spacer()
    if ui.has_focus(label) { ui.label("← → choose", style: Style { dim: true }) }
  })
}
