// The state of the interface, and what the coach can do to it.
import ./forms { MeetForm, Mistake, SwimmerForm }
import ./meet { Meet, NameTaken }
import ./plan { Plan }
import ./squad { Swimmer }

// Nothing can be worked out until the meet's date is known, so a new meet begins by asking for it.
pub type Stage = setup(MeetForm, Mistake?) | running(App)

pub type Dialog =
  | meet(MeetForm)
  | swimmer(Size?, SwimmerForm)  // none for a new swimmer

pub data App {
  plan: Plan,
  // The selected swimmer, unless the squad is empty.
  swimmer: Size = 0,
  dialog: Dialog? = none,
  // What's wrong with the form in the dialog.
  mistake: Mistake? = none,
  // Why the latest changes aren't in the meet's file.
  save_problem: Text? = none,
}

pub fn Stage.new(saved: Meet?) -> Stage {
  if saved is some(meet) { :running(App.new(meet)) } else { :setup(MeetForm {}, none) }
}

pub fn App.new(meet: Meet) -> App { App { plan: Plan.new(meet) } }

// Every change to the meet goes through here. One that fails changes nothing.
fn App.change<E>(edit self, apply: fn(edit Meet) fails E) {
  var changed = copy @plan.meet
  apply(edit changed)
  @plan = @plan.revised(changed)
}

pub fn App.close_dialog(edit self) {
  @dialog = none
  @mistake = none
}

// Does what the dialog asks and closes it. If its form has a mistake, this fails and changes
// nothing.
pub fn App.submit_dialog(edit self) {
  dialog = @dialog else return
  match dialog {
    :meet(form) => {
      (name, age_date) = form.read()
      @change((edit meet) => meet.set_details(name, age_date))
    }
    :swimmer(at, form) => @submit_swimmer(at, form.read()) catch NameTaken(_) {
      fail Mistake { field: "Name", message: "Someone has that name already. Add an initial." }
    }
  }

  @close_dialog()
}

fn App.submit_swimmer(edit self, at: Size?, swimmer: Swimmer) {
  if at is some(existing) {
    return @change((edit meet) => meet.replace_swimmer(existing, swimmer))
  }

  @change((edit meet) => meet.add_swimmer(swimmer))
  @swimmer = @plan.meet.squad.swimmers.size - 1
}

pub fn App.open_swimmer(edit self) {
  @dialog = :swimmer(@swimmer, SwimmerForm.of(@plan.meet.squad.swimmers[@swimmer]))
}

pub fn App.toggle_coming(edit self) {
  swimmer = @swimmer
  @change((edit meet) => meet.set_coming(swimmer, not meet.squad.swimmers[swimmer].is_coming))
}

// The selection stays on the same row of the list, or moves up from the last one.
pub fn App.remove_swimmer(edit self) {
  row = @plan.meet.squad.by_name().find(@swimmer) else panic("the selected swimmer is in the squad")
  swimmer = @swimmer
  @change((edit meet) => meet.remove_swimmer(swimmer))
  order = @plan.meet.squad.by_name()
  @swimmer = order.get(row) else order.last() else 0
}
