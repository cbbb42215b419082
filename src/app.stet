// The state of the interface, and what the coach can do to it.
import ./forms { MeetForm, Mistake }
import ./meet { Meet }

// Nothing can be worked out until the meet's date is known, so a new meet begins by asking for it.
pub type Stage = setup(MeetForm, Mistake?) | running(App)

pub type Dialog = meet(MeetForm)

pub data App {
  meet: Meet,
  dialog: Dialog? = none,
  // What's wrong with the form in the dialog.
  mistake: Mistake? = none,
  // Why the latest changes aren't in the meet's file.
  save_problem: Text? = none,
}

pub fn Stage.new(saved: Meet?) -> Stage {
  if saved is some(meet) { :running(App.new(meet)) } else { :setup(MeetForm {}, none) }
}

pub fn App.new(meet: Meet) -> App { App { meet } }

pub fn App.close_dialog(edit self) {
  @dialog = none
  @mistake = none
}

// Does what the dialog asks and closes it. If its form has a mistake, this fails and changes
// nothing.
pub fn App.submit_dialog(edit self) {
  dialog = @dialog else return
  match dialog {
    :meet(form) => {
      (name, age_date) = form.read()
      @meet.set_details(name, age_date)
    }
  }

  @close_dialog()
}
