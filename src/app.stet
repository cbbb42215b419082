// The state of the interface, and what the coach can do to it.
part app_proof

import ./choices { Choice }
import ./forms { EventForm, MeetForm, Mistake, SwimmerForm }
import ./meet {
  AlreadyFixed, Meet, NameTaken, OverLimit, is_same_outside, keeps_fixed_places, keeps_other_events,
  only_adds_copy, only_fixes, only_places_differ, opens_only_places_of, would_fix_twice,
  would_pass_limit,
}
import ./plan { Plan, fixed_team_is_entered, fixing_changes_no_team, places_can_be_fixed }
import ./relay { Band, Leg, Places }
import ./rules
import ./search { Team }
import ./sheet
import ./slips
import ./squad { Swimmer }
import ./substitutes
import ./wording

// What the run found at its start, apart from the meet. A warning goes on the first screen.
pub data Findings { sheet: List<u8>? = none, warning: Text? = none }

// Nothing can be worked out until the meet's date is known, so a new meet begins by asking for it.
pub type Stage = setup(MeetForm, Mistake?, Findings) | running(App)

pub type Dialog =
  | meet(MeetForm)
  | swimmer(Size?, SwimmerForm)  // none for a new swimmer
  | event(Size?, EventForm)      // none for a new event
  | event_copy(Size, EventForm)  // the event that's being copied
  | band(BandPicker)
  | place(PlacePicker)
  | sitting_out(SittingOutPicker)

// How the coach left a dialog. Only a place's has the last two.
pub type Answer = undecided | canceled | submitted | substituted | unfixed

// `teams` has what the entry would get in each band. `entry` is none for a new one.
pub data BandPicker { event_at: Size, entry: Size?, teams: List<Team?>, selected: Size }

pub data PlacePicker {
  event_at: Size,
  entry: Size,
  leg: Leg,
  choices: List<Choice>,
  selected: Size = 0,
}

// `is_out` has a mark for each swimmer. `selected` is a row of the squad, in the order of their
// names.
pub data SittingOutPicker { event_at: Size, is_out: List<Bool>, selected: Size = 0 }

pub type Page = squad | relays

// A line of the relays page, which is an event's heading or one of its entries.
pub data Row { event_at: Size, entry: Size? }

pub data Notice { text: Text, is_warning: Bool = false }

const event_name_taken = Mistake { field: "Name", message: "Another event has that name." }

// The meet before a change, and what was selected, so that undoing it shows what came back.
pub data Past { meet: Frozen<Meet>, page: Page, row: Size, swimmer: Size }

pub type App {
  pub readonly plan: Plan,
  pub readonly history: List<Past> = [],
  pub page: Page = :squad,
  // A position in `rows()`, unless there are no events.
  pub row: Size = 0,
  // The selected swimmer, unless the squad is empty.
  pub swimmer: Size = 0,
  pub dialog: Dialog? = none,
  // What's wrong with the form in the dialog.
  pub mistake: Mistake? = none,
  // Why the latest changes aren't in the meet's file.
  pub save_problem: Text? = none,
  // The sheet that was last written, or found at the start. It's unknown after a write has failed.
  pub readonly last_sheet: List<u8>?,
  pub readonly is_written: Bool,
  // This is shown until the next key.
  pub notice: Notice? = none,
}
  // This is stored so that the sheet needn't be made again each time the screen is drawn.
  claim @is_written == (@last_sheet is some(last) and last == sheet.text(@plan).bytes)

  // Only `w` changes which sheet that is.
  claim every pub method except [note_written, note_failed_write] { @last_sheet == old @last_sheet }

  // No action touches a fixed place, apart from these, which each claim just what they do.
  claim every pub method except [
    answer_dialog,
    fix_team,
    unfix_team,
    move_event,
    move_entry,
    remove_row,
    remove_swimmer,
    undo,
  ] { keeps_fixed_places(old @plan.meet, @plan.meet) }

  // An action that changes the meet leaves one step to undo, and keeps the earlier steps.
  claim every pub method except [undo] {
    if @plan.meet == old @plan.meet {
      @history == old @history
    } else {
      @history.last() is some(past)
        and past.meet == old @plan.meet
        and @history == old @history + [past]
    }
  }

pub fn Stage.new(saved: Meet?, take found: Findings = Findings {}) -> Stage {
  meet = saved else return :setup(MeetForm {}, none, found)
  :running(App.new(meet, found))
}

pub fn App.new(meet: Meet, take found: Findings = Findings {}) -> App {
  plan = Plan.new(meet)
  App {
    plan,
    last_sheet: found.sheet,
    is_written: sheet.is_current(found.sheet, plan),
    swimmer: meet.squad.by_name().first() else 0,
    notice: found.warning.map(text => Notice { text, is_warning: true }),
  }
}

// Every change to the meet goes through here. One that fails changes nothing.
fn App.change<E>(edit self, apply: fn(edit Meet) fails E) {
  var changed = copy @plan.meet
  apply(edit changed)
  if changed == @plan.meet { return }
  @history.push(Past { meet: Frozen.of(@plan.meet), page: @page, row: @row, swimmer: @swimmer })
  @set_meet(changed)
}

fn App.set_meet(edit self, meet: Meet) {
  claim @plan.meet == meet

  @plan = @plan.revised(meet)
  @is_written = sheet.is_current(@last_sheet, @plan)
}

// What a change is made to. It's an entry only for a change to that entry's places or band.
type Target = new_event | event(Size) | entry(Size, Size)

fn Target.event_at(self) -> Size? {
  match self {
    :new_event => none
    :event(event_at) | :entry(event_at, _) => event_at
  }
}

// A change to the events or their teams, with a warning of what it does beyond its target.
fn App.change_relays<E>(edit self, target: Target, apply: fn(edit Meet) fails E) {
  before = copy @plan
  @change(apply)
  if target is :entry(event_at, entry) {
    @add_warning(wording.other_teams(before.teams[event_at], @plan.teams[event_at], entry))
  }

  @add_warning(wording.other_events(before, @plan, target.event_at()))
}

// This keeps whatever the same key has already said.
fn App.add_warning(edit self, warning: Text?) {
  added = warning else return
  text = if @notice is some(notice) { "{notice.text} {added}" } else { added }
  @notice = Notice { text, is_warning: true }
}

pub fn App.undo(edit self) {
  claim if (old @history).last() is some(past) {
    @plan.meet == past.meet and @history + [past] == old @history
  } else {
    @plan.meet == old @plan.meet
  }

  past = @history.pop() else {
    @notice = Notice { text: "There's nothing to undo." }
    return
  }

  @set_meet(past.meet)
  (@page, @row, @swimmer) = (past.page, past.row, past.swimmer)
}

fn App.close_dialog(edit self) {
  @dialog = none
  @mistake = none
}

// Does what the dialog asks and closes it. If it has a mistake, this fails and changes nothing.
pub fn App.answer_dialog(edit self, answer: Answer) {
  claim if fails or answer is :undecided | :canceled { @plan.meet == old @plan.meet }
  claim if old @dialog is some(:place(picker)) {
    @plan.meet == old @plan.meet
      or only_places_differ(old @plan.meet, @plan.meet, picker.event_at, picker.entry)
  } else if old @dialog is some(:event_copy(original, _)) {
    fails
      or answer is :undecided | :canceled
      or only_adds_copy(old @plan.meet, @plan.meet, original)
  } else {
    keeps_fixed_places(old @plan.meet, @plan.meet)
  }

  claim if old @dialog is some(:band(picker)) and answer is :submitted {
    succeeds
      and @plan.follows_band_change(
        old @plan,
        picker.event_at,
        picker.entry,
        Band.all[picker.selected],
      )
  }

  claim if old @dialog is some(:sitting_out(picker)) {
    keeps_other_events(old @plan.meet, @plan.meet, picker.event_at)
  }

  if answer is :undecided { return }
  if answer is :canceled { return @close_dialog() }
  dialog = @dialog else return
  match dialog {
    :meet(form) => @submit_meet(form)
    :swimmer(swimmer_at, form) => {
      swimmer = form.read(@plan.meet.squad.age_date)
      @submit_swimmer(swimmer_at, swimmer) catch refusal {
        fail match refusal {
          NameTaken(_) => Mistake {
            field: "Name",
            message: "Someone has that name already. Add an initial.",
          }
          OverLimit(over) => Mistake { field: "Max relays", message: wording.over_limit(over) }
        }
      }
    }
    :event(event_at, form) => @submit_event(event_at, form) catch NameTaken(_) {
      fail event_name_taken
    }
    :event_copy(original, form) => @submit_copy(original, form)
    :band(picker) => @submit_band(picker)
    :place(picker) if answer is :substituted => {
      @substitute(
        picker.event_at,
        picker.entry,
        picker.leg,
        picker.choices[picker.selected].swimmer,
      )
    }
    :place(picker) if answer is :unfixed => @unfix_place(picker)
    :place(picker) => @submit_place(picker)
    :sitting_out(picker) => @submit_sitting_out(picker)
  }

  @close_dialog()
}

fn App.submit_meet(edit self, form: MeetForm) {
  claim if fails { @plan.meet == old @plan.meet }
  claim keeps_fixed_places(old @plan.meet, @plan.meet)

  (name, age_date, max_relays) = form.read()
  @change((edit meet) => meet.set_details(name, age_date, max_relays)) catch over {
    fail Mistake { field: "Max relays", message: wording.over_limit(over) }
  }
}

fn App.submit_swimmer(edit self, swimmer_at: Size?, swimmer: Swimmer) {
  proved require rules.is_plausible(swimmer, @plan.meet.squad.age_date)
  claim if fails { @plan.meet == old @plan.meet }
  claim keeps_fixed_places(old @plan.meet, @plan.meet)

  if swimmer_at is some(existing) {
    return @change((edit meet) => meet.replace_swimmer(existing, swimmer))
  }

  @change((edit meet) => meet.add_swimmer(swimmer))
  @swimmer = @plan.meet.squad.swimmers.size - 1
}

pub fn App.open_swimmer(edit self) {
  @dialog = :swimmer(@swimmer, SwimmerForm.of(@plan.meet.squad.swimmers[@swimmer]))
}

pub fn App.toggle_coming(edit self) {
  swimmer = @swimmer
  @change((edit meet) => meet.set_coming(swimmer, not meet.squad.swimmers[swimmer].is_coming))
}

// The selection stays on the same row of the list, or moves up from the last one.
pub fn App.remove_swimmer(edit self) {
  claim opens_only_places_of(old @plan.meet, @plan.meet, old @swimmer)

  row = @plan.meet.squad.by_name().find(@swimmer) else panic("the selected swimmer is in the squad")
  swimmer = @swimmer
  @notice = Notice { text: "Deleted {@plan.meet.squad.swimmers[swimmer].name}. Press u to undo." }
  @change((edit meet) => meet.remove_swimmer(swimmer))
  order = @plan.meet.squad.by_name()
  @swimmer = order.get(row) else order.last() else 0
}

pub fn App.rows(self) -> List<Row> {
  var rows = List<Row>()
  for event_at, teams in @plan.teams {
    rows.push(Row { event_at, entry: none })
    for entry in 0..teams.size { rows.push(Row { event_at, entry }) }
  }

  rows
}

pub fn App.selected_row(self) -> Row? { @rows().get(@row) }

fn App.select_row(edit self, row: Row) { @row = @rows().find(row) else panic("that row exists") }

fn App.submit_event(edit self, event_at: Size?, form: EventForm) {
  claim if fails { @plan.meet == old @plan.meet }
  claim keeps_fixed_places(old @plan.meet, @plan.meet)

  (name, category, kind) = form.read()
  if event_at is some(existing) {
    return @change_relays(
      :event(existing),
      (edit meet) => meet.change_event(existing, name, category, kind),
    )
  }

  @change((edit meet) => meet.add_event(name, category, kind))
  @select_row(Row { event_at: @plan.teams.size - 1, entry: none })
}

pub fn App.open_copy(edit self, original: Size) {
  @dialog =
    :event_copy(original, EventForm { ..EventForm.of(@plan.meet.events[original]), name: "" })
}

fn App.submit_copy(edit self, original: Size, form: EventForm) {
  claim if fails { @plan.meet == old @plan.meet }
  claim if succeeds { only_adds_copy(old @plan.meet, @plan.meet, original) }

  (name, category, kind) = form.read()

  // The original counts as another event, since with limits the copy can alter who swims in it.
  @change_relays(
    :new_event,
    (edit meet) => meet.copy_event(original, name, category, kind),
  ) catch refusal {
    fail match refusal {
      NameTaken(_) => event_name_taken
      OverLimit(over) => Mistake { field: "Name", message: wording.over_limit(over) }
    }
  }

  @select_row(Row { event_at: original + 1, entry: none })
}

pub fn App.open_sitting_out(edit self, event_at: Size) {
  sitting_out = @plan.meet.events[event_at].sitting_out
  is_out = List.filled_by(@plan.meet.squad.swimmers.size, swimmer => sitting_out.has(swimmer))
  @dialog = :sitting_out(SittingOutPicker { event_at, is_out })
}

fn App.submit_sitting_out(edit self, picker: SittingOutPicker) {
  claim every swimmer in 0..@plan.meet.squad.swimmers.size {
    @plan.meet.events[picker.event_at].sitting_out.has(swimmer) == picker.is_out[swimmer]
  }

  claim keeps_fixed_places(old @plan.meet, @plan.meet)
  claim keeps_other_events(old @plan.meet, @plan.meet, picker.event_at)

  marked = @plan.meet.squad.positions().filter(swimmer => picker.is_out[swimmer])
  @change_relays(
    :event(picker.event_at),
    (edit meet) => meet.set_sitting_out(picker.event_at, marked),
  )
}

// A new entry starts at the youngest band that can be filled.
pub fn App.open_bands(edit self, event_at: Size, entry: Size?) {
  teams = Band.all.map(band => @plan.team_in_band(event_at, entry, band))
  selected: Size = if entry is some(existing) {
    Int(@plan.meet.events[event_at].entries[existing].band)
  } else {
    teams.find_where(team => team is not none) else 0
  }

  @dialog = :band(BandPicker { event_at, entry, teams, selected })
}

fn App.submit_band(edit self, picker: BandPicker) {
  claim @plan.follows_band_change(
    old @plan,
    picker.event_at,
    picker.entry,
    Band.all[picker.selected],
  )
  claim keeps_fixed_places(old @plan.meet, @plan.meet)

  band = Band.all[picker.selected]
  if picker.entry is some(entry) {
    return @change_relays(
      :entry(picker.event_at, entry),
      (edit meet) => meet.set_band(picker.event_at, entry, band),
    )
  }

  @change_relays(:event(picker.event_at), (edit meet) => meet.add_entry(picker.event_at, band))
  @select_row(Row { event_at: picker.event_at, entry: @plan.teams[picker.event_at].size - 1 })
}

pub fn App.move_event(edit self, from: Size, to: Size) {
  spec before = (old @plan).meet.events
  claim @plan.meet.events == before.with_item_at(from, before[to]).with_item_at(to, before[from])
  claim @plan.meet.squad == old @plan.meet.squad

  @change_relays(:event(from), (edit meet) => meet.swap_events(from, to))
  @select_row(Row { event_at: to, entry: none })
}

pub fn App.move_entry(edit self, event_at: Size, from: Size, to: Size) {
  spec before = (old @plan).meet.events[event_at].entries
  claim is_same_outside(old @plan.meet, @plan.meet, event_at)
  claim @plan.meet.events[event_at].entries
    == before.with_item_at(from, before[to]).with_item_at(to, before[from])

  @change_relays(:event(event_at), (edit meet) => meet.swap_entries(event_at, from, to))
  @select_row(Row { event_at, entry: to })
}

pub fn App.remove_row(edit self, row: Row) {
  spec before = (old @plan).meet
  claim if row.entry is some(entry) {
    is_same_outside(before, @plan.meet, row.event_at)
      and @plan.meet.events[row.event_at].entries
        == before.events[row.event_at].entries.without(entry)
  } else {
    @plan.meet.events == before.events.without(row.event_at) and @plan.meet.squad == before.squad
  }

  what: Text = if row.entry is some(entry) {
    "team {entry + 1}"
  } else {
    @plan.meet.events[row.event_at].name
  }

  @notice = Notice { text: "Deleted {what}. Press u to undo." }
  @change_relays(:event(row.event_at), (edit meet) => {
    if row.entry is some(entry) {
      meet.remove_entry(row.event_at, entry)
    } else {
      meet.remove_event(row.event_at)
    }
  })

  if @row > 0 and @selected_row()?.event_at != row.event_at { @row -= 1 }
}

pub fn App.open_choices(edit self, event_at: Size, entry: Size, leg: Leg) {
  @dialog = :place(PlacePicker {
    event_at,
    entry,
    leg,
    choices: choices.for_place(@plan, event_at, entry, leg),
  })
}

// Fixes the chosen swimmer. If they're fixed in another leg of the same team, the two legs swap.
fn App.submit_place(edit self, picker: PlacePicker) {
  spec chosen = picker.choices[picker.selected].swimmer
  spec before = (old @plan).meet.events[picker.event_at].entries[picker.entry].fixed
  claim if fails { @plan.meet == old @plan.meet }
  claim if succeeds {
    only_places_differ(old @plan.meet, @plan.meet, picker.event_at, picker.entry)
  }

  claim if succeeds {
    every leg in 0..4 {
      @plan.meet.events[picker.event_at].entries[picker.entry].fixed[leg]
        == if leg == picker.leg {
          some(chosen)
        } else if before[leg] == chosen {
          before[picker.leg]
        } else {
          before[leg]
        }
    }
  }

  choice = picker.choices[picker.selected]
  name = copy @plan.meet.squad.swimmers[choice.swimmer].name
  if choice.standing is :unable {
    fail Mistake { field: "choices", message: "{name} {choice.note}." }
  }

  var fixed = copy @plan.meet.events[picker.event_at].entries[picker.entry].fixed
  if fixed.find(choice.swimmer) is some(other_leg) { fixed[other_leg] = fixed[picker.leg] }
  fixed[picker.leg] = choice.swimmer
  @change_relays(
    :entry(picker.event_at, picker.entry),
    (edit meet) => meet.set_fixed(picker.event_at, picker.entry, fixed),
  ) catch refusal {
    message = match refusal {
      AlreadyFixed(_) => "{name} is {choice.note}. Open that place first."
      OverLimit(over) => wording.over_limit(over)
    }

    fail Mistake { field: "choices", message }
  }
}

// The whole team is fixed, or else its other three places could be picked afresh.
fn App.substitute(edit self, event_at: Size, entry: Size, leg: Leg, swimmer: Size) {
  spec before = old @plan
  claim succeeds == rules.is_substitute(before, event_at, entry, leg, swimmer)
  claim if fails { @plan.meet == before.meet }
  claim if succeeds { only_places_differ(before.meet, @plan.meet, event_at, entry) }
  claim if succeeds {
    @plan.teams[event_at][entry] is some(team)
      and only_fixes(before.meet, @plan.meet, event_at, entry, [team[0], team[1], team[2], team[3]])
      and every place in 0..4 {
        if place == leg {
          team[place] == swimmer
        } else {
          team[place] == before.places(event_at, entry)[place]
        }
      }
  }

  if not substitutes.is_substitute(@plan, event_at, entry, leg, swimmer) {
    name = @plan.meet.squad.swimmers[swimmer].name
    fail Mistake { field: "choices", message: "{name} isn't a substitute for this place." }
  }

  var places = @plan.places(event_at, entry)
  places[leg] = swimmer
  proof places_can_be_fixed(@plan, event_at, entry, places)
  @fix_places(event_at, entry, places)
  proof if substitutes.swapped(places, leg, swimmer) is some(team) {
    fixed_team_is_entered(@plan, event_at, entry, team)
  }
}

fn App.unfix_place(edit self, picker: PlacePicker) {
  spec before = (old @plan).meet.events[picker.event_at].entries[picker.entry].fixed
  claim only_places_differ(old @plan.meet, @plan.meet, picker.event_at, picker.entry)
  claim every leg in 0..4 {
    @plan.meet.events[picker.event_at].entries[picker.entry].fixed[leg]
      == if leg == picker.leg { none } else { before[leg] }
  }

  var fixed = copy @plan.meet.events[picker.event_at].entries[picker.entry].fixed
  fixed[picker.leg] = none
  @fix_places(picker.event_at, picker.entry, fixed)
}

pub fn App.fix_team(edit self, event_at: Size, entry: Size) {
  claim only_fixes(old @plan.meet, @plan.meet, event_at, entry, (old @plan).places(event_at, entry))
  claim @plan.teams == old @plan.teams

  places = @plan.places(event_at, entry)
  proof places_can_be_fixed(@plan, event_at, entry, places)
  @fix_places(event_at, entry, places)
  proof fixing_changes_no_team(old @plan, @plan, event_at, entry)
}

pub fn App.unfix_team(edit self, event_at: Size, entry: Size) {
  claim only_fixes(old @plan.meet, @plan.meet, event_at, entry, [none; 4])

  @fix_places(event_at, entry, relay.all_open)
}

fn App.fix_places(edit self, event_at: Size, entry: Size, places: Places) {
  // Each caller proves that `set_fixed` will accept its places, so the panic is never reached.
  proved require if event_at < @plan.meet.events.size {
    not would_fix_twice(@plan.meet.events[event_at], entry, places)
  }

  proved require not would_pass_limit(@plan.meet, event_at, places)
  proved require every leg in 0..4 {
    if places[leg] is some(swimmer) { swimmer < @plan.meet.squad.swimmers.size }
  }

  claim Meet.set_fixed never failed
  claim only_fixes(old @plan.meet, @plan.meet, event_at, entry, places)

  @change_relays(
    :entry(event_at, entry),
    (edit meet) => meet.set_fixed(event_at, entry, places),
  ) catch _ {
    panic("a team's swimmers and substitutes can always be fixed in it")
  }
}

pub fn App.note_failed_write(edit self, reason: Str) {
  (@last_sheet, @is_written) = (none, false)
  @notice = Notice { text: "Can't write the entries: {reason}", is_warning: true }
}

pub fn App.note_written(edit self) {
  (@last_sheet, @is_written) = (sheet.text(@plan).into_bytes(), true)
  entered = @plan.teams.sum(teams => teams.count(team => team is not none))
  missing = @plan.teams.sum(teams => teams.count(team => team is none))
  var text = "Wrote the entries for {entered.with_noun("team", "teams")}."
  if missing > 0 { text.add(" {missing} more couldn't be filled.") }
  to_check = slips.entered_swimmers(@plan).map(swimmer => @plan.meet.squad.swimmers[swimmer].name)
  if not to_check.is_empty() {
    text.add("\nCheck the age or time of {to_check.join("; ")}.")
  }

  @notice = Notice { text, is_warning: missing > 0 or not to_check.is_empty() }
}
