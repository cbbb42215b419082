// Rules that span several of the coach's actions. Nothing calls these: each is a test that's proved
// for every state of the app.
part of app

// The team that's shown beside a band is the one that the entry gets, if that band is chosen.
pub fn gets_previewed_team(take app: App, event_at: Size, entry: Size?, selected: Size) -> Bool {
  claim succeeds and result

  entry_at = entry else app.plan.teams[event_at].size
  app.open_bands(event_at, entry)
  some(:band(picker)) = edit app.dialog else return false
  picker.selected = selected
  previewed = picker.teams[selected]
  app.answer_dialog(:submitted)
  app.plan.meet.events[event_at].entries[entry_at].band == Band.all[selected]
    and app.plan.teams[event_at][entry_at] == previewed
}
