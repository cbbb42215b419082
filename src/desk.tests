// A Desk types into the view, which a Session runs with no terminal. This has all of its helpers,
// and the others that several features' tests share.
import extra/term_ui as ui
import ./app { App, Stage }
import ./examples { club_meet, limited_meet }
import ./key_codes { down, end, erase_field, escape, home, right, up }
import ./meet { Meet }
import ./plan { Plan }
import ./relay
import ./search
import ./sheet
import ./view

pub data Desk { stage: Stage, session: ui.Session }

// ---- Desks to start from

pub fn Desk.new(saved: Meet?) -> Desk {
  Desk { stage: Stage.new(saved), session: ui.Session.new((80, 24)) }
}

// The relays page, with an open medley and its fastest team in 120-159 selected.
pub fn medley_desk() -> Desk {
  var desk = Desk.new(club_meet())
  _ = desk.press("\taEvent 1\t\t{right}\rt\r")
  desk
}

// The relays page, with Eve, Dev, Bob and Ann selected as a freestyle team in 160-199.
pub fn freestyle_desk() -> Desk {
  var desk = Desk.new(club_meet())
  _ = desk.press("\taEvent 1\rt{down}\r")
  desk
}

// The Squad page, where the meet's limit is 2, Ann's is 1 and Bea's is 3.
pub fn own_limits_desk() -> Desk {
  var desk = Desk.new(limited_meet(2))
  _ = desk.press("{set_own_limit("1")}{down}{set_own_limit("3")}")
  desk
}

// ---- Pressing keys

// Types the keys, and returns the text on the screen.
pub fn Desk.press(edit self, keys: Str) -> Text {
  @session.send_keys(keys)
  edit stage = @stage
  @session.render((edit provider) => with ui.View = edit provider { view.show(edit stage) }).text()
}

// Opens the list for the selected team's leg, counting from 1, and moves to the swimmer.
pub fn Desk.point_at(edit self, leg: Int, name: Str) {
  _ = @press("{leg}")
  app = @app()
  some(:place(picker)) = app.dialog else panic("a team is selected")
  row = picker.choices.find_where(
    choice => app.plan.meet.squad.swimmers[choice.swimmer].name == name
  )
  _ = @press(down.repeat(row else panic("the whole squad is listed")))
}

// Closes any dialog, and goes to the relays page.
pub fn Desk.return_to_relays(edit self) {
  _ = @press(escape)
  _ = @press(if @app().page is :squad { "\t" } else { "" })
}

// The keys that select an event of `three_event_meet`, counting from 1 at the top.
pub fn to_event(number: Int) -> Text { "{home}{down.repeat(2 * number - 2)}" }

pub fn to_team(event_number: Int) -> Text { "{to_event(event_number)}{down}" }

pub fn set_meet_limit(limit: Str) -> Text { "m\t\t{erase_field}{limit}\r" }

// This is for the swimmer who's selected on the Squad page.
pub fn set_own_limit(limit: Str) -> Text { "\r{"\t".repeat(7)}{erase_field}{limit}\r" }

// Keys that act on the selected event or team, where there's such an action.
pub const event_moves: List<Text> = [
  "f",
  "o",
  "[",
  "]",
  "d",
  "t\r",
  "b{up}\r",
  "b{down}\r",
  "1{end}\r",
  "2{end}{up}\r",
  "4{down}s",
  "1o",
  "x \r",
  "x{down} {down} \r",
  "\r\t{right}\r",
]

// ---- Reading the screen, after pressing any keys that are given

// The screen with one space between words, so that a test needn't spell out the columns.
pub fn Desk.words(edit self, keys: Str) -> Text { @press(keys).words().list().join(" ") }

// Each team's time as the relays page lists it, from the top.
pub fn Desk.times(edit self, keys: Str) -> Text {
  @press(keys)
    .lines()
    .filter(line => line.starts_with("│  Team"))
    .map(line => line.trim_prefix("│").cut_text("│").0.words().list()[3..].join(" "))
    .join(", ")
}

// Whether the relays page lists the two teams of `two_team_meet` with these times.
pub fn has_times(screen: Str, first: Str, second: Str) -> Bool {
  screen.contains("Team 1 160-199 {first}") and screen.contains("Team 2 160-199 {second}")
}

// The Squad page's last column, for those who are coming.
pub fn Desk.swims(edit self, keys: Str) -> Text {
  screen = @press(keys).replace("│", "")
  screen.lines()
    .filter(line => line.starts_with("✓"))
    .filter_map(line => line.words().last())
    .join(" ")
}

// The substitutes that the selected team's places list, which have to be the same for all four.
pub fn Desk.substitutes(edit self) -> Text {
  var lists = List<Text>()
  for leg in 1..=4 {
    rows = @press("{leg}")
      .lines()
      .filter(line => line.contains("substitute,"))
      .map(line => line.replace("│", ""))
    lists.push_unique(rows.filter_map(row => row.words().first()).join(" "))
    _ = @press(escape)
  }

  expect lists.size == 1
  lists[0]
}

// ---- Reading the state behind the screen

pub fn Desk.app(self) -> App {
  :running(app) = @stage else panic("the meet is set up")
  app
}

// The event's teams, with a star after each fixed swimmer.
pub fn Desk.teams(edit self, keys: Str) -> List<Text> {
  _ = @press(keys)
  plan = @app().plan
  List.filled_by(
    plan.teams[0].size,
    entry => relay.legs
      .map(leg => {
        swimmer = plan.places(0, entry)[leg] else return "open"
        is_fixed = plan.meet.events[0].entries[entry].fixed[leg] is not none
        "{plan.meet.squad.swimmers[swimmer].name}{if is_fixed { "*" } else { "" }}"
      })
      .join(" "),
  )
}

// The open freestyle events, in the order that the sheet has them.
pub fn Desk.sheet_headings(self) -> Text {
  sheet.text(@app().plan)
    .lines()
    .filter_map(line => line.strip_suffix(": Open freestyle relay"))
    .join(", ")
}

pub fn teams_by_event(plan: Plan) -> Map<Text, List<search.Team?>> {
  var teams = Map<Text, List<search.Team?>>()
  for at, event in plan.meet.events { teams[event.name] = plan.teams[at] }
  teams
}

pub fn expect_nobody_overused(meet: Meet, teams: [List<search.Team?>]) {
  for at, swimmer in meet.squad.swimmers {
    var swims = 0
    for event_at, of_event in teams {
      count = of_event.count(picked => picked is some(team) and team.has(at))
      expect count == 0 or not meet.events[event_at].sitting_out.has(at)
      swims += count
    }

    expect [meet.squad.max_relays, swimmer.max_relays].all(limit => swims <= (limit else swims))
  }
}
