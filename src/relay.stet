// Relay events, and the teams that the coach asks for in each.
import ./names { Name }
import ./rules
import ./squad { Stroke }

// A place in a team, in swimming order.
pub type Leg = Int where 0 <= it < 4

pub const legs: [Leg; 4] = [0, 1, 2, 3]

// The swimmer in each leg, where there is one.
pub type Places = [Size?; 4]

pub const all_open: Places = [none; 4]

// The total ages that a team may have. Both ends are included.
pub table Band | low: Int | high: Int {
  from_72      | 72       | 119
  from_120     | 120      | 159
  from_160     | 160      | 199
  from_200     | 200      | 239
  from_240     | 240      | 279
  from_280     | 280      | 319
  from_320     | 320      | 359
  from_360     | 360      | 399
}

pub fn Band.title(self) -> Text { "{@low}-{@high}" }

pub fn Band.has(self, total_age: Int) -> Bool {
  claim result == rules.is_in_band(self, total_age)

  @low <= total_age <= @high
}

pub table Relay | title: Str {
  freestyle     | "Freestyle"
  medley        | "Medley"
}

pub table stroke_of(relay: Relay, leg: Leg) -> Stroke {
  :freestyle | _ => :free
  :medley    | 0 => :back
  :medley    | 1 => :breast
  :medley    | 2 => :fly
  :medley    | 3 => :free
}

// A mixed team is two women and two men, in any order. An open one can be anybody.
pub table Category | title: Str {
  open             | "Open"
  women            | "Women's"
  men              | "Men's"
  mixed            | "Mixed"
}

// One team that the coach wants to enter, and the places in it that they've fixed.
pub data Entry { band: Band, fixed: Places = all_open }

pub data Event {
  name: Name,
  category: Category,
  relay: Relay,
  entries: List<Entry> = [],
  sitting_out: List<Size> = [],
}

pub fn Event.kind(self) -> Text { "{@category.title} {@relay.title.lower_ascii()} relay" }

pub fn Event.fixes(self, swimmer: Size) -> Bool {
  claim result == rules.is_fixed_in(self, swimmer)

  @entries.any(entry => entry.fixed.has(swimmer))
}

pub fn Event.is_fixed_outside(self, entry: Size, swimmer: Size) -> Bool {
  any other in 0..@entries.size { other != entry and @entries[other].fixed.has(swimmer) }
}

// The entry and the leg in which this swimmer is fixed.
pub fn Event.fixed_place(self, swimmer: Size) -> (Size, Leg)? {
  for at, entry in @entries {
    for leg in 0..4 {
      if entry.fixed[leg] == swimmer { return (at, leg) }
    }
  }

  none
}

test "every total from 72 to 399 is in one band" {
  total = each(70..402)
  expect Band.all.count(band => band.has(total)) == if 72 <= total < 400 { 1 } else { 0 }
}

test "a band is shown and saved under its own limits" {
  expect Band.all.map(band => band.title()).join(" ")
    == "72-119 120-159 160-199 200-239 240-279 280-319 320-359 360-399"
  expect Band.all.all(band => band.name == "from_{band.low}")
}
