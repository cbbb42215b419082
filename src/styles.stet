// The two ways that the screen shows that something is wrong.
import extra/tui { Style }

// A message that the coach has to see, such as a refusal or a failed save.
pub const warning = Style { color: :red, bold: true }

// An entry that has no team, its reason, and any fixed swimmer who causes it.
pub const no_team = Style { color: :red }
