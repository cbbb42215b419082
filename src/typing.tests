// Keys that arrive together or in pieces, in runs on a simulated machine.
import random
import server/scenarios { read_file, wait, write_file }
import ./examples
import ./key_codes { backspace, ctrl_c, down, escape, page_down, pasted, right, shift_tab, up }
import ./machine { end_run, on_machine, press, screen, start_form, start_on }

// The keys that open each form and list.
const openings: List<List<Text>> = [
  ["m"],
  ["a"],
  ["\r"],
  ["\t", down, down, "\r"],
  ["\t", down, down, "c"],
  ["\t", down, down, "x", " "],
  ["\t", down, "t", "\r", "b", down],
  ["\t", down, "t", "\r", up, "1", down],
]

// Keys of every kind, a paste and a click. There are no capitals, as Esc [ A is the up arrow.
const any_keys: List<Text> = "acdtxbfosmuw14[] _".chars.map(char => "{char}") + [
  escape,
  "\t",
  "\r",
  backspace,
  "é",
  down,
  up,
  "\x1bOB",  // down, as some terminals send it
  right,
  page_down,
  shift_tab,
  pasted("Zoe"),
  "\x1b[<0;5;7M\x1b[<0;5;7m",  // a click
]

// The screen and the meet after a run that's sent these pieces of input, with a gap after each.
fn outcome_of(pieces: [List<u8>], gap: Duration) -> (Text, Text?) {
  write_file("meet.json", examples.three_event_meet().to_json())
  write_file("entries.txt", "")
  program = start_form()
  press(program, "", "10 of 10 coming")
  for piece in pieces {
    program.type_bytes(piece)
    wait(gap)
  }

  wait(2s)
  shown = screen(program)
  end_run(program, :keys(ctrl_c))
  (shown, read_file("meet.json"))
}

// The keys may come slowly, or all at once, or a byte at a time as a poor connection has them.
fn expect_same_at_any_speed(keys: [Text]) {
  bytes = keys.join("").into_bytes()
  slowly = outcome_of(keys.map(key => copy key.bytes), 300ms)
  expect outcome_of([bytes], 0s) == slowly
  expect outcome_of(bytes.map(byte => List.filled(1, byte)), 5ms) == slowly
}

test "Esc cancels a form even if Tab arrives with it" with scenarios {
  on_machine(() => {
    var club = examples.three_event_meet()
    program = start_on(club)
    press(program, "\r", "Esc cancel")
    program.type_text("{escape}\taEvent 4\r")
    end_run(program, :keys("q"))
    club.add_event("Event 4", :open, :freestyle)
    expect read_file("meet.json") == club.to_json()
  })
}

test "Alt with a key cancels a form, and then counts as that key" with scenarios {
  on_machine(() => {
    program = start_on(examples.three_event_meet())
    press(program, "", "10 of 10 coming")
    squad_page = screen(program)
    press(program, "\rie", "Annie")
    press(program, "{escape}b", squad_page)
    press(program, "\rie", "Annie")
    press(program, "{escape}d", "Deleted Ann. Press u to undo.")
    press(program, "u", squad_page)
  })
}

test "the key after Esc does the same however soon it comes" with scenarios {
  key = each(any_keys + ["O", "P", "X"])
  on_machine(() => expect_same_at_any_speed(["\t", down, down, "\r", escape, key, "\r"]))
}

test "the same keys make the same meet, however fast they're pressed" (seed: u32) with scenarios {
  var rng = random.new(seed), keys = List<Text>()
  for _ in 0..3 {
    keys.extend(openings[rng.below(openings.size)])
    for _ in 0..rng.below(3) { keys.push(any_keys[rng.below(any_keys.size)]) }
    keys.push(escape)
    for _ in 0..rng.below(3) { keys.push(["[", "]", "1"][rng.below(3)]) }
    for _ in 0..rng.below(4) { keys.push(any_keys[rng.below(any_keys.size)]) }
  }

  on_machine(() => expect_same_at_any_speed(keys))
}
