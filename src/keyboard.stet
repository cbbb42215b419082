// Tells the Esc key from the start of a terminal's sequence, such as an arrow's Esc [ A.
//
// Keys that are pressed while the program is busy all arrive together, so this goes by the bytes
// that follow and not by their timing. term_ui's `uses_alt: false` isn't enough, since it still
// loses an Esc before [ or ], which move an event or a team.
import screen_io { ScreenIo }
import tasks

const escape: u8 = 0x1b

// This is Esc in kitty's keyboard protocol, which term_ui reads as Esc whatever follows it.
const escape_key = "\x1b[27u"
const paste_start = "\x1b[200~"
const paste_end = "\x1b[201~"

type Meaning = key | sequence | unsure

const digits = ascii_set("0123456789")

// No shortcut is one of these, so after Esc [ or Esc O they come from the terminal.
const sequence_marks = ascii_set_where(char => char is 'A'..='Z' | '~' | '^' | '$' | ':'..='@')

// What an Esc is, given all the bytes that have arrived after it.
fn meaning_before(next: [u8]) -> Meaning {
  match next {
    [] | ['[', '['] => :unsure
    ['[', '[', 'A'..='E', ..] => :sequence  // F1 to F5 on Linux's console
    ['O', 'a'..='d', ..] => :sequence       // Ctrl and an arrow in rxvt
    ['[' | 'O', ..] => {
      mark = next.get(next.skip(1, digits)) else return :unsure
      if sequence_marks.has(mark) { :sequence } else { :key }
    }
    else => :key
  }
}

// The bytes on their way from the terminal to term_ui.
pub type Backlog {
  ready: List<u8> = [],
  // An Esc and what has followed it, while that could still be either.
  held: List<u8> = [],
  // What was held when the wait for more ran out, until more comes.
  given_up: List<u8> = [],
  is_pasting: Bool = false,
}

pub shared port Typed = Backlog { add, patience, give_up, next }

pub fn Backlog.new() -> Backlog { Backlog {} }

fn Backlog.add(edit self, arrived: [u8]) {
  // A paste is still one if its start was held up, or its text would be taken as shortcuts.
  rejoined = concat([replace(edit @given_up, []), arrived])
  bytes = concat([
    replace(edit @held, []),
    if rejoined.starts_with(paste_start) { rejoined } else { arrived },
  ])
  for at, byte in bytes {
    if byte != escape {
      @ready.push(byte)
      continue
    }

    if bytes[at..].starts_with(paste_start) { @is_pasting = true }
    if bytes[at..].starts_with(paste_end) { @is_pasting = false }
    match meaning_before(bytes[at + 1..]) {
      :unsure => return @held.extend(bytes[at..])
      :key if not @is_pasting => @ready.extend(escape_key)
      else => @ready.push(byte)
    }
  }
}

// How long to wait for the rest of a sequence, if one may have begun. These are term_ui's own
// times.
fn Backlog.patience(self) -> Duration? {
  if @held.is_empty() or @is_pasting { return none }
  if @held.size <= 2 { 50ms } else { 1s }
}

// Nothing more has come, so what's held was typed.
fn Backlog.give_up(edit self) {
  @given_up = replace(edit @held, [])
  @ready.extend(@given_up.replace([escape], escape_key))
}

fn Backlog.next(edit self, max_bytes: Size) -> List<u8> {
  bytes = copy @ready.first_items(max_bytes)
  @ready.remove_range(0, bytes.size)
  bytes
}

// Wraps the terminal's own provider, so that what's read has each Esc key spelled out.
pub data Keyboard {}

pub Keyboard is ScreenIo {
  forward size, palette, is_full_screen, hold, release, draw, write, wait_for_resize, suspend

  fn read(self, max_bytes: Size) -> ScreenIo.read {
    while not tasks.is_canceled() {
      ready = Typed.next(max_bytes)
      if not ready.is_empty() { return :bytes(ready) }

      // A timer mustn't interrupt this short wait, or it might never run out.
      patience = Typed.patience()
      answer = if patience is some(time) {
        tasks.uncanceled(time, () => ScreenIo.read(max_bytes))
      } else {
        ScreenIo.read(max_bytes)
      }

      match answer {
        :bytes(arrived) => Typed.add(arrived)
        :timed_out if patience is not none => Typed.give_up()
        else => return answer
      }
    }

    :canceled
  }
}
