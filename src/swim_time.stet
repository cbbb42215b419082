// Swimming times, which are counted in hundredths of a second.

// The longest is 99:59.99.
pub type SwimTime = Int where 1 <= it < 600_000

// Reads 34, 34.5, 34.56 or 1:04.56.
pub fn parse(text: Str) -> SwimTime? {
  (whole, fraction) = text.cut('.')
  hundredths = if fraction is some(digits) {
    try two_digits(digits) * if digits.size == 1 { 10 } else { 1 }
  } else {
    0
  }

  SwimTime.of(try parse_seconds(whole) * 100 + hundredths)
}

fn parse_seconds(text: Str) -> Int? {
  (minutes, some(rest)) = text.cut(':') else return two_digits(text)
  seconds = try two_digits(rest)
  if rest.size != 2 or seconds >= 60 { return none }
  try two_digits(minutes) * 60 + seconds
}

fn two_digits(text: Str) -> Int? {
  if text.size > 2 { none } else { Int(try text.parse_digits(10)) }
}

// This takes any count of hundredths, since a team's total can pass the limit for one swimmer.
pub fn format(hundredths: Int) -> Text {
  seconds = hundredths / 100
  fraction = (hundredths % 100).zero_pad(2)
  if seconds < 60 { return "{seconds}.{fraction}" }
  "{seconds / 60}:{(seconds % 60).zero_pad(2)}.{fraction}"
}

test "a time is read with or without its minutes and hundredths" {
  expect parse("34") == 3400 and parse("34.5") == 3450 and parse("34.05") == 3405
  expect parse("1:04.56") == 6456 and parse("64.56") == 6456 and parse("99:59.99") == 599_999
}

test "a time that could be a slip of the finger is refused" {
  expect parse(
    each("", "0", "0.00", "34.", ".5", "34.567", "3456", "1:4", "1:60", "1.04.56", "-3", "+3")
  ) is none
}

expect format(3405) == "34.05" and format(6000) == "1:00.00"

test "a time reads back as it's shown" (time: SwimTime) { expect parse(format(time)) == time }
