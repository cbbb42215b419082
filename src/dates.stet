// Dates as Australians write them, with the day first.
import time { Date }

// Reads 14/3/1975 or 1975-03-14. A year needs all four digits, since in a Masters squad "30" could
// be in either century.
pub fn parse(text: Str) -> Date? {
  [day, month, year] = text.split('/').list() else return Date.parse(text)
  if year.size != 4 { return none }
  Date.of(try year.parse_digits(10), try month.parse_digits(10), try day.parse_digits(10))
}

pub fn format(date: Date) -> Text {
  "{date.day.zero_pad(2)}/{date.month.zero_pad(2)}/{date.year.zero_pad(4)}"
}

test "the day comes first, unless the year does" {
  expect parse("4/3/1975") == Date.of(1975, 3, 4)
  expect parse("1975-03-04") == Date.of(1975, 3, 4)
}

test "a date that's unclear or doesn't exist is refused" {
  expect parse(each("", "4/3/75", "3/14/1975", "29/2/2027", "4/3", "-4/3/1975", "1/2/3/2000"))
    is none
}

test "a date reads back as it's shown" (date: Date) { expect parse(format(date)) == date }
