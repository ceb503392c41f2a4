// UTC to the minute, which is all that a notice can say.
import time
import ./reading

pub type Minute = Int  // Minutes since 1970 began.
pub type Day = Int     // Days since 1970 began.

pub const minutes_per_day = 1440

// A time of day, in minutes after midnight.
pub type ClockTime = Int where 0 <= it < minutes_per_day

pub fn day_of(minute: Minute) -> Day { minute.floor_div(minutes_per_day) }

pub fn midnight(day: Day) -> Minute { day * minutes_per_day }

pub fn clock_time(minute: Minute) -> ClockTime { minute.floor_mod(minutes_per_day) }

// Returns the first minute after `after` at which the clock shows `clock`.
pub fn next_at(clock: ClockTime, after: Minute) -> Minute {
  claim after < result <= after + minutes_per_day
  claim clock_time(result) == clock

  same_day = midnight(day_of(after)) + clock
  if same_day > after { same_day } else { same_day + minutes_per_day }
}

pub fn date(day: Day) -> time.Date { time.Date.from_day_number(day) }

pub const months: List<Text> = [
  "JAN", "FEB", "MAR", "APR", "MAY", "JUN", "JUL", "AUG", "SEP", "OCT", "NOV", "DEC",
]

// A date in any year.
pub data MonthDay { month: time.Month, day: time.Day }

pub fn month_day(day: Day) -> MonthDay {
  calendar = date(day)
  MonthDay { month: calendar.month, day: calendar.day }
}

pub table Weekday | word: Str {
  monday          | "MON"
  tuesday         | "TUE"
  wednesday       | "WED"
  thursday        | "THU"
  friday          | "FRI"
  saturday        | "SAT"
  sunday          | "SUN"
}

pub fn weekday(day: Day) -> Weekday {
  claim reading.weekday_in(result.word) == reading.weekday_on(day)

  Weekday.all[(day + 3).floor_mod(7)]  // 1970 began on a Thursday.
}

// Reads HHMM or HH:MM.
pub fn parse_clock(text: Str) -> ClockTime? {
  digits = if text.size == 5 and text[2] == ':' { text.replace(":", "") } else { copy text }
  if digits.size != 4 { return none }
  number = try digits.parse_digits(10)
  if number % 100 >= 60 { return none }
  ClockTime.of(number / 100 * 60 + number % 100)
}

// Formats the minute's time of day as HHMM.
pub fn format_clock(minute: Minute) -> Text {
  claim reading.clock_in(result) == minute.floor_mod(1440) and reading.is_word(result)

  clock = clock_time(minute)
  proof two_digits(clock / 60)
  proof two_digits(clock % 60)
  "{(clock / 60).zero_pad(2)}{(clock % 60).zero_pad(2)}"
}

pub proof fn two_digits(number: Int) {
  require 0 <= number < 100
  claim zero_padded(number, 2).size == 2 and zero_padded(number, 2).parse_digits(10) == number
  claim reading.is_word(zero_padded(number, 2))
}

// Formats a minute as in 2027-01-10 0630.
pub fn format(minute: Minute) -> Text {
  claim reading.minute_in(result) == minute

  "{date(day_of(minute))} {format_clock(minute)}"
}

expect parse_clock("0630") == 390 and parse_clock("23:59") == 1439
expect format(midnight(20_828) + 390) == "2027-01-10 0630"

test "what isn't a clock time is refused" {
  expect parse_clock(each("", "630", "2400", "0660", "6:30", "063:0", "+630", "06:3:", "é30"))
    is none
}

test "weekdays agree with the calendar" (day: time.DayNumber) {
  expect Int(weekday(day)) + 1 == date(day).weekday()
}

test "a clock time reads back" (clock: ClockTime) {
  expect parse_clock(format_clock(clock)) == clock
}
