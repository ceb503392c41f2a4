// What a schedule text means to someone who has only the text and the notice's validity, and what
// a day or a time in the table means.
//
// This is for claims, and never runs. It shares no code with the writers, so that one slip can't
// change both.
import time
import ./validity { Validity }

// Minutes since 1970 began.
pub spec data Span { start: Int, end: Int }

// A date as the text gives it, which may not be in the calendar.
pub spec data Named { year: Int, month: Int, day: Int }

// Returns the windows that the text names, with a none for anything in it that can't be read.
pub spec fn windows_in(text: [u8], validity: Validity) -> List<Span?> {
  opening = time.date_of_epoch_day(validity.start.floor_div(1440))
  lines = text.parts('\n')
  if lines[lines.size - 1].size > 0 { return [none] }
  lines[..lines.size - 1].flat_map(line => line_windows(line, opening))
}

// Returns the dates that the text names, as often as it names them.
pub spec fn dates_named(text: [u8], validity: Validity) -> List<Named> {
  opening = time.date_of_epoch_day(validity.start.floor_div(1440))
  lines = text.parts('\n')
  lines[..lines.size - 1].flat_map(line => line_dates(line, opening))
}

// A line is some dates, and then some pairs of times. Each of its dates has each pair.
pub spec fn line_windows(line: [u8], opening: time.Date) -> List<Span?> {
  words = line.parts(' ')
  if not (0 < times_begin(words) < words.size) { return [none] }
  line_dates(line, opening).flat_map(date => spans_on(date, words[times_begin(words)..]))
}

pub spec fn line_dates(line: [u8], opening: time.Date) -> List<Named> {
  words = line.parts(' ')
  dates_in(words[..times_begin(words)], opening).dates
}

// A pair of times is longer than any word of a date.
pub spec fn times_begin(words: [[u8]]) -> Int {
  words.find_where(word => word.size > 5) else words.size
}

pub spec fn spans_on(date: Named, pairs: [[u8]]) -> List<Span?> {
  pairs.map(pair => span_in(date, pair))
}

pub spec fn span_in(date: Named, pair: [u8]) -> Span? {
  (opens, closes) = try times_in(pair)
  span_on(date, opens, closes)
}

// An end that isn't later on the clock is on the next day.
pub spec fn span_on(date: Named, opens: Int, closes: Int) -> Span? {
  Named { year, month, day } = date
  if not (0 <= year <= 9999 and 1 <= month <= 12 and 1 <= day <= time.month_length(year, month)) {
    return none
  }

  midnight = time.epoch_day(time.Date { year, month, day }) * 1440
  Span { start: midnight + opens, end: midnight + closes + if closes <= opens { 1440 } else { 0 } }
}

// YYYY-MM-DD HHMM
pub spec fn minute_in(cell: [u8]) -> Int? {
  if cell.size != 15 or cell[10] != ' ' { return none }
  time.epoch_day(try time.parsed_date(cell[..10])) * 1440 + try clock_in(cell[11..])
}

// HHMM-HHMM
pub spec fn times_in(word: [u8]) -> (Int, Int)? {
  if word.size != 9 or word[4] != '-' { return none }
  (try clock_in(word[..4]), try clock_in(word[5..]))
}

// HHMM
pub spec fn clock_in(digits: [u8]) -> Int? {
  if digits.size != 4 { return none }
  hours = try digits[..2].parse_digits(10)
  minutes = try digits[2..].parse_digits(10)
  if hours < 24 and minutes < 60 { hours * 60 + minutes } else { none }
}

// The dates on a line so far, and the year and the month that were last named there.
pub spec data Dates { year: Int? = none, month: Int = 0, dates: List<Named> = [] }

pub spec fn dates_in(words: [[u8]], opening: time.Date) -> Dates {
  last = words.last() else return Dates {}
  dates_in(words[..words.size - 1], opening).followed_by(last, opening)
}

// A word is a month, a year, a day, or a range of days.
pub spec fn Dates.followed_by(self, word: [u8], opening: time.Date) -> Dates {
  if month_in(word) is some(month) { return Dates { ..self, month } }
  if word.size == 4 and word.parse_digits(10) is some(year) { return Dates { ..self, year } }
  (first, last) = days_in(word)
    else return Dates { ..self, dates: @dates + [Named { year: 0, month: 0, day: 0 }] }

  more = range_list(first, last + 1).map(day => date_of(@year, @month, day, opening))
  Dates { ..self, dates: @dates + more }
}

// A date with no year is the first such date on or after `opening`.
pub spec fn date_of(year: Int?, month: Int, day: Int, opening: time.Date) -> Named {
  has_passed = month < opening.month or (month == opening.month and day < opening.day)
  Named { year: year else (if has_passed { opening.year + 1 } else { opening.year }), month, day }
}

// DD or DD-DD
pub spec fn days_in(word: [u8]) -> (Int, Int)? {
  if not (word.size == 2 or (word.size == 5 and word[2] == '-')) { return none }
  first = try word[..2].parse_digits(10)
  last = try word[word.size - 2..].parse_digits(10)
  if first <= last { (first, last) } else { none }
}

pub spec fn month_in(word: [u8]) -> Int? {
  if word.size != 3 { return none }
  match (word[0], word[1], word[2]) {
    ('J', 'A', 'N') => 1
    ('F', 'E', 'B') => 2
    ('M', 'A', 'R') => 3
    ('A', 'P', 'R') => 4
    ('M', 'A', 'Y') => 5
    ('J', 'U', 'N') => 6
    ('J', 'U', 'L') => 7
    ('A', 'U', 'G') => 8
    ('S', 'E', 'P') => 9
    ('O', 'C', 'T') => 10
    ('N', 'O', 'V') => 11
    ('D', 'E', 'C') => 12
    else => none
  }
}

// Monday is 0.
pub spec fn weekday_in(word: [u8]) -> Int? {
  if word.size != 3 { return none }
  match (word[0], word[1], word[2]) {
    ('M', 'O', 'N') => 0
    ('T', 'U', 'E') => 1
    ('W', 'E', 'D') => 2
    ('T', 'H', 'U') => 3
    ('F', 'R', 'I') => 4
    ('S', 'A', 'T') => 5
    ('S', 'U', 'N') => 6
    else => none
  }
}

// Day 20,878 is 2027-03-01, a Monday.
pub spec fn weekday_on(day: Int) -> Int { (day - 20_878).floor_mod(7) }

// The word has nothing that would end it or its line.
pub spec fn is_word(word: [u8]) -> Bool {
  every byte in word { byte > ' ' }
}
