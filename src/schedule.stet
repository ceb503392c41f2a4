// The schedule, as it's typed:
//
//     schedule = [days] hours {hours} {"," days hours {hours}} ["EXC" dates {dates}] ["ROUND" step]
//     days     = "DLY" | "DAILY" | weekdays {weekdays}
//     weekdays = weekday ["-" weekday]
//     hours    = term ["-" | "TO"] ["NEXT"] term
//     term     = clock | ("SR" | "SS") [("+" | "-" | "PLUS" | "MINUS") minutes]
//     dates    = month range {range}
//     range    = day ["-" day]
//     step     = "5" | "10" | "15" | "30"
//
// A clock time has four digits and an offset at most three, which tells SR-0800 from SR-30.
import time
import ./sun
import ./utc { ClockTime, MonthDay, Weekday }

pub type Offset = Int where -999 <= it <= 999

pub type Term = clock(ClockTime) | sun(sun.Event, Offset)

// One window, as it's typed. `says_next` is true if the end was written with NEXT.
pub data Hours { start: Term, end: Term, says_next: Bool = false }

// One of a part's windows, with that part's days. Parts count from 1, as typed.
pub data Shift { weekdays: List<Weekday>, hours: Hours, part: Int = 1 }

// ROUND moves times by the sun to a multiple of this many minutes.
pub type RoundStep = Int where it is 5 | 10 | 15 | 30

// Both lists are in the order typed.
pub data Schedule { shifts: List<Shift>, excepted: List<MonthDay> = [], step: RoundStep? = none }

pub table Reason | message: Str {
  no_days        | "Expected days: DLY, or weekdays such as MON-FRI or SAT SUN."
  no_weekday     | "Expected a weekday, from MON to SUN."
  no_start       | "Expected a start: SR, SS, or a UTC time such as 0800. Its days may come first."
  no_end         | "Expected an end: SR, SS, or a UTC time such as 1600."
  bad_clock      | "A time is HHMM or HH:MM, from 0000 to 2359."
  bad_offset     | "Expected an offset in minutes, of up to three digits, as in SR+30."
  trailing       | "Expected another window, a comma and other days, EXC or ROUND."
  no_month       | "Expected a month, as in EXC MAR 26-29 APR 02."
  bad_day        | "Expected a day that the month has, of two digits, as in APR 02."
  backward       | "A range of days can't run backward."
  after_dates    | "Expected another day or month. Only ROUND may follow the excepted dates."
  bad_step       | "Expected a step of 5, 10, 15 or 30 minutes, as in ROUND 15."
  after_step     | "Expected nothing more. ROUND comes once, and last."
}

// The bytes of the line that can't be read. If the line stops too soon, it's the empty end of it.
pub data Unreadable { start: Size, end: Size, reason: Reason }

pub fn parse(line: Str) -> Schedule {
  var reader = Reader { line }
  first_days = reader.days() else every_weekday()
  var part = 1
  var shifts = reader.shifts(part, first_days)
  while reader.eat(",") {
    part += 1
    days = reader.days() else fail reader.peek().unreadable(:no_days)
    shifts.append(reader.shifts(part, days))
  }

  has_dates = reader.eat("EXC")
  excepted: List<MonthDay> = if has_dates { reader.dates() } else { [] }
  step: RoundStep? = if reader.eat("ROUND") { reader.step() } else { none }

  rest = reader.peek()
  if not rest.text.is_empty() {
    if step is not none { fail rest.unreadable(:after_step) }
    fail rest.unreadable(if has_dates { :after_dates } else { :trailing })
  }

  Schedule { shifts, excepted, step }
}

fn every_weekday() -> List<Weekday> { copy Weekday.all[..] }

// Returns what to mark in a line that's still being typed: a mistake, but not a mere beginning.
pub fn mistake_so_far(line: Str) -> Unreadable? {
  for word in words {
    for at in 0..=word.size {
      if mistake(line + word[at..]) is none { return none }
    }
  }

  mistake(line)
}

// The ending of one of these finishes any token that can be finished.
const words: List<Text> = ["DLY", "DAILY", "SR", "SS", "PLUS", "MINUS", "TO", "NEXT", "EXC"]
  + ["ROUND", "000", "1", "9"]
  + utc.months
  + Weekday.all.map(weekday => "{weekday.word}")

// Returns the text that can't be read, unless the line only stops too soon.
fn mistake(line: Str) -> Unreadable? {
  _ = parse(line) catch problem {
    return if problem.start < line.size { problem } else { none }
  }

  none
}

// A run of letters, a run of digits and colons, or one other character. It's empty at the end.
data Token { start: Size, text: Str }

fn Token.end(self) -> Size { @start + @text.size }

fn Token.is_number(self) -> Bool { @text.get(0) is some('0'..='9') }

fn Token.is_offset(self) -> Bool { @text.size <= 3 and @text.parse_digits(10) is not none }

fn Token.unreadable(self, reason: Reason) -> Unreadable {
  Unreadable { start: @start, end: @end(), reason }
}

const blanks = ascii_set(" \t")
const letters = ascii_set_where(byte => byte.is_letter())
const numerals = ascii_set("0123456789:")

fn token_at(line: Str, from: Size) -> Token {
  start = line.bytes.skip(from, blanks)
  (first, size) = line.bytes.decode_char(start) else return Token { start, text: "" }
  end = match first {
    'a'..='z' | 'A'..='Z' => line.bytes.skip(start, letters)
    '0'..='9' => line.bytes.skip(start, numerals)
    else => start + size
  }

  Token { start, text: line[start..end] }
}

type Reader { line: Str, at: Size = 0 }

fn Reader.peek(self) -> Token { token_at(@line, @at) }

fn Reader.eat(edit self, word: Str) -> Bool {
  token = @peek()
  if not token.text.equals_no_case_ascii(word) { return false }
  @at = token.end()
  true
}

// Returns none if the line has no days here.
fn Reader.days(edit self) -> List<Weekday>? {
  if @eat("DLY") or @eat("DAILY") { return every_weekday() }

  var days = List<Weekday>()
  while @weekday() is some(first) {
    last = if @eat("-") { @weekday() else fail @peek().unreadable(:no_weekday) } else { first }
    for later in 0..=(Int(last) - Int(first)).floor_mod(7) {
      days.push_unique(Weekday.all[(Int(first) + later) % 7])
    }
  }

  if days.is_empty() { none } else { days }
}

fn Reader.weekday(edit self) -> Weekday? {
  for weekday in Weekday.all {
    if @eat(weekday.word) { return weekday }
  }

  none
}

// Reads a part's windows.
fn Reader.shifts(edit self, part: Int, weekdays: [Weekday]) -> List<Shift> {
  var shifts = List<Shift>()
  while shifts.is_empty() or @is_at_term() {
    shifts.push(Shift { weekdays, hours: @hours(), part })
  }

  shifts
}

fn Reader.is_at_term(self) -> Bool {
  token = @peek()
  token.is_number() or sun.Event.all.any(event => token.text.equals_no_case_ascii(event.term))
}

fn Reader.hours(edit self) -> Hours {
  start = @term(:no_start)
  _ = @eat("-") or @eat("TO")
  says_next = @eat("NEXT")
  Hours { start, end: @term(:no_end), says_next }
}

fn Reader.term(edit self, if_absent: Reason) -> Term {
  for event in sun.Event.all {
    if @eat(event.term) { return :sun(event, @offset()) }
  }

  token = @peek()
  if not token.is_number() { fail token.unreadable(if_absent) }
  clock = utc.parse_clock(token.text) else fail token.unreadable(:bad_clock)
  @at = token.end()
  :clock(clock)
}

fn Reader.offset(edit self) -> Offset {
  if @eat("+") or @eat("PLUS") { return @minutes() }

  // A dash with no minutes after it joins the start to the end.
  has_minutes = token_at(@line, @peek().end()).is_offset()
  if @eat("MINUS") or (has_minutes and @eat("-")) { -@minutes() } else { 0 }
}

fn Reader.minutes(edit self) -> Offset {
  token = @peek()
  if not token.is_offset() { fail token.unreadable(:bad_offset) }
  @at = token.end()
  token.text.parse_digits(10) else panic("an offset is digits")
}

fn Reader.dates(edit self) -> List<MonthDay> {
  var dates = List<MonthDay>()
  var month = @month() else fail @peek().unreadable(:no_month)
  loop {
    first = @day(month)
    last = if @eat("-") { @day(month, from: first) } else { first }
    for day in first..=last { dates.push_unique(MonthDay { month, day }) }
    if not @peek().is_number() { month = @month() else return dates }
  }
}

fn Reader.month(edit self) -> time.Month? {
  for at, word in utc.months {
    if @eat(word) { return at + 1 }
  }

  none
}

// It has every date that any year has.
const leap_year = 2000

fn Reader.day(edit self, month: time.Month, from: time.Day = 1) -> time.Day {
  token = @peek()
  day = token.text.parse_digits(10) else fail token.unreadable(:bad_day)
  if token.text.size != 2 or not (1 <= day <= time.days_in_month(leap_year, month)) {
    fail token.unreadable(:bad_day)
  }

  if day < from { fail token.unreadable(:backward) }
  @at = token.end()
  day
}

fn Reader.step(edit self) -> RoundStep {
  for step in [5, 10, 15, 30] {
    if @eat("{step}") { return step }
  }

  fail @peek().unreadable(:bad_step)
}
