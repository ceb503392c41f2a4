// Places, times, schedules and checks that several modules' tests share.
import ./catalog
import ./draft
import ./schedule { Hours, Schedule, Shift }
import ./sun { Position }
import ./utc { Day, Minute }
import ./validity { Validity }

// These come from the built-in catalog, so a test's times are the ones that the program shows.
pub const london = position_of("EGLL")
pub const los_angeles = position_of("KLAX")
pub const sydney = position_of("YSSY")
pub const singapore = position_of("WSSS")
pub const dhaka = position_of("VGHS")
pub const tromso = position_of("ENTC")
pub const svalbard = position_of("ENSB")

fn position_of(code: Str) -> Position {
  found = catalog.parse(catalog.built_in).identify(code) else panic("it's in the catalog")
  found.position()
}

// Generated floats are rarely in range, so generated places are whole degrees.
pub data Place { north: Int where -90 <= it <= 90, east: Int where -180 <= it <= 180 }

pub fn Place.position(self) -> Position {
  Position { latitude: F64(@north), longitude: F64(@east) }
}

pub type NoticeDay = Int where 10_957 <= it < 47_482

pub fn day(date: Str) -> Day { utc.day_of(validity.parse_time("{date} 0000")) }

pub fn between(start: Str, end: Str) -> Validity {
  validity.parse_end(end, validity.parse_time(start))
}

// Returns each window as its day of the month and its times, or else the refusal.
pub fn outcome(position: Position, from: Str, until: Str, line: Str) -> Text {
  period = between(from, until)
  typed = schedule.parse(line)
  drafted = draft.plan(position, period, typed) catch refusal {
    return refusal.message(position, period)
  }

  drafted.windows.map(each => "{utc.date(each.day()).day} {each.clock_range()}").join(", ")
}

pub fn every_day(hours: Hours) -> Schedule {
  Schedule { shifts: [Shift { weekdays: copy utc.Weekday.all[..], hours }] }
}

pub fn hours_of(line: Str) -> Hours {
  shifts = schedule.parse(line).shifts
  expect shifts.size == 1
  shifts[0].hours
}

// A sunrise is the first minute of daylight, and a sunset the last. This only asks whether the sun
// is up, so it shares nothing with the program's search for them, or with the claims' `happens_at`.
pub fn is_event_at(position: Position, event: sun.Event, minute: Minute) -> Bool {
  dark = minute + if event is :sunrise { -1 } else { 1 }
  sun.is_up(position, minute) and not sun.is_up(position, dark)
}

pub type Few<T> = List<T> where 1 <= it.size <= 3
