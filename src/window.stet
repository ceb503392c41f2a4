// One day's window: the schedule's two terms, turned into minutes at the aerodrome.
import ./schedule { Offset, Schedule, Term }
import ./sun { Occurrence, Position }
import ./utc { Day, Minute }

// A notice gives a window as two clock times, so it has to be shorter than a day.
pub type Window { pub readonly start: Minute, pub readonly end: Minute }
  claim @start < @end < @start + utc.minutes_per_day

pub type Problem =
  | no_event(day: Day, event: sun.Event, why: sun.Polar)
  | not_after_start(start: Minute, end: Minute)
  | too_long(start: Minute, end: Minute)

pub fn Window.new(start: Minute, end: Minute) -> Window {
  claim succeeds == (start < end < start + utc.minutes_per_day)
  claim if succeeds { result.start == start and result.end == end }

  if end <= start { fail Problem.not_after_start(start, end) }
  if end - start >= utc.minutes_per_day { fail Problem.too_long(start, end) }
  Window { start, end }
}

// A window's date is the UTC date on which it starts.
pub fn Window.day(self) -> Day { utc.day_of(@start) }

pub fn Window.clock_range(self) -> Text { "{utc.format_clock(@start)}-{utc.format_clock(@end)}" }

// Between a clock time and a sun term, an end that's less than this long before the start is a
// window that has closed up, and not one of nearly a day.
const leeway_minutes = 6 * 60

// A sun term only ever stands for a sunrise or a sunset that really happens.
pub spec fn is_time_of(term: Term, position: Position, minute: Int) -> Bool {
  match term {
    :clock(clock) => minute.floor_mod(1440) == clock
    :sun(event, offset) => sun.happens_at(position, event, minute - offset)
  }
}

pub spec fn Window.follows(self, schedule: Schedule, position: Position) -> Bool {
  is_time_of(schedule.start, position, @start) and is_time_of(schedule.end, position, @end)
}

// Returns the window of `day`, which is a UTC date if the schedule starts at a clock time, and
// otherwise a local solar day.
pub fn on_day(position: Position, schedule: Schedule, day: Day) -> Window {
  claim if succeeds { result.follows(schedule, position) }

  start = match schedule.start {
    :clock(clock) => utc.midnight(day) + clock
    :sun(event, offset) => time_of(position, event, day) + offset
  }

  leeway = if schedule.says_next { 0 } else { leeway_minutes }
  end = match (schedule.start, schedule.end) {
    (:clock(from), :clock(to)) => if from == to { start } else { utc.next_at(to, start) }
    (:sun(_, _), :clock(to)) => utc.next_at(to, start - leeway)
    (:clock(_), :sun(event, offset)) =>
      time_of(position, event, first_day_after(position, event, offset, start - leeway)) + offset
    (:sun(from, _), :sun(event, offset)) => {
      is_overnight = if from == event { schedule.says_next } else { from is :sunset }
      time_of(position, event, if is_overnight { day + 1 } else { day }) + offset
    }
  }

  Window(start, end)
}

// Returns where `on_day` starts its window, or about where it would if the sun's event is missing.
pub fn nominal_start(position: Position, schedule: Schedule, day: Day) -> Minute {
  match schedule.start {
    :clock(clock) => utc.midnight(day) + clock
    :sun(event, offset) => sun.occurrence(position, event, day).minute + offset
  }
}

fn time_of(position: Position, event: sun.Event, day: Day) -> Minute {
  Occurrence { minute, missing } = sun.occurrence(position, event, day)
  if missing is some(why) { fail Problem.no_event(utc.day_of(minute), event, why) }
  minute
}

// Returns the first solar day whose event, with its offset, comes after `after`.
fn first_day_after(position: Position, event: sun.Event, offset: Offset, after: Minute) -> Day {
  var day = utc.day_of(after - offset) - 2  // An event can be two UTC dates after its solar day.
  while sun.occurrence(position, event, day).minute + offset <= after { day += 1 }
  day
}
