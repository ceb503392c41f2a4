// One day's window: the two terms of its hours, turned into minutes at the aerodrome.
import ./reading
import ./schedule { Offset, Hours, Term }
import ./sun { Occurrence, Position }
import ./utc { Day, Minute }

// A notice gives a window as two clock times, so it has to be shorter than a day.
pub type Window { pub readonly start: Minute, pub readonly end: Minute }
  claim @start < @end < @start + utc.minutes_per_day

// In `no_event`, `date` is the UTC date on which the local day's missing event would be.
pub type Problem =
  | no_event(local_day: Day, date: Day, event: sun.Event, why: sun.Polar)
  | not_after_start(start: Minute, end: Minute)
  | too_long(start: Minute, end: Minute)

pub fn Window.new(start: Minute, end: Minute) -> Window {
  claim succeeds == (start < end < start + utc.minutes_per_day)
  claim if succeeds { result.start == start and result.end == end }

  if end <= start { fail Problem.not_after_start(start, end) }
  if end - start >= utc.minutes_per_day { fail Problem.too_long(start, end) }
  Window { start, end }
}

// A window's date is the UTC date on which it starts.
pub fn Window.day(self) -> Day { utc.day_of(@start) }

pub fn Window.clock_range(self) -> Text {
  claim reading.times_in(result) == (@start.floor_mod(1440), @end.floor_mod(1440))
  claim reading.is_word(result)

  "{utc.format_clock(@start)}-{utc.format_clock(@end)}"
}

// Between a clock time and a sun term, an end that's less than this long before the start is a
// window that has closed up, and not one of nearly a day.
const leeway_minutes = 6 * 60

// A sun term only ever stands for a sunrise or a sunset that really happens.
pub spec fn is_time_of(term: Term, position: Position, minute: Int) -> Bool {
  match term {
    :clock(clock) => minute.floor_mod(1440) == clock
    :sun(event, offset) => sun.happens_at(position, event, minute - offset)
  }
}

// The minute is one that the term could stand for on `day`, and on no other day. That's a UTC date
// for a clock time, and a local solar day for a sun term.
pub spec fn is_on_day(term: Term, position: Position, day: Int, minute: Int) -> Bool {
  match term {
    :clock(clock) => minute == day * 1440 + clock
    :sun(event, offset) => sun.belongs_to(position, event, day, minute - offset)
  }
}

// Between a clock time and a sun term, the end is the first one after this.
spec fn end_comes_after(hours: Hours, start: Int) -> Int {
  if hours.says_next { start } else { start - 360 }
}

// From `start`, the event of the local solar day `last` is the one that ends the window of `day`.
spec fn is_end_day(hours: Hours, position: Position, day: Int, start: Int, last: Day) -> Bool {
  match (hours.start, hours.end) {
    (_, :clock(_)) => false
    (:clock(_), :sun(event, offset)) => {
      after = end_comes_after(hours, start)
      sun.occurrence(position, event, last) returns _
        and sun.occurrence(position, event, last).minute + offset > after
        and every earlier: Day {
          if earlier < last and sun.occurrence(position, event, earlier) returns passed {
            passed.minute + offset <= after
          }
        }
    }
    (:sun(:sunrise, _), :sun(:sunset, _)) => last == day
    (:sun(:sunset, _), :sun(:sunrise, _)) => last == day + 1
    else => last == if hours.says_next { day + 1 } else { day }
  }
}

// The end is the one that goes with `start`, and not another day's.
spec fn is_paired(hours: Hours, position: Position, day: Int, start: Int, end: Int) -> Bool {
  after = end_comes_after(hours, start)
  match (hours.start, hours.end) {
    (:clock(_), :clock(_)) => if hours.says_next {
      start < end <= start + 1440
    } else {
      start <= end < start + 1440
    }
    (:sun(_, _), :clock(_)) => after < end <= after + 1440
    (_, :sun(_, _)) => (hours.start is :sun(_, _) or after < end) and any last: Day {
      is_end_day(hours, position, day, start, last) and is_on_day(hours.end, position, last, end)
    }
  }
}

// These are the two times that the hours ask for on `day`.
spec fn asks_for(hours: Hours, position: Position, day: Int, start: Int, end: Int) -> Bool {
  is_time_of(hours.start, position, start)
    and is_time_of(hours.end, position, end)
    and is_on_day(hours.start, position, day, start)
    and is_paired(hours, position, day, start, end)
}

pub spec fn Window.is_for(self, hours: Hours, position: Position, day: Int) -> Bool {
  asks_for(hours, position, day, @start, @end)
}

spec fn needs(term: Term, event: sun.Event) -> Bool { term is :sun(used, _) and used == event }

// What the problem says of the hours on `day` is true.
pub spec fn Problem.is_real(self, hours: Hours, position: Position, day: Int) -> Bool {
  match self {
    :no_event(local_day, date, event, why) => (needs(hours.start, event)
        and local_day == day
        and sun.is_lacking(position, event, day, date, why))
      or (needs(hours.end, event)
        and is_end_day(hours, position, day, nominal_start(position, hours, day), local_day)
        and sun.is_lacking(position, event, local_day, date, why))
    :not_after_start(start, end) => asks_for(hours, position, day, start, end) and end <= start
    :too_long(start, end) => asks_for(hours, position, day, start, end) and end >= start + 1440
  }
}

// Returns the window of `day`, which is a UTC date if the hours start at a clock time, and
// otherwise a local solar day.
pub fn on_day(position: Position, hours: Hours, day: Day) -> Window {
  claim if succeeds { result.is_for(hours, position, day) }
  claim if succeeds { result.start == nominal_start(position, hours, day) }
  claim if succeeds { result.end == nominal_end(position, hours, day) }
  claim if succeeds and hours.start is :sun(event, _) {
    sun.occurrence(position, event, day).missing is none
  }

  claim if fails problem { problem.is_real(hours, position, day) }

  // With a clock time at either end, NEXT always gives an end that's after the start.
  claim if fails Problem.not_after_start(_, _) {
    not hours.says_next or (hours.start is :sun(_, _) and hours.end is :sun(_, _))
  }

  // From a clock time, it doesn't run past another day's event, or stretch one that has closed up.
  claim if succeeds and hours.start is :clock(_) and hours.end is :sun(event, offset) {
    every other: Day {
      if sun.occurrence(position, event, other) returns found {
        not (end_comes_after(hours, result.start) < found.minute + offset < result.end)
      }
    }
  }

  start = time_of(position, hours.start, day).actual()
  end = time_of(position, hours.end, end_day(position, hours, day, start)).actual()
  prove asks_for(hours, position, day, start, end)
  Window(start, end)
}

// Returns where `on_day` starts its window, or about where it would if the sun's event is missing.
pub fn nominal_start(position: Position, hours: Hours, day: Day) -> Minute {
  claim is_on_day(hours.start, position, day, result)

  time_of(position, hours.start, day).nominal
}

// Returns where `on_day` ends its window, or where it would if the window can't be made.
pub fn nominal_end(position: Position, hours: Hours, day: Day) -> Minute {
  claim is_paired(hours, position, day, nominal_start(position, hours, day), result)
  claim if hours.end is :clock(clock) { result.floor_mod(1440) == clock }
  claim if hours.end is :sun(event, offset) {
    any last: Day {
      is_end_day(hours, position, day, nominal_start(position, hours, day), last)
        and sun.occurrence(position, event, last) returns _
        and result == sun.occurrence(position, event, last).minute + offset
    }
  }

  start = nominal_start(position, hours, day)
  time_of(position, hours.end, end_day(position, hours, day, start)).nominal
}

// Returns the day whose clock time, sunrise or sunset ends the window of `day`.
fn end_day(position: Position, hours: Hours, day: Day, start: Minute) -> Day {
  claim if hours.end is :sun(_, _) { is_end_day(hours, position, day, start, result) }

  leeway = if hours.says_next { 0 } else { leeway_minutes }
  match (hours.start, hours.end) {
    (:clock(from), :clock(to)) => if from == to and not hours.says_next {
      day
    } else {
      utc.day_of(utc.next_at(to, start))
    }
    (:sun(_, _), :clock(to)) => utc.day_of(utc.next_at(to, start - leeway))
    (:clock(_), :sun(event, offset)) => first_day_after(position, event, offset, start - leeway)
    (:sun(from, _), :sun(event, _)) => {
      is_overnight = if from == event { hours.says_next } else { from is :sunset }
      if is_overnight { day + 1 } else { day }
    }
  }
}

// When a term comes on some day. If its sunrise or sunset is missing, `problem` says so, and
// `nominal` counts from the noon or midnight when the sun comes closest.
data TermTime { nominal: Minute, problem: Problem? = none }

// Fails if the sunrise or sunset is missing.
fn TermTime.actual(self) -> Minute {
  if @problem is some(problem) { fail problem }
  @nominal
}

fn time_of(position: Position, term: Term, day: Day) -> TermTime {
  claim is_on_day(term, position, day, result.nominal)
  claim if term is :sun(event, offset) {
    sun.occurrence(position, event, day) returns _
      and result.nominal == sun.occurrence(position, event, day).minute + offset
  }

  claim if result.problem is some(:no_event(local_day, date, lacking, why)) {
    needs(term, lacking) and local_day == day and sun.is_lacking(position, lacking, day, date, why)
  }

  match term {
    :clock(clock) => TermTime { nominal: utc.midnight(day) + clock }
    :sun(event, offset) => {
      Occurrence { minute, missing } = sun.occurrence(position, event, day)
      problem = missing.map(why => Problem.no_event(day, utc.day_of(minute), event, why))
      TermTime { nominal: minute + offset, problem }
    }
  }
}

// Returns the first solar day whose event, with its offset, comes after `after`.
fn first_day_after(position: Position, event: sun.Event, offset: Offset, after: Minute) -> Day {
  claim sun.occurrence(position, event, result) returns _
    and sun.occurrence(position, event, result).minute + offset > after
  claim every earlier: Day {
    if earlier < result and sun.occurrence(position, event, earlier) returns found {
      found.minute + offset <= after
    }
  }

  var day = utc.day_of(after - offset) - 2  // An event can be two UTC dates after its solar day.
  while sun.occurrence(position, event, day).minute + offset <= after { day += 1 }
  day
}
