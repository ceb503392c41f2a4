// A schedule's windows over a whole validity, or the reason why it's refused.
import ./schedule { Hours }
import ./sun { Position }
import ./utc { Day }
import ./validity { Validity }
import ./window { Window }

pub type Draft { pub readonly validity: Validity, pub readonly windows: List<Window> }
  claim not @windows.is_empty()
  claim every each in @windows { @validity.start <= each.start and each.end <= @validity.end }
  // The windows are in order, and none is there twice.
  claim every j in 0..@windows.size {
    every i in 0..j { @windows[i].start < @windows[j].start }
  }
  // No two windows overlap, though one may start at the minute when another ends.
  claim every j in 0..@windows.size {
    every i in 0..j { @windows[i].end <= @windows[j].start }
  }

pub type Refusal =
  | outside(Window)
  | bad_window(window.Problem)
  | overlap(earlier: Window, later: Window)
  | no_windows

// A day is due a window if that would start on a UTC date that the validity touches. Far enough
// east, a day's sun rises on the UTC date before. So one of the validity's own days is also due if
// its window starts earlier and runs into the validity.
spec fn is_due(position: Position, validity: Validity, schedule: Hours, day: Day) -> Bool {
  from = validity.start.floor_div(1440) * 1440
  until = validity.end.ceil_div(1440) * 1440
  window.nominal_start(position, schedule, day) returns _
    and window.nominal_start(position, schedule, day) < until
    and (from <= window.nominal_start(position, schedule, day)
      or (from <= day * 1440
        and window.on_day(position, schedule, day) returns found
        and found.end > validity.start))
}

// One of the validity's own days has a window that would start earlier and run into the validity.
// If that window can't be made, the day isn't due, but it's refused all the same.
spec fn is_early(position: Position, validity: Validity, schedule: Hours, day: Day) -> Bool {
  from = validity.start.floor_div(1440) * 1440
  window.nominal_start(position, schedule, day) returns _
    and window.nominal_start(position, schedule, day) < from <= day * 1440
    and window.nominal_end(position, schedule, day) returns _
    and window.nominal_end(position, schedule, day) > validity.start
}

spec fn is_same_date(a: Int, b: Int) -> Bool { a.floor_div(1440) == b.floor_div(1440) }

// Returns the windows in order, or fails for the earliest one that can't be allowed. An early day
// whose window can't be made is the last fault to be named, as its date may be before the validity.
pub fn plan(position: Position, validity: Validity, schedule: Hours) -> Draft {
  claim if succeeds { result.validity == validity }

  // Each window is the one that was asked for on some day, so none is trimmed to fit.
  claim if succeeds {
    every each in result.windows {
      any day: Day {
        each.is_for(schedule, position, day)
          and window.on_day(position, schedule, day) returns found
          and found == each
      }
    }
  }

  // Of all the days there are, each that's due has its window. The only ones that may be left out
  // are wholly outside the validity, on a date that another window uses.
  claim if succeeds {
    every day: Day {
      if is_due(position, validity, schedule, day) {
        start = window.nominal_start(position, schedule, day)
        (any each in result.windows {
          each.start == start and each.is_for(schedule, position, day)
        })
          or (start >= validity.end
            and any each in result.windows { is_same_date(each.end, start) })
          or (window.on_day(position, schedule, day) returns early
            and early.end <= validity.start
            and any each in result.windows { is_same_date(each.start, start) })
      }
    }
  }

  // Whatever the rule on days, a start that comes while the notice is valid is never passed over,
  // and nor is a sunrise or a sunset that's missing then.
  claim if succeeds and schedule.start is :clock(clock) {
    every minute in validity.start..validity.end {
      if minute.floor_mod(1440) == clock {
        any each in result.windows { each.start == minute }
      }
    }
  }

  claim if succeeds and schedule.start is :sun(event, offset) {
    every day: Day {
      if sun.occurrence(position, event, day) returns found
          and validity.start <= found.minute + offset < validity.end {
        found.missing is none and any each in result.windows { each.start == found.minute + offset }
      }
    }
  }

  // None of the validity's own days loses a window that would reach into the validity, whether or
  // not that window can be made.
  claim if succeeds {
    every day in validity.start.floor_div(1440)..validity.end.ceil_div(1440) {
      if window.nominal_start(position, schedule, day) returns start
          and window.nominal_end(position, schedule, day) returns end
          and start < validity.end
          and end > validity.start {
        any each in result.windows { each.start == start and each.end == end }
      }
    }
  }

  // A refusal is true of a day that's due, or early.
  claim if fails Refusal.outside(each) {
    (any day: Day {
      each.is_for(schedule, position, day) and is_due(position, validity, schedule, day)
    }) and (each.start < validity.start or each.end > validity.end)
  }

  claim if fails Refusal.bad_window(problem) {
    any day: Day {
      problem.is_real(schedule, position, day)
        and (is_due(position, validity, schedule, day)
          or is_early(position, validity, schedule, day))
    }
  }

  claim if fails Refusal.overlap(earlier, later) {
    earlier.start < later.start < earlier.end
      and (any day: Day {
        earlier.is_for(schedule, position, day) and is_due(position, validity, schedule, day)
      })
      and any day: Day {
        later.is_for(schedule, position, day) and is_due(position, validity, schedule, day)
      }
  }

  claim if fails Refusal.no_windows {
    every day: Day { not is_due(position, validity, schedule, day) }
  }

  var windows = List<Window>()
  days = scheduled_days(position, validity, schedule)
  for at, day in days {
    invariant windows.size == at
    invariant every i, each in windows {
      each.is_for(schedule, position, days[i])
        and each.start == window.nominal_start(position, schedule, days[i])
        and window.on_day(position, schedule, days[i]) returns _
        and each == window.on_day(position, schedule, days[i])
        and validity.start <= each.start
        and each.end <= validity.end
    }

    invariant every j in 0..windows.size {
      every i in 0..j { windows[i].end <= windows[j].start }
    }

    found = window_of(position, schedule, day)
    if found.start < validity.start or found.end > validity.end { fail Refusal.outside(found) }
    if windows.last() is some(previous) and found.start < previous.end {
      fail Refusal.overlap(previous, found)
    }

    windows.push(found)
  }

  // A start inside the validity is on a day that's due, and that can't be left out.
  prove if schedule.start is :clock(clock) {
    every minute in validity.start..validity.end {
      if minute.floor_mod(1440) == clock {
        is_due(position, validity, schedule, minute.floor_div(1440))
          and window.nominal_start(position, schedule, minute.floor_div(1440)) == minute
          and days.has(minute.floor_div(1440))
      }
    }
  }

  prove if schedule.start is :sun(event, offset) {
    every day: Day {
      if sun.occurrence(position, event, day) returns found
          and validity.start <= found.minute + offset < validity.end {
        is_due(position, validity, schedule, day)
          and window.nominal_start(position, schedule, day) == found.minute + offset
          and days.has(day)
      }
    }
  }

  if windows.is_empty() { fail Refusal.no_windows }
  check_early_days(position, validity, schedule)
  Draft { validity, windows }
}

// Fails for the first early day whose window can't be made.
fn check_early_days(position: Position, validity: Validity, schedule: Hours) {
  claim if succeeds {
    every day: Day {
      if is_early(position, validity, schedule, day) { is_due(position, validity, schedule, day) }
    }
  }

  claim if fails refusal {
    refusal is :bad_window(problem) and any day: Day {
      problem.is_real(schedule, position, day) and is_early(position, validity, schedule, day)
    }
  }

  first_date = validity.first_day()
  for day in first_date..first_date + search_days {
    if utc.day_of(window.nominal_start(position, schedule, day)) < first_date
        and window.nominal_end(position, schedule, day) > validity.start {
      _ = window_of(position, schedule, day)
    }
  }
}

fn window_of(position: Position, schedule: Hours, day: Day) -> Window {
  window.on_day(position, schedule, day) catch problem { fail Refusal.bad_window(problem) }
}

// With its offset, a sun term is never this many dates from its solar day.
const search_days = 3

spec fn is_rising(days: [Day]) -> Bool {
  every j in 0..days.size {
    every i in 0..j { days[i] < days[j] }
  }
}

// Returns the days that are due. Where the sun rises or sets near midnight UTC, a date can have two
// windows, or none.
fn due_days(position: Position, validity: Validity, schedule: Hours) -> List<Day> {
  claim is_rising(result)
  claim every day in result { is_due(position, validity, schedule, day) }

  claim every day: Day {
    if is_due(position, validity, schedule, day) { result.has(day) }
  }

  first_date = validity.first_day()
  last_date = validity.last_day()
  var days = List<Day>()
  for day in first_date - search_days..=last_date + search_days {
    date = utc.day_of(window.nominal_start(position, schedule, day))
    is_under_way = date < first_date <= day
      and end_of(position, schedule, day) is some(end)
      and end > validity.start
    if first_date <= date <= last_date or is_under_way { days.push(day) }
  }

  days
}

// Returns the days that are due, less any whose window is wholly outside the validity on a date
// that its neighbor already uses.
fn scheduled_days(position: Position, validity: Validity, schedule: Hours) -> List<Day> {
  claim is_rising(result)
  claim every day in result { is_due(position, validity, schedule, day) }

  claim every day: Day {
    if is_due(position, validity, schedule, day) {
      start = window.nominal_start(position, schedule, day)
      result.has(day)
        or (start >= validity.end
          and result.last() is some(last)
          and end_of(position, schedule, last) is some(end)
          and end.floor_div(1440) >= start.floor_div(1440))
        or (end_of(position, schedule, day) is some(end)
          and end <= validity.start
          and result.first() is some(first)
          and is_same_date(window.nominal_start(position, schedule, first), validity.start))
    }
  }

  var days = due_days(position, validity, schedule)

  // The last date can have two such windows.
  while days is [.., previous, last]
      and window.nominal_start(position, schedule, last) >= validity.end
      and end_of(position, schedule, previous) is some(end)
      and utc.day_of(end) >= validity.last_day() {
    _ = days.pop()
  }

  if days is [first, second, ..]
      and utc.day_of(window.nominal_start(position, schedule, second)) == validity.first_day()
      and end_of(position, schedule, first) is some(end)
      and end <= validity.start {
    _ = days.remove(0)
  }

  days
}

// Returns none if the day has no valid window. If it's due, it's then kept for `plan` to refuse.
fn end_of(position: Position, schedule: Hours, day: Day) -> utc.Minute? {
  found = window.on_day(position, schedule, day) catch _ { return none }
  found.end
}

pub fn Refusal.message(self, validity: Validity) -> Text {
  match self {
    :outside(found) => {
      limit = if found.start < validity.start {
        "starts before the validity does, at {utc.format(validity.start)}"
      } else {
        "ends after the validity does, at {utc.format(validity.end)}"
      }

      "The window of {utc.date(found.day())}, {found.clock_range()}, {limit}."
    }
    :bad_window(:no_event(day, event, why)) =>
      "There's no {event.name} on {utc.date(day)}: {why.description}."
    :bad_window(:not_after_start(start, end)) =>
      "The window of {utc.date(utc.day_of(start))} wouldn't end after it starts: it would run from "
        + "{utc.format(start)} to {utc.format(end)}."
    :bad_window(:too_long(start, end)) =>
      "The window of {utc.date(utc.day_of(start))} would last 24 hours or more: it would run from "
        + "{utc.format(start)} to {utc.format(end)}."
    :overlap(earlier, later) =>
      "The window of {utc.date(earlier.day())}, {earlier.clock_range()}, and that of "
        + "{utc.date(later.day())}, {later.clock_range()}, overlap."
    :no_windows => "No window starts on {utc.date(validity.first_day())}, the validity's only date."
  }
}
