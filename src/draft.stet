// A schedule's windows over a whole validity, or the reason why it's refused.
import ./schedule { Schedule }
import ./sun { Position }
import ./utc { Day }
import ./validity { Validity }
import ./window { Window }

pub type Draft { pub readonly validity: Validity, pub readonly windows: List<Window> }
  claim not @windows.is_empty()
  claim every each in @windows { @validity.start <= each.start and each.end <= @validity.end }

pub type Refusal = outside(Window) | bad_window(window.Problem) | no_windows

// Returns the windows in order, or fails for the earliest one that can't be allowed.
pub fn plan(position: Position, validity: Validity, schedule: Schedule) -> Draft {
  claim if succeeds { result.validity == validity }

  // Each day has a window, and none is trimmed to fit.
  claim if succeeds {
    result.windows.size == scheduled_days(position, validity, schedule).size
  }

  claim if succeeds {
    every each in result.windows {
      (any day: Day { each.is_for(schedule, position, day) })
    }
  }

  // A window that's called outside really is one of the schedule's, and really is outside.
  claim if fails Refusal.outside(each) {
    (any day: Day { each.is_for(schedule, position, day) })
      and (each.start < validity.start or each.end > validity.end)
  }

  var windows = List<Window>()
  for day in scheduled_days(position, validity, schedule) {
    found = window.on_day(position, schedule, day) catch problem {
      fail Refusal.bad_window(problem)
    }

    if found.start < validity.start or found.end > validity.end { fail Refusal.outside(found) }
    windows.push(found)
  }

  if windows.is_empty() { fail Refusal.no_windows }
  Draft { validity, windows }
}

// With its offset, a sun term is never this many dates from its solar day.
const search_days = 3

// Returns the days whose windows start on one of the validity's UTC dates. Where the sun rises or
// sets near midnight UTC, a date can have two such windows, or none.
fn scheduled_days(position: Position, validity: Validity, schedule: Schedule) -> List<Day> {
  first_date = validity.first_day()
  last_date = validity.last_day()
  var days = List<Day>()
  for day in first_date - search_days..=last_date + search_days {
    date = utc.day_of(window.nominal_start(position, schedule, day))
    if first_date <= date <= last_date { days.push(day) }
  }

  // A window that's wholly outside is left out if its neighbor already uses that date. The last
  // date can have two of them.
  while days is [.., previous, last]
      and window.nominal_start(position, schedule, last) >= validity.end
      and end_of(position, schedule, previous) is some(end)
      and utc.day_of(end) >= last_date {
    _ = days.pop()
  }

  if days is [first, second, ..]
      and utc.day_of(window.nominal_start(position, schedule, second)) == first_date
      and end_of(position, schedule, first) is some(end)
      and end <= validity.start {
    _ = days.remove(0)
  }

  days
}

// Returns none if the day has no valid window. That day is then kept, so that `plan` refuses it.
fn end_of(position: Position, schedule: Schedule, day: Day) -> utc.Minute? {
  found = window.on_day(position, schedule, day) catch _ { return none }
  found.end
}

pub fn Refusal.message(self, validity: Validity) -> Text {
  match self {
    :outside(found) => {
      limit = if found.start < validity.start {
        "starts before the validity does, at {utc.format(validity.start)}"
      } else {
        "ends after the validity does, at {utc.format(validity.end)}"
      }

      "The window of {utc.date(found.day())}, {found.clock_range()}, {limit}."
    }
    :bad_window(:no_event(day, event, why)) =>
      "There's no {event.name} on {utc.date(day)}: {why.description}."
    :bad_window(:not_after_start(start, end)) =>
      "The window of {utc.date(utc.day_of(start))} wouldn't end after it starts: it would run from "
        + "{utc.format(start)} to {utc.format(end)}."
    :bad_window(:too_long(start, end)) =>
      "The window of {utc.date(utc.day_of(start))} would last 24 hours or more: it would run from "
        + "{utc.format(start)} to {utc.format(end)}."
    :no_windows => "No window starts on {utc.date(validity.first_day())}, the validity's only date."
  }
}
