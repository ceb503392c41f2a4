// A slow model of the rules on which windows a schedule gets. It takes each day's window from
// window.stet, but keep it apart from the slots and the rounding, which are what it checks.
import time
import ./samples
import ./schedule { Schedule, Shift }
import ./sun { Position }
import ./utc { Day, MonthDay }
import ./validity { Validity }
import ./window

// How a validity's schedule should turn out. A refusal has the date that it names.
pub type Verdict =
  | accepted(List<(Int, Int)>)
  | stray_date(MonthDay)
  | outside(Int)
  | bad_window(Day)
  | overlap(Int, Int)
  | no_windows
  | only_days_off
  | closed_up(Int)
  | moved_to_day_off(Int)
  | moved_from_day_off(Int)

// It looks at a week more on each side of the validity, and may leave out any window, and not just
// the first or the last.
pub fn model(position: Position, period: Validity, typed: Schedule) -> Verdict {
  dates = (period.start / 1440, (period.end - 1) / 1440)
  calendar = utc.date(dates.0).through(utc.date(dates.1))
  for date in typed.excepted {
    if not calendar.any(each => is_on(date, each)) { return :stray_date(date) }
  }

  var due = List<Asked>(), lost = List<Asked>(), off = List<Asked>()
  for at, shift in typed.shifts {
    for day in dates.0 - 7..dates.1 + 7 {
      date = window.nominal_start(position, shift.hours, day) / 1440
      if is_off(typed, shift, utc.date(date)) {
        off.push(asked_on(position, typed, at, day))
        continue
      }

      reaches_in =
        date < dates.0 <= day and window.nominal_end(position, shift.hours, day) > period.start
      if not (dates.0 <= date <= dates.1 or reaches_in) { continue }

      asked = asked_on(position, typed, at, day)
      if reaches_in and asked.end is none { lost.push(asked) } else { due.push(asked) }
    }
  }

  var kept = List<Asked>()
  for asked in due.sorted_by(each => each.start) {
    start = asked.start
    is_date_used = due.any(other => not other.is_outside(period) and other.uses(start / 1440))
    starts_again = typed.shifts.size == 1
      and due.any(other => start < other.start < period.end and other.start / 1440 == start / 1440)
    if asked.is_outside(period) and (is_date_used or starts_again) { continue }

    end = asked.end else return :bad_window(asked.named)
    if start < period.start or end > period.end { return :outside(start) }
    if kept.first_where(each => each.end is some(until) and until > start) is some(other) {
      return :overlap(other.start, start)
    }

    kept.push(asked)
  }

  if kept.is_empty() {
    daily = Schedule {
      shifts: typed.shifts.flat_map(shift => samples.every_day(shift.hours).shifts),
    }

    would_help = typed != daily and model(position, period, daily) != :no_windows
    return if would_help { :only_days_off } else { :no_windows }
  }

  first_lost = lost.min_by(each => each.start) else return model_rounding(period, typed, kept + off)
  :bad_window(first_lost.named)
}

// Moves each time by the sun inward a minute at a time, until the clock shows a multiple.
// `exact` has the windows that were kept, and those of the days off.
fn model_rounding(period: Validity, typed: Schedule, exact: [Asked]) -> Verdict {
  step: Int = typed.step else 1
  var moved = List<(Int, Int)>()
  for asked in exact.sorted_by(each => (each.start, each.shift_index)) {
    (opens, shift) = (asked.start, typed.shifts[asked.shift_index])
    var start = opens
    var end = asked.end else continue
    while shift.hours.start is not :clock(_) and start % 60 % step != 0 { start += 1 }
    while shift.hours.end is not :clock(_) and end % 60 % step != 0 { end -= 1 }
    ends_up_off = is_off(typed, shift, utc.date(start / 1440))
    if is_off(typed, shift, utc.date(opens / 1440)) {
      is_inside = start < end and start < period.end and end > period.start
      if is_inside and not ends_up_off { return :moved_from_day_off(opens) }
      continue
    }

    if end <= start { return :closed_up(opens) }
    if ends_up_off { return :moved_to_day_off(opens) }
    moved.push((start, end))
  }

  :accepted(moved)
}

// A window that's asked for, by the shift at this place in the schedule. `end` is none if it can't
// be made, and `named` is then the date that its refusal names.
data Asked { shift_index: Size, start: Int, end: Int?, named: Day = 0 }

fn asked_on(position: Position, typed: Schedule, shift_index: Size, day: Day) -> Asked {
  start = window.nominal_start(position, typed.shifts[shift_index].hours, day)
  found = window.on_day(position, typed.shifts[shift_index].hours, day) catch problem {
    return Asked { shift_index, start, end: none, named: date_named(problem) }
  }

  Asked { shift_index, start, end: found.end }
}

fn Asked.is_outside(self, period: Validity) -> Bool {
  @start >= period.end or (@end is some(end) and end <= period.start)
}

fn Asked.uses(self, date: Day) -> Bool {
  @start / 1440 == date or (@end is some(end) and end / 1440 == date)
}

pub fn date_named(problem: window.Problem) -> Day {
  match problem {
    :no_event(_, date, _, _) => date
    :not_after_start(start, _) | :too_long(start, _) => start / 1440
  }
}

pub fn is_off(typed: Schedule, shift: Shift, date: time.Date) -> Bool {
  not shift.weekdays.any(weekday => Int(weekday) + 1 == date.weekday())
    or typed.excepted.any(excepted => is_on(excepted, date))
}

fn is_on(date: MonthDay, on: time.Date) -> Bool { (date.month, date.day) == (on.month, on.day) }
