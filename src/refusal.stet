// The reasons why a schedule is refused, and what the person is told about each.
import ./schedule { Hours }
import ./sun { Position }
import ./utc { Minute, MonthDay }
import ./validity { Validity }
import ./window { Window }

pub type Refusal =
  | stray_date(MonthDay)
  | outside(Window)
  | bad_window(hours: Hours, problem: window.Problem)
  | overlap(earlier: Window, later: Window)
  | no_windows
  | only_days_off
  | closed_up(exact: Window, start: Minute, end: Minute)
  | moved_to_day_off(exact: Window, start: Minute)
  | moved_from_day_off(exact: Window, start: Minute)

pub fn Refusal.message(self, position: Position, validity: Validity) -> Text {
  match self {
    :stray_date(date) =>
      "{utc.months[date.month - 1]} {date.day.zero_pad(2)} isn't in the validity."
    :outside(found) => {
      limit = if found.start < validity.start {
        "starts before the validity does, at {utc.format(validity.start)}"
      } else {
        "ends after the validity does, at {utc.format(validity.end)}"
      }

      "The window of {utc.date(found.day())}, {found.clock_range()}, {limit}."
    }
    :bad_window(_, :no_event(local_day, date, event, why)) => {
      when = if sun.happens_on(position, event, date) {
        "for the local day of {utc.date(local_day)}"
      } else {
        "on {utc.date(date)}"
      }

      "There's no {event.name} {when}: {why.description}."
    }
    :bad_window(_, :not_after_start(start, end)) =>
      "The window of {utc.date(utc.day_of(start))} wouldn't end after it starts: it would run from "
        + "{utc.format(start)} to {utc.format(end)}."
    :bad_window(_, :too_long(start, end)) =>
      "The window of {utc.date(utc.day_of(start))} would last 24 hours or more: it would run from "
        + "{utc.format(start)} to {utc.format(end)}."
    :overlap(earlier, later) =>
      "The window of {utc.date(earlier.day())}, {earlier.clock_range()}, and that of "
        + "{utc.date(later.day())}, {later.clock_range()}, overlap."
    :no_windows => "No window starts on {utc.date(validity.first_day())}, the validity's only date."
    :only_days_off => "No window falls on the days asked for."
    :closed_up(exact, start, end) =>
      "The window of {utc.date(exact.day())}, {exact.clock_range()}, wouldn't end after it starts "
        + "once it's rounded: it would run from {utc.format(start)} to {utc.format(end)}."
    :moved_to_day_off(exact, start) =>
      "The window of {utc.date(exact.day())}, {exact.clock_range()}, would start on a day off once "
        + "it's rounded, at {utc.format(start)}."
    :moved_from_day_off(exact, start) =>
      "The window of {utc.date(exact.day())}, {exact.clock_range()}, starts on a day off, but "
        + "would start on a working day once it's rounded, at {utc.format(start)}."
  }
}

pub fn Refusal.advice(self) -> Str {
  if self is :bad_window(hours, :not_after_start(_, _)) and is_mixed(hours) {
    "If every window is meant to run on to the next such time, write \"next\" before the end."
  } else {
    "Change the schedule, or type \"back\" to change the validity."
  }
}

// One end is a clock time, and the other is by the sun.
fn is_mixed(hours: Hours) -> Bool { (hours.start is :clock(_)) != (hours.end is :clock(_)) }
