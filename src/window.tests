import ./samples { day, hours_of, is_event_at, london, los_angeles, sydney, tromso }

fn shown(position: Position, line: Str, date: Str = "2027-01-10") -> Text {
  window = on_day(position, hours_of(line), day(date))
  "{utc.format(window.start)} to {utc.format(window.end)}"
}

// The sun's times in these tests were worked out separately, to the second, and then rounded.
test "offsets move the sun's times" {
  expect shown(london, "SR-SS") == "2027-01-10 0805 to 2027-01-10 1614"
  expect shown(london, "SR+30-SS-15") == "2027-01-10 0835 to 2027-01-10 1559"
  expect shown(london, "SR-30-SR+30") == "2027-01-10 0735 to 2027-01-10 0835"
}

test "a window that crosses midnight UTC is one window" {
  expect shown(london, "2200-0600") == "2027-01-10 2200 to 2027-01-11 0600"
  expect shown(london, "SS-0600") == "2027-01-10 1614 to 2027-01-11 0600"
  expect shown(london, "SS-SR") == "2027-01-10 1614 to 2027-01-11 0804"
  expect shown(london, "2200-SR") == "2027-01-10 2200 to 2027-01-11 0804"
  expect shown(los_angeles, "SR-SS") == "2027-01-10 1500 to 2027-01-11 0103"
  expect shown(sydney, "SR-SS") == "2027-01-09 1855 to 2027-01-10 0910"
  expect shown(sydney, "2200-SS") == "2027-01-10 2200 to 2027-01-11 0910"
}

test "a window that has closed up isn't stretched into the next day" {
  line = each("SR-0800", "SR-0805", "1700-SS", "SR+300-SS-300", "SS-SS", "SR+5-SR", "0800-0800")
  expect shown(london, line) fails Problem.not_after_start(_, _)
}

test "NEXT asks for the long window" {
  expect shown(london, "SR to next 0800") == "2027-01-10 0805 to 2027-01-11 0800"
  expect shown(london, "1700 to next SS") == "2027-01-10 1700 to 2027-01-11 1615"
  expect shown(london, "SR to next SR-60") == "2027-01-10 0805 to 2027-01-11 0704"
  expect shown(london, "SR to next SS") == shown(london, "SR-SS")
}

test "an end six hours before the start is the next day's" {
  expect shown(london, "SR-0206") fails Problem.not_after_start(_, _)
  expect shown(london, "SR-0205") == "2027-01-10 0805 to 2027-01-11 0205"
}

test "a window is shorter than a day" {
  expect shown(london, "0000-2359") == "2027-01-10 0000 to 2027-01-10 2359"
  line = each("SR-500-SS+500", "SR to next 0805", "0800 to next 0800")
  expect shown(london, line) fails :too_long(_, _)
}

test "a missing sunrise or sunset is refused, but only if the schedule needs it" {
  expect shown(tromso, "SR-1200") fails :no_event(_, _, :sunrise, :night)
  expect shown(tromso, "0800-SS") fails :no_event(_, _, :sunset, :night)
  expect shown(tromso, "SS-SR", "2027-06-21") fails :no_event(_, _, :sunset, :day)
  expect shown(tromso, "0800-1600") == "2027-01-10 0800 to 2027-01-10 1600"
}

fn would_end(position: Position, line: Str, date: Str) -> Text {
  utc.format(nominal_end(position, hours_of(line), day(date)))
}

// At Tromsø, noon is at 1051 on 10 January, and midnight at 2246 on 21 June.
test "a window that can't be made still has a time when it would end" {
  expect would_end(london, "SR to next 0805", "2027-01-10") == "2027-01-11 0805"
  expect would_end(tromso, "SR-1200", "2027-01-10") == "2027-01-10 1200"
  expect would_end(tromso, "SR-SS+30", "2027-01-10") == "2027-01-10 1121"
  expect would_end(tromso, "SR-SS", "2027-06-21") == "2027-06-21 2246"
}

fn is_at(term: Term, position: Position, minute: Minute) -> Bool {
  match term {
    :clock(clock) => minute % 1440 == clock
    :sun(event, offset) => is_event_at(position, event, minute - offset)
  }
}

// Looks at every minute after the start, so it shares none of the search for the end's day.
test "between a clock time and the sun, a window ends at the first chance" (
  place: samples.Place,
  on: samples.NoticeDay,
  clock: utc.ClockTime,
  event: sun.Event,
  offset: Offset,
  starts_at_clock: Bool,
  says_next: Bool,
) {
  position = place.position()
  terms: (Term, Term) = (:clock(clock), :sun(event, offset))
  (start, end) = if starts_at_clock { terms } else { (terms.1, terms.0) }
  window = on_day(position, Hours { start, end, says_next }, on) catch problem {
    is_justified = match problem {
      :no_event(_, _, _, _) => place.north.abs() >= 65
      :not_after_start(from, to) => not says_next and from - 360 < to <= from
      :too_long(from, to) => says_next and to - from >= 1440
    }

    expect is_justified
    return
  }

  expect is_at(start, position, window.start) and is_at(end, position, window.end)
  for minute in window.start + 1..window.end { expect not is_at(end, position, minute) }
}
