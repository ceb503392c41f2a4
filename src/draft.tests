// Drawn tests that check a plan by looking at every minute. The examples are beside the modules
// that they're about, and in first_and_last_dates.tests.
import ./samples { NoticeDay, is_event_at, london, outcome }
import ./schedule { Hours }
import ./utc { ClockTime }
import ./validity { NoticeTime }

type Length = Int where 1 <= it <= 8 * 1440

// Tries every minute of the validity's dates as a start.
test "each clock time on the validity's dates starts a window, unless it's left out" (
  first: NoticeDay,
  starts_at: ClockTime,
  length: Length,
  from: ClockTime,
  to: ClockTime,
) {
  start = first * 1440 + starts_at
  end = validity.NoticeTime.of(start + length) else return
  duration = (to - from + 1440) % 1440

  var expected = List<(Int, Int)>()
  for minute in first * 1440..end.round_up(1440) {
    is_date_used = expected.any(((_, until)) => until / 1440 == minute / 1440)
    if minute % 1440 == from and not (minute >= end and is_date_used) {
      expected.push((minute, minute + duration))
    }
  }

  fits = duration > 0 and expected.all(((opens, closes)) => start <= opens and closes <= end)
  daily = samples.every_day(Hours { start: :clock(from), end: :clock(to) })
  drafted = plan(london, Validity { start, end }, daily) catch _ {
    expect not fits
    return
  }

  expect fits and drafted.windows.map(each => (each.start, each.end)) == expected
}

type StartOffset = Int where -999 <= it <= 998

// Looks at every minute, so it shares none of the search for days.
test "each sunrise or sunset in the validity starts a window, anywhere" (
  place: samples.Place,
  first: NoticeDay,
  event: sun.Event,
  offset: StartOffset,
) {
  position = place.position()
  end = validity.NoticeTime.of((first + 3) * 1440) else return
  period = Validity { start: first * 1440, end }
  daily = samples.every_day(Hours { start: :sun(event, offset), end: :sun(event, offset + 1) })
  drafted = plan(position, period, daily) catch refusal {
    expect refusal is :bad_window(_, :no_event(_, _, _, _)) and place.north.abs() >= 65
    return
  }

  var expected = List<Int>()
  for minute in period.start..period.end {
    if is_event_at(position, event, minute - offset) { expected.push(minute) }
  }

  expect drafted.windows.map(each => each.start) == expected
}

fn has_event(position: Position, event: sun.Event, from: Int, until: Int) -> Bool {
  for minute in from..until {
    if is_event_at(position, event, minute) { return true }
  }

  false
}

// Reads the refusal as a person would, and looks at every minute of the day that it names.
fn expect_true_of_the_sun(position: Position, event: sun.Event, refusal: Str) {
  if not refusal.starts_with("There's no ") { return }
  (what, _) = refusal.cut(':')
  (form, some(date)) = what.cut_last(' ') else panic("it names a date")
  named = samples.day(date)
  if form == "There's no {event.name} on" {
    expect (refusal, has_event(position, event, named * 1440, (named + 1) * 1440))
      == (refusal, false)
    return
  }

  expect form == "There's no {event.name} for the local day of"
  lacking = sun.occurrence(position, event, named)
  expect lacking.missing is some(why) and refusal.ends_with(": {why.description}.")
  midnight = lacking.minute.round_down(1440)
  expect has_event(position, event, midnight, midnight + 1440)
}

type PolarLatitude = Int where 66 <= it <= 90
type Meridian = Int where -180 <= it <= 180

test "no refusal denies a sunrise or a sunset that happens, as a polar day begins or ends" (
  degrees: PolarLatitude,
  is_south: Bool,
  east: Meridian,
  event: sun.Event,
) {
  position = samples.Place { north: if is_south { -degrees } else { degrees }, east }.position()
  for day in samples.day("2027-01-01")..samples.day("2028-01-01") {
    today = sun.occurrence(position, event, day)
    if today.missing == sun.occurrence(position, event, day + 1).missing { continue }
    for date in day - 1..=day + 2 {
      for line in ["{event.term}-{event.term}+1", "0000 to next {event.term}"] {
        refusal = outcome(position, "{utc.date(date)} 0000", "{utc.date(date)} 2359", line)
        expect_true_of_the_sun(position, event, refusal)
      }
    }
  }
}
