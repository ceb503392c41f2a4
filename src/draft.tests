import ./samples { NoticeDay, between, dhaka, london, sydney, tromso }
import ./utc { ClockTime }

// Returns each window as its day of the month and its times, or else the refusal.
fn outcome(position: Position, from: Str, until: Str, line: Str) -> Text {
  period = between(from, until)
  typed = schedule.parse(line)
  drafted = plan(position, period, typed) catch refusal { return refusal.message(period) }
  drafted.windows.map(each => "{utc.date(each.day()).day} {each.clock_range()}").join(", ")
}

test "windows may touch both ends of the validity" {
  expect outcome(london, "2701100800", "2701121600", "0800-1600")
    == "10 0800-1600, 11 0800-1600, 12 0800-1600"
  expect outcome(london, "2701100000", "2701120000", "SR+30-SS") == "10 0835-1614, 11 0834-1615"
}

test "a minute outside is refused, with its date" {
  expect outcome(london, "2701100801", "2701121600", "0800-1600")
    == "The window of 2027-01-10, 0800-1600, starts before the validity does, at 2027-01-10 0801."
  expect outcome(london, "2701100800", "2701121559", "0800-1600")
    == "The window of 2027-01-12, 0800-1600, ends after the validity does, at 2027-01-12 1559."
}

test "a first or last day that misses the validity altogether is refused, and not dropped" {
  expect outcome(london, "2701101700", "2701122359", "SR-SS")
    .starts_with("The window of 2027-01-10")
  expect outcome(london, "2701100000", "2701120700", "SR-SS")
    .starts_with("The window of 2027-01-12")
}

test "the last night may end on the validity's last morning" {
  expect outcome(london, "2701102200", "2701120600", "2200-0600") == "10 2200-0600, 11 2200-0600"
  expect outcome(sydney, "2701091800", "2701111000", "SR-SS") == "9 1855-0910, 10 1856-0910"
  expect outcome(london, "2701102200", "2701120559", "2200-0600")
    .starts_with("The window of 2027-01-11")
  expect outcome(london, "2701102200", "2701122359", "2200-0600")
    .starts_with("The window of 2027-01-12")
}

test "the first date with no sunrise is named" {
  expect outcome(tromso, "2711200000", "2712100000", "SR-SS")
    == "There's no sunrise on 2027-11-28: the sun stays down."
  expect outcome(tromso, "2706100000", "2706200000", "SR-SS")
    == "There's no sunrise on 2027-06-10: the sun stays up."
}

test "a validity may end just before the polar night" {
  expect outcome(tromso, "2711260000", "2711272359", "SR-SS").count(", ") == 1
}

test "the day on which a window closes up is named" {
  expect outcome(london, "2712100000", "2712200000", "SR-0800")
    == "The window of 2027-12-14 wouldn't end after it starts: it would run from 2027-12-14 0800 "
      + "to 2027-12-14 0800."
}

// The sunset of 23 October is within seconds of 1126, and our formula puts it just before.
test "a sunrise that drifts across midnight UTC is neither lost nor doubled" {
  expect outcome(dhaka, "2703210000", "2703251300", "SR-SS")
    == "21 0003-1209, 22 0002-1210, 23 0001-1210, 24 0000-1210, 24 2359-1211"
  expect outcome(dhaka, "2710210000", "2710251300", "SR-SS")
    == "21 2359-1126, 23 0000-1125, 24 0000-1125, 25 0001-1124"
  expect outcome(dhaka, "2710220000", "2710222359", "SR-SS")
    == "No window starts on 2027-10-22, the validity's only date."
}

test "a validity can start or end between two sunrises of one date" {
  expect outcome(dhaka, "2703240000", "2703241300", "SR-SS") == "24 0000-1210"
  expect outcome(dhaka, "2703241300", "2703251300", "SR-SS") == "24 2359-1211"
}

type Length = Int where 1 <= it <= 8 * 1440

// Tries every minute of the validity's dates as a start, as NOTES.md words the rule.
test "clock times match a slow model" (
  first: NoticeDay,
  starts_at: ClockTime,
  length: Length,
  from: ClockTime,
  to: ClockTime,
) {
  start = first * 1440 + starts_at
  end = validity.NoticeTime.of(start + length) else return
  duration = (to - from + 1440) % 1440

  var expected = List<(Int, Int)>()
  for minute in first * 1440..end.round_up(1440) {
    is_date_used = expected.any(((_, until)) => until / 1440 == minute / 1440)
    if minute % 1440 == from and not (minute >= end and is_date_used) {
      expected.push((minute, minute + duration))
    }
  }

  fits = duration > 0 and expected.all(((opens, closes)) => start <= opens and closes <= end)
  daily = Schedule { start: :clock(from), end: :clock(to) }
  drafted = plan(london, Validity { start, end }, daily) catch _ {
    expect not fits
    return
  }

  expect fits and drafted.windows.map(each => (each.start, each.end)) == expected
}

type Shift = Int where -999 <= it <= 998

// Looks at every minute, so it shares none of the search for days.
test "each sunrise or sunset in the validity starts a window, anywhere" (
  place: samples.Place,
  first: NoticeDay,
  event: sun.Event,
  offset: Shift,
) {
  position = place.position()
  end = validity.NoticeTime.of((first + 3) * 1440) else return
  period = Validity { start: first * 1440, end }
  daily = Schedule { start: :sun(event, offset), end: :sun(event, offset + 1) }
  drafted = plan(position, period, daily) catch refusal {
    expect refusal is :bad_window(:no_event(_, _, _)) and place.north.abs() >= 65
    return
  }

  var expected = List<Int>()
  for minute in period.start..period.end {
    dark = minute - offset + if event is :sunrise { -1 } else { 1 }
    if sun.is_up(position, minute - offset) and not sun.is_up(position, dark) {
      expected.push(minute)
    }
  }

  expect drafted.windows.map(each => each.start) == expected
}
