import ./samples {
  Few, NoticeDay, between, dhaka, is_event_at, london, los_angeles, singapore, svalbard, sydney,
  tromso,
}
import ./schedule { Hours, Shift }
import ./utc { ClockTime, Day, MonthDay, Weekday }
import ./validity { NoticeTime }

// Returns each window as its day of the month and its times, or else the refusal.
fn outcome(position: Position, from: Str, until: Str, line: Str) -> Text {
  period = between(from, until)
  typed = schedule.parse(line)
  drafted = plan(position, period, typed) catch refusal { return refusal.message(position, period) }
  drafted.windows.map(each => "{utc.date(each.day()).day} {each.clock_range()}").join(", ")
}

test "windows may touch both ends of the validity" {
  expect outcome(london, "2701100800", "2701121600", "0800-1600")
    == "10 0800-1600, 11 0800-1600, 12 0800-1600"
  expect outcome(london, "2701100000", "2701120000", "SR+30-SS") == "10 0835-1614, 11 0834-1615"
}

test "a minute outside is refused, with its date" {
  expect outcome(london, "2701100801", "2701121600", "0800-1600")
    == "The window of 2027-01-10, 0800-1600, starts before the validity does, at 2027-01-10 0801."
  expect outcome(london, "2701100800", "2701121559", "0800-1600")
    == "The window of 2027-01-12, 0800-1600, ends after the validity does, at 2027-01-12 1559."
}

test "a first or last day that misses the validity altogether is refused, and not dropped" {
  expect outcome(london, "2701101700", "2701122359", "SR-SS")
    .starts_with("The window of 2027-01-10")
  expect outcome(london, "2701100000", "2701120700", "SR-SS")
    .starts_with("The window of 2027-01-12")
}

test "a first day whose sunrise is on the UTC date before is refused, and not dropped" {
  expect outcome(sydney, "2701100000", "2701121000", "SR+30-SS")
    == "The window of 2027-01-09, 1925-0910, starts before the validity does, at 2027-01-10 0000."
  expect outcome(dhaka, "2710220000", "2710241300", "SR-SS")
    == "The window of 2027-10-21, 2359-1126, starts before the validity does, at 2027-10-22 0000."
  expect outcome(sydney, "2701100909", "2701111000", "SR-SS")
    .starts_with("The window of 2027-01-09")
  expect outcome(sydney, "2701100910", "2701111000", "SR-SS") == "10 1856-0910"
}

// 26 July is the last day of the midnight sun. It has no sunrise, and its sunset is at 2220.
test "a first day with no sunrise is refused, unless its window would already have ended" {
  expect outcome(tromso, each("2707260000", "2707262219"), "2707282200", "SR-SS")
    == "There's no sunrise on 2027-07-25: the sun stays up."
  expect outcome(tromso, "2707262220", "2707282200", "SR-SS") == "26 2323-2204, 27 2339-2151"
}

test "a first day whose window would be too long is refused" {
  expect outcome(sydney, "2707120000", "2707132059", "SR to next SR")
    == "The window of 2027-07-11 would last 24 hours or more: it would run from 2027-07-11 2100 "
      + "to 2027-07-12 2100."
  expect outcome(sydney, "2707122100", "2707132059", "SR to next SR") == "12 2100-2059"
}

test "any other fault is named before a first day whose window can't be made" {
  expect outcome(tromso, "2706100000", "2706122359", "SR-SS")
    == "There's no sunrise on 2027-06-10: the sun stays up."
  expect outcome(tromso, "2707260000", "2707282100", "SR-SS")
    == "The window of 2027-07-27, 2339-2151, ends after the validity does, at 2027-07-28 2100."
  expect outcome(dhaka, "2710220000", "2710222359", "SR to next SR")
    == "No window starts on 2027-10-22, the validity's only date."
}

test "the day before the validity has no window, even one that would run on into it" {
  expect outcome(london, "2701100000", "2701110900", "SS-SR") == "10 1614-0804"
  expect outcome(los_angeles, "2701100000", "2701110200", "SR-SS") == "10 1500-0103"
  expect outcome(singapore, "2701100000", "2701121200", "2300-SS") == "10 2300-1113, 11 2300-1113"
}

test "the last night may end on the validity's last morning" {
  expect outcome(london, "2701102200", "2701120600", "2200-0600") == "10 2200-0600, 11 2200-0600"
  expect outcome(sydney, "2701091800", "2701111000", "SR-SS") == "9 1855-0910, 10 1856-0910"
  expect outcome(london, "2701102200", "2701120559", "2200-0600")
    .starts_with("The window of 2027-01-11")
  expect outcome(london, "2701102200", "2701122359", "2200-0600")
    .starts_with("The window of 2027-01-12")
}

test "a window that ends at 0000 uses the date that begins then" {
  expect outcome(london, "2701100000", "2701111200", "2200-0000") == "10 2200-0000"
  expect outcome(london, "2701100000", "2701111200", "2200-2359")
    .starts_with("The window of 2027-01-11")
}

test "windows that overlap are refused" {
  until = each("2702112359", "2702122359")
  expect outcome(london, "2702100000", until, "SR to next 0725")
    == "The window of 2027-02-10, 0726-0725, and that of 2027-02-11, 0724-0725, overlap."
}

test "a window may start at the minute when the one before it ends" {
  expect outcome(london, "2703100000", "2703120624", "SR to next SR")
    == "10 0628-0626, 11 0626-0624"
}

test "an overlap is named after its later window's other faults, and before any later day's" {
  expect outcome(london, "2703100000", "2703120624", "SR-1 to next SR")
    == "The window of 2027-03-10, 0627-0626, and that of 2027-03-11, 0625-0624, overlap."
  expect outcome(london, "2703100000", "2703120623", "SR-1 to next SR")
    == "The window of 2027-03-11, 0625-0624, ends after the validity does, at 2027-03-12 0623."
}

test "the first date with no sunrise is named" {
  expect outcome(tromso, "2711200000", "2712100000", "SR-SS")
    == "There's no sunrise on 2027-11-28: the sun stays down."
  expect outcome(tromso, "2706100000", "2706200000", "SR-SS")
    == "There's no sunrise on 2027-06-10: the sun stays up."
}

test "a missing event is named by its local day, if its UTC date has another" {
  troll = Position { latitude: -71.96, longitude: 2.45 }
  expect outcome(troll, "2711100000", "2711102359", "SR-1200")
    == "There's no sunrise for the local day of 2027-11-11: the sun stays up."
  expect outcome(troll, "2701310000", "2702012359", "1200-SS")
    == "There's no sunset for the local day of 2027-01-31: the sun stays up."
  expect outcome(troll, "2712010000", "2712022359", "SR-1200")
    == "There's no sunrise on 2027-12-01: the sun stays up."
}

test "a validity may end just before the polar night" {
  expect outcome(tromso, "2711260000", "2711272359", "SR-SS").count(", ") == 1
}

test "the day on which a window closes up is named" {
  expect outcome(london, "2712100000", "2712200000", "SR-0800")
    == "The window of 2027-12-14 wouldn't end after it starts: it would run from 2027-12-14 0800 "
      + "to 2027-12-14 0800."
}

// The sunset of 23 October is within seconds of 1126, and our formula puts it just before.
test "a sunrise that drifts across midnight UTC is neither lost nor doubled" {
  expect outcome(dhaka, "2703210000", "2703251300", "SR-SS")
    == "21 0003-1209, 22 0002-1210, 23 0001-1210, 24 0000-1210, 24 2359-1211"
  expect outcome(dhaka, "2710211200", "2710251300", "SR-SS")
    == "21 2359-1126, 23 0000-1125, 24 0000-1125, 25 0001-1124"
  expect outcome(dhaka, "2710221200", "2710222359", "SR-SS")
    == "No window starts on 2027-10-22, the validity's only date."
}

test "a validity can start or end between two sunrises of one date" {
  expect outcome(dhaka, "2703240000", "2703241300", "SR-SS") == "24 0000-1210"
  expect outcome(dhaka, "2703241300", "2703251300", "SR-SS") == "24 2359-1211"
}

// Windows start at 0001 and 2359 on the 11th.
test "both of the last date's windows may be left out" {
  expect outcome(london, "2703100000", "2703110001", "SR-385 to next SR-386") == "10 0003-0000"
}

test "if both of a lone window's starts on the first date are past, the second is named" {
  expect outcome(london, "2703112359", "2703122359", "SR-386-SR-385")
    == "The window of 2027-03-11, 2358-2359, starts before the validity does, at 2027-03-11 2359."
}

test "a day's windows are put in order, and those that touch stay separate" {
  expect outcome(london, "2703010000", "2703022359", "1200-1700 0800-1200")
    == "1 0800-1200, 1 1200-1700, 2 0800-1200, 2 1200-1700"
}

test "windows that start together overlap, in the order typed" {
  expect outcome(london, "2703010000", "2703012359", "0800-1200 0800-0900")
    == "The window of 2027-03-01, 0800-1200, and that of 2027-03-01, 0800-0900, overlap."
  expect outcome(london, "2703010000", "2703012359", "0800-1200 0800-1200")
    == "The window of 2027-03-01, 0800-1200, and that of 2027-03-01, 0800-1200, overlap."
}

test "any number of windows may be left out on a first or last date that another uses" {
  line = "0600-0700 0800-0900 1200-1300 1500-1600 1700-1800"
  expect outcome(london, "2703011000", "2703011400", line) == "1 1200-1300"
  expect outcome(london, "2703011700", "2703020700", line) == "1 1700-1800, 2 0600-0700"
  expect outcome(london, "2703012200", "2703020600", "2200-0600 0800-0900 1000-1100")
    == "1 2200-0600"
}

test "a window that's partly outside isn't left out, and nor are all of a date's" {
  line = "0800-1200 1300-1700"
  expect outcome(london, "2703011100", "2703031200", line)
    == "The window of 2027-03-01, 0800-1200, starts before the validity does, at 2027-03-01 1100."
  expect outcome(london, "2703011400", "2703031200", line)
    .starts_with("The window of 2027-03-01, 1300-1700, starts before")
  expect outcome(london, "2703011800", "2703031200", line)
    .starts_with("The window of 2027-03-01, 0800-1200, starts before")
  expect outcome(london, "2703011210", "2703011250", line)
    .starts_with("The window of 2027-03-01, 0800-1200, starts before")
  expect outcome(london, "2703010000", "2703030700", line)
    .starts_with("The window of 2027-03-03, 0800-1200, ends after")
}

test "a first date's window that can't be made is refused, even if it would have ended" {
  expect outcome(tromso, "2712101300", "2712101700", "SR-1200 1300-1700")
    == "There's no sunrise on 2027-12-10: the sun stays down."
}

test "a part has its windows only on its weekdays" {
  expect outcome(london, "2703050000", "2703082359", "MON-FRI 0800-1200 1300-1700, SAT 0800-1200")
    == "5 0800-1200, 5 1300-1700, 6 0800-1200, 8 0800-1200, 8 1300-1700"
}

test "windows of different parts may touch, but not overlap" {
  expect outcome(london, "2703010000", "2703072359", "FRI 2200-0600, SAT 0500-0900")
    == "The window of 2027-03-05, 2200-0600, and that of 2027-03-06, 0500-0900, overlap."
  expect outcome(london, "2703010000", "2703072359", "FRI 2200-0600, SAT 0600-0900")
    == "5 2200-0600, 6 0600-0900"
}

test "a window that would start on a day off isn't refused" {
  expect outcome(tromso, "2711250000", "2711282359", "MON-FRI SR-SS")
    == "25 0943-1119, 26 0956-1106"
  expect outcome(sydney, "2703010000", "2703031200", "MON-FRI SR-SS") == "1 1944-0831, 2 1945-0829"
  expect outcome(tromso, "2707260000", "2707282200", "MON-FRI SR-SS")
    == "26 2323-2204, 27 2339-2151"
}

test "a window's day is its UTC date, even where the local day differs" {
  expect outcome(sydney, "2703010000", "2703031200", "SUN MON SR-SS")
    .starts_with("The window of 2027-02-28")
  expect outcome(dhaka, "2703220000", "2703261300", "WED SR-SS") == "24 0000-1210, 24 2359-1211"
}

test "a window of another part can use a first or last date" {
  expect outcome(london, "2703051300", "2703060600", "0800-1200, FRI 2200-0600") == "5 2200-0600"
}

test "one part may have no window, but not all of them" {
  expect outcome(london, "2703010000", "2703052359", "SAT SUN 0800-1200")
    == "No window falls on the days asked for."
  expect outcome(london, "2703010000", "2703052359", "SAT SUN 0800-1200, TUE 0900-1000")
    == "2 0900-1000"
  expect outcome(dhaka, "2710221200", "2710222359", "FRI SR-SS")
    == "No window starts on 2027-10-22, the validity's only date."
}

test "the days aren't blamed if no other days would have a window" {
  line = each("", "MON-FRI ", "TUE ") + "SR+60-SS"
  expect outcome(tromso, "2707260000", "2707262359", line)
    == "No window starts on 2027-07-26, the validity's only date."
  expect outcome(svalbard, "2808240000", "2808242359", "THU SR+30-SS")
    == "No window starts on 2028-08-24, the validity's only date."
  expect outcome(tromso, "2707260000", "2707262359", "TUE 0800-1600")
    == "No window falls on the days asked for."
}

test "no window starts on an excepted date, but one may run on into it" {
  expect outcome(london, "2703242200", "2703290500", "2200-0500 EXC MAR 26")
    == "24 2200-0500, 25 2200-0500, 27 2200-0500, 28 2200-0500"
  expect outcome(tromso, "2711270000", "2711282359", "SR-SS EXC NOV 28").starts_with("27 ")
  expect outcome(london, "2703010000", "2703022359", "MON 0800-0900, TUE SR-SS EXC MAR 01-02")
    == "No window falls on the days asked for."
}

test "a date is excepted in every year" {
  typed = schedule.parse("0800-1200 EXC FEB 29 DEC 25")
  days = plan(london, between("2701010000", "2912312359"), typed).windows.map(each => each.day())
  expect days.size == 365 + 366 + 365 - 4
  expect not days.has(samples.day(each("2027-12-25", "2028-02-29", "2028-12-25", "2029-12-25")))
}

test "that includes the date before the validity" {
  expect outcome(sydney, "2701010000", "2712312359", "SR-SS EXC DEC 31").starts_with("1 ")
}

test "an excepted date that the validity doesn't touch is named before any other fault" {
  expect outcome(london, "2703010000", "2703052359", "SAT SUN 0800-1200 EXC MAR 04-07 FEB 01")
    == "MAR 06 isn't in the validity."
  expect outcome(london, "2703010900", "2703060000", "0800-1200 EXC MAR 06")
    == "MAR 06 isn't in the validity."
  expect outcome(london, "2702010000", "2703312359", "0800-1200 EXC FEB 28-29")
    == "FEB 29 isn't in the validity."
  expect outcome(sydney, "2703010000", "2703031200", "SR-SS EXC FEB 28")
    == "FEB 28 isn't in the validity."
}

test "ROUND moves each time by the sun inward, with its offset, and no clock time" {
  expect outcome(london, "2701100000", "2701102359", "SR+7-1207 1252-SS-7 ROUND 15")
    == "10 0815-1207, 10 1252-1600"
  expect outcome(london, "2701100000", "2701102359", "0803-0804 ROUND 30") == "10 0803-0804"
}

test "a clock time stays even on a day when the sun gives another part the same time" {
  expect outcome(london, "2712060000", "2712072359", "MON 1300-SS, TUE 1300-1554 ROUND 15")
    == "6 1300-1545, 7 1300-1554"
}

test "a schedule that's refused without ROUND is refused with it, in the same words" {
  (from, until, line) = each(
    ("2701100810", "2701102359", "SR-SS"),
    ("2701100000", "2701101610", "SR-SS"),
    ("2701100000", "2701102359", "0700-0810 SR-SS"),
    ("2701100000", "2701112359", "SR to next 0805"),
    ("2701100000", "2701111000", "SR-SR+5 0900-1100"),
    ("2701100000", "2701102359", "MON SR-SS"),
    ("2701100000", "2701102359", "SR-SS EXC JAN 11"),
  )
  refusal = outcome(london, from, until, line)
  expect refusal.ends_with(".") and outcome(london, from, until, "{line} ROUND 15") == refusal
}

test "a window that rounding closes up is refused, and not dropped" {
  expect outcome(london, "2701100000", "2701112359", "SR-SR+20 1200-SS ROUND 30")
    == "The window of 2027-01-10, 0805-0825, wouldn't end after it starts once it's rounded: it "
      + "would run from 2027-01-10 0830 to 2027-01-10 0800."
  expect outcome(london, "2701100000", "2701102359", "SR-0815 ROUND 15")
    .starts_with("The window of 2027-01-10, 0805-0815, wouldn't end after it starts")
  expect outcome(london, "2701100000", "2701102359", "SR-0816 ROUND 15") == "10 0815-0816"
}

test "a start that rounding moves to a day off for its part is refused" {
  expect outcome(dhaka, "2703220000", "2703271300", "MON-FRI SR-SS ROUND 15")
    == "The window of 2027-03-26, 2357-1212, would start on a day off once it's rounded, at "
      + "2027-03-27 0000."

  line = each("SR-SS EXC MAR 25", "WED SR-SS, THU 1300-1400")
  expect outcome(dhaka, "2703240000", "2703251400", "{line} ROUND 5")
    .starts_with("The window of 2027-03-24, 2359-1211, would start on a day off")
}

test "a window that both closes up and moves to a day off is said to close up" {
  expect outcome(dhaka, "2703261300", "2703271300", "FRI SR-SR+10 ROUND 15")
    == "The window of 2027-03-26, 2357-0007, wouldn't end after it starts once it's rounded: it "
      + "would run from 2027-03-27 0000 to 2027-03-27 0000."
  expect outcome(dhaka, "2703261300", "2703271300", "FRI SR-SR+20 ROUND 15")
    == "The window of 2027-03-26, 2357-0017, would start on a day off once it's rounded, at "
      + "2027-03-27 0000."
}

const moved_from_sunday =
  "The window of 2027-03-28, 2355-1212, starts on a day off, but would start "
    + "on a working day once it's rounded, at 2027-03-29 0000."

test "a start that rounding moves from a day off is refused, if its window is in the validity" {
  line = "MON-FRI SR-SS ROUND 15"
  from = each("2703280000", "2703290000", "2703291159")
  expect outcome(dhaka, from, "2704011300", line) == moved_from_sunday
  expect outcome(dhaka, "2703291200", "2704011300", line)
    == "30 0000-1200, 31 0000-1200, 1 0000-1200"
  expect outcome(dhaka, "2703281300", "2703301300", "SR-SS EXC MAR 28 ROUND 15")
    == moved_from_sunday
  expect outcome(dhaka, "2703240000", "2703261300", "THU FRI SR-SS ROUND 15")
    .starts_with("The window of 2027-03-24, 2359-1211, starts on a day off, but")
}

test "a start that rounding moves from a day off is refused even on the night before the validity" {
  line = "MON-FRI SS+365-SR"
  expect outcome(london, "2703080000", "2703101200", line) == "8 2358-0631, 10 0000-0628"
  expect outcome(london, "2703080000", "2703101200", "{line} ROUND 5")
    == "The window of 2027-03-07, 2357-0633, starts on a day off, but would start on a working day "
      + "once it's rounded, at 2027-03-08 0000."
}

test "a start that stays on its day off isn't refused" {
  expect outcome(dhaka, "2703280000", "2704011300", "MON-FRI SR-SS ROUND 5")
    == "29 2355-1210, 30 2355-1210, 31 2355-1210"
  expect outcome(dhaka, "2703280000", "2704011300", "MON-FRI 0000-SS ROUND 15")
    == "29 0000-1200, 30 0000-1200, 31 0000-1200, 1 0000-1200"
}

test "of rounding's faults, the first by exact start is named, with ties in the order typed" {
  expect outcome(dhaka, "2703280000", "2704031300", "MON-FRI SR-SS ROUND 15") == moved_from_sunday
  expect outcome(dhaka, "2703220000", "2703301300", "MON-FRI SR-SS ROUND 15")
    .starts_with("The window of 2027-03-26, 2357-1212, would start on a day off")
  expect outcome(dhaka, "2703281300", "2703301300", "MON SR-SS, SUN SR-SS ROUND 15")
    == moved_from_sunday
  expect outcome(dhaka, "2703281300", "2703301300", "SUN SR-SS, MON SR-SS ROUND 15")
    .starts_with("The window of 2027-03-28, 2355-1212, would start on a day off")
  expect outcome(dhaka, "2703280000", "2704011200", "MON-FRI SR-SS ROUND 15")
    .starts_with("The window of 2027-03-31, 2352-1214, ends after the validity does")
}

test "rounding may end a window on a day off" {
  expect outcome(london, "2701100000", "2701112359", "SUN SS-SR ROUND 15") == "10 1615-0800"
}

type Length = Int where 1 <= it <= 8 * 1440

// Tries every minute of the validity's dates as a start, as NOTES.md words the rule.
test "clock times match a slow model" (
  first: NoticeDay,
  starts_at: ClockTime,
  length: Length,
  from: ClockTime,
  to: ClockTime,
) {
  start = first * 1440 + starts_at
  end = validity.NoticeTime.of(start + length) else return
  duration = (to - from + 1440) % 1440

  var expected = List<(Int, Int)>()
  for minute in first * 1440..end.round_up(1440) {
    is_date_used = expected.any(((_, until)) => until / 1440 == minute / 1440)
    if minute % 1440 == from and not (minute >= end and is_date_used) {
      expected.push((minute, minute + duration))
    }
  }

  fits = duration > 0 and expected.all(((opens, closes)) => start <= opens and closes <= end)
  daily = samples.every_day(Hours { start: :clock(from), end: :clock(to) })
  drafted = plan(london, Validity { start, end }, daily) catch _ {
    expect not fits
    return
  }

  expect fits and drafted.windows.map(each => (each.start, each.end)) == expected
}

type StartOffset = Int where -999 <= it <= 998

// Looks at every minute, so it shares none of the search for days.
test "each sunrise or sunset in the validity starts a window, anywhere" (
  place: samples.Place,
  first: NoticeDay,
  event: sun.Event,
  offset: StartOffset,
) {
  position = place.position()
  end = validity.NoticeTime.of((first + 3) * 1440) else return
  period = Validity { start: first * 1440, end }
  daily = samples.every_day(Hours { start: :sun(event, offset), end: :sun(event, offset + 1) })
  drafted = plan(position, period, daily) catch refusal {
    expect refusal is :bad_window(_, :no_event(_, _, _, _)) and place.north.abs() >= 65
    return
  }

  var expected = List<Int>()
  for minute in period.start..period.end {
    if is_event_at(position, event, minute - offset) { expected.push(minute) }
  }

  expect drafted.windows.map(each => each.start) == expected
}

fn has_event(position: Position, event: sun.Event, from: Int, until: Int) -> Bool {
  for minute in from..until {
    if is_event_at(position, event, minute) { return true }
  }

  false
}

// Reads the refusal as a person would, and looks at every minute of the day that it names.
fn expect_true_of_the_sun(position: Position, event: sun.Event, refusal: Str) {
  if not refusal.starts_with("There's no ") { return }
  (what, _) = refusal.cut(':')
  (form, some(date)) = what.cut_last(' ') else panic("it names a date")
  named = samples.day(date)
  if form == "There's no {event.name} on" {
    expect (refusal, has_event(position, event, named * 1440, (named + 1) * 1440))
      == (refusal, false)
    return
  }

  expect form == "There's no {event.name} for the local day of"
  lacking = sun.occurrence(position, event, named)
  expect lacking.missing is some(why) and refusal.ends_with(": {why.description}.")
  midnight = lacking.minute.round_down(1440)
  expect has_event(position, event, midnight, midnight + 1440)
}

type PolarLatitude = Int where 66 <= it <= 90
type Meridian = Int where -180 <= it <= 180

test "no refusal denies a sunrise or a sunset that happens, as a polar day begins or ends" (
  degrees: PolarLatitude,
  is_south: Bool,
  east: Meridian,
  event: sun.Event,
) {
  position = samples.Place { north: if is_south { -degrees } else { degrees }, east }.position()
  for day in samples.day("2027-01-01")..samples.day("2028-01-01") {
    today = sun.occurrence(position, event, day)
    if today.missing == sun.occurrence(position, event, day + 1).missing { continue }
    for date in day - 1..=day + 2 {
      for line in ["{event.term}-{event.term}+1", "0000 to next {event.term}"] {
        refusal = outcome(position, "{utc.date(date)} 0000", "{utc.date(date)} 2359", line)
        expect_true_of_the_sun(position, event, refusal)
      }
    }
  }
}
