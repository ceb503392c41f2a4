import ./catalog
import ./samples { NoticeDay, between, dhaka, london, sydney, tromso }
import ./utc { ClockTime }

// Returns each window as its day of the month and its times, or else the refusal.
fn outcome(position: Position, from: Str, until: Str, line: Str) -> Text {
  period = between(from, until)
  typed = schedule.parse(line)
  drafted = plan(position, period, typed) catch refusal { return refusal.message(period) }
  drafted.windows.map(each => "{utc.date(each.day()).day} {each.clock_range()}").join(", ")
}

fn aerodrome(code: Str) -> Position {
  found = catalog.parse(catalog.built_in).identify(code) else panic("it's in the catalog")
  found.position()
}

test "windows may touch both ends of the validity" {
  expect outcome(london, "2701100800", "2701121600", "0800-1600")
    == "10 0800-1600, 11 0800-1600, 12 0800-1600"
  expect outcome(london, "2701100000", "2701120000", "SR+30-SS") == "10 0835-1614, 11 0834-1615"
}

test "a minute outside is refused, with its date" {
  expect outcome(london, "2701100801", "2701121600", "0800-1600")
    == "The window of 2027-01-10, 0800-1600, starts before the validity does, at 2027-01-10 0801."
  expect outcome(london, "2701100800", "2701121559", "0800-1600")
    == "The window of 2027-01-12, 0800-1600, ends after the validity does, at 2027-01-12 1559."
}

test "a first or last day that misses the validity altogether is refused, and not dropped" {
  expect outcome(london, "2701101700", "2701122359", "SR-SS")
    .starts_with("The window of 2027-01-10")
  expect outcome(london, "2701100000", "2701120700", "SR-SS")
    .starts_with("The window of 2027-01-12")
}

test "a first day whose sunrise is on the UTC date before is refused, and not dropped" {
  expect outcome(sydney, "2701100000", "2701121000", "SR+30-SS")
    == "The window of 2027-01-09, 1925-0910, starts before the validity does, at 2027-01-10 0000."
  expect outcome(dhaka, "2710220000", "2710241300", "SR-SS")
    == "The window of 2027-10-21, 2359-1126, starts before the validity does, at 2027-10-22 0000."
  expect outcome(sydney, "2701100909", "2701111000", "SR-SS")
    .starts_with("The window of 2027-01-09")
  expect outcome(sydney, "2701100910", "2701111000", "SR-SS") == "10 1856-0910"
}

// 26 July is the last day of the midnight sun. It has no sunrise, and its sunset is at 2220.
test "a first day with no sunrise is refused, unless its window would already have ended" {
  expect outcome(aerodrome("ENTC"), each("2707260000", "2707262219"), "2707282200", "SR-SS")
    == "There's no sunrise on 2027-07-25: the sun stays up."
  expect outcome(aerodrome("ENTC"), "2707262220", "2707282200", "SR-SS")
    == "26 2323-2204, 27 2339-2151"
}

test "a first day whose window would be too long is refused" {
  expect outcome(aerodrome("YSSY"), "2707120000", "2707132059", "SR to next SR")
    == "The window of 2027-07-11 would last 24 hours or more: it would run from 2027-07-11 2100 "
      + "to 2027-07-12 2100."
  expect outcome(aerodrome("YSSY"), "2707122100", "2707132059", "SR to next SR") == "12 2100-2059"
}

test "any other fault is named before a first day whose window can't be made" {
  expect outcome(aerodrome("ENTC"), "2706100000", "2706122359", "SR-SS")
    == "There's no sunrise on 2027-06-10: the sun stays up."
  expect outcome(aerodrome("ENTC"), "2707260000", "2707282100", "SR-SS")
    == "The window of 2027-07-27, 2339-2151, ends after the validity does, at 2027-07-28 2100."
  expect outcome(aerodrome("VGHS"), "2710220000", "2710222359", "SR to next SR")
    == "No window starts on 2027-10-22, the validity's only date."
}

test "the day before the validity has no window, even one that would run on into it" {
  expect outcome(london, "2701100000", "2701110900", "SS-SR") == "10 1614-0804"
  expect outcome(samples.los_angeles, "2701100000", "2701110200", "SR-SS") == "10 1500-0103"
  expect outcome(aerodrome("WSSS"), "2701100000", "2701121200", "2300-SS")
    == "10 2300-1113, 11 2300-1113"
}

test "the last night may end on the validity's last morning" {
  expect outcome(london, "2701102200", "2701120600", "2200-0600") == "10 2200-0600, 11 2200-0600"
  expect outcome(sydney, "2701091800", "2701111000", "SR-SS") == "9 1855-0910, 10 1856-0910"
  expect outcome(london, "2701102200", "2701120559", "2200-0600")
    .starts_with("The window of 2027-01-11")
  expect outcome(london, "2701102200", "2701122359", "2200-0600")
    .starts_with("The window of 2027-01-12")
}

test "a window that ends at 0000 uses the date that begins then" {
  expect outcome(london, "2701100000", "2701111200", "2200-0000") == "10 2200-0000"
  expect outcome(london, "2701100000", "2701111200", "2200-2359")
    .starts_with("The window of 2027-01-11")
}

test "windows that overlap are refused" {
  until = each("2702112359", "2702122359")
  expect outcome(aerodrome("EGLL"), "2702100000", until, "SR to next 0725")
    == "The window of 2027-02-10, 0726-0725, and that of 2027-02-11, 0724-0725, overlap."
}

test "a window may start at the minute when the one before it ends" {
  expect outcome(aerodrome("EGLL"), "2703100000", "2703120624", "SR to next SR")
    == "10 0628-0626, 11 0626-0624"
}

test "an overlap is named after its later window's other faults, and before any later day's" {
  expect outcome(aerodrome("EGLL"), "2703100000", "2703120624", "SR-1 to next SR")
    == "The window of 2027-03-10, 0627-0626, and that of 2027-03-11, 0625-0624, overlap."
  expect outcome(aerodrome("EGLL"), "2703100000", "2703120623", "SR-1 to next SR")
    == "The window of 2027-03-11, 0625-0624, ends after the validity does, at 2027-03-12 0623."
}

test "the first date with no sunrise is named" {
  expect outcome(tromso, "2711200000", "2712100000", "SR-SS")
    == "There's no sunrise on 2027-11-28: the sun stays down."
  expect outcome(tromso, "2706100000", "2706200000", "SR-SS")
    == "There's no sunrise on 2027-06-10: the sun stays up."
}

test "a validity may end just before the polar night" {
  expect outcome(tromso, "2711260000", "2711272359", "SR-SS").count(", ") == 1
}

test "the day on which a window closes up is named" {
  expect outcome(london, "2712100000", "2712200000", "SR-0800")
    == "The window of 2027-12-14 wouldn't end after it starts: it would run from 2027-12-14 0800 "
      + "to 2027-12-14 0800."
}

// The sunset of 23 October is within seconds of 1126, and our formula puts it just before.
test "a sunrise that drifts across midnight UTC is neither lost nor doubled" {
  expect outcome(dhaka, "2703210000", "2703251300", "SR-SS")
    == "21 0003-1209, 22 0002-1210, 23 0001-1210, 24 0000-1210, 24 2359-1211"
  expect outcome(dhaka, "2710211200", "2710251300", "SR-SS")
    == "21 2359-1126, 23 0000-1125, 24 0000-1125, 25 0001-1124"
  expect outcome(dhaka, "2710221200", "2710222359", "SR-SS")
    == "No window starts on 2027-10-22, the validity's only date."
}

test "a validity can start or end between two sunrises of one date" {
  expect outcome(dhaka, "2703240000", "2703241300", "SR-SS") == "24 0000-1210"
  expect outcome(dhaka, "2703241300", "2703251300", "SR-SS") == "24 2359-1211"
}

// Windows start at 0001 and 2359 on the 11th.
test "both of the last date's windows may be left out" {
  expect outcome(london, "2703100000", "2703110001", "SR-385 to next SR-386") == "10 0003-0000"
}

type Length = Int where 1 <= it <= 8 * 1440

// Tries every minute of the validity's dates as a start, as NOTES.md words the rule.
test "clock times match a slow model" (
  first: NoticeDay,
  starts_at: ClockTime,
  length: Length,
  from: ClockTime,
  to: ClockTime,
) {
  start = first * 1440 + starts_at
  end = validity.NoticeTime.of(start + length) else return
  duration = (to - from + 1440) % 1440

  var expected = List<(Int, Int)>()
  for minute in first * 1440..end.round_up(1440) {
    is_date_used = expected.any(((_, until)) => until / 1440 == minute / 1440)
    if minute % 1440 == from and not (minute >= end and is_date_used) {
      expected.push((minute, minute + duration))
    }
  }

  fits = duration > 0 and expected.all(((opens, closes)) => start <= opens and closes <= end)
  daily = Hours { start: :clock(from), end: :clock(to) }
  drafted = plan(london, Validity { start, end }, daily) catch _ {
    expect not fits
    return
  }

  expect fits and drafted.windows.map(each => (each.start, each.end)) == expected
}

type Shift = Int where -999 <= it <= 998

// Looks at every minute, so it shares none of the search for days.
test "each sunrise or sunset in the validity starts a window, anywhere" (
  place: samples.Place,
  first: NoticeDay,
  event: sun.Event,
  offset: Shift,
) {
  position = place.position()
  end = validity.NoticeTime.of((first + 3) * 1440) else return
  period = Validity { start: first * 1440, end }
  daily = Hours { start: :sun(event, offset), end: :sun(event, offset + 1) }
  drafted = plan(position, period, daily) catch refusal {
    expect refusal is :bad_window(:no_event(_, _, _)) and place.north.abs() >= 65
    return
  }

  var expected = List<Int>()
  for minute in period.start..period.end {
    dark = minute - offset + if event is :sunrise { -1 } else { 1 }
    if sun.is_up(position, minute - offset) and not sun.is_up(position, dark) {
      expected.push(minute)
    }
  }

  expect drafted.windows.map(each => each.start) == expected
}

// How a validity's schedule should turn out. A refusal has the date that it names.
type Verdict =
  | accepted(List<(Int, Int)>)
  | outside(Int)
  | bad_window(Day)
  | overlap(Int, Int)
  | no_windows

fn verdict(position: Position, period: Validity, daily: Hours) -> Verdict {
  drafted = plan(position, period, daily) catch refusal {
    return match refusal {
      :outside(found) => :outside(found.start)
      :bad_window(problem) => :bad_window(date_named(problem))
      :overlap(earlier, later) => :overlap(earlier.start, later.start)
      :no_windows => :no_windows
    }
  }

  :accepted(drafted.windows.map(each => (each.start, each.end)))
}

fn date_named(problem: window.Problem) -> Day {
  match problem {
    :no_event(date, _, _) => date
    :not_after_start(start, _) | :too_long(start, _) => start / 1440
  }
}

// The rule in NOTES.md on which days get a window, with none of `scheduled_days`. It looks at a
// week more on each side, and may leave out any window, and not just the first or the last.
fn model(position: Position, period: Validity, daily: Hours) -> Verdict {
  dates = (period.start / 1440, (period.end - 1) / 1440)
  var due = List<(Day, Int)>(), lost = List<Day>()
  for day in dates.0 - 7..dates.1 + 7 {
    start = window.nominal_start(position, daily, day)
    if dates.0 <= start / 1440 <= dates.1 { due.push((day, start)) }
    if dates.0 <= day and start / 1440 < dates.0 {
      found = window.on_day(position, daily, day) catch problem {
        if window.nominal_end(position, daily, day) > period.start {
          lost.push(date_named(problem))
        }

        continue
      }

      if found.end > period.start { return :outside(start) }
    }
  }

  var kept = List<(Int, Int)>()
  for (day, start) in due {
    if start >= period.end and kept.any(((_, end)) => end / 1440 == start / 1440) { continue }
    found = window.on_day(position, daily, day) catch problem {
      return :bad_window(date_named(problem))
    }

    has_heir = due.any(((_, other)) => start < other < period.end and other / 1440 == start / 1440)
    if found.end <= period.start and has_heir { continue }
    if start < period.start or found.end > period.end { return :outside(start) }
    if kept.first_where(((_, end)) => end > start) is some((other, _)) {
      return :overlap(other, start)
    }

    kept.push((start, found.end))
  }

  if kept.is_empty() { return :no_windows }
  if lost.min() is some(date) { :bad_window(date) } else { :accepted(kept) }
}

// Tries every validity that begins and ends in these three dates at a midnight, a noon, or an end
// of a window, or a minute from one.
fn expect_edges_match_model(position: Position, first: Day, daily: Hours) {
  var edges = List.filled_by(7, half => first * 1440 + half * 720)
  for day in first - 3..first + 6 {
    edges.push(window.nominal_start(position, daily, day))
    edges.push(window.nominal_end(position, daily, day))
  }

  times = Set.of(edges.flat_map(edge => [edge - 1, edge, edge + 1]))
    .filter(minute => first * 1440 <= minute <= (first + 3) * 1440)
    .filter_map(minute => validity.NoticeTime.of(minute))
  for start in times {
    for end in times.filter(end => end > start) {
      period = Validity { start, end }
      expect (period, verdict(position, period, daily)) == (period, model(position, period, daily))
    }
  }
}

test "the first and last days match a model, anywhere" (
  place: samples.Place,
  first: NoticeDay,
  daily: Hours,
) {
  expect_edges_match_model(place.position(), first, daily)
}

test "they match it where a date has two starts or none, and where the sun stops rising or setting" {
  (position, first, line) = each(
    (dhaka, "2027-03-23", "SR-SS"),
    (dhaka, "2027-03-23", "SR-1200"),
    (dhaka, "2027-10-21", "SR-SS"),
    (sydney, "2027-01-10", "SR-SS"),
    (london, "2027-03-10", "SR-385 to next SR-386"),
    (london, "2027-02-10", "SR to next 0725"),
    (london, "2027-03-10", "SR to next SR"),
    (london, "2027-03-10", "SR-1 to next SR"),
    (tromso, "2027-11-26", "SR-SS"),
    (tromso, "2027-11-26", "SS-SR"),
    (tromso, "2027-01-14", "SR-SS"),
    (tromso, "2027-05-16", "SS-SR"),
    (tromso, "2027-05-16", "SR-SS"),
    (tromso, "2027-07-24", "1200-SS"),
    (tromso, "2027-07-25", "SR-SS"),
    (tromso, "2027-07-25", "SR-1200"),
    (tromso, "2027-01-13", "SR-700-SS"),
    (sydney, "2027-07-11", "SR to next SR"),
  )
  expect_edges_match_model(position, samples.day(first), schedule.parse(line))
}
