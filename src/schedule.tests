import ./samples { Few, hours_of }

test "the spec's terms can be joined in several ways" {
  line = each("SR+30-SS-15", "sr+30 to ss-15", " SR + 30  SS - 15 ", "DLY SR PLUS30-SS MINUS15")
  expect hours_of(line) == Hours { start: :sun(:sunrise, 30), end: :sun(:sunset, -15) }
}

test "four digits are a clock time, and fewer are an offset" {
  expect hours_of("SR-1200") == Hours { start: :sun(:sunrise, 0), end: :clock(720) }
  expect hours_of("SR-120-12:00") == Hours { start: :sun(:sunrise, -120), end: :clock(720) }
  expect hours_of("2200-0600") == Hours { start: :clock(1320), end: :clock(360) }
}

fn typed(term: Term) -> Text {
  match term {
    :clock(clock) => utc.format_clock(clock)
    :sun(event, 0) => event.term
    :sun(event, offset) => "{event.term}{if offset > 0 { "+" } else { "" }}{offset}"
  }
}

fn typed_hours(hours: Hours, has_to: Bool) -> Text {
  joint = (if has_to { " to " } else { "-" }) + (if hours.says_next { "next " } else { "" })
  typed(hours.start) + joint + typed(hours.end)
}

data Part { weekdays: Few<Weekday>, windows: Few<Hours> }

test "any schedule can be typed, and is never marked on the way" (parts: Few<Part>, has_to: Bool) {
  var pieces = List<Text>(), shifts = List<Shift>()
  for at, part in parts {
    weekdays = Set.of(part.weekdays).keys()
    days = weekdays.map(weekday => weekday.word).join(" ")
    pieces.push(days + " " + part.windows.map(hours => typed_hours(hours, has_to)).join(" "))
    shifts.append(part.windows.map(hours => Shift { weekdays, hours, part: at + 1 }))
  }

  line = pieces.join(", ")
  expect parse(line) == Schedule { shifts }
  for size in 0..=line.size { expect mistake_so_far(line[..size]) is none }
}

test "a lone window needs no days, and is never marked on the way" (hours: Hours, has_to: Bool) {
  line = each("", "DLY ", "daily ") + typed_hours(hours, has_to)
  expect parse(line) == samples.every_day(hours)
  for size in 0..=line.size { expect mistake_so_far(line[..size]) is none }
}

test "excepted dates are kept in the order typed" {
  dates = parse("SR-SS exc mar 26-28 Feb 29 APR 05 02-02 MAR 27").excepted
  expect dates.map(date => "{date.month}/{date.day}").join(" ") == "3/26 3/27 3/28 2/29 4/5 4/2"
}

test "any range of dates can be typed, and is never marked on the way" (
  month: time.Month,
  a: time.Day,
  b: time.Day,
) {
  (first, last) = (min(a, b), max(a, b))
  line = "SR-SS EXC {utc.months[month - 1]} {first.zero_pad(2)}-{last.zero_pad(2)}"
  if last > [31, 29, 31, 30, 31, 30, 31, 31, 30, 31, 30, 31][month - 1] {
    expect parse(line) fails Unreadable { reason: :bad_day, .. }
    return
  }

  expected = List.filled_by(last - first + 1, at => MonthDay { month, day: first + at })
  expect parse(line).excepted == expected
  for size in 0..=line.size { expect mistake_so_far(line[..size]) is none }
}

test "any schedule may end with ROUND, and is never marked on the way" (hours: Hours) {
  before = typed_hours(hours, false) + each("", ", SAT 0800-1200", " EXC MAR 26", " EXC MAR 10-15")
  step = each(5, 10, 15, 30)
  line = "{before} {each("ROUND", "round")} {step}"
  expect parse(line) == Schedule { ..parse(before), step }
  for size in before.size..=line.size { expect mistake_so_far(line[..size]) is none }
}

test "no other step can be read" {
  step = each(0..=120)
  if step is 5 | 10 | 15 | 30 { return }
  expect marked("SR-SS ROUND {step}") == "SR-SS ROUND [{step}] bad_step"
}

// Returns each window's days.
fn days_of(line: Str) -> Text {
  parse(line).shifts.map(shift => shift.weekdays.map(weekday => weekday.word).join(" ")).join("; ")
}

expect days_of("fri-Mon SR-SS") == "FRI SAT SUN MON"
expect days_of("MON-MON SR-SS") == "MON"
expect days_of("WED MON-THU SUN SR-SS") == "WED MON TUE THU SUN"
expect days_of("SAT 0800-1200 1300-1700,DLY 1800-1900") == "SAT; SAT; MON TUE WED THU FRI SAT SUN"
expect days_of("0800-1200, SUN 1300-1700") == "MON TUE WED THU FRI SAT SUN; SUN"

// Returns the line with brackets around the text that can't be read, and the reason.
fn marked(line: Str) -> Text {
  _ = parse(line) catch e {
    return "{line[..e.start]}[{line[e.start..e.end]}]{line[e.end..]} {e.reason.name}"
  }

  line
}

expect marked("") == "[] no_start"
expect marked("SX+30-SS") == "[SX]+30-SS no_start"
expect marked("SR+30") == "SR+30[] no_end"
expect marked("SR–SS") == "SR[–]SS no_end"
expect marked("SR+-SS") == "SR+[-]SS bad_offset"
expect marked("SR+1000-SS") == "SR+[1000]-SS bad_offset"
expect marked("SR-2400") == "SR-[2400] bad_clock"
expect marked("800-1600") == "[800]-1600 bad_clock"
expect marked("0800+30-SS") == "0800[+]30-SS no_end"
expect marked("SR-SS, 2200-2300") == "SR-SS, [2200]-2300 no_days"
expect marked("MON-FRI 0800-1200, 1300-1700") == "MON-FRI 0800-1200, [1300]-1700 no_days"
expect marked("SR-SS,") == "SR-SS,[] no_days"
expect marked("MON-0800-1200") == "MON-[0800]-1200 no_weekday"
expect marked("MONDAY SR-SS") == "[MONDAY] SR-SS no_start"
expect marked("MON, TUE SR-SS") == "MON[,] TUE SR-SS no_start"
expect marked("DLY MON SR-SS") == "DLY [MON] SR-SS no_start"
expect marked("MON SR-SS TUE SR-SS") == "MON SR-SS [TUE] SR-SS trailing"
expect marked("0800-1200 1300") == "0800-1200 1300[] no_end"
expect marked("0800-1200 SX-SS") == "0800-1200 [SX]-SS trailing"
expect marked("EXC MAR 26") == "[EXC] MAR 26 no_start"
expect marked("SR-SS EXC") == "SR-SS EXC[] no_month"
expect marked("SR-SS EXC 2027 MAR 26") == "SR-SS EXC [2027] MAR 26 no_month"
expect marked("SR-SS EXC MAR APR 02") == "SR-SS EXC MAR [APR] 02 bad_day"
expect marked("0800-1200 EXC FEB 30") == "0800-1200 EXC FEB [30] bad_day"
expect marked("SR-SS EXC APR 29-31") == "SR-SS EXC APR 29-[31] bad_day"
expect marked("SR-SS EXC APR 00") == "SR-SS EXC APR [00] bad_day"
expect marked("SR-SS EXC APR 2") == "SR-SS EXC APR [2] bad_day"
expect marked("SR-SS EXC MAR 30-APR 02") == "SR-SS EXC MAR 30-[APR] 02 bad_day"
expect marked("SR-SS EXC MAR 29-26") == "SR-SS EXC MAR 29-[26] backward"
expect marked("SR-SS EXC MAR 26, SAT SR-SS") == "SR-SS EXC MAR 26[,] SAT SR-SS after_dates"
expect marked("ROUND 15") == "[ROUND] 15 no_start"
expect marked("SR-SS ROUND") == "SR-SS ROUND[] bad_step"
expect marked("SR-SS ROUND 05") == "SR-SS ROUND [05] bad_step"
expect marked("SR-SS ROUND -5") == "SR-SS ROUND [-]5 bad_step"
expect marked("SR-SS EXC MAR ROUND 15") == "SR-SS EXC MAR [ROUND] 15 bad_day"
expect marked("SR-SS ROUND 15 EXC MAR 02") == "SR-SS ROUND 15 [EXC] MAR 02 after_step"
expect marked("SR-SS ROUND 15 ROUND 15") == "SR-SS ROUND 15 [ROUND] 15 after_step"
expect marked("SR-SS ROUND 15, SAT SR-SS") == "SR-SS ROUND 15[,] SAT SR-SS after_step"
expect marked("SR-SS\n") == "SR-SS[\n] trailing"

test "a mistake is marked as soon as it's typed" {
  expect mistake_so_far(each("SX", "25", "SR+x", "SR-SS x", "0800-166", "08:7")) is not none
  expect mistake_so_far(each("MOM", "MON-FRO", "MON-0", "SR-SS, 1", "SR-SS, SR")) is not none
  expect mistake_so_far("SR-SS EXC " + each("MO", "FEB 3", "MAR 4", "MAR 2 ", "MAR 20-1"))
    is not none
  expect mistake_so_far("SR-SS ROUND " + each("7", "0", "1 ", "12", "50", "15 E")) is not none
}

test "the marked text is always in the line" (pieces: List<u8>, noise: Text) {
  tokens: List<Text> = words + ["+", "-", " ", ",", "30", "0800", ":", "é", "\n", noise]
  line = pieces.map(piece => tokens[Int(piece) % tokens.size]).join("")
  _ = mistake_so_far(line)
  _ = parse(line) catch e {
    expect e.start <= e.end and line.slice(e.start, e.end) is not none
    return
  }
}
