import ./samples { Few, NoticeDay, between, dhaka, london }
import ./schedule { Hours }
import ./sun { Position }

fn drafted(position: Position, from: Str, until: Str, line: Str) -> Draft {
  draft.plan(position, between(from, until), schedule.parse(line))
}

// A second reader. The claims' own, in reading.stet, can't run.
fn reads_back(written: Str, draft: Draft) -> Bool {
  read(written, draft.validity) is some(windows) and windows == draft.windows
}

// Returns the windows that the text names, in order, or none if it isn't a schedule written.
fn read(written: Str, validity: Validity) -> List<Window>? {
  opening = utc.date(validity.first_day())
  var windows = List<Window>()
  for line in written.lines() {
    (dates, pairs) = try read_line(line, opening)
    for pair in pairs {
      (from, some(to)) = pair.cut('-') else return none
      opens = try utc.parse_clock(from)
      closes = try utc.parse_clock(to)
      for date in dates {
        start = utc.midnight(date.day_number()) + opens
        found = Window(start, utc.next_at(closes, start)) catch _ { return none }
        windows.push(found)
      }
    }
  }

  windows.sort_by(each => each.start)
  windows
}

// Returns the line's dates, and its pairs of times.
fn read_line(line: Str, opening: time.Date) -> (List<time.Date>, List<Text>)? {
  words = line.words().map(word => "{word}")
  times_begin = try words.find_where(word => word.size == 9)
  (try read_dates(words[..times_begin], opening), copy words[times_begin..])
}

// A date with no year is the first such date on or after `opening`.
fn read_dates(words: [Text], opening: time.Date) -> List<time.Date>? {
  var dates = List<time.Date>(), year: Int? = none, month: Int? = none
  for word in words {
    if utc.months.find_where(name => name == word) is some(index) {
      month = index + 1
    } else if word.size == 4 {
      year = try word.parse_digits(10)
    } else {
      (first, last) = word.cut('-')
      for day in try read_day(first)..=try read_day(last else first) {
        has_passed = (try month, day) < (opening.month, opening.day)
        implied_year = if has_passed { opening.year + 1 } else { opening.year }
        dates.push(try time.Date.of(year else implied_year, try month, day))
      }
    }
  }

  dates
}

fn read_day(written: Str) -> time.Day? { time.Day.of(try written.parse_digits(10)) }

test "days whose times agree share a line" {
  expect text(drafted(london, "2701100000", "2701232359", "0800-1600")) == "JAN 10-23 0800-1600\n"
  expect text(drafted(london, "2701100000", "2701112359", "SR+30-SS"))
    == "JAN 10 0835-1614\nJAN 11 0834-1615\n"
}

test "days that share a line needn't be next to each other" {
  expect text(drafted(london, "2712050000", "2712202359", "1200-SS"))
    == "DEC 05-06 20 1200-1554\nDEC 07-10 16-19 1200-1553\nDEC 11-15 1200-1552\n"
}

test "dates run over the ends of months and years" {
  expect text(drafted(london, "2712302200", "2803020600", "2200-0600"))
    == "DEC 30-31 JAN 01-31 FEB 01-29 MAR 01 2200-0600\n"
}

test "years are written once a date comes twice" {
  expect text(drafted(london, "2701100000", "2801092359", "0800-1600"))
    .ends_with("DEC 01-31 JAN 01-09 0800-1600\n")

  longer = text(drafted(london, "2701100000", "2801102359", "0800-1600"))
  expect longer.starts_with("2027 JAN 10-31 FEB") and longer.ends_with("2028 JAN 01-10 0800-1600\n")
}

test "a date with two windows is printed once" {
  expect text(drafted(dhaka, "2703240000", "2703251300", "SR-SS")) == "MAR 24 0000-1210 2359-1211\n"
  expect text(drafted(dhaka, "2703220000", "2703261300", "SR-SS"))
    == "MAR 22 0002-1210\nMAR 23 0001-1210\nMAR 24 0000-1210 2359-1211\nMAR 25 2358-1211\n"
}

test "dates share a line only if all their windows agree" {
  expect text(drafted(london, "2703011300", "2703031200", "0800-1200 1300-1700"))
    == "MAR 01 1300-1700\nMAR 02 0800-1200 1300-1700\nMAR 03 0800-1200\n"
  expect text(drafted(london, "2712050000", "2712072359", "1300-SS 0900-1200"))
    == "DEC 05-06 0900-1200 1300-1554\nDEC 07 0900-1200 1300-1553\n"
}

test "weekdays are printed as dates" {
  expect text(drafted(london, "2712060000", "2712132359", "wed sat-mon 1300-ss sr+30-1200")) == """
    DEC 06 0822-1200 1300-1554
    DEC 08 0824-1200 1300-1553
    DEC 11 0827-1200 1300-1552
    DEC 12 0828-1200 1300-1552
    DEC 13 0829-1200 1300-1552

    """
}

test "the second reader rejects any other text" {
  nights = drafted(london, "2701102200", "2701130600", "2200-0600")
  expect reads_back("JAN 10-12 2200-0600\n", nights)
  wrong = each(
    "",
    "JAN 10-11 2200-0600\n",
    "JAN 10-13 2200-0600\n",
    "JAN 10-12 12 2200-0600\n",
    "JAN 10-12 2200-0601\n",
    "JAN 10-12 0800-0900 2200-0600\n",
    "JAN 10-11 2200-0600 12\n",
    "JAN 10-12 2200-2359\nJAN 11-13 0000-0600\n",
    "FEB 10-12 2200-0600\n",
    "2028 JAN 10-12 2200-0600\n",
    "10-12 2200-0600\n",
  )
  expect not reads_back(wrong, nights)
}

type Days = Int where 1 <= it <= 800

// Each date is named once, with its windows in order. Dates share a line just when those agree, and
// lines are in order of their first dates.
fn expect_well_written(draft: Draft) {
  written = text(draft)
  expect read(written, draft.validity) == draft.windows

  opening = utc.date(draft.validity.first_day())
  lines = written.lines().filter_map(line => read_line(line, opening))
  dates = lines.flat_map(line => line.0).map(date => date.day_number())
  expect Set.of(dates).size == dates.size
  expect Set.of(lines.map(line => line.1)).size == lines.size
  expect lines.map(line => line.0[0].day_number()).is_sorted()
  for (_, pairs) in lines { expect pairs.is_sorted() }
}

test "any draft reads back, with each date once and those that agree on one line" (
  place: samples.Place,
  first: NoticeDay,
  days: Days,
  hours: Hours,
) {
  daily = samples.every_day(hours)
  end = validity.NoticeTime.of((first + days) * 1440) else return
  var period = Validity { start: first * 1440, end }

  // An overnight schedule only fits once the validity is widened to its first and last windows.
  for _ in 0..2 {
    _ = draft.plan(place.position(), period, daily) catch refusal {
      :outside(cut) = refusal else return
      from = validity.NoticeTime.of(min(period.start, cut.start)) else return
      until = validity.NoticeTime.of(max(period.end, cut.end)) else return
      period = Validity { start: from, end: until }
    }
  }

  accepted = draft.plan(place.position(), period, daily) catch _ { return }
  expect_well_written(accepted)
}

test "any working week reads back, with each date once and those that agree on one line" (
  first: NoticeDay,
  days: Days,
  mornings: Few<utc.Weekday>,
  afternoons: Few<utc.Weekday>,
) {
  end = validity.NoticeTime.of((first + days + 6) * 1440) else return
  lists = [afternoons, mornings].map(list => list.map(weekday => weekday.word).join(" "))
  typed = schedule.parse("{lists[0]} 1300-SS, {lists[1]} 0800-1000 1100-1200")
  expect_well_written(draft.plan(london, Validity { start: first * 1440, end }, typed))
}
