// The schedule text for a notice. Each line has the dates that share a pair of times:
//
//     DEC 18-20 31 JAN 01 0805-1553
//
// A date is the one on which its window starts, and an end that's earlier on the clock is on the
// next day. Years are only written if the validity has some date twice.
part proofs/notice

import time
import ./draft { Draft }
import ./reading { Named }
import ./utc
import ./validity { Validity }
import ./window { Window }

const months: List<Text> = [
  "JAN", "FEB", "MAR", "APR", "MAY", "JUN", "JUL", "AUG", "SEP", "OCT", "NOV", "DEC",
]

pub fn text(draft: Draft) -> Text {
  claim reads_back(result, draft)

  written = write(draft)
  if not reads_back(written, draft) { panic("the schedule text doesn't read back as its windows") }
  written
}

pub fn reads_back(text: Str, draft: Draft) -> Bool {
  read(text, draft.validity) is some(windows) and windows == draft.windows
}

fn write(draft: Draft) -> Text {
  var groups = Map<Text, List<time.Date>>()
  for each in draft.windows {
    groups.get_or_insert(each.clock_range(), []).push(utc.date(each.day()))
  }

  has_years = needs_years(draft.validity)
  groups.map((times, dates) => "{date_words(dates, has_years).join(" ")} {times}\n").join("")
}

fn needs_years(validity: Validity) -> Bool {
  first = utc.date(validity.first_day())
  last = utc.date(validity.last_day())
  (last.year, last.month, last.day) >= (first.year + 1, first.month, first.day)
}

// Consecutive dates in one month.
data Run { first: time.Date, last_day: time.Day } where first.day <= last_day

fn runs_of(dates: [time.Date]) -> List<Run> {
  claim result.flat_map(run => run.dates()) == dates.map(named)

  var runs = List<Run>()
  for at, date in dates {
    invariant runs.flat_map(run => run.dates()) == dates[..at].map(named)

    spec before = runs
    if runs.last() is some(run) and run.is_followed_by(date) {
      longer = Run { first: run.first, last_day: date.day }
      prove longer.dates() == run.dates() + [named(date)]
      runs[runs.size - 1] = longer
      prove runs[..runs.size - 1] == before[..runs.size - 1]
    } else {
      runs.push(Run { first: date, last_day: date.day })
      prove runs[runs.size - 1].dates() == [named(date)]
    }
  }

  runs
}

fn Run.is_followed_by(self, date: time.Date) -> Bool {
  date.year == @first.year and date.month == @first.month and date.day == @last_day + 1
}

fn Run.word(self) -> Text {
  claim reading.days_in(result) == (@first.day, @last_day) and reading.is_word(result)

  proof utc.two_digits(@first.day)
  proof utc.two_digits(@last_day)
  first = @first.day.zero_pad(2)
  if @last_day > @first.day { "{first}-{@last_day.zero_pad(2)}" } else { first }
}

fn month_word(month: time.Month) -> Text {
  claim reading.month_in(result) == month and reading.is_word(result)

  months[month - 1]
}

fn year_word(year: time.Year) -> Text {
  claim result.size == 4 and result.parse_digits(10) == year and reading.is_word(result)

  proof number_reads_back(year, 4)
  year.zero_pad(4)
}

fn date_words(dates: [time.Date], has_years: Bool) -> List<Text> {
  claim every word in result { reading.is_word(word) }
  claim every opening: time.Date {
    if has_years or every date in dates { is_implied(named(date), opening) } {
      reading.dates_in(result, opening).dates == dates.map(named)
    }
  }

  runs = runs_of(dates)
  var words = List<Text>(), previous: time.Date? = none
  for at, run in runs {
    invariant every word in words { reading.is_word(word) }
    invariant every opening: time.Date {
      if has_years or every date in dates { is_implied(named(date), opening) } {
        so_far = reading.dates_in(words, opening)
        so_far.dates == runs[..at].flat_map(each => each.dates())
          and so_far.month == (previous?.month else 0)
          and so_far.year == if has_years { previous?.year } else { none }
      }
    }

    is_new_year = previous?.year != run.first.year
    if is_new_year and has_years { words.push(year_word(run.first.year)) }
    if is_new_year or previous?.month != run.first.month { words.push(month_word(run.first.month)) }
    words.push(run.word())
    previous = run.first
  }

  words
}

// Returns the windows that the text names, in order, or none if it isn't a schedule text.
fn read(text: Str, validity: Validity) -> List<Window>? {
  opening = utc.date(validity.first_day())
  var windows = List<Window>()
  for line in text.lines() {
    (dates, some(times)) = line.cut_last(' ') else return none
    (from, some(to)) = times.cut('-') else return none
    opens = try utc.parse_clock(from)
    closes = try utc.parse_clock(to)
    for date in try read_dates(dates, opening) {
      start = utc.midnight(date.day_number()) + opens
      found = Window(start, utc.next_at(closes, start)) catch _ { return none }
      windows.push(found)
    }
  }

  windows.sort_by(each => each.start)
  windows
}

// A date with no year is the first such date on or after `opening`.
fn read_dates(text: Str, opening: time.Date) -> List<time.Date>? {
  var dates = List<time.Date>(), year: Int? = none, month: Int? = none
  for word in text.words() {
    if months.find_where(name => name == word) is some(index) {
      month = index + 1
    } else if word.size == 4 {
      year = try word.parse_digits(10)
    } else {
      (first, last) = word.cut('-')
      for day in try read_day(first)..=try read_day(last else first) {
        has_passed = (try month, day) < (opening.month, opening.day)
        implied_year = if has_passed { opening.year + 1 } else { opening.year }
        dates.push(try time.Date.of(year else implied_year, try month, day))
      }
    }
  }

  dates
}

fn read_day(text: Str) -> time.Day? { time.Day.of(try text.parse_digits(10)) }
