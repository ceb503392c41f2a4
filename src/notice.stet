// The schedule text for a notice. Each line has the dates that share a pair of times:
//
//     DEC 18-20 31 JAN 01 0805-1553
//
// A date is the one on which its window starts, and an end that's earlier on the clock is on the
// next day. Years are only written if the validity has some date twice.
import time
import ./draft { Draft }
import ./utc { Day }
import ./validity { Validity }
import ./window { Window }

const months: List<Text> = [
  "JAN", "FEB", "MAR", "APR", "MAY", "JUN", "JUL", "AUG", "SEP", "OCT", "NOV", "DEC",
]

pub fn text(draft: Draft) -> Text {
  claim reads_back(result, draft)

  written = write(draft)
  if not reads_back(written, draft) { panic("the schedule text doesn't read back as its windows") }
  written
}

pub fn reads_back(text: Str, draft: Draft) -> Bool {
  read(text, draft.validity) is some(windows) and windows == draft.windows
}

fn write(draft: Draft) -> Text {
  var groups = Map<Text, List<Day>>()
  for each in draft.windows {
    groups.get_or_insert(each.clock_range(), []).push(each.day())
  }

  has_years = needs_years(draft.validity)
  groups.map((times, days) => "{write_dates(days, has_years)} {times}\n").join("")
}

fn needs_years(validity: Validity) -> Bool {
  first = utc.date(validity.first_day())
  last = utc.date(validity.last_day())
  (last.year, last.month, last.day) >= (first.year + 1, first.month, first.day)
}

// Consecutive dates in one month.
data Run { first: time.Date, last_day: Int }

fn runs_of(days: [Day]) -> List<Run> {
  var runs = List<Run>()
  for at, day in days {
    date = utc.date(day)
    if at > 0 and days[at - 1] == day - 1 and date.day > 1 {
      runs[runs.size - 1].last_day = date.day
    } else {
      runs.push(Run { first: date, last_day: date.day })
    }
  }

  runs
}

fn write_dates(days: [Day], has_years: Bool) -> Text {
  var words = List<Text>(), previous: time.Date? = none
  for Run { first, last_day } in runs_of(days) {
    if has_years and previous?.year != first.year { words.push("{first.year}") }
    if previous?.year_month() != first.year_month() { words.push(months[first.month - 1]) }
    range_end = if last_day > first.day { "-{last_day.zero_pad(2)}" } else { "" }
    words.push(first.day.zero_pad(2) + range_end)
    previous = first
  }

  words.join(" ")
}

// Returns the windows that the text names, in order, or none if it isn't a schedule text.
fn read(text: Str, validity: Validity) -> List<Window>? {
  opening = utc.date(validity.first_day())
  var windows = List<Window>()
  for line in text.lines() {
    (dates, some(times)) = line.cut_last(' ') else return none
    (from, some(to)) = times.cut('-') else return none
    opens = try utc.parse_clock(from)
    closes = try utc.parse_clock(to)
    for date in try read_dates(dates, opening) {
      start = utc.midnight(date.day_number()) + opens
      found = Window(start, utc.next_at(closes, start)) catch _ { return none }
      windows.push(found)
    }
  }

  windows.sort_by(each => each.start)
  windows
}

// A date with no year is the first such date on or after `opening`.
fn read_dates(text: Str, opening: time.Date) -> List<time.Date>? {
  var dates = List<time.Date>(), year: Int? = none, month: Int? = none
  for word in text.words() {
    if months.find_where(name => name == word) is some(index) {
      month = index + 1
    } else if word.size == 4 {
      year = try word.parse_digits(10)
    } else {
      (first, last) = word.cut('-')
      for day in try read_day(first)..=try read_day(last else first) {
        has_passed = (try month, day) < (opening.month, opening.day)
        implied_year = if has_passed { opening.year + 1 } else { opening.year }
        dates.push(try time.Date.of(year else implied_year, try month, day))
      }
    }
  }

  dates
}

fn read_day(text: Str) -> time.Day? { time.Day.of(try text.parse_digits(10)) }
