// The schedule text for a notice. Each line has the dates whose windows all agree, and then those
// windows:
//
//     DEC 18-20 31 JAN 01 0805-1200 1300-1553
//
// A date is the one on which its window starts, and an end that's earlier on the clock is on the
// next day. Years are only written if the validity has some date twice.
part proofs/notice

import time
import ./draft { Draft }
import ./reading { Named, Span }
import ./utc { ClockTime, Day }
import ./validity { Validity }
import ./window { Window }

spec fn span_of(window: Window) -> Span? { Span { start: window.start, end: window.end } }

pub fn text(draft: Draft) -> Text {
  claim never panics

  // Read back, it gives each of the draft's windows once, and nothing else.
  claim is_permutation(reading.windows_in(result, draft.validity), draft.windows.map(span_of))

  // It names no date twice.
  claim reading.dates_named(result, draft.validity).all_distinct(date => date)

  spec opening = opening_of(draft.validity)
  by_date = draft.windows.group_by(each => each.day())
  agendas = by_date.entry_list()
  prove every agenda in agendas { is_agenda(agenda, draft.validity) }
  groups = grouped_by_times(agendas)
  var lines = List<Text>()
  for at, group in groups {
    invariant lines.size == at and every line in lines { not line.has('\n') }
    invariant every i, line in lines { is_line_of(line, groups[i].value, opening) }

    lines.push(write_line(group.value, draft.validity))
  }

  // The lines read back as the groups, one after another. Those only reorder the dates, which only
  // reorder the windows.
  spec written = groups.flat_map(group => group.value)
  proof lines_read_back(lines, groups, draft.validity)
  proof groups_have_every_item(agendas, draft.windows, each => each.day())
  proof reordering_keeps_windows(written, agendas, draft.windows)
  proof reordering_keeps_dates_apart(written, agendas, draft.validity)
  lines.join("\n") + "\n"
}

// A date, and the windows that start on it.
type Agenda = MapEntry<Day, List<Window>>

// Some pairs of times, and the dates that have just those.
type Group = MapEntry<List<(ClockTime, ClockTime)>, List<Agenda>>

fn times_of(agenda: Agenda) -> List<(ClockTime, ClockTime)> {
  claim never panics
  claim result == agenda.value.map(clock_times)

  agenda.value.map(clock_times)
}

fn grouped_by_times(agendas: [Agenda]) -> List<Group> {
  claim is_permutation(result.flat_map(group => group.value), agendas)
  claim every group in result {
    group.value.size > 0
      and every agenda in group.value { agendas.has(agenda) and times_of(agenda) == group.key }
  }

  by_times = agendas.group_by(agenda => times_of(agenda))
  groups = by_times.entry_list()
  proof groups_have_every_item(groups, agendas, agenda => times_of(agenda))
  groups
}

fn clock_times(window: Window) -> (ClockTime, ClockTime) {
  (utc.clock_time(window.start), utc.clock_time(window.end))
}

fn write_line(agendas: [Agenda], validity: Validity) -> Text {
  proved require agendas.size > 0
  proved require every agenda in agendas {
    is_agenda(agenda, validity) and times_of(agenda) == times_of(agendas[0])
  }

  claim is_line_of(result, agendas, opening_of(validity)) and not result.has('\n')

  dates = agendas.map(agenda => utc.date(agenda.key))
  has_years = needs_years(validity)
  prove has_years or every date in dates { is_implied(named(date), opening_of(validity)) }
  dates_part = date_words(dates, has_years)
  times_part = agendas[0].value.map(each => each.clock_range())
  prove every agenda in agendas {
    reading.spans_on(date_of(agenda), times_part) == spans_of(agenda)
  } by {
    agenda_reads_back(agenda, agendas[0], times_part, validity)
  }

  proof line_reads_back(dates_part, times_part, agendas, opening_of(validity))
  words = dates_part + times_part
  proof words_make_one_line(words)
  words.join(" ")
}

fn needs_years(validity: Validity) -> Bool {
  claim result
    or every day in validity.start.floor_div(1440)..(validity.end - 1).floor_div(1440) + 1 {
      is_implied(named(time.date_of_epoch_day(day)), opening_of(validity))
    }

  first = utc.date(validity.first_day())
  last = utc.date(validity.last_day())
  (last.year, last.month, last.day) >= (first.year + 1, first.month, first.day)
}

// Consecutive dates in one month.
data Run { first: time.Date, last_day: time.Day } where first.day <= last_day

fn runs_of(dates: [time.Date]) -> List<Run> {
  claim result.flat_map(run => run.dates()) == dates.map(named)

  var runs = List<Run>()
  for at, date in dates {
    invariant runs.flat_map(run => run.dates()) == dates[..at].map(named)

    spec before = runs
    if runs.last() is some(run) and run.is_followed_by(date) {
      longer = Run { first: run.first, last_day: date.day }
      prove longer.dates() == run.dates() + [named(date)]
      runs[runs.size - 1] = longer
      prove runs[..runs.size - 1] == before[..runs.size - 1]
    } else {
      runs.push(Run { first: date, last_day: date.day })
      prove runs[runs.size - 1].dates() == [named(date)]
    }
  }

  runs
}

fn Run.is_followed_by(self, date: time.Date) -> Bool {
  date.year == @first.year and date.month == @first.month and date.day == @last_day + 1
}

fn Run.word(self) -> Text {
  claim reading.days_in(result) == (@first.day, @last_day) and reading.is_word(result)

  // Each day takes two digits, so a range isn't mistaken for a year.
  proof utc.two_digits(@first.day)
  proof utc.two_digits(@last_day)
  first = @first.day.zero_pad(2)
  if @last_day > @first.day { "{first}-{@last_day.zero_pad(2)}" } else { first }
}

fn month_word(month: time.Month) -> Text {
  claim reading.month_in(result) == month and reading.is_word(result)

  utc.months[month - 1]
}

fn year_word(year: time.Year) -> Text {
  claim result.size == 4 and result.parse_digits(10) == year and reading.is_word(result)

  year.zero_pad(4)
}

fn date_words(dates: [time.Date], has_years: Bool) -> List<Text> {
  claim every word in result { reading.is_word(word) and word.size <= 5 }
  claim every opening: time.Date {
    if has_years or every date in dates { is_implied(named(date), opening) } {
      reading.dates_in(result, opening).dates == dates.map(named)
    }
  }

  runs = runs_of(dates)
  var words = List<Text>(), previous: time.Date? = none
  for at, run in runs {
    invariant every word in words { reading.is_word(word) and word.size <= 5 }
    invariant every opening: time.Date {
      if has_years or every date in dates { is_implied(named(date), opening) } {
        so_far = reading.dates_in(words, opening)
        so_far.dates == runs[..at].flat_map(each => each.dates())
          and so_far.month == (previous?.month else 0)
          and so_far.year == if has_years { previous?.year } else { none }
      }
    }

    is_new_year = previous?.year != run.first.year
    if is_new_year and has_years { words.push(year_word(run.first.year)) }
    if is_new_year or previous?.month != run.first.month { words.push(month_word(run.first.month)) }
    words.push(run.word())
    previous = run.first
  }

  words
}
