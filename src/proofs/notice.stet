// Why the schedule text reads back.
part of notice

spec fn named(date: time.Date) -> Named {
  Named { year: date.year, month: date.month, day: date.day }
}

spec fn Run.dates(self) -> List<Named> {
  range_list(@first.day, @last_day + 1)
    .map(day => Named { year: @first.year, month: @first.month, day })
}

// A reader would work out this date's year without being told it.
spec fn is_implied(date: Named, opening: time.Date) -> Bool {
  reading.date_of(none, date.month, date.day, opening) == date
}
