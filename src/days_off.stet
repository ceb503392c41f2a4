// A shift's days off: the weekdays that its part doesn't list, and the dates after EXC.
import time
import ./reading
import ./schedule { Schedule, Shift }
import ./utc { Day, MonthDay }
import ./validity { Validity }

pub fn is_day_off(schedule: Schedule, shift: Shift, date: Day) -> Bool {
  claim result == not is_worked(schedule, shift, date * 1440)

  not shift.weekdays.has(utc.weekday(date)) or schedule.excepted.has(utc.month_day(date))
}

// Returns true if the excepted date is one of the validity's dates, in any year.
pub fn touches(validity: Validity, date: MonthDay) -> Bool {
  claim result == is_touched(validity, date)

  for day in validity.first_day()..=validity.last_day() {
    if utc.month_day(day) == date { return true }
  }

  false
}

// A window of the shift that starts at this minute isn't on a day off.
pub spec fn is_worked(schedule: Schedule, shift: Shift, start: Int) -> Bool {
  day = start.floor_div(1440)
  (any weekday in shift.weekdays { reading.weekday_in(weekday.word) == reading.weekday_on(day) })
    and every date in schedule.excepted { not falls_on(date, day) }
}

pub spec fn is_touched(validity: Validity, date: MonthDay) -> Bool {
  any day in validity.start.floor_div(1440)..validity.end.ceil_div(1440) { falls_on(date, day) }
}

spec fn falls_on(date: MonthDay, day: Int) -> Bool {
  time.date_of_epoch_day(day).month == date.month and time.date_of_epoch_day(day).day == date.day
}
