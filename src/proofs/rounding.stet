// Why rounding finds each of its faults.
part of rounding

// Each step divides a day, so counting from 1970 finds the same multiples as the clock does.
proof fn multiples_are_on_the_clock(minute: Int, step: RoundStep) {
  claim minute.floor_mod(step) == minute.floor_mod(1440) % step
}

// No window is moved from a day off to the midnight that begins this date.
spec fn has_none_moved_from_day_off_at(
  date: Int,
  position: Position,
  validity: Validity,
  schedule: Schedule,
  shift: Shift,
  step: RoundStep,
) -> Bool {
  every day: Day {
    if window.on_day(position, shift.hours, day) returns exact
        and rounded_start(shift, exact, step) == date * 1440 {
      not is_moved_from_day_off(validity, schedule, shift, exact, step)
    }
  }
}

// A start only changes its date by moving to 0000, and a window is shorter than a day, so one
// that's moved from a day off starts at the beginning of one of the validity's dates.
proof fn only_midnights_change_the_date(
  position: Position,
  validity: Validity,
  schedule: Schedule,
  shift: Shift,
  step: RoundStep,
) {
  require every date in validity.first_day()..validity.last_day() + 1 {
    has_none_moved_from_day_off_at(date, position, validity, schedule, shift, step)
  }

  claim has_none_moved_from_day_off(position, validity, schedule, shift, step)

  prove every day: Day {
    if window.on_day(position, shift.hours, day) returns exact
        and is_moved_from_day_off(validity, schedule, shift, exact, step) {
      date = exact.start.floor_div(1440) + 1
      rounded_start(shift, exact, step) == date * 1440
        and validity.first_day() <= date <= validity.last_day()
        and has_none_moved_from_day_off_at(date, position, validity, schedule, shift, step)
    }
  }
}
