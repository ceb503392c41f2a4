// Why rounding finds each of its faults.
part of rounding

// Each step divides a day, so counting from 1970 finds the same multiples as the clock does.
proof fn multiples_are_on_the_clock(minute: Int, step: RoundStep) {
  claim minute.floor_mod(step) == minute.floor_mod(1440) % step
}

spec fn MovedIn.is_real(
  self,
  position: Position,
  validity: Validity,
  schedule: Schedule,
  step: RoundStep,
) -> Bool {
  @shift_index < schedule.shifts.size
    and is_moved_in(validity, schedule, schedule.shifts[@shift_index], @exact, step)
    and @start == rounded_start(schedule.shifts[@shift_index], @exact, step)
    and is_made(position, schedule.shifts[@shift_index], @exact)
}

// No window is moved in to the midnight that begins this date.
spec fn has_none_moved_to(
  date: Int,
  position: Position,
  validity: Validity,
  schedule: Schedule,
  shift: Shift,
  step: RoundStep,
) -> Bool {
  every day: Day {
    if window.on_day(position, shift.hours, day) returns exact
        and rounded_start(shift, exact, step) == date * 1440 {
      not is_moved_in(validity, schedule, shift, exact, step)
    }
  }
}

// A start only changes its date by moving to 0000, and a window is shorter than a day, so one
// that's moved in starts at the beginning of one of the validity's dates.
proof fn only_midnights_move_in(
  position: Position,
  validity: Validity,
  schedule: Schedule,
  shift: Shift,
  step: RoundStep,
) {
  require every date in validity.first_day()..validity.last_day() + 1 {
    has_none_moved_to(date, position, validity, schedule, shift, step)
  }

  claim has_none_moved_in(position, validity, schedule, shift, step)

  prove every day: Day {
    if window.on_day(position, shift.hours, day) returns exact
        and is_moved_in(validity, schedule, shift, exact, step) {
      date = exact.start.floor_div(1440) + 1
      rounded_start(shift, exact, step) == date * 1440
        and validity.first_day() <= date <= validity.last_day()
        and has_none_moved_to(date, position, validity, schedule, shift, step)
    }
  }
}
