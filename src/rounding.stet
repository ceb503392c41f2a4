// ROUND: moves the exact windows' times by the sun inward, or refuses to.
part proofs/rounding

import ./days_off { is_day_off, is_worked }
import ./exact_plan { ExactPlan }
import ./refusal { Refusal }
import ./schedule { RoundStep, Schedule, Shift }
import ./sun { Position }
import ./utc { Day, Minute }
import ./validity { Validity }
import ./window { Window }

// Fails for the first window, by its exact start, that can't be allowed once it's rounded.
pub fn rounded_windows(
  schedule: Schedule,
  exact: ExactPlan,
  moved_in: MovedIn?,
  step: RoundStep,
) -> List<Window> {
  proved require exact.has_shifts_in(schedule)
  claim if succeeds {
    moved_in is none and is_rounded_to(exact, result, schedule, step)
  }

  claim if fails refusal {
    has_rounding_fault(exact, schedule, step, refusal)
      or (moved_in is some(first) and refusal == :moved_from_day_off(first.exact, first.start))
  }

  var windows = List<Window>()
  for at, each in exact.windows {
    if moved_in is some(first) and first.order() < (each.start, exact.shift_indexes[at]) { break }
    windows.push(rounded(schedule, schedule.shifts[exact.shift_indexes[at]], each, step))
  }

  if moved_in is some(first) { fail Refusal.moved_from_day_off(first.exact, first.start) }
  windows
}

fn rounded(schedule: Schedule, shift: Shift, exact: Window, step: RoundStep) -> Window {
  claim if succeeds { is_rounded(schedule, shift, exact, step, result) }
  claim if fails refusal { is_rounding_fault(schedule, shift, exact, step, refusal) }

  (start, end) = rounded_times(shift, exact, step)
  moved = Window(start, end) catch _ { fail Refusal.closed_up(exact, start, end) }
  if is_day_off(schedule, shift, moved.day()) { fail Refusal.moved_to_day_off(exact, start) }
  moved
}

fn rounded_times(shift: Shift, exact: Window, step: RoundStep) -> (Minute, Minute) {
  claim result.0 == rounded_start(shift, exact, step)
    and result.1 == rounded_end(shift, exact, step)

  proof multiples_are_on_the_clock(exact.start, step)
  proof multiples_are_on_the_clock(exact.end, step)
  start = if shift.hours.start is :sun(_, _) { exact.start.round_up(step) } else { exact.start }
  end = if shift.hours.end is :sun(_, _) { exact.end.round_down(step) } else { exact.end }
  (start, end)
}

// A day off's window that rounding would start on a working day, at `start`, with some of it inside
// the validity.
pub data MovedIn { shift_index: Size, exact: Window, start: Minute }

fn MovedIn.order(self) -> (Minute, Size) { (@exact.start, @shift_index) }

pub fn first_moved_in(
  position: Position,
  validity: Validity,
  schedule: Schedule,
  step: RoundStep,
) -> MovedIn? {
  claim if result is some(first) { first.is_real(position, validity, schedule, step) }
  claim if result is none {
    every shift in schedule.shifts { has_none_moved_in(position, validity, schedule, shift, step) }
  }

  var found = List<MovedIn>()
  for at, shift in schedule.shifts {
    invariant every each in found { each.is_real(position, validity, schedule, step) }
    invariant if found.is_empty() {
      every i in 0..at {
        has_none_moved_in(position, validity, schedule, schedule.shifts[i], step)
      }
    }

    found.append(shift_moved_in(position, validity, schedule, at, step))
  }

  found.min_by(each => each.order())
}

fn shift_moved_in(
  position: Position,
  validity: Validity,
  schedule: Schedule,
  at: Size,
  step: RoundStep,
) -> List<MovedIn> {
  proved require at < schedule.shifts.size
  claim every each in result { each.is_real(position, validity, schedule, step) }
  claim if result.is_empty() {
    has_none_moved_in(position, validity, schedule, schedule.shifts[at], step)
  }

  shift = schedule.shifts[at]
  var found = List<MovedIn>()
  for date in validity.first_day()..validity.last_day() + 1 {
    invariant if found.is_empty() {
      every earlier in validity.first_day()..date {
        has_none_moved_to(earlier, position, validity, schedule, shift, step)
      }
    }

    if moved_to(date, position, validity, schedule, shift, step) is some(exact) {
      found.push(MovedIn { shift_index: at, exact, start: utc.midnight(date) })
    }
  }

  prove if found.is_empty() { has_none_moved_in(position, validity, schedule, shift, step) } by {
    only_midnights_move_in(position, validity, schedule, shift, step)
  }

  found
}

// Returns the shift's window that's moved in to the midnight which begins this date. The sun is
// slow to work out, so the days off are looked at first.
fn moved_to(
  date: Day,
  position: Position,
  validity: Validity,
  schedule: Schedule,
  shift: Shift,
  step: RoundStep,
) -> Window? {
  claim if result is some(exact) {
    is_moved_in(validity, schedule, shift, exact, step)
      and rounded_start(shift, exact, step) == date * 1440
      and is_made(position, shift, exact)
  }

  claim if result is none {
    has_none_moved_to(date, position, validity, schedule, shift, step)
  }

  :sun(event, offset) = shift.hours.start else return none
  if not is_day_off(schedule, shift, date - 1) or is_day_off(schedule, shift, date) { return none }

  midnight = utc.midnight(date)
  day = sun.day_near(position, event, midnight - offset)
  if not (midnight - step < window.nominal_start(position, shift.hours, day) < midnight) {
    return none
  }

  exact = window.on_day(position, shift.hours, day) catch _ { return none }
  (start, end) = rounded_times(shift, exact, step)
  if max(start, validity.start) < min(end, validity.end) { exact } else { none }
}

// ROUND moves a start by the sun later, to where the UTC clock shows a multiple of the step.
spec fn rounded_start(shift: Shift, exact: Window, step: RoundStep) -> Int {
  past = exact.start.floor_mod(1440) % step
  if shift.hours.start is :clock(_) or past == 0 { exact.start } else { exact.start - past + step }
}

// It moves an end by the sun earlier.
spec fn rounded_end(shift: Shift, exact: Window, step: RoundStep) -> Int {
  if shift.hours.end is :clock(_) {
    exact.end
  } else {
    exact.end - exact.end.floor_mod(1440) % step
  }
}

// The window is the exact one, rounded, and it doesn't start on a day off.
spec fn is_rounded(
  schedule: Schedule,
  shift: Shift,
  exact: Window,
  step: RoundStep,
  shown: Window,
) -> Bool {
  shown.start == rounded_start(shift, exact, step)
    and shown.end == rounded_end(shift, exact, step)
    and is_worked(schedule, shift, shown.start)
}

pub spec fn is_rounded_to(
  exact: ExactPlan,
  shown: [Window],
  schedule: Schedule,
  step: RoundStep,
) -> Bool {
  exact.has_shifts_in(schedule) and shown.size == exact.windows.size and every at, each in shown {
    is_rounded(schedule, schedule.shifts[exact.shift_indexes[at]], exact.windows[at], step, each)
  }
}

// The refusal is true of the exact window, once that's rounded.
spec fn is_rounding_fault(
  schedule: Schedule,
  shift: Shift,
  exact: Window,
  step: RoundStep,
  refusal: Refusal,
) -> Bool {
  match refusal {
    :closed_up(named, start, end) => named == exact
      and start == rounded_start(shift, exact, step)
      and end == rounded_end(shift, exact, step)
      and end <= start
    :moved_to_day_off(named, start) => named == exact
      and start == rounded_start(shift, exact, step)
      and not is_worked(schedule, shift, start)
    else => false
  }
}

pub spec fn has_rounding_fault(
  exact: ExactPlan,
  schedule: Schedule,
  step: RoundStep,
  refusal: Refusal,
) -> Bool {
  exact.has_shifts_in(schedule) and any at, each in exact.windows {
    is_rounding_fault(schedule, schedule.shifts[exact.shift_indexes[at]], each, step, refusal)
  }
}

// The exact window starts on a day off. Once it's rounded, it would start on a working day, and
// some of it would be inside the validity.
spec fn is_moved_in(
  validity: Validity,
  schedule: Schedule,
  shift: Shift,
  exact: Window,
  step: RoundStep,
) -> Bool {
  start = rounded_start(shift, exact, step)
  not is_worked(schedule, shift, exact.start)
    and is_worked(schedule, shift, start)
    and max(start, validity.start) < min(rounded_end(shift, exact, step), validity.end)
}

spec fn is_made(position: Position, shift: Shift, exact: Window) -> Bool {
  any day: Day {
    window.on_day(position, shift.hours, day) returns found and found == exact
  }
}

// Of all the days there are, none has a window that's moved in.
pub spec fn has_none_moved_in(
  position: Position,
  validity: Validity,
  schedule: Schedule,
  shift: Shift,
  step: RoundStep,
) -> Bool {
  every day: Day {
    if window.on_day(position, shift.hours, day) returns exact {
      not is_moved_in(validity, schedule, shift, exact, step)
    }
  }
}

// The refusal is true of a window that the schedule's hours give on a day off.
pub spec fn is_day_off_fault(
  position: Position,
  validity: Validity,
  schedule: Schedule,
  step: RoundStep,
  refusal: Refusal,
) -> Bool {
  refusal is :moved_from_day_off(named, start) and any shift in schedule.shifts {
    is_moved_in(validity, schedule, shift, named, step)
      and start == rounded_start(shift, named, step)
      and is_made(position, shift, named)
  }
}
