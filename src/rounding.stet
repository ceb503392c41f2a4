// ROUND: moves the exact windows' times by the sun inward. That can cause three faults:
//
// - `closed_up`: a window no longer ends after it starts.
// - `moved_to_day_off`: a window's start moves to 0000 of a day off.
// - `moved_from_day_off`: a start on a day off moves to 0000 of a working day, with some of its
//   window inside the validity. That window isn't in the exact plan, so it's searched for.
//
// Whatever its kind, the fault that's named is the first by exact start, with ties in the order
// typed. A window that both closes up and moves to a day off is said to close up.
part proofs/rounding

import ./days_off { is_day_off, is_worked }
import ./exact_plan { ExactPlan }
import ./refusal { Refusal }
import ./schedule { RoundStep, Schedule, Shift }
import ./sun { Position }
import ./utc { Day, Minute }
import ./validity { Validity }
import ./window { Window }

// Returns the plan's windows, rounded, or fails for the first fault.
pub fn rounded_windows(
  position: Position,
  validity: Validity,
  schedule: Schedule,
  exact: ExactPlan,
  step: RoundStep,
) -> List<Window> {
  proved require exact.has_shifts_in(schedule)
  claim if succeeds { is_rounded_to(exact, result, schedule, step) }
  claim if succeeds {
    every shift in schedule.shifts {
      has_none_moved_from_day_off(position, validity, schedule, shift, step)
    }
  }

  claim if fails refusal {
    is_rounding_fault(position, validity, schedule, exact, step, refusal)
  }

  var faults = all_moved_from_day_off(position, validity, schedule, step)
  var windows = List<Window>()
  for at, each in exact.windows {
    invariant windows.size == at and every i, shown in windows {
      is_rounded(schedule, schedule.shifts[exact.shift_indexes[i]], exact.windows[i], step, shown)
    }

    shift_index = exact.shift_indexes[at]
    moved = rounded(schedule, schedule.shifts[shift_index], each, step) catch refusal {
      faults.push(Fault { exact_start: each.start, shift_index, refusal })
      break  // The windows are in order, so no later one's fault can come before this one.
    }

    windows.push(moved)
  }

  if faults.min_by(fault => (fault.exact_start, fault.shift_index)) is some(first) {
    fail first.refusal
  }

  windows
}

// A refusal, with what decides whether it's the first.
data Fault { exact_start: Minute, shift_index: Size, refusal: Refusal }

fn rounded(schedule: Schedule, shift: Shift, exact: Window, step: RoundStep) -> Window {
  claim if succeeds { is_rounded(schedule, shift, exact, step, result) }
  claim if fails refusal { is_fault_of_window(schedule, shift, exact, step, refusal) }

  (start, end) = rounded_times(shift, exact, step)
  moved = Window(start, end) catch _ { fail Refusal.closed_up(exact, start, end) }
  if is_day_off(schedule, shift, moved.day()) { fail Refusal.moved_to_day_off(exact, start) }
  moved
}

fn rounded_times(shift: Shift, exact: Window, step: RoundStep) -> (Minute, Minute) {
  claim result.0 == rounded_start(shift, exact, step)
    and result.1 == rounded_end(shift, exact, step)

  proof multiples_are_on_the_clock(exact.start, step)
  proof multiples_are_on_the_clock(exact.end, step)
  start = if shift.hours.start is :sun(_, _) { exact.start.round_up(step) } else { exact.start }
  end = if shift.hours.end is :sun(_, _) { exact.end.round_down(step) } else { exact.end }
  (start, end)
}

fn all_moved_from_day_off(
  position: Position,
  validity: Validity,
  schedule: Schedule,
  step: RoundStep,
) -> List<Fault> {
  claim every fault in result {
    is_moved_from_day_off_fault(position, validity, schedule, step, fault.refusal)
  }

  claim if result.is_empty() {
    every shift in schedule.shifts {
      has_none_moved_from_day_off(position, validity, schedule, shift, step)
    }
  }

  var faults = List<Fault>()
  for shift_index, shift in schedule.shifts {
    invariant every fault in faults {
      is_moved_from_day_off_fault(position, validity, schedule, step, fault.refusal)
    }

    for date in validity.first_day()..validity.last_day() + 1 {
      invariant if faults.is_empty() {
        (every i in 0..shift_index {
          has_none_moved_from_day_off(position, validity, schedule, schedule.shifts[i], step)
        })
          and every earlier in validity.first_day()..date {
            has_none_moved_from_day_off_at(earlier, position, validity, schedule, shift, step)
          }
      }

      if moved_from_day_off_at(date, position, validity, schedule, shift, step) is some(exact) {
        refusal = Refusal.moved_from_day_off(exact, utc.midnight(date))
        faults.push(Fault { exact_start: exact.start, shift_index, refusal })
      }
    }

    prove if faults.is_empty() {
      has_none_moved_from_day_off(position, validity, schedule, shift, step)
    } by {
      only_midnights_change_the_date(position, validity, schedule, shift, step)
    }
  }

  faults
}

// Returns the shift's window that's moved from a day off to the midnight which begins this date.
// The sun is slow to work out, so the days off are looked at first.
fn moved_from_day_off_at(
  date: Day,
  position: Position,
  validity: Validity,
  schedule: Schedule,
  shift: Shift,
  step: RoundStep,
) -> Window? {
  claim if result is some(exact) {
    is_moved_from_day_off(validity, schedule, shift, exact, step)
      and rounded_start(shift, exact, step) == date * 1440
      and is_made(position, shift, exact)
  }

  claim if result is none {
    has_none_moved_from_day_off_at(date, position, validity, schedule, shift, step)
  }

  :sun(event, offset) = shift.hours.start else return none
  if not is_day_off(schedule, shift, date - 1) or is_day_off(schedule, shift, date) { return none }

  midnight = utc.midnight(date)
  day = sun.day_near(position, event, midnight - offset)
  if not (midnight - step < window.nominal_start(position, shift.hours, day) < midnight) {
    return none
  }

  exact = window.on_day(position, shift.hours, day) catch _ { return none }
  (start, end) = rounded_times(shift, exact, step)
  if max(start, validity.start) < min(end, validity.end) { exact } else { none }
}

// ROUND moves a start by the sun later, to where the UTC clock shows a multiple of the step.
spec fn rounded_start(shift: Shift, exact: Window, step: RoundStep) -> Int {
  excess = exact.start.floor_mod(1440) % step
  if shift.hours.start is :clock(_) or excess == 0 {
    exact.start
  } else {
    exact.start - excess + step
  }
}

// It moves an end by the sun earlier.
spec fn rounded_end(shift: Shift, exact: Window, step: RoundStep) -> Int {
  if shift.hours.end is :clock(_) {
    exact.end
  } else {
    exact.end - exact.end.floor_mod(1440) % step
  }
}

// The window is the exact one, rounded, and it doesn't start on a day off.
spec fn is_rounded(
  schedule: Schedule,
  shift: Shift,
  exact: Window,
  step: RoundStep,
  shown: Window,
) -> Bool {
  shown.start == rounded_start(shift, exact, step)
    and shown.end == rounded_end(shift, exact, step)
    and is_worked(schedule, shift, shown.start)
}

pub spec fn is_rounded_to(
  exact: ExactPlan,
  shown: [Window],
  schedule: Schedule,
  step: RoundStep,
) -> Bool {
  exact.has_shifts_in(schedule) and shown.size == exact.windows.size and every at, each in shown {
    is_rounded(schedule, schedule.shifts[exact.shift_indexes[at]], exact.windows[at], step, each)
  }
}

// The refusal is true of the exact window, once that's rounded.
spec fn is_fault_of_window(
  schedule: Schedule,
  shift: Shift,
  exact: Window,
  step: RoundStep,
  refusal: Refusal,
) -> Bool {
  match refusal {
    :closed_up(named, start, end) => named == exact
      and start == rounded_start(shift, exact, step)
      and end == rounded_end(shift, exact, step)
      and end <= start
    :moved_to_day_off(named, start) => named == exact
      and start == rounded_start(shift, exact, step)
      and not is_worked(schedule, shift, start)
    else => false
  }
}

// The refusal is one of the three faults, and it's true.
pub spec fn is_rounding_fault(
  position: Position,
  validity: Validity,
  schedule: Schedule,
  exact: ExactPlan,
  step: RoundStep,
  refusal: Refusal,
) -> Bool {
  is_moved_from_day_off_fault(position, validity, schedule, step, refusal)
    or (exact.has_shifts_in(schedule) and any at, each in exact.windows {
      is_fault_of_window(schedule, schedule.shifts[exact.shift_indexes[at]], each, step, refusal)
    })
}

// The exact window starts on a day off. Once it's rounded, it would start on a working day, and
// some of it would be inside the validity.
spec fn is_moved_from_day_off(
  validity: Validity,
  schedule: Schedule,
  shift: Shift,
  exact: Window,
  step: RoundStep,
) -> Bool {
  start = rounded_start(shift, exact, step)
  not is_worked(schedule, shift, exact.start)
    and is_worked(schedule, shift, start)
    and max(start, validity.start) < min(rounded_end(shift, exact, step), validity.end)
}

spec fn is_made(position: Position, shift: Shift, exact: Window) -> Bool {
  any day: Day {
    window.on_day(position, shift.hours, day) returns found and found == exact
  }
}

// Of all the days there are, none has a window that's moved from a day off.
pub spec fn has_none_moved_from_day_off(
  position: Position,
  validity: Validity,
  schedule: Schedule,
  shift: Shift,
  step: RoundStep,
) -> Bool {
  every day: Day {
    if window.on_day(position, shift.hours, day) returns exact {
      not is_moved_from_day_off(validity, schedule, shift, exact, step)
    }
  }
}

// The refusal is true of a window that the schedule's hours give on a day off.
spec fn is_moved_from_day_off_fault(
  position: Position,
  validity: Validity,
  schedule: Schedule,
  step: RoundStep,
  refusal: Refusal,
) -> Bool {
  refusal is :moved_from_day_off(named, start) and any shift in schedule.shifts {
    is_moved_from_day_off(validity, schedule, shift, named, step)
      and start == rounded_start(shift, named, step)
      and is_made(position, shift, named)
  }
}
