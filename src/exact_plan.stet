// Settles which windows a schedule has, from their exact times, before ROUND moves any. The top of
// slots.stet explains the words due, early, past, late and settled.
part slots, proofs/exact_plan

import ./days_off { is_day_off, is_touched, is_worked, touches }
import ./refusal { Refusal }
import ./schedule { Hours, Schedule, Shift }
import ./sun { Position }
import ./utc { Day, Minute }
import ./validity { Validity }
import ./window { Problem, Window }

// The windows before ROUND moves them, and the place in the schedule of each one's shift.
pub data ExactPlan { windows: List<Window>, shift_indexes: List<Size> }

pub spec fn ExactPlan.has_shifts_in(self, schedule: Schedule) -> Bool {
  @shift_indexes.size == @windows.size
    and every index in @shift_indexes { index < schedule.shifts.size }
}

// Returns the windows in order, or fails for the first of these:
//
// 1. An excepted date that the validity doesn't touch.
// 2. The earliest window that can't be allowed.
// 3. Having no window at all.
// 4. An early problem, which is last since its date may be before the validity.
pub fn plan_exact(position: Position, validity: Validity, schedule: Schedule) -> ExactPlan {
  claim if succeeds {
    not result.windows.is_empty() and is_fit(validity, result.windows)
  }

  // Each window is the one that its shift asks for on some day, so none is trimmed to fit, and none
  // starts on a day off.
  claim if succeeds {
    result.has_shifts_in(schedule) and every at, each in result.windows {
      is_asked_for(position, validity, schedule, result.shift_indexes[at], each)
    }
  }

  // Days off take away no other window, and nor does anything else.
  claim if succeeds {
    every shift in schedule.shifts {
      has_due_days(position, validity, schedule, shift, result.windows)
        and has_clock_starts(validity, schedule, shift, result.windows)
        and has_sun_starts(position, validity, schedule, shift, result.windows)
        and has_own_days(position, validity, schedule, shift, result.windows)
    }
  }

  // An excepted date that the validity doesn't touch is refused before any other fault, and the one
  // that's named is the first.
  claim (fails Refusal.stray_date(_))
    == any date in schedule.excepted { not is_touched(validity, date) }

  claim if fails Refusal.stray_date(stray) {
    not is_touched(validity, stray) and any at, date in schedule.excepted {
      date == stray and every i in 0..at { is_touched(validity, schedule.excepted[i]) }
    }
  }

  // Any other refusal is true of a day that's due and isn't off.
  claim if fails Refusal.outside(each) {
    (any shift_index: Size {
      is_asked_for(position, validity, schedule, shift_index, each)
    }) and (each.start < validity.start or each.end > validity.end)
  }

  claim if fails Refusal.bad_window(hours, problem) {
    any shift in schedule.shifts {
      shift.hours == hours and any day: Day {
        problem.is_real(hours, position, day)
          and is_due(position, validity, hours, day)
          and is_worked(schedule, shift, window.nominal_start(position, hours, day))
      }
    }
  }

  // Two that start together are from different shifts, so no window is said to overlap itself
  // unless it was typed twice.
  claim if fails Refusal.overlap(earlier, later) {
    earlier.start <= later.start < earlier.end and any first: Size {
      is_asked_for(position, validity, schedule, first, earlier) and any second: Size {
        is_asked_for(position, validity, schedule, second, later)
          and (earlier.start < later.start or first < second)
      }
    }
  }

  claim if fails Refusal.no_windows {
    every shift in schedule.shifts {
      every day: Day {
        if is_due(position, validity, shift.hours, day) {
          has_early_problem(position, validity, shift.hours, day)
        }
      }
    }
  }

  claim if fails Refusal.only_days_off {
    every shift in schedule.shifts {
      every day: Day {
        if is_due(position, validity, shift.hours, day)
            and is_worked(schedule, shift, window.nominal_start(position, shift.hours, day)) {
          has_early_problem(position, validity, shift.hours, day)
        }
      }
    }
  }

  // The days are only blamed if some day would be due a window without them.
  claim if fails Refusal.only_days_off {
    any shift in schedule.shifts {
      any day: Day {
        is_due(position, validity, shift.hours, day)
          and not has_early_problem(position, validity, shift.hours, day)
      }
    }
  }

  // The faults that rounding causes never come from here.
  claim if fails refusal {
    refusal is not (:closed_up(_, _, _) | :moved_to_day_off(_, _) | :moved_from_day_off(_, _))
  }

  if schedule.excepted.first_where(date => not touches(validity, date)) is some(stray) {
    fail Refusal.stray_date(stray)
  }

  due = slots_of(position, validity, schedule)
  slots = without_days_off(position, validity, schedule, due)
  proof slots_ask_for_their_windows(position, validity, schedule, slots)
  exact = scheduled_windows(position, validity, schedule, slots)
  if exact.windows.is_empty() {
    proof only_early_problems_are_due(position, validity, schedule, slots)
    could_other_days_help = due.any(slot => slot.early_problem(position, validity) is none)
    fail if could_other_days_help { Refusal.only_days_off } else { Refusal.no_windows }
  }

  if first_early_problem(position, validity, slots) is some(refusal) { fail refusal }
  proof nothing_is_lost(position, validity, schedule, slots, exact.windows)
  exact
}

// Returns the slots' windows, less those that may be left out. It passes over early problems.
fn scheduled_windows(
  position: Position,
  validity: Validity,
  schedule: Schedule,
  slots: [Slot],
) -> ExactPlan {
  proved require is_in_order(slots)
  proved require every slot in slots { is_due_slot(position, validity, slot) }
  claim if fails refusal { is_fault_of(position, validity, slots, refusal) }
  claim if succeeds { is_fit(validity, result.windows) }
  claim if succeeds {
    result.shift_indexes.size == result.windows.size and every at, each in result.windows {
      any slot in slots {
        slot.shift_index == result.shift_indexes[at] and makes(position, slot, each)
      }
    }
  }

  claim if succeeds {
    every slot in slots {
      if not has_early_problem(position, validity, slot.hours, slot.day) {
        is_settled(position, validity, slot, result.windows)
      }
    }
  }

  rest = slots.filter(slot => slot.early_problem(position, validity) is none)
  prove every slot in slots {
    if not has_early_problem(position, validity, slot.hours, slot.day) { rest.has(slot) }
  }

  prove every slot in rest { slots.has(slot) }
  kept = without_past(position, validity, schedule, rest)
  windows = windows_of(position, validity, kept)
  ExactPlan { windows, shift_indexes: kept[..windows.size].map(slot => slot.shift_index) }
}

// Makes the slots' windows, or fails for the first that can't be allowed. Late slots may be left
// out.
fn windows_of(position: Position, validity: Validity, slots: [Slot]) -> List<Window> {
  proved require is_in_order(slots)
  proved require every slot in slots { is_due_slot(position, validity, slot) }
  claim if fails refusal { is_fault_of(position, validity, slots, refusal) }
  claim if succeeds { is_fit(validity, result) }
  claim if succeeds {
    result.size <= slots.size and every at, each in result { makes(position, slots[at], each) }
  }

  claim if succeeds {
    every slot in slots {
      (any each in result { makes(position, slot, each) })
        or (slot.start >= validity.end
          and any each in result { is_same_date(each.end, slot.start) })
    }
  }

  var windows = List<Window>()
  for at, slot in slots {
    // Each slot so far has its window, so only the last of them can overlap this one.
    invariant windows.size == at and is_fit(validity, windows)
    invariant every i, each in windows { makes(position, slots[i], each) }

    if can_leave_out_late(validity, slot, windows) { break }
    found = slot.window(position)
    if found.start < validity.start or found.end > validity.end { fail Refusal.outside(found) }
    if windows.last() is some(previous) and found.start < previous.end {
      fail Refusal.overlap(previous, found)
    }

    windows.push(found)
  }

  windows
}

// The window is the one that the shift at this place in the schedule asks for, on a day that's due
// and isn't off.
spec fn is_asked_for(
  position: Position,
  validity: Validity,
  schedule: Schedule,
  shift_index: Size,
  asked: Window,
) -> Bool {
  shift_index < schedule.shifts.size
    and is_worked(schedule, schedule.shifts[shift_index], asked.start)
    and any day: Day {
      hours = schedule.shifts[shift_index].hours
      is_due(position, validity, hours, day)
        and asked.is_for(hours, position, day)
        and window.on_day(position, hours, day) returns found
        and found == asked
    }
}

// Of all the days there are, each that's due and isn't off has its window. The only ones that may
// be left out are late or past, on a date that another window uses.
spec fn has_due_days(
  position: Position,
  validity: Validity,
  schedule: Schedule,
  shift: Shift,
  windows: [Window],
) -> Bool {
  every day: Day {
    if is_due(position, validity, shift.hours, day)
        and window.nominal_start(position, shift.hours, day) returns start
        and is_worked(schedule, shift, start) {
      (any each in windows {
        each.start == start and each.is_for(shift.hours, position, day)
      })
        or (start >= validity.end and any each in windows { is_same_date(each.end, start) })
        or (window.on_day(position, shift.hours, day) returns past
          and past.end <= validity.start
          and any each in windows { is_same_date(each.start, start) })
    }
  }
}

// Whatever the rule on first and last dates, a start that comes on a working day while the notice
// is valid is never passed over.
spec fn has_clock_starts(
  validity: Validity,
  schedule: Schedule,
  shift: Shift,
  windows: [Window],
) -> Bool {
  every minute in validity.start..validity.end {
    if shift.hours.start is :clock(clock)
        and minute.floor_mod(1440) == clock
        and is_worked(schedule, shift, minute) {
      any each in windows { each.start == minute }
    }
  }
}

// Nor is a start by the sun, even if its sunrise or sunset is missing.
spec fn has_sun_starts(
  position: Position,
  validity: Validity,
  schedule: Schedule,
  shift: Shift,
  windows: [Window],
) -> Bool {
  every day: Day {
    if shift.hours.start is :sun(event, offset)
        and sun.occurrence(position, event, day) returns found
        and validity.start <= found.minute + offset < validity.end
        and is_worked(schedule, shift, found.minute + offset) {
      found.missing is none and any each in windows { each.start == found.minute + offset }
    }
  }
}

// None of the validity's own days loses a window that would reach into the validity, whether or not
// that window can be made, unless it would start on a day off.
spec fn has_own_days(
  position: Position,
  validity: Validity,
  schedule: Schedule,
  shift: Shift,
  windows: [Window],
) -> Bool {
  every day in validity.start.floor_div(1440)..validity.end.ceil_div(1440) {
    if window.nominal_start(position, shift.hours, day) returns start
        and window.nominal_end(position, shift.hours, day) returns end
        and start < validity.end
        and end > validity.start
        and is_worked(schedule, shift, start) {
      any each in windows { each.start == start and each.end == end }
    }
  }
}

spec fn is_same_date(a: Int, b: Int) -> Bool { a.floor_div(1440) == b.floor_div(1440) }
