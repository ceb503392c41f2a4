// Why an exact plan has just the windows that were asked for.
part of exact_plan

// The slot is for one of the schedule's shifts, on a day that's due.
spec fn is_slot(position: Position, validity: Validity, schedule: Schedule, slot: Slot) -> Bool {
  slot.shift_index < schedule.shifts.size
    and slot.hours == schedule.shifts[slot.shift_index].hours
    and is_due_slot(position, validity, slot)
}

spec fn is_due_slot(position: Position, validity: Validity, slot: Slot) -> Bool {
  window.nominal_start(position, slot.hours, slot.day) returns _
    and window.nominal_start(position, slot.hours, slot.day) == slot.start
    and is_due(position, validity, slot.hours, slot.day)
}

spec fn is_worked_slot(
  position: Position,
  validity: Validity,
  schedule: Schedule,
  slot: Slot,
) -> Bool {
  is_slot(position, validity, schedule, slot)
    and is_worked(schedule, schedule.shifts[slot.shift_index], slot.start)
}

spec fn has_slot(slots: [Slot], shift_index: Int, day: Day) -> Bool {
  any slot in slots { slot.shift_index == shift_index and slot.day == day }
}

spec fn is_before(a: Slot, b: Slot) -> Bool {
  a.start < b.start or (a.start == b.start and a.shift_index < b.shift_index)
}

spec fn is_in_order(slots: [Slot]) -> Bool {
  every j in 0..slots.size {
    every i in 0..j { is_before(slots[i], slots[j]) }
  }
}

spec fn makes(position: Position, slot: Slot, made: Window) -> Bool {
  window.on_day(position, slot.hours, slot.day) returns found
    and found == made
    and made.start == slot.start
    and made.is_for(slot.hours, position, slot.day)
}

// The refusal is true of these slots.
spec fn is_fault_of(
  position: Position,
  validity: Validity,
  slots: [Slot],
  refusal: Refusal,
) -> Bool {
  match refusal {
    :outside(each) => (each.start < validity.start or each.end > validity.end)
      and any slot in slots { makes(position, slot, each) }
    :bad_window(hours, problem) => any slot in slots {
      slot.hours == hours and problem.is_real(hours, position, slot.day)
    }
    :overlap(earlier, later) => later.start < earlier.end and any first in slots {
      makes(position, first, earlier)
        and any second in slots { makes(position, second, later) and is_before(first, second) }
    }
    else => false
  }
}

spec fn is_fit(validity: Validity, windows: [Window]) -> Bool {
  (every each in windows { validity.start <= each.start and each.end <= validity.end })
    and every j in 0..windows.size {
      every i in 0..j { windows[i].end <= windows[j].start }
    }
}

spec fn has_every_worked_day(
  position: Position,
  validity: Validity,
  schedule: Schedule,
  slots: [Slot],
) -> Bool {
  every at, shift in schedule.shifts {
    every day: Day {
      if is_due(position, validity, shift.hours, day)
          and is_worked(schedule, shift, window.nominal_start(position, shift.hours, day)) {
        has_slot(slots, at, day)
      }
    }
  }
}

proof fn only_early_problems_are_due(
  position: Position,
  validity: Validity,
  schedule: Schedule,
  slots: [Slot],
) {
  require has_every_worked_day(position, validity, schedule, slots)
  require every slot in slots {
    is_slot(position, validity, schedule, slot)
      and has_early_problem(position, validity, slot.hours, slot.day)
  }

  claim every shift in schedule.shifts {
    every day: Day {
      if is_due(position, validity, shift.hours, day)
          and is_worked(schedule, shift, window.nominal_start(position, shift.hours, day)) {
        has_early_problem(position, validity, shift.hours, day)
      }
    }
  }
}

proof fn slots_ask_for_their_windows(
  position: Position,
  validity: Validity,
  schedule: Schedule,
  slots: [Slot],
) {
  require every slot in slots { is_worked_slot(position, validity, schedule, slot) }
  claim every slot in slots {
    every each: Window {
      if makes(position, slot, each) {
        is_asked_for(position, validity, schedule, slot.shift_index, each)
      }
    }
  }
}

// On each working day when it's due, the shift has a slot, which is settled.
spec fn has_settled_slots(
  position: Position,
  validity: Validity,
  schedule: Schedule,
  shift: Shift,
  slots: [Slot],
  windows: [Window],
) -> Bool {
  every day: Day {
    if is_due(position, validity, shift.hours, day)
        and is_worked(schedule, shift, window.nominal_start(position, shift.hours, day)) {
      any slot in slots {
        slot.hours == shift.hours
          and slot.day == day
          and is_due_slot(position, validity, slot)
          and is_settled(position, validity, slot, windows)
      }
    }
  }
}

proof fn nothing_is_lost(
  position: Position,
  validity: Validity,
  schedule: Schedule,
  slots: [Slot],
  windows: [Window],
) {
  require has_every_worked_day(position, validity, schedule, slots)
  require every slot in slots {
    is_slot(position, validity, schedule, slot) and is_settled(position, validity, slot, windows)
  }

  claim every shift in schedule.shifts {
    has_due_days(position, validity, schedule, shift, windows)
      and has_clock_starts(validity, schedule, shift, windows)
      and has_sun_starts(position, validity, schedule, shift, windows)
      and has_own_days(position, validity, schedule, shift, windows)
  } by {
    settled_slots_have_days(position, validity, schedule, shift, slots, windows)
    settled_slots_have_starts(position, validity, schedule, shift, slots, windows)
  }
}

proof fn settled_slots_have_days(
  position: Position,
  validity: Validity,
  schedule: Schedule,
  shift: Shift,
  slots: [Slot],
  windows: [Window],
) {
  require has_settled_slots(position, validity, schedule, shift, slots, windows)
  claim has_due_days(position, validity, schedule, shift, windows)
  claim has_own_days(position, validity, schedule, shift, windows)

  prove every day in validity.start.floor_div(1440)..validity.end.ceil_div(1440) {
    if window.nominal_start(position, shift.hours, day) returns start
        and window.nominal_end(position, shift.hours, day) returns end
        and start < validity.end
        and end > validity.start {
      is_due(position, validity, shift.hours, day)
    }
  }
}

// A start inside the validity is on a day that's due, and that can't be left out.
proof fn settled_slots_have_starts(
  position: Position,
  validity: Validity,
  schedule: Schedule,
  shift: Shift,
  slots: [Slot],
  windows: [Window],
) {
  require has_settled_slots(position, validity, schedule, shift, slots, windows)
  require has_due_days(position, validity, schedule, shift, windows)
  claim has_clock_starts(validity, schedule, shift, windows)
  claim has_sun_starts(position, validity, schedule, shift, windows)

  prove every day: Day {
    if window.nominal_start(position, shift.hours, day) returns start
        and validity.start <= start < validity.end
        and is_worked(schedule, shift, start) {
      any each in windows { each.start == start }
    }
  }

  prove every minute in validity.start..validity.end {
    if shift.hours.start is :clock(clock) and minute.floor_mod(1440) == clock {
      window.nominal_start(position, shift.hours, minute.floor_div(1440)) returns _
        and window.nominal_start(position, shift.hours, minute.floor_div(1440)) == minute
    }
  }

  prove every day: Day {
    if shift.hours.start is :sun(event, offset)
        and sun.occurrence(position, event, day) returns found
        and validity.start <= found.minute + offset < validity.end {
      window.nominal_start(position, shift.hours, day) returns _
        and window.nominal_start(position, shift.hours, day) == found.minute + offset
    }
  }
}
