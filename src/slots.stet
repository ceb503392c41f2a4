// Which days of a schedule get a window, and which are left out on the first and last dates.
part of exact_plan

// One shift on one day, with the minute when its window would start.
data Slot { shift_index: Size, hours: Hours, day: Day, start: Minute }

fn Slot.date(self) -> Day { utc.day_of(@start) }

fn Slot.window(self, position: Position) -> Window {
  window.on_day(position, @hours, @day) catch problem { fail Refusal.bad_window(@hours, problem) }
}

// Returns none if the window can't be made. If it's due, it's then kept to be refused.
fn Slot.end(self, position: Position) -> Minute? {
  found = window.on_day(position, @hours, @day) catch _ { return none }
  found.end
}

// Its day is early, and its window can't be made.
fn Slot.is_lost(self, position: Position, validity: Validity) -> Bool {
  @date() < validity.first_day() and @end(position) is none
}

// Its window has ended by the validity's start.
fn Slot.is_past(self, position: Position, validity: Validity) -> Bool {
  @start < validity.start and @end(position) is some(end) and end <= validity.start
}

// With its offset, a sun term is never this many dates from its solar day.
const search_days = 3

// Returns a slot for each shift's days that are due or early, in order of their starts.
fn slots_of(position: Position, validity: Validity, schedule: Schedule) -> List<Slot> {
  claim is_in_order(result)
  claim every slot in result { is_slot(position, validity, schedule, slot) }
  claim every at, shift in schedule.shifts {
    every day: Day {
      if is_wanted(position, validity, shift.hours, day) { has_slot(result, at, day) }
    }
  }

  var slots = List<Slot>()
  for at, shift in schedule.shifts {
    invariant every slot in slots {
      slot.shift_index < at and is_slot(position, validity, schedule, slot)
    }

    invariant slots.all_distinct(slot => (slot.start, slot.shift_index))
    invariant every i in 0..at {
      every day: Day {
        if is_wanted(position, validity, schedule.shifts[i].hours, day) { has_slot(slots, i, day) }
      }
    }

    slots.append(shift_slots(position, validity, at, shift.hours))
  }

  slots.sort_by(slot => (slot.start, slot.shift_index))
  slots
}

// Where the sun rises or sets near midnight UTC, a shift can start twice on a date, or not at all.
fn shift_slots(
  position: Position,
  validity: Validity,
  shift_index: Size,
  hours: Hours,
) -> List<Slot> {
  claim result.all_distinct(slot => slot.start)
  claim every slot in result {
    slot.shift_index == shift_index and slot.hours == hours and is_timely(position, validity, slot)
  }

  claim every day: Day {
    if is_wanted(position, validity, hours, day) { has_slot(result, shift_index, day) }
  }

  first_date = validity.first_day()
  last_date = validity.last_day()
  var slots = List<Slot>()
  for day in first_date - search_days..last_date + search_days + 1 {
    invariant every slot in slots {
      slot.shift_index == shift_index
        and slot.hours == hours
        and slot.day < day
        and is_timely(position, validity, slot)
    }

    invariant every earlier: Day {
      if earlier < day and is_wanted(position, validity, hours, earlier) {
        has_slot(slots, shift_index, earlier)
      }
    }

    slot = Slot { shift_index, hours, day, start: window.nominal_start(position, hours, day) }
    is_under_way =
      slot.date() < first_date <= day and window.nominal_end(position, hours, day) > validity.start
    if first_date <= slot.date() <= last_date or is_under_way { slots.push(slot) }
  }

  slots
}

fn without_days_off(
  position: Position,
  validity: Validity,
  schedule: Schedule,
  slots: [Slot],
) -> List<Slot> {
  proved require is_in_order(slots)
  proved require every slot in slots { is_slot(position, validity, schedule, slot) }
  claim is_in_order(result)
  claim every slot in result { is_worked_slot(position, validity, schedule, slot) }
  claim every slot in slots {
    if is_worked(schedule, schedule.shifts[slot.shift_index], slot.start) { result.has(slot) }
  }

  slots.filter(slot => not is_day_off(schedule, schedule.shifts[slot.shift_index], slot.date()))
}

// Leaves out the windows that have ended by the validity's start, if one that's kept uses its first
// date. Otherwise they stay, and the first is refused.
fn without_past(
  position: Position,
  validity: Validity,
  schedule: Schedule,
  slots: [Slot],
) -> List<Slot> {
  proved require is_in_order(slots)
  proved require every slot in slots { is_timely(position, validity, slot) }
  claim is_in_order(result) and every slot in result { slots.has(slot) }
  claim every slot in slots {
    result.has(slot)
      or (has_ended(position, validity, slot) and any kept in result {
        is_same_date(kept.start, slot.start) and kept.start < validity.end
      })
  }

  is_date_used = slots.any(
    slot => slot.date() == validity.first_day()
      and slot.start < validity.end
      and not slot.is_past(position, validity)
  )
  if is_date_used {
    return slots.filter(slot => not slot.is_past(position, validity))
  }

  // If a schedule's only shift has started twice on that date, it's the second that's refused.
  if schedule.shifts.size == 1
      and slots is [first, second, ..]
      and first.is_past(position, validity)
      and second.is_past(position, validity) {
    return copy slots[1..]
  }

  copy slots
}

// Fails for the first early day whose window can't be made.
fn check_early_days(position: Position, validity: Validity, slots: [Slot]) {
  proved require every slot in slots { is_timely(position, validity, slot) }
  claim if succeeds {
    every slot in slots { is_due(position, validity, slot.hours, slot.day) }
  }

  claim if fails refusal {
    refusal is :bad_window(_, _) and is_fault_of(position, validity, slots, refusal)
  }

  for slot in slots {
    if slot.date() < validity.first_day() { _ = slot.window(position) }
  }
}

// A day is due a window if that would start on a UTC date that the validity touches. Far enough
// east, a day's sun rises on the UTC date before. So one of the validity's own days is also due if
// its window starts earlier and runs into the validity.
spec fn is_due(position: Position, validity: Validity, hours: Hours, day: Day) -> Bool {
  from = validity.start.floor_div(1440) * 1440
  until = validity.end.ceil_div(1440) * 1440
  window.nominal_start(position, hours, day) returns _
    and window.nominal_start(position, hours, day) < until
    and (from <= window.nominal_start(position, hours, day)
      or (from <= day * 1440
        and window.on_day(position, hours, day) returns found
        and found.end > validity.start))
}

// One of the validity's own days has a window that would start earlier and run into the validity.
// If that window can't be made, the day isn't due, but it's refused all the same.
spec fn is_early(position: Position, validity: Validity, hours: Hours, day: Day) -> Bool {
  from = validity.start.floor_div(1440) * 1440
  window.nominal_start(position, hours, day) returns _
    and window.nominal_start(position, hours, day) < from <= day * 1440
    and window.nominal_end(position, hours, day) returns _
    and window.nominal_end(position, hours, day) > validity.start
}
