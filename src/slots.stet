// Which days get a window, and what happens on the validity's first and last dates.
//
// A *date* is UTC. A shift's *day* is a date too if it starts at a clock time, and otherwise a
// local solar day. The validity's *own days* are those that have the same number as its dates.
//
// A shift is *due* on a day if its window would start on one of the validity's dates, or if the day
// is early. There's a slot for each, and those on days off are then dropped. Each slot that's left
// has to make a window inside the validity, or the schedule is refused. Three separate kinds of
// slot have rules of their own:
//
// - An *early* slot is for one of the validity's own days, but would start on the date before and
//   run on into the validity, as SR-SS does far enough east. It's always refused. If its window
//   can't be made, that's an *early problem*, which is only named if nothing else is wrong.
// - A *past* slot starts on the first date, and its window has ended by the validity's start. It's
//   left out if a window that's kept uses that date.
// - A *late* slot starts on the last date, once the validity has ended. It's left out in the same
//   way, whether or not its window can be made.
//
// The proofs call a slot *settled* if it has its window, or is past or late and may be left out.
part of exact_plan

// One shift on a day when it's due, with the minute when its window would start.
data Slot { shift_index: Size, hours: Hours, day: Day, start: Minute }

fn Slot.date(self) -> Day { utc.day_of(@start) }

fn Slot.window(self, position: Position) -> Window {
  window.on_day(position, @hours, @day) catch problem { fail Refusal.bad_window(@hours, problem) }
}

// Returns why the slot's window can't be made, if the slot is early.
fn Slot.early_problem(self, position: Position, validity: Validity) -> Problem? {
  if @date() >= validity.first_day() { return none }
  _ = window.on_day(position, @hours, @day) catch problem { return problem }
  none
}

// A window that can't be made is never past, so it's kept to be refused.
fn Slot.is_past(self, position: Position, validity: Validity) -> Bool {
  if @start >= validity.start { return false }
  found = window.on_day(position, @hours, @day) catch _ { return false }
  found.end <= validity.start
}

fn Slot.is_late(self, validity: Validity) -> Bool { @start >= validity.end }

// With its offset, a sun term is never this many dates from its solar day.
const search_days = 3

// Returns a slot for each day on which each shift is due, in order of their starts.
fn slots_of(position: Position, validity: Validity, schedule: Schedule) -> List<Slot> {
  claim is_in_order(result)
  claim every slot in result { is_slot(position, validity, schedule, slot) }
  claim every at, shift in schedule.shifts {
    every day: Day {
      if is_due(position, validity, shift.hours, day) { has_slot(result, at, day) }
    }
  }

  var slots = List<Slot>()
  for at, shift in schedule.shifts {
    invariant every slot in slots {
      slot.shift_index < at and is_slot(position, validity, schedule, slot)
    }

    invariant slots.all_distinct(slot => (slot.start, slot.shift_index))
    invariant every i in 0..at {
      every day: Day {
        if is_due(position, validity, schedule.shifts[i].hours, day) { has_slot(slots, i, day) }
      }
    }

    slots.append(shift_slots(position, validity, at, shift.hours))
  }

  slots.sort_by(slot => (slot.start, slot.shift_index))
  slots
}

// Where the sun rises or sets near midnight UTC, a shift can start twice on a date, or not at all.
fn shift_slots(
  position: Position,
  validity: Validity,
  shift_index: Size,
  hours: Hours,
) -> List<Slot> {
  claim result.all_distinct(slot => slot.start)
  claim every slot in result {
    slot.shift_index == shift_index
      and slot.hours == hours
      and is_due_slot(position, validity, slot)
  }

  claim every day: Day {
    if is_due(position, validity, hours, day) { has_slot(result, shift_index, day) }
  }

  first_date = validity.first_day()
  last_date = validity.last_day()
  var slots = List<Slot>()
  for day in first_date - search_days..last_date + search_days + 1 {
    invariant every slot in slots {
      slot.shift_index == shift_index
        and slot.hours == hours
        and slot.day < day
        and is_due_slot(position, validity, slot)
    }

    // No day that's due has been missed, even before the search began.
    invariant every earlier: Day {
      if earlier < day and is_due(position, validity, hours, earlier) {
        has_slot(slots, shift_index, earlier)
      }
    }

    slot = Slot { shift_index, hours, day, start: window.nominal_start(position, hours, day) }
    is_early_day =
      slot.date() < first_date <= day and window.nominal_end(position, hours, day) > validity.start
    if first_date <= slot.date() <= last_date or is_early_day { slots.push(slot) }
  }

  slots
}

fn without_days_off(
  position: Position,
  validity: Validity,
  schedule: Schedule,
  slots: [Slot],
) -> List<Slot> {
  proved require is_in_order(slots)
  proved require every slot in slots { is_slot(position, validity, schedule, slot) }
  claim is_in_order(result)
  claim every slot in result { is_worked_slot(position, validity, schedule, slot) }
  claim every slot in slots {
    if is_worked(schedule, schedule.shifts[slot.shift_index], slot.start) { result.has(slot) }
  }

  slots.filter(slot => not is_day_off(schedule, schedule.shifts[slot.shift_index], slot.date()))
}

// Leaves out the past slots, if a window that's kept uses the first date. Otherwise they stay, and
// one of them is refused.
fn without_past(
  position: Position,
  validity: Validity,
  schedule: Schedule,
  slots: [Slot],
) -> List<Slot> {
  proved require is_in_order(slots)
  proved require every slot in slots { is_due_slot(position, validity, slot) }
  claim is_in_order(result) and every slot in result { slots.has(slot) }
  claim every slot in slots {
    result.has(slot)
      or (is_past(position, validity, slot) and any kept in result {
        is_same_date(kept.start, slot.start) and kept.start < validity.end
      })
  }

  is_date_used = slots.any(
    slot => slot.date() == validity.first_day()
      and not slot.is_late(validity)
      and not slot.is_past(position, validity)
  )
  if is_date_used {
    return slots.filter(slot => not slot.is_past(position, validity))
  }

  // This only picks which past window is named. If drift starts a lone shift twice on the first
  // date, it's the second, which is nearer to the validity. Schedules of one shift were refused
  // like that before there could be several, and their refusals have to stay as they were.
  if schedule.shifts.size == 1
      and slots is [first, second, ..]
      and first.is_past(position, validity)
      and second.is_past(position, validity) {
    return copy slots[1..]
  }

  copy slots
}

// Returns true if this slot is late, and the last window that's kept uses its date. Any slots after
// it are then left out too.
fn can_leave_out_late(validity: Validity, slot: Slot, kept: [Window]) -> Bool {
  slot.is_late(validity)
    and kept.last() is some(previous)
    and utc.day_of(previous.end) == validity.last_day()
}

// Returns the refusal for the first slot that has an early problem.
fn first_early_problem(position: Position, validity: Validity, slots: [Slot]) -> Refusal? {
  proved require every slot in slots { is_due_slot(position, validity, slot) }
  claim if result is none {
    every slot in slots {
      not has_early_problem(position, validity, slot.hours, slot.day)
    }
  }

  claim if result is some(refusal) {
    refusal is :bad_window(_, _) and is_fault_of(position, validity, slots, refusal)
  }

  for slot in slots {
    if slot.early_problem(position, validity) is some(problem) {
      return :bad_window(slot.hours, problem)
    }
  }

  none
}

spec fn is_due(position: Position, validity: Validity, hours: Hours, day: Day) -> Bool {
  from = validity.start.floor_div(1440) * 1440
  until = validity.end.ceil_div(1440) * 1440
  window.nominal_start(position, hours, day) returns _
    and (from <= window.nominal_start(position, hours, day) < until
      or is_early(position, validity, hours, day))
}

spec fn is_early(position: Position, validity: Validity, hours: Hours, day: Day) -> Bool {
  from = validity.start.floor_div(1440) * 1440
  window.nominal_start(position, hours, day) returns _
    and window.nominal_start(position, hours, day) < from <= day * 1440
    and window.nominal_end(position, hours, day) returns _
    and window.nominal_end(position, hours, day) > validity.start
}

spec fn has_early_problem(position: Position, validity: Validity, hours: Hours, day: Day) -> Bool {
  is_early(position, validity, hours, day) and not (window.on_day(position, hours, day) returns _)
}

spec fn is_past(position: Position, validity: Validity, slot: Slot) -> Bool {
  slot.start < validity.start
    and window.on_day(position, slot.hours, slot.day) returns found
    and found.end <= validity.start
}

spec fn is_settled(position: Position, validity: Validity, slot: Slot, windows: [Window]) -> Bool {
  (any each in windows { makes(position, slot, each) })
    or (slot.start >= validity.end and any each in windows { is_same_date(each.end, slot.start) })
    or (is_past(position, validity, slot)
      and any each in windows { is_same_date(each.start, slot.start) })
}
