// A schedule's windows over a whole validity, or the reason why it's refused.
part slots, proofs/draft

import ./days_off { is_day_off, is_touched, is_worked, touches }
import ./refusal { Refusal }
import ./schedule { Hours, RoundStep, Schedule, Shift }
import ./sun { Position }
import ./utc { Day, Minute }
import ./validity { Validity }
import ./window { Window }

pub type Draft {
  pub readonly validity: Validity,
  pub readonly windows: List<Window>,
  pub readonly empty_parts: List<Int>,  // The parts that have no window, in the order typed.
  pub readonly step: RoundStep? = none,
}
  claim not @windows.is_empty()
  claim every each in @windows { @validity.start <= each.start and each.end <= @validity.end }
  // The windows are in order, and none is there twice.
  claim every j in 0..@windows.size {
    every i in 0..j { @windows[i].start < @windows[j].start }
  }
  // No two windows overlap, though one may start at the minute when another ends.
  claim every j in 0..@windows.size {
    every i in 0..j { @windows[i].end <= @windows[j].start }
  }

spec fn is_same_date(a: Int, b: Int) -> Bool { a.floor_div(1440) == b.floor_div(1440) }

// The window is the one that the shift at this place in the schedule asks for, on a day that's due
// and isn't off.
spec fn is_asked_for(
  position: Position,
  validity: Validity,
  schedule: Schedule,
  shift: Size,
  asked: Window,
) -> Bool {
  shift < schedule.shifts.size
    and is_worked(schedule, schedule.shifts[shift], asked.start)
    and any day: Day {
      hours = schedule.shifts[shift].hours
      is_due(position, validity, hours, day)
        and asked.is_for(hours, position, day)
        and window.on_day(position, hours, day) returns found
        and found == asked
    }
}

// Of all the days there are, each that's due and isn't off has its window. The only ones that may
// be left out are wholly outside the validity, on a date that another window uses.
spec fn has_due_days(
  position: Position,
  validity: Validity,
  schedule: Schedule,
  shift: Shift,
  windows: [Window],
) -> Bool {
  every day: Day {
    if is_due(position, validity, shift.hours, day)
        and window.nominal_start(position, shift.hours, day) returns start
        and is_worked(schedule, shift, start) {
      (any each in windows {
        each.start == start and each.is_for(shift.hours, position, day)
      })
        or (start >= validity.end and any each in windows { is_same_date(each.end, start) })
        or (window.on_day(position, shift.hours, day) returns early
          and early.end <= validity.start
          and any each in windows { is_same_date(each.start, start) })
    }
  }
}

// Whatever the rule on first and last dates, a start that comes on a working day while the notice
// is valid is never passed over.
spec fn has_clock_starts(
  validity: Validity,
  schedule: Schedule,
  shift: Shift,
  windows: [Window],
) -> Bool {
  every minute in validity.start..validity.end {
    if shift.hours.start is :clock(clock)
        and minute.floor_mod(1440) == clock
        and is_worked(schedule, shift, minute) {
      any each in windows { each.start == minute }
    }
  }
}

// Nor is a start by the sun, even if its sunrise or sunset is missing.
spec fn has_sun_starts(
  position: Position,
  validity: Validity,
  schedule: Schedule,
  shift: Shift,
  windows: [Window],
) -> Bool {
  every day: Day {
    if shift.hours.start is :sun(event, offset)
        and sun.occurrence(position, event, day) returns found
        and validity.start <= found.minute + offset < validity.end
        and is_worked(schedule, shift, found.minute + offset) {
      found.missing is none and any each in windows { each.start == found.minute + offset }
    }
  }
}

// None of the validity's own days loses a window that would reach into the validity, whether or not
// that window can be made, unless it would start on a day off.
spec fn has_own_days(
  position: Position,
  validity: Validity,
  schedule: Schedule,
  shift: Shift,
  windows: [Window],
) -> Bool {
  every day in validity.start.floor_div(1440)..validity.end.ceil_div(1440) {
    if window.nominal_start(position, shift.hours, day) returns start
        and window.nominal_end(position, shift.hours, day) returns end
        and start < validity.end
        and end > validity.start
        and is_worked(schedule, shift, start) {
      any each in windows { each.start == start and each.end == end }
    }
  }
}

// ROUND moves a start by the sun later, to where the UTC clock shows a multiple of the step.
spec fn rounded_start(shift: Shift, exact: Window, step: RoundStep) -> Int {
  past = exact.start.floor_mod(1440) % step
  if shift.hours.start is :clock(_) or past == 0 { exact.start } else { exact.start - past + step }
}

// It moves an end by the sun earlier.
spec fn rounded_end(shift: Shift, exact: Window, step: RoundStep) -> Int {
  if shift.hours.end is :clock(_) {
    exact.end
  } else {
    exact.end - exact.end.floor_mod(1440) % step
  }
}

// The window is the exact one, rounded, and it doesn't start on a day off.
spec fn is_rounded(
  schedule: Schedule,
  shift: Shift,
  exact: Window,
  step: RoundStep,
  shown: Window,
) -> Bool {
  shown.start == rounded_start(shift, exact, step)
    and shown.end == rounded_end(shift, exact, step)
    and is_worked(schedule, shift, shown.start)
}

// The refusal is true of the exact window, once that's rounded.
spec fn is_rounding_fault(
  schedule: Schedule,
  shift: Shift,
  exact: Window,
  step: RoundStep,
  refusal: Refusal,
) -> Bool {
  match refusal {
    :closed_up(named, start, end) => named == exact
      and start == rounded_start(shift, exact, step)
      and end == rounded_end(shift, exact, step)
      and end <= start
    :moved_to_day_off(named, start) => named == exact
      and start == rounded_start(shift, exact, step)
      and not is_worked(schedule, shift, start)
    else => false
  }
}

// The exact window starts on a day off. Once it's rounded, it would start on a working day, and
// some of it would be inside the validity.
spec fn is_moved_in(
  validity: Validity,
  schedule: Schedule,
  shift: Shift,
  exact: Window,
  step: RoundStep,
) -> Bool {
  start = rounded_start(shift, exact, step)
  not is_worked(schedule, shift, exact.start)
    and is_worked(schedule, shift, start)
    and max(start, validity.start) < min(rounded_end(shift, exact, step), validity.end)
}

spec fn is_made(position: Position, shift: Shift, exact: Window) -> Bool {
  any day: Day {
    window.on_day(position, shift.hours, day) returns found and found == exact
  }
}

// Of all the days there are, none has a window that's moved in.
spec fn has_none_moved_in(
  position: Position,
  validity: Validity,
  schedule: Schedule,
  shift: Shift,
  step: RoundStep,
) -> Bool {
  every day: Day {
    if window.on_day(position, shift.hours, day) returns exact {
      not is_moved_in(validity, schedule, shift, exact, step)
    }
  }
}

// The refusal is true of a window that the schedule's hours give on a day off.
spec fn is_day_off_fault(
  position: Position,
  validity: Validity,
  schedule: Schedule,
  step: RoundStep,
  refusal: Refusal,
) -> Bool {
  refusal is :moved_from_day_off(named, start) and any shift in schedule.shifts {
    is_moved_in(validity, schedule, shift, named, step)
      and start == rounded_start(shift, named, step)
      and is_made(position, shift, named)
  }
}

spec fn without_round(schedule: Schedule) -> Schedule { Schedule { ..schedule, step: none } }

// Settles which windows there are from the exact times, and only then rounds them.
pub fn plan(position: Position, validity: Validity, schedule: Schedule) -> Draft {
  claim if succeeds { result.validity == validity and result.step == schedule.step }

  // A schedule that's refused without ROUND is refused with it, for the same reason.
  claim if plan_exact(position, validity, without_round(schedule)) fails refusal {
    fails same and same == refusal
  }

  // Otherwise it has each exact window, rounded if it says ROUND, or is refused for a fault that
  // the rounding really causes.
  claim if plan_exact(position, validity, without_round(schedule)) returns exact {
    match schedule.step {
      none => succeeds and result.windows == exact.windows
      some(step) => (if succeeds { exact.is_rounded_to(result.windows, schedule, step) })
        and (if fails refusal {
          exact.has_rounding_fault(schedule, step, refusal)
            or is_day_off_fault(position, validity, schedule, step, refusal)
        })
    }
  }

  // Whatever the rule for rounding, it adds no time and loses no window,
  claim if succeeds {
    plan_exact(position, validity, without_round(schedule)) returns exact
      and result.windows.size == exact.windows.size
      and every at, each in result.windows {
        exact.windows[at].start <= each.start and each.end <= exact.windows[at].end
      }
  }

  // and each window has the clock times that were typed for it, and starts on a working day.
  claim if succeeds and plan_exact(position, validity, without_round(schedule)) returns exact {
    every at, each in result.windows {
      shift = schedule.shifts[exact.shifts[at]]
      (if shift.hours.start is :clock(clock) { each.start.floor_mod(1440) == clock })
        and (if shift.hours.end is :clock(clock) { each.end.floor_mod(1440) == clock })
        and is_worked(schedule, shift, each.start)
    }
  }

  // No working day loses its rounded window to the day off before it.
  claim if succeeds and schedule.step is some(step) {
    every shift in schedule.shifts { has_none_moved_in(position, validity, schedule, shift, step) }
  }

  // A part is said to be empty exactly when none of the windows is from it.
  claim if succeeds and plan_exact(position, validity, without_round(schedule)) returns exact {
    exact.lacks_just(result.empty_parts, schedule)
  }

  exact = plan_exact(position, validity, Schedule { ..schedule, step: none })
  empty_parts = exact.empty_parts(schedule)
  step = schedule.step else return Draft { validity, windows: exact.windows, empty_parts }
  moved_in = first_moved_in(position, validity, schedule, step)
  Draft { validity, windows: rounded_windows(schedule, exact, moved_in, step), empty_parts, step }
}

// The windows before ROUND moves them, and the place in the schedule of each one's shift.
data ExactPlan { windows: List<Window>, shifts: List<Size> }

spec fn ExactPlan.has_shifts_in(self, schedule: Schedule) -> Bool {
  @shifts.size == @windows.size and every shift in @shifts { shift < schedule.shifts.size }
}

spec fn ExactPlan.is_rounded_to(
  self,
  shown: [Window],
  schedule: Schedule,
  step: RoundStep,
) -> Bool {
  @has_shifts_in(schedule) and shown.size == @windows.size and every at, each in shown {
    is_rounded(schedule, schedule.shifts[@shifts[at]], @windows[at], step, each)
  }
}

spec fn ExactPlan.has_rounding_fault(
  self,
  schedule: Schedule,
  step: RoundStep,
  refusal: Refusal,
) -> Bool {
  @has_shifts_in(schedule) and any at, each in @windows {
    is_rounding_fault(schedule, schedule.shifts[@shifts[at]], each, step, refusal)
  }
}

spec fn ExactPlan.lacks_just(self, parts: [Int], schedule: Schedule) -> Bool {
  @has_shifts_in(schedule) and every part: Int {
    parts.has(part)
      == ((any shift in schedule.shifts { shift.part == part })
        and every at in @shifts { schedule.shifts[at].part != part })
  }
}

fn ExactPlan.empty_parts(self, schedule: Schedule) -> List<Int> {
  proved require @has_shifts_in(schedule)
  claim @lacks_just(result, schedule)

  used = Set.of(@shifts.map(at => schedule.shifts[at].part))
  Set.of(schedule.shifts.map(shift => shift.part)).filter(part => not used.has(part)).keys()
}

// Fails for the first window, by its exact start, that can't be allowed once it's rounded.
fn rounded_windows(
  schedule: Schedule,
  exact: ExactPlan,
  moved_in: MovedIn?,
  step: RoundStep,
) -> List<Window> {
  proved require exact.has_shifts_in(schedule)
  claim if succeeds {
    moved_in is none and exact.is_rounded_to(result, schedule, step)
  }

  claim if fails refusal {
    exact.has_rounding_fault(schedule, step, refusal)
      or (moved_in is some(first) and refusal == :moved_from_day_off(first.exact, first.start))
  }

  var windows = List<Window>()
  for at, each in exact.windows {
    if moved_in is some(first) and first.order() < (each.start, exact.shifts[at]) { break }
    windows.push(rounded(schedule, schedule.shifts[exact.shifts[at]], each, step))
  }

  if moved_in is some(first) { fail Refusal.moved_from_day_off(first.exact, first.start) }
  windows
}

fn rounded(schedule: Schedule, shift: Shift, exact: Window, step: RoundStep) -> Window {
  claim if succeeds { is_rounded(schedule, shift, exact, step, result) }
  claim if fails refusal { is_rounding_fault(schedule, shift, exact, step, refusal) }

  (start, end) = rounded_times(shift, exact, step)
  moved = Window(start, end) catch _ { fail Refusal.closed_up(exact, start, end) }
  if is_day_off(schedule, shift, moved.day()) { fail Refusal.moved_to_day_off(exact, start) }
  moved
}

fn rounded_times(shift: Shift, exact: Window, step: RoundStep) -> (Minute, Minute) {
  claim result.0 == rounded_start(shift, exact, step)
    and result.1 == rounded_end(shift, exact, step)

  proof multiples_are_on_the_clock(exact.start, step)
  proof multiples_are_on_the_clock(exact.end, step)
  start = if shift.hours.start is :sun(_, _) { exact.start.round_up(step) } else { exact.start }
  end = if shift.hours.end is :sun(_, _) { exact.end.round_down(step) } else { exact.end }
  (start, end)
}

// A day off's window that rounding would start on a working day, at `start`, with some of it inside
// the validity. `shift` is its shift's place in the schedule.
data MovedIn { shift: Size, exact: Window, start: Minute }

fn MovedIn.order(self) -> (Minute, Size) { (@exact.start, @shift) }

fn first_moved_in(
  position: Position,
  validity: Validity,
  schedule: Schedule,
  step: RoundStep,
) -> MovedIn? {
  claim if result is some(first) { first.is_real(position, validity, schedule, step) }
  claim if result is none {
    every shift in schedule.shifts { has_none_moved_in(position, validity, schedule, shift, step) }
  }

  var found = List<MovedIn>()
  for at, shift in schedule.shifts {
    invariant every each in found { each.is_real(position, validity, schedule, step) }
    invariant if found.is_empty() {
      every i in 0..at {
        has_none_moved_in(position, validity, schedule, schedule.shifts[i], step)
      }
    }

    found.append(shift_moved_in(position, validity, schedule, at, step))
  }

  found.min_by(each => each.order())
}

fn shift_moved_in(
  position: Position,
  validity: Validity,
  schedule: Schedule,
  at: Size,
  step: RoundStep,
) -> List<MovedIn> {
  proved require at < schedule.shifts.size
  claim every each in result { each.is_real(position, validity, schedule, step) }
  claim if result.is_empty() {
    has_none_moved_in(position, validity, schedule, schedule.shifts[at], step)
  }

  shift = schedule.shifts[at]
  var found = List<MovedIn>()
  for date in validity.first_day()..validity.last_day() + 1 {
    invariant if found.is_empty() {
      every earlier in validity.first_day()..date {
        has_none_moved_to(earlier, position, validity, schedule, shift, step)
      }
    }

    if moved_to(date, position, validity, schedule, shift, step) is some(exact) {
      found.push(MovedIn { shift: at, exact, start: utc.midnight(date) })
    }
  }

  prove if found.is_empty() { has_none_moved_in(position, validity, schedule, shift, step) } by {
    only_midnights_move_in(position, validity, schedule, shift, step)
  }

  found
}

// Returns the shift's window that's moved in to the midnight which begins this date. The sun is
// slow to work out, so the days off are looked at first.
fn moved_to(
  date: Day,
  position: Position,
  validity: Validity,
  schedule: Schedule,
  shift: Shift,
  step: RoundStep,
) -> Window? {
  claim if result is some(exact) {
    is_moved_in(validity, schedule, shift, exact, step)
      and rounded_start(shift, exact, step) == date * 1440
      and is_made(position, shift, exact)
  }

  claim if result is none {
    has_none_moved_to(date, position, validity, schedule, shift, step)
  }

  :sun(event, offset) = shift.hours.start else return none
  if not is_day_off(schedule, shift, date - 1) or is_day_off(schedule, shift, date) { return none }

  midnight = utc.midnight(date)
  day = sun.day_near(position, event, midnight - offset)
  if not (midnight - step < window.nominal_start(position, shift.hours, day) < midnight) {
    return none
  }

  exact = window.on_day(position, shift.hours, day) catch _ { return none }
  (start, end) = rounded_times(shift, exact, step)
  if max(start, validity.start) < min(end, validity.end) { exact } else { none }
}

// Returns the windows in order, or fails for the earliest one that can't be allowed. An early day
// whose window can't be made is the last fault to be named, as its date may be before the validity.
fn plan_exact(position: Position, validity: Validity, schedule: Schedule) -> ExactPlan {
  claim if succeeds {
    not result.windows.is_empty() and is_fit(validity, result.windows)
  }

  // Each window is the one that its shift asks for on some day, so none is trimmed to fit, and none
  // starts on a day off.
  claim if succeeds {
    result.has_shifts_in(schedule) and every at, each in result.windows {
      is_asked_for(position, validity, schedule, result.shifts[at], each)
    }
  }

  // Days off take away no other window, and nor does anything else.
  claim if succeeds {
    every shift in schedule.shifts {
      has_due_days(position, validity, schedule, shift, result.windows)
        and has_clock_starts(validity, schedule, shift, result.windows)
        and has_sun_starts(position, validity, schedule, shift, result.windows)
        and has_own_days(position, validity, schedule, shift, result.windows)
    }
  }

  // An excepted date that the validity doesn't touch is refused before any other fault, and the one
  // that's named is the first.
  claim (fails Refusal.stray_date(_))
    == any date in schedule.excepted { not is_touched(validity, date) }

  claim if fails Refusal.stray_date(stray) {
    not is_touched(validity, stray) and any at, date in schedule.excepted {
      date == stray and every i in 0..at { is_touched(validity, schedule.excepted[i]) }
    }
  }

  // Any other refusal is true of a day that's due, or early, and isn't off.
  claim if fails Refusal.outside(each) {
    (any shift: Size { is_asked_for(position, validity, schedule, shift, each) })
      and (each.start < validity.start or each.end > validity.end)
  }

  claim if fails Refusal.bad_window(hours, problem) {
    any shift in schedule.shifts {
      shift.hours == hours and any day: Day {
        problem.is_real(hours, position, day)
          and (is_due(position, validity, hours, day) or is_early(position, validity, hours, day))
          and is_worked(schedule, shift, window.nominal_start(position, hours, day))
      }
    }
  }

  // Two that start together are from different shifts, so no window is said to overlap itself
  // unless it was typed twice.
  claim if fails Refusal.overlap(earlier, later) {
    earlier.start <= later.start < earlier.end and any first: Size {
      is_asked_for(position, validity, schedule, first, earlier) and any second: Size {
        is_asked_for(position, validity, schedule, second, later)
          and (earlier.start < later.start or first < second)
      }
    }
  }

  claim if fails Refusal.no_windows {
    every shift in schedule.shifts {
      every day: Day { not is_due(position, validity, shift.hours, day) }
    }
  }

  claim if fails Refusal.only_days_off {
    every shift in schedule.shifts {
      every day: Day {
        not (is_due(position, validity, shift.hours, day)
          and is_worked(schedule, shift, window.nominal_start(position, shift.hours, day)))
      }
    }
  }

  // The days are only blamed if some day would be due a window without them.
  claim if fails Refusal.only_days_off {
    any shift in schedule.shifts {
      any day: Day { is_due(position, validity, shift.hours, day) }
    }
  }

  // The faults that rounding causes never come from here.
  claim if fails refusal {
    refusal is not (:closed_up(_, _, _) | :moved_to_day_off(_, _) | :moved_from_day_off(_, _))
  }

  if schedule.excepted.first_where(date => not touches(validity, date)) is some(stray) {
    fail Refusal.stray_date(stray)
  }

  daily = slots_of(position, validity, schedule)
  slots = without_days_off(position, validity, schedule, daily)
  proof slots_ask_for_their_windows(position, validity, schedule, slots)
  exact = scheduled_windows(position, validity, schedule, slots)
  if exact.windows.is_empty() {
    proof nothing_is_due(position, validity, schedule, slots)
    is_any_due = daily.any(slot => not slot.is_lost(position, validity))
    fail if is_any_due { Refusal.only_days_off } else { Refusal.no_windows }
  }

  check_early_days(position, validity, slots)
  proof nothing_is_lost(position, validity, schedule, slots, exact.windows)
  exact
}

// Returns the windows of the slots that are due, less those that may be left out.
fn scheduled_windows(
  position: Position,
  validity: Validity,
  schedule: Schedule,
  slots: [Slot],
) -> ExactPlan {
  proved require is_in_order(slots)
  proved require every slot in slots { is_timely(position, validity, slot) }
  claim if fails refusal { is_fault_of(position, validity, slots, refusal) }
  claim if succeeds { is_fit(validity, result.windows) }
  claim if succeeds {
    result.shifts.size == result.windows.size and every at, each in result.windows {
      any slot in slots {
        slot.shift == result.shifts[at] and makes(position, slot, each)
      }
    }
  }

  claim if succeeds {
    every slot in slots {
      if is_due(position, validity, slot.hours, slot.day) {
        is_settled(position, validity, slot, result.windows)
      }
    }
  }

  due = slots.filter(slot => not slot.is_lost(position, validity))
  prove every slot in slots {
    if is_due(position, validity, slot.hours, slot.day) { due.has(slot) }
  }

  prove every slot in due { slots.has(slot) }
  kept = without_past(position, validity, schedule, due)
  windows = windows_of(position, validity, kept)
  ExactPlan { windows, shifts: kept[..windows.size].map(slot => slot.shift) }
}

// Makes the slots' windows, or fails for the first that can't be allowed. Those that start once the
// validity has ended are left out, if the last that's kept uses their date.
fn windows_of(position: Position, validity: Validity, slots: [Slot]) -> List<Window> {
  proved require is_in_order(slots)
  proved require every slot in slots { is_timely(position, validity, slot) }
  claim if fails refusal { is_fault_of(position, validity, slots, refusal) }
  claim if succeeds { is_fit(validity, result) }
  claim if succeeds {
    result.size <= slots.size and every at, each in result { makes(position, slots[at], each) }
  }

  claim if succeeds {
    every slot in slots {
      (any each in result { makes(position, slot, each) })
        or (slot.start >= validity.end
          and any each in result { is_same_date(each.end, slot.start) })
    }
  }

  var windows = List<Window>()
  for at, slot in slots {
    // Each slot so far has its window, so only the last of them can overlap this one.
    invariant windows.size == at and is_fit(validity, windows)
    invariant every i, each in windows { makes(position, slots[i], each) }

    if slot.start >= validity.end
        and windows.last() is some(previous)
        and utc.day_of(previous.end) == validity.last_day() {
      break
    }

    found = slot.window(position)
    if found.start < validity.start or found.end > validity.end { fail Refusal.outside(found) }
    if windows.last() is some(previous) and found.start < previous.end {
      fail Refusal.overlap(previous, found)
    }

    windows.push(found)
  }

  windows
}
