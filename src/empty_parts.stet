// Finds the parts of a schedule that have no window, so that the person can be told.
import ./exact_plan { ExactPlan }
import ./schedule { Schedule }

// Returns their numbers, in the order typed.
pub fn empty_parts_of(exact: ExactPlan, schedule: Schedule) -> List<Int> {
  proved require exact.has_shifts_in(schedule)
  claim lacks_just(exact, result, schedule)

  used = Set.of(exact.shift_indexes.map(index => schedule.shifts[index].part))
  Set.of(schedule.shifts.map(shift => shift.part)).filter(part => not used.has(part)).keys()
}

pub spec fn lacks_just(exact: ExactPlan, parts: [Int], schedule: Schedule) -> Bool {
  exact.has_shifts_in(schedule) and every part: Int {
    parts.has(part)
      == ((any shift in schedule.shifts { shift.part == part })
        and every index in exact.shift_indexes { schedule.shifts[index].part != part })
  }
}
