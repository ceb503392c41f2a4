// A schedule's windows over a whole validity, or the reason why it's refused.
import ./days_off { is_worked }
import ./empty_parts { empty_parts_of, lacks_just }
import ./exact_plan { plan_exact }
import ./rounding { has_none_moved_from_day_off, is_rounded_to, is_rounding_fault, rounded_windows }
import ./schedule { RoundStep, Schedule }
import ./sun { Position }
import ./validity { Validity }
import ./window { Window }

pub type Draft {
  pub readonly validity: Validity,
  pub readonly windows: List<Window>,
  pub readonly empty_parts: List<Int>,  // The parts that have no window, in the order typed.
  pub readonly step: RoundStep? = none,
}
  claim not @windows.is_empty()
  claim every each in @windows { @validity.start <= each.start and each.end <= @validity.end }
  // The windows are in order, and none is there twice.
  claim every j in 0..@windows.size {
    every i in 0..j { @windows[i].start < @windows[j].start }
  }
  // No two windows overlap, though one may start at the minute when another ends.
  claim every j in 0..@windows.size {
    every i in 0..j { @windows[i].end <= @windows[j].start }
  }

// Settles which windows there are from the exact times, and only then rounds them.
pub fn plan(position: Position, validity: Validity, schedule: Schedule) -> Draft {
  claim if succeeds { result.validity == validity and result.step == schedule.step }

  // A schedule that's refused without ROUND is refused with it, for the same reason.
  claim if plan_exact(position, validity, without_round(schedule)) fails refusal {
    fails same and same == refusal
  }

  // Otherwise it has each exact window, rounded if it says ROUND, or is refused for a fault that
  // the rounding really causes.
  claim if plan_exact(position, validity, without_round(schedule)) returns exact {
    match schedule.step {
      none => succeeds and result.windows == exact.windows
      some(step) => (if succeeds { is_rounded_to(exact, result.windows, schedule, step) })
        and (if fails refusal {
          is_rounding_fault(position, validity, schedule, exact, step, refusal)
        })
    }
  }

  // Whatever the rule for rounding, it adds no time and loses no window,
  claim if succeeds {
    plan_exact(position, validity, without_round(schedule)) returns exact
      and result.windows.size == exact.windows.size
      and every at, each in result.windows {
        exact.windows[at].start <= each.start and each.end <= exact.windows[at].end
      }
  }

  // and each window has the clock times that were typed for it, and starts on a working day.
  claim if succeeds and plan_exact(position, validity, without_round(schedule)) returns exact {
    every at, each in result.windows {
      shift = schedule.shifts[exact.shift_indexes[at]]
      (if shift.hours.start is :clock(clock) { each.start.floor_mod(1440) == clock })
        and (if shift.hours.end is :clock(clock) { each.end.floor_mod(1440) == clock })
        and is_worked(schedule, shift, each.start)
    }
  }

  // No working day loses its rounded window to the day off before it.
  claim if succeeds and schedule.step is some(step) {
    every shift in schedule.shifts {
      has_none_moved_from_day_off(position, validity, schedule, shift, step)
    }
  }

  // A part is said to be empty exactly when none of the windows is from it.
  claim if succeeds and plan_exact(position, validity, without_round(schedule)) returns exact {
    lacks_just(exact, result.empty_parts, schedule)
  }

  exact = plan_exact(position, validity, Schedule { ..schedule, step: none })
  empty_parts = empty_parts_of(exact, schedule)
  step = schedule.step else return Draft { validity, windows: exact.windows, empty_parts }
  windows = rounded_windows(position, validity, schedule, exact, step)
  Draft { validity, windows, empty_parts, step }
}

spec fn without_round(schedule: Schedule) -> Schedule { Schedule { ..schedule, step: none } }
