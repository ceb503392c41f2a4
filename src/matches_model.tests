// Compares `draft.plan` with the slow model in model.tests.
import random
import ./draft { plan }
import ./model { Verdict, date_named, is_off, model }
import ./samples { Few, NoticeDay, dhaka, london, sydney, tromso }
import ./schedule { Hours, RoundStep, Schedule, Shift }
import ./sun { Position }
import ./utc { Day, Weekday }
import ./validity { NoticeTime, Validity }
import ./window

fn verdict(position: Position, period: Validity, typed: Schedule) -> Verdict {
  drafted = plan(position, period, typed) catch refusal {
    return match refusal {
      :stray_date(date) => :stray_date(date)
      :outside(found) => :outside(found.start)
      :bad_window(_, problem) => :bad_window(date_named(problem))
      :overlap(earlier, later) => :overlap(earlier.start, later.start)
      :no_windows => {
        expect period.first_day() == period.last_day()  // Its words say that there's only one date.
        :no_windows
      }
      :only_days_off => :only_days_off
      :closed_up(exact, _, _) => :closed_up(exact.start)
      :moved_to_day_off(exact, _) => :moved_to_day_off(exact.start)
      :moved_from_day_off(exact, _) => :moved_from_day_off(exact.start)
    }
  }

  :accepted(drafted.windows.map(each => (each.start, each.end)))
}

// Returns the times in these dates that are a midnight, a noon, or an end of a window, or a minute
// from one.
fn edges_of(position: Position, first: Day, dates: Int, typed: Schedule) -> List<NoticeTime> {
  var edges = List.filled_by(dates * 2 + 1, half => first * 1440 + half * 720)
  for shift in typed.shifts {
    for day in first - 3..first + dates + 3 {
      edges.push(window.nominal_start(position, shift.hours, day))
      edges.push(window.nominal_end(position, shift.hours, day))
    }
  }

  Set.of(edges.flat_map(edge => [edge - 1, edge, edge + 1]))
    .filter(minute => first * 1440 <= minute <= (first + dates) * 1440)
    .filter_map(minute => NoticeTime.of(minute))
}

fn expect_matches_model(position: Position, period: Validity, typed: Schedule) {
  expect (period, verdict(position, period, typed)) == (period, model(position, period, typed))
}

// Tries every validity that begins and ends at an edge in these three dates.
fn expect_edges_match_model(position: Position, first: Day, typed: Schedule) {
  times = edges_of(position, first, 3, typed)
  for start in times {
    for end in times.filter(end => end > start) {
      expect_matches_model(position, Validity { start, end }, typed)
    }
  }
}

test "the first and last dates match the model, anywhere" (
  place: samples.Place,
  first: NoticeDay,
  hours: Hours,
) {
  expect_edges_match_model(place.position(), first, samples.every_day(hours))
}

// Here a date has two starts or none, or the sun stops rising or setting.
test "the first and last dates match the model at the edges of drift and of polar days" {
  (position, first, line) = each(
    (dhaka, "2027-03-23", "SR-SS"),
    (dhaka, "2027-03-23", "SR-1200"),
    (dhaka, "2027-10-21", "SR-SS"),
    (sydney, "2027-01-10", "SR-SS"),
    (london, "2027-03-10", "SR-385 to next SR-386"),
    (london, "2027-02-10", "SR to next 0725"),
    (london, "2027-03-10", "SR to next SR"),
    (london, "2027-03-10", "SR-1 to next SR"),
    (tromso, "2027-11-26", "SR-SS"),
    (tromso, "2027-11-26", "SS-SR"),
    (tromso, "2027-01-14", "SR-SS"),
    (tromso, "2027-05-16", "SS-SR"),
    (tromso, "2027-05-16", "SR-SS"),
    (tromso, "2027-07-24", "1200-SS"),
    (tromso, "2027-07-25", "SR-SS"),
    (tromso, "2027-07-25", "SR-1200"),
    (tromso, "2027-01-13", "SR-700-SS"),
    (sydney, "2027-07-11", "SR to next SR"),
    (london, "2027-03-10", "SR-385-SR-384"),
  )
  expect_edges_match_model(position, samples.day(first), schedule.parse(line))
}

test "several windows a day match the model" {
  (position, first, line) = each(
    (london, "2027-03-01", "1300-1700 0800-1200 1200-1230"),
    (london, "2027-03-01", "2200-0000 0600-0700 0800-0900"),
    (london, "2027-03-10", "SR-385-SR-384 1200-1300"),
    (london, "2027-03-10", "0500-0625 SR-1200"),
    (dhaka, "2027-03-23", "SR-0600 0700-SS"),
    (dhaka, "2027-10-21", "0700-SS SR-0600"),
    (sydney, "2027-01-10", "SR-0200 0300-SS"),
    (tromso, "2027-07-25", "SR-1200 SR-60-1200"),
    (tromso, "2027-11-26", "SR-1200 1300-1400"),
  )
  expect_edges_match_model(position, samples.day(first), schedule.parse(line))
}

test "any one weekday matches the model where a date has no start" {
  (position, first, hours) = each(
    (tromso, "2027-07-25", "SR+60-SS"),
    (dhaka, "2027-10-21", "SR-SS"),
    (dhaka, "2027-10-21", "SR to next SR"),
  )
  line = "{each(Weekday.all).word} {hours}"
  expect_edges_match_model(position, samples.day(first), schedule.parse(line))
}

test "ROUND matches the model, anywhere" (place: samples.Place, first: NoticeDay, hours: Hours) {
  set_time_limit(120s)
  typed = Schedule { ..samples.every_day(hours), step: each(5, 10, 15, 30) }
  expect_edges_match_model(place.position(), first, typed)
}

test "ROUND matches the model where it crosses midnight, or closes a window up" {
  (position, first, line) = each(
    (dhaka, "2027-03-23", "SR-SS ROUND 15"),
    (dhaka, "2027-03-24", "WED FRI SR-SS, THU 1300-1400 ROUND 15"),
    (dhaka, "2027-03-24", "SR-SR+10 EXC MAR 25 ROUND 15"),
    (dhaka, "2027-03-28", "MON-FRI SR-SS ROUND 15"),
    (dhaka, "2027-03-28", "MON-FRI SR-SR+10 1300-1400 ROUND 15"),
    (dhaka, "2027-03-28", "MON SR-0600, SUN SR-SS ROUND 15"),
    (dhaka, "2027-03-28", "SUN SR-SR+3, MON-FRI SR+4-0600 ROUND 30"),
    (london, "2027-03-07", "MON-FRI SS+355-SR ROUND 30"),
    (dhaka, "2027-10-21", "0700-SS SR-0600 ROUND 5"),
    (london, "2027-03-10", "SR to next SR ROUND 10"),
    (london, "2027-03-10", "2200-SR-385 ROUND 30"),
    (tromso, "2027-11-25", "SR-SS ROUND 30"),
    (tromso, "2027-07-25", "SR-SR+20 ROUND 30"),
  )
  expect_edges_match_model(position, samples.day(first), schedule.parse(line))
}

// Hours that are drawn at random nearly always overlap, so these last at most three hours.
data ShortShift { start: schedule.Term, minutes: Int where 1 <= it <= 180, days_off: Few<Weekday> }

fn ShortShift.shift(self) -> Shift {
  end: schedule.Term = match @start {
    :clock(clock) => :clock((clock + @minutes) % 1440)
    :sun(event, offset) => :sun(event, min(offset + @minutes, 999))
  }

  weekdays = Weekday.all.filter(weekday => not @days_off.has(weekday))
  Shift { weekdays, hours: Hours { start: @start, end } }
}

type Holiday = Int where 2 <= it <= 5

test "a working week matches the model, anywhere" (
  place: samples.Place,
  first: NoticeDay,
  shifts: Few<ShortShift>,
  holidays: List<Holiday>,
  seed: u32,
) {
  position = place.position()
  excepted = holidays.first_items(2).map(later => utc.month_day(first + later))
  typed = Schedule { shifts: shifts.map(short => short.shift()), excepted }
  times = edges_of(position, first, 8, typed)
  var rng = random.new(seed)
  for _ in 0..40 {
    (start, end) = (times[rng.below(times.size)], times[rng.below(times.size)])
    if start < end {
      expect_matches_model(position, Validity { start, end }, typed)
      step: RoundStep = [5, 10, 15, 30][rng.below(4)]
      expect_matches_model(position, Validity { start, end }, Schedule { ..typed, step })
    }
  }
}

type HalfHour = Int where 0 <= it <= 30

// Starts that are drawn at random are seldom near midnight, so the offset puts these there.
test "days off take away no window that ROUND would start on a working day" (
  place: samples.Place,
  first: NoticeDay,
  event: sun.Event,
  before_midnight: HalfHour,
  days_off: Few<Weekday>,
) {
  position = place.position()
  aimed = sun.occurrence(position, event, first).minute + before_midnight
  offset: schedule.Offset = (720 - aimed).floor_mod(1440) - 720
  shift = ShortShift { start: :sun(event, offset), minutes: 120, days_off }.shift()
  end = NoticeTime.of((first + 8) * 1440 + 720) else return
  period = Validity { start: first * 1440 + 720, end }
  typed = Schedule { shifts: [shift], step: each(5, 10, 15, 30) }
  expect_matches_model(position, period, typed)

  daily = Schedule { ..samples.every_day(shift.hours), step: typed.step }
  (:accepted(all), :accepted(worked)) =
    (verdict(position, period, daily), verdict(position, period, typed)) else return
  expect worked == all.filter(((start, _)) => not is_off(typed, shift, utc.date(start / 1440)))
}
