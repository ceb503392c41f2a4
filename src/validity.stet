// A notice's overall validity, and how its two ends are typed.
import time
import ./utc { Day, Minute }

// A notice writes its years with two digits, so it can only name 2000 to 2099.
pub type NoticeTime = Int where 10_957 * 1440 <= it < 47_482 * 1440

pub data Validity { start: NoticeTime, end: NoticeTime } where start < end

pub fn Validity.first_day(self) -> Day { utc.day_of(@start) }

// A validity that ends at 0000 doesn't touch the day that begins then.
pub fn Validity.last_day(self) -> Day { utc.day_of(@end - 1) }

pub table TimeProblem | message: Str {
  bad_form            | "Write a date and a time, such as 2027-01-10 0600 or 2701100600."
  no_such_date        | "There's no such date."
  bad_clock           | "Write the time as HHMM or HH:MM, from 0000 to 2359."
  out_of_range        | "The year has to be from 2000 to 2099."
  not_after_start     | "The validity has to end after it starts."
}

// Reads `2027-01-10 0600`, `2027-01-10 06:00`, or a notice's own form, `2701100600`.
pub fn parse_time(line: Str) -> NoticeTime {
  match line.words().list() {
    [date, clock] => time_on(date, clock)
    [digits] if digits.size == 10 and digits.bytes.all(byte => byte.is_digit()) =>
      time_on("20{digits[..2]}-{digits[2..4]}-{digits[4..6]}", digits[6..])
    else => fail TimeProblem.bad_form
  }
}

// Reads the end of a validity that begins at `start`.
pub fn parse_end(line: Str, start: NoticeTime) -> Validity {
  end = parse_time(line)
  if end <= start { fail TimeProblem.not_after_start }
  Validity { start, end }
}

fn time_on(date_text: Str, clock_text: Str) -> NoticeTime {
  if not is_shaped_like_date(date_text) { fail TimeProblem.bad_form }
  date = time.Date.parse(date_text) else fail TimeProblem.no_such_date
  clock = utc.parse_clock(clock_text) else fail TimeProblem.bad_clock
  NoticeTime.of(utc.midnight(date.day_number()) + clock) else fail TimeProblem.out_of_range
}

fn is_shaped_like_date(text: Str) -> Bool {
  text.bytes.map(byte => if byte.is_digit() { u8('9') } else { byte }) == "9999-99-99".bytes
}
