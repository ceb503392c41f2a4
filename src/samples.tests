// Places, times and schedules that several modules' tests share.
import ./schedule { Hours, Schedule, Shift }
import ./sun { Position }
import ./utc { Day }
import ./validity { Validity }

pub const london = Position { latitude: 51.4775, longitude: -0.4614 }
pub const los_angeles = Position { latitude: 33.9425, longitude: -118.4081 }
pub const sydney = Position { latitude: -33.9461, longitude: 151.1772 }
pub const dhaka = Position { latitude: 23.8433, longitude: 90.3978 }
pub const tromso = Position { latitude: 69.6833, longitude: 18.9189 }

// Generated floats are rarely in range, so generated places are whole degrees.
pub data Place { north: Int where -90 <= it <= 90, east: Int where -180 <= it <= 180 }

pub fn Place.position(self) -> Position {
  Position { latitude: F64(@north), longitude: F64(@east) }
}

pub type NoticeDay = Int where 10_957 <= it < 47_482

pub fn day(date: Str) -> Day { utc.day_of(validity.parse_time("{date} 0000")) }

pub fn between(start: Str, end: Str) -> Validity {
  validity.parse_end(end, validity.parse_time(start))
}

pub fn every_day(hours: Hours) -> Schedule {
  Schedule { shifts: [Shift { weekdays: copy utc.Weekday.all[..], hours }] }
}

pub type Few<T> = List<T> where 1 <= it.size <= 3
