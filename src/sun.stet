// Sunrise and sunset: when the sun's upper edge crosses a sea-level horizon.
//
// The sun's position comes from Meeus's "Astronomical Algorithms", as in NOAA's solar calculator.
import ./utc { Day, Minute }

pub type Latitude = F64 where -90.0 <= it <= 90.0, "a latitude is from -90 to 90"
pub type Longitude = F64 where -180.0 <= it <= 180.0, "a longitude is from -180 to 180"

// In degrees, with north and east positive.
pub data Position { latitude: Latitude, longitude: Longitude }

pub table Event | term: Str {
  sunrise       | "SR"
  sunset        | "SS"
}

pub table Polar | description: Str {
  night         | "the sun stays down"
  day           | "the sun stays up"
}

// If the event doesn't happen, `missing` says why, and `minute` is the noon or midnight at which
// the sun comes closest. That only tells about when it would be, and is never a window's time.
pub data Occurrence { minute: Minute, missing: Polar? = none }

// Refraction and the sun's radius put its center 50 minutes of arc below the horizon at sunrise.
const horizon_degrees = -50.0 / 60.0

const half_day = 720

// Sunrise is the first whole minute of daylight and sunset is the last, so both round toward noon.
pub spec fn happens_at(position: Position, event: Event, minute: Int) -> Bool {
  dark = if event is :sunrise { minute - 1 } else { minute + 1 }
  Int.min_value() < minute < Int.max_value()
    and is_up(position, minute)
    and not is_up(position, dark)
}

// A sundial is never more minutes than this from mean time. That's checked at run time, and it's
// what keeps one day's events apart from the next day's.
const max_sundial_error = 17

// How many minutes local mean time is ahead of UTC, to the nearest.
pub fn Position.minutes_ahead(self) -> Int {
  claim never panics
  claim -720 <= result <= 720 and (F64(result) - 4.0 * @longitude).abs() <= 0.501

  whole_minutes(4.0 * @longitude, half_day)
}

// Counts from the local day's noon by mean time, toward its beginning or its end.
spec fn minutes_from_noon(position: Position, event: Event, day: Int, minute: Int) -> Int {
  noon = day * 1440 + 720 - position.minutes_ahead()
  if event is :sunrise { noon - minute } else { minute - noon }
}

// A local day's sunrise belongs between its midnight and its noon, and its sunset in the other
// half.
pub spec fn belongs_to(position: Position, event: Event, day: Int, minute: Int) -> Bool {
  -17 <= minutes_from_noon(position, event, day, minute) <= 720 + 17
}

// Returns the only local day whose event can be within an hour of this minute.
pub fn day_near(position: Position, event: Event, minute: Minute) -> Day {
  claim every day: Day {
    every other in minute - 60..minute + 60 {
      if belongs_to(position, event, day, other) { day == result }
    }
  }

  toward_noon = if event is :sunrise { half_day / 2 } else { -half_day / 2 }
  utc.day_of(minute + position.minutes_ahead() + toward_noon)
}

// A day only lacks its event if the sun is down at noon, or up at midnight.
spec fn is_polar(position: Position, event: Event, day: Int, minute: Minute, why: Polar) -> Bool {
  from_noon = minutes_from_noon(position, event, day, minute)
  match why {
    :night => -17 <= from_noon <= 17 and not is_up(position, minute)
    :day => -17 <= from_noon - 720 <= 17 and is_up(position, minute)
  }
}

// The local day lacks its event, and the noon or the midnight that shows it is on this UTC date.
pub spec fn is_lacking(position: Position, event: Event, day: Int, date: Int, why: Polar) -> Bool {
  any minute: Minute {
    minute.floor_div(1440) == date and is_polar(position, event, day, minute, why)
  }
}

// Returns the event of the local solar day `day`, which can be on the UTC date before or after.
pub fn occurrence(position: Position, event: Event, day: Day) -> Occurrence {
  claim belongs_to(position, event, day, result.minute)
  claim if result.missing is none { happens_at(position, event, result.minute) }
  claim if result.missing is some(why) { is_polar(position, event, day, result.minute, why) }

  noon = solar_noon(position, day)
  midnight = match event {
    :sunrise => noon - half_day
    :sunset => noon + half_day
  }

  if not is_up(position, noon) { return Occurrence { minute: noon, missing: :night } }
  if is_up(position, midnight) { return Occurrence { minute: midnight, missing: :day } }

  var light = noon, dark = midnight
  while (light - dark).abs() > 1 {
    invariant is_up(position, light) and not is_up(position, dark)
    invariant if event is :sunrise {
      midnight <= dark < light <= noon
    } else {
      noon <= light < dark <= midnight
    }

    middle = (light + dark).floor_div(2)
    if is_up(position, middle) { light = middle } else { dark = middle }
  }

  Occurrence { minute: light }
}

// Looks at every minute of the UTC date, since near a pole the event can come at any hour.
pub fn happens_on(position: Position, event: Event, date: Day) -> Bool {
  claim result
    == any minute in date * 1440..(date + 1) * 1440 { happens_at(position, event, minute) }

  toward_dark = if event is :sunrise { -1 } else { 1 }
  for minute in utc.midnight(date)..utc.midnight(date + 1) {
    if is_up(position, minute) and not is_up(position, minute + toward_dark) { return true }
  }

  false
}

pub fn is_up(position: Position, minute: Minute) -> Bool {
  sun = place_at(minute)
  solar_minutes = F64(utc.clock_time(minute)) + 4.0 * position.longitude + sun.minutes_fast
  hour_angle = (solar_minutes / 4.0 - 180.0).to_radians()
  latitude = position.latitude.to_radians()
  sin_altitude = latitude.sin() * sun.declination.sin()
    + latitude.cos() * sun.declination.cos() * hour_angle.cos()
  sin_altitude >= horizon_degrees.to_radians().sin()
}

fn solar_noon(position: Position, day: Day) -> Minute {
  mean_noon = utc.midnight(day) + half_day - position.minutes_ahead()
  mean_noon - whole_minutes(place_at(mean_noon).minutes_fast, max_sundial_error)
}

fn whole_minutes(minutes: F64, limit: Size) -> Int {
  minutes.round().to_int(-limit, limit) else panic("noon has moved further than it can")
}

// The sun's declination in radians, and how far a sundial is ahead of mean time.
data Place { declination: F64, minutes_fast: F64 }

fn place_at(minute: Minute) -> Place {
  centuries = (F64(minute) / 1440.0 - 10_957.5) / 36_525.0  // Since noon on 2000-01-01.
  mean_longitude = (280.46646 + 36_000.76983 * centuries).to_radians()
  anomaly = (357.52911 + 35_999.05029 * centuries).to_radians()
  eccentricity = 0.016708634 - 0.000042037 * centuries
  node = (125.04 - 1934.136 * centuries).to_radians()
  obliquity = (23.4392911 - 0.0130042 * centuries + 0.00256 * node.cos()).to_radians()

  center = (1.914602 - 0.004817 * centuries) * anomaly.sin()
    + 0.019993 * (2.0 * anomaly).sin()
    + 0.000289 * (3.0 * anomaly).sin()
  longitude = mean_longitude + (center - 0.00569 - 0.00478 * node.sin()).to_radians()

  y = (obliquity / 2.0).tan().powi(2)
  equation_of_time = y * (2.0 * mean_longitude).sin()
    - 2.0 * eccentricity * anomaly.sin()
    + 4.0 * eccentricity * y * anomaly.sin() * (2.0 * mean_longitude).cos()
    - 0.5 * y * y * (4.0 * mean_longitude).sin()
    - 1.25 * eccentricity * eccentricity * (2.0 * anomaly).sin()

  Place {
    declination: (obliquity.sin() * longitude.sin()).asin(),
    minutes_fast: 4.0 * equation_of_time.to_degrees(),
  }
}
