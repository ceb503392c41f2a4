import ./samples { NoticeDay, day, london, los_angeles, sydney, tromso }

fn shown(position: Position, event: Event, date: Str) -> Text {
  found = occurrence(position, event, day(date))
  if found.missing is some(polar) { polar.description } else { utc.format(found.minute) }
}

// Almanacs round to the nearest minute, and give 0343 and 2021, then 0804 and 1553.
test "central London's solstices are the almanac's, rounded toward noon" {
  city = Position { latitude: 51.5074, longitude: -0.1278 }
  expect shown(city, :sunrise, "2027-06-21") == "2027-06-21 0344"
  expect shown(city, :sunset, "2027-06-21") == "2027-06-21 2021"
  expect shown(city, :sunrise, "2027-12-21") == "2027-12-21 0804"
  expect shown(city, :sunset, "2027-12-21") == "2027-12-21 1553"
}

test "a local day's events can be on other UTC dates" {
  expect shown(sydney, :sunrise, "2027-01-10").starts_with("2027-01-09 18")
  expect shown(los_angeles, :sunset, "2027-01-10").starts_with("2027-01-11 01")
  expect shown(london, :sunset, "2027-01-10").starts_with("2027-01-10 16")
}

test "polar night and midnight sun have neither event" {
  event = each(Event.all)
  south_pole = Position { latitude: -90.0, longitude: 0.0 }
  expect shown(tromso, event, "2027-01-10") == "the sun stays down"
  expect shown(tromso, event, "2027-06-21") == "the sun stays up"
  expect shown(south_pole, event, "2027-01-10") == "the sun stays up"
}

// The sun's altitude in degrees by another route: the Astronomical Almanac's short formulas, with
// right ascension and sidereal time. They're good to about 0.01 degrees.
fn model_altitude(position: Position, minute: Minute) -> F64 {
  days = F64(minute - 15_778_800) / 1440.0
  anomaly = (357.528 + 0.9856003 * days).to_radians()
  longitude = (
    280.460 + 0.9856474 * days + 1.915 * anomaly.sin() + 0.020 * (2.0 * anomaly).sin()
  ).to_radians()
  tilt = (23.439 - 0.0000004 * days).to_radians()
  ascension = (tilt.cos() * longitude.sin()).atan2(longitude.cos())
  declination = (tilt.sin() * longitude.sin()).asin()
  sidereal = (280.46061837 + 360.98564736629 * days + position.longitude).to_radians()
  latitude = position.latitude.to_radians()
  across = latitude.cos() * declination.cos() * (sidereal - ascension).cos()
  (latitude.sin() * declination.sin() + across).asin().to_degrees()
}

fn may_be_up(position: Position, minute: Minute) -> Bool {
  model_altitude(position, minute) > -0.833 - 0.02
}

fn may_be_down(position: Position, minute: Minute) -> Bool {
  model_altitude(position, minute) < -0.833 + 0.02
}

test "agrees with another formula, anywhere and on any day" (
  place: samples.Place,
  event: Event,
  local_day: NoticeDay,
) {
  position = place.position()
  found = occurrence(position, event, local_day)
  outward = if event is :sunrise { -1 } else { 1 }
  mean_noon = local_day * 1440 + 720 - 4 * place.east

  // A sundial is never more than 17 minutes from mean time.
  expect -17 <= (found.minute - mean_noon) * outward <= 720 + 17
  match found.missing {
    none =>
      expect may_be_up(position, found.minute) and may_be_down(position, found.minute + outward)
    some(:night) =>
      expect (found.minute - mean_noon).abs() <= 17 and may_be_down(position, found.minute)
    some(:day) =>
      expect (found.minute - mean_noon).abs() >= 703 and may_be_up(position, found.minute)
  }
}

// The days reach past both ends of the century, as the search for a validity's days does.
test "the sundial is within its limit on every day that a notice can name" {
  for local_day in day("2000-01-01") - 10..=day("2099-12-31") + 10 {
    expect place_at(local_day * 1440).minutes_fast.abs() < F64(max_sundial_error) - 0.25
  }
}

test "there's no darkness from sunrise to sunset" (place: samples.Place, local_day: NoticeDay) {
  position = place.position()
  sunrise = occurrence(position, :sunrise, local_day)
  sunset = occurrence(position, :sunset, local_day)
  if sunrise.missing is none and sunset.missing is none {
    for minute in sunrise.minute..=sunset.minute { expect is_up(position, minute) }
  }
}
