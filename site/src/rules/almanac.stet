// When the real sun stands at a point of the horizon. This assumes level ground and no refraction,
// so its dates are rough, and roughest near the solstices.
import time
import ./sunlight { Azimuth }

// Whole degrees north of the equator.
pub type Latitude = Int where -90 <= it <= 90

const earth_tilt = 23.44

fn sine(degrees: F64) -> F64 { degrees.to_radians().sin() }
fn cosine(degrees: F64) -> F64 { degrees.to_radians().cos() }

// How many degrees north or south of due east the sun rises at the solstices.
pub fn solstice_swing(latitude: Latitude) -> F64 {
  min(sine(earth_tilt) / cosine(F64(latitude)), 1.0).asin().to_degrees()
}

// The two days on which the sun rises or sets there, in calendar order, or none if it never does.
pub fn days_at(azimuth: Azimuth, latitude: Latitude) -> (time.Date, time.Date)? {
  season = cosine(F64(azimuth)) * cosine(F64(latitude)) / sine(earth_tilt)
  if season.abs() > 1.0 { return none }
  longitude = season.asin().to_degrees()
  (one, other) = (day_at(longitude), day_at(180.0 - longitude))
  if one < other { (one, other) } else { (other, one) }
}

// The day on which the sun is this many degrees past the March equinox, in a year with no leap day.
// The sine allows for the Earth's uneven speed, and 280.46° is where the sun starts the year.
fn day_at(longitude: F64) -> time.Date {
  steady = longitude - 1.915 * sine(longitude + 77.0)
  day = ((steady - 280.46).floor_mod(360.0) * 365.24 / 360.0).floor().to_int_clamped(0, 364)
  time.Date { year: 2027, month: 1, day: 1 }.plus_days(day) else panic("the day is within the year")
}
