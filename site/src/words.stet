// How the page writes its measurements.
import ./rules/segment { degree, nanometers_per_meter }

pub fn road_text(nanometers: Int) -> Text {
  meters_text(F64(nanometers) / F64(nanometers_per_meter))
}

pub fn meters_text(meters: F64) -> Text {
  if meters >= 999.5 { return "{(meters / 1000.0).round_to(1)} km" }
  if meters >= 10.0 { "{meters.round()} m" } else { "{meters.round_to(2)} m" }
}

pub fn degrees_text(hundredths: Int) -> Text { "{F64(hundredths) / F64(degree)}°" }

pub fn share_text(part: Int, whole: Int) -> Text {
  percent = 100.0 * F64(part) / F64(max(whole, 1))
  if 0.0 < percent < 0.5 { "<1%" } else { "{percent.round()}%" }
}

// The largest of 1, 2, 5, 10, 20 and so on that's no more than `limit`, for a scale's marks.
pub fn round_number_within(limit: F64) -> F64 {
  power = 10.0.pow(limit.log10().floor())
  power * if limit >= 5.0 * power { 5.0 } else if limit >= 2.0 * power { 2.0 } else { 1.0 }
}

expect [0.0, 2.345678, 130.4, 999.7, 12_340.0].map(meters_text)
  == ["0 m", "2.35 m", "130 m", "1 km", "12.3 km"]

expect [0, 3690, 14313].map(hundredths => degrees_text(hundredths)) == ["0°", "36.9°", "143.13°"]
expect [1.0, 19.0, 499.0, 7000.0].map(round_number_within) == [1.0, 10.0, 200.0, 5000.0]
expect [share_text(0, 0), share_text(1, 900), share_text(2, 3)] == ["0%", "<1%", "67%"]
