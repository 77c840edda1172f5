// How the page writes its measurements.
import ./rules/segment { degree, nanometers_per_meter }

pub fn road_text(nanometers: Int) -> Text {
  meters_text(F64(nanometers) / F64(nanometers_per_meter))
}

// Two streets can overlap by a hair, which mustn't read as nothing.
pub fn repeated_text(nanometers: Int) -> Text {
  amount = road_text(nanometers)
  "{if amount == "0 m" { "<0.01 m" } else { amount }} repeated"
}

pub fn meters_text(meters: F64) -> Text {
  if meters >= 999.5 { return "{(meters / 1000.0).round_to(1)} km" }
  if meters >= 10.0 { "{meters.round()} m" } else { "{meters.round_to(2)} m" }
}

// A mark on a scale is a round number, which is written in full however small it is.
pub fn mark_text(meters: F64) -> Text {
  (number, unit) = if meters >= 1000.0 { (meters / 1000.0, "km") } else { (meters, "m") }
  "{number.round_to(9).without_exponent()} {unit}"
}

pub fn degrees_text(hundredths: Int) -> Text { "{F64(hundredths) / F64(degree)}°" }

pub fn share_text(part: Int, whole: Int) -> Text {
  percent = 100.0 * F64(part) / F64(max(whole, 1))
  if 0.0 < percent < 0.5 { "<1%" } else { "{percent.round()}%" }
}

// The largest of 1, 2, 5, 10, 20 and so on that's no more than `limit`, for a scale's marks.
pub fn round_number_within(limit: F64) -> F64 {
  power = 10.0.pow(limit.log10().floor())
  power * if limit >= 5.0 * power { 5.0 } else if limit >= 2.0 * power { 2.0 } else { 1.0 }
}

expect [0.0, 2.345678, 130.4, 999.7, 12_340.0].map(meters_text)
  == ["0 m", "2.35 m", "130 m", "1 km", "12.3 km"]

expect [1000, 6_000_000].map(repeated_text) == ["<0.01 m repeated", "0.01 m repeated"]
expect [0, 3690, 14313].map(hundredths => degrees_text(hundredths)) == ["0°", "36.9°", "143.13°"]
expect [1.0, 19.0, 499.0, 7000.0].map(round_number_within) == [1.0, 10.0, 200.0, 5000.0]
expect [share_text(0, 0), share_text(1, 900), share_text(2, 3)] == ["0%", "<1%", "67%"]

// A petal can be as short as a micrometer, and as long as millions of kilometers.
test "every mark that a scale can have says just how far it is" {
  for power in -7..=9 {
    for leading in [1.0, 2.0, 5.0] {
      step = round_number_within(1.1 * leading * 10.0.powi(power))
      for count in [1.0, 2.0, 3.0, 4.0, 5.0] {
        (number, unit) = mark_text(count * step).cut(' ')
        meters = (number.to_float() else panic("a number"))
          * if unit == "km" { 1000.0 } else { 1.0 }
        expect (meters / (count * leading * 10.0.powi(power))).is_near(1.0, 1e-9)
        expect number.size <= 10
      }
    }
  }
}
