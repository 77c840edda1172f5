fn days_text(azimuth: Azimuth, latitude: Latitude) -> Text {
  (first, second) = days_at(azimuth, latitude) else return "never"
  "{first.month}/{first.day} {second.month}/{second.day}"
}

test "the sun rises due east at the equinoxes, everywhere" (latitude: Latitude) {
  expect days_text(90, latitude) == "3/20 9/23"
}

// Manhattanhenge is usually announced for May 28 to 30, and July 11 to 13.
expect days_text(299, 41) == "5/28 7/15"

// Its sunrise, at the other end of the same streets, comes in winter.
expect days_text(119, 41) == "1/13 11/29"
expect days_text(0, 41) == "never" and days_text(303, 41) == "never"

expect solstice_swing(0).is_near(23.44, 0.001) and solstice_swing(80) == 90.0
