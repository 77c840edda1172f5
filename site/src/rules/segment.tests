import ./samples { street }

test "bearings go clockwise from north, and stop short of south" {
  expect street(0, 0, 0, 50).bearing() == 0
  expect street(0, 0, 50, 50).bearing() == 4500
  expect street(0, 0, 50, 0).bearing() == 9000
  expect street(0, 0, 30, -40).bearing() == 14313
  expect street(0, 0, 0, -50).bearing() == 0
  expect street(0, 0, -30, -40).bearing() == 3687
  expect street(0, 0, -1, 90_000).bearing() == 0
}

expect street(10, 10, 40, 50).length() == 50 * nanometers_per_meter
expect Segment.between(Point { x: 3, y: 4 }, Point { x: 3, y: 4 }) is none

test "a segment measures what plain trigonometry says" (segment: Segment) {
  (east, north) = (F64(segment.to.x - segment.from.x), F64(segment.to.y - segment.from.y))
  expect (F64(segment.length()) / 1000.0 / east.hypot(north)).is_near(1.0, 0.0002)

  error = (F64(segment.bearing()) / 100.0 - east.atan2(north).to_degrees()).floor_mod(180.0)
  expect min(error, 180.0 - error) <= 0.00501
}

test "the longest segment can be measured" {
  expect street(-100_000, -100_000, 100_000, 100_000).length() / nanometers_per_meter == 282_800
}
