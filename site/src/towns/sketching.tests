import ../rules/samples { point, street }

fn at(x: F64, y: F64) -> Vector { Vector { x, y } }

test "a place snaps to the nearest corner in reach" {
  streets = [street(0, 0, 100, 0), street(104, 0, 104, 50)]
  expect snapped_to_corner(at(103.0, 1.0), streets, 8.0)
    == End { place: at(104.0, 0.0), corner: point(104, 0) }
  expect snapped_to_corner(at(50.0, 1.0), streets, 8.0) == End { place: at(50.0, 1.0) }
}

expect snapped_to_angle(at(0.0, 0.0), at(-7.0, -24.0)).azimuth().is_near(195.0, 1e-9)
expect snapped_to_angle(at(0.0, 0.0), at(-1.0, 99.995)).to_point() == point(0, 100)

test "blocks fill a square round the line that was dragged" {
  blocks = blocks_between(at(0.0, 0.0), at(0.0, 200.0), 2)
  expect blocks.size == 12
  expect blocks.has(street(-100, 0, -100, 100)) and blocks.has(street(0, 200, 100, 200))
}

test "an eraser takes what it crosses or brushes" {
  road = street(0, 0, 100, 0)
  expect is_swept(road, at(50.0, -90.0), at(50.0, 90.0), 5.0)
  expect is_swept(road, at(104.0, -90.0), at(104.0, 90.0), 5.0)
  expect is_swept(road, at(50.0, 4.0), at(50.0, 4.0), 5.0)
  expect not is_swept(road, at(106.0, -90.0), at(106.0, 90.0), 5.0)
  expect not is_swept(road, at(50.0, 6.0), at(50.0, 90.0), 5.0)
}
