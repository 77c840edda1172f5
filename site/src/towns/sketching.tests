import ../rules/samples { point, street }

fn at(x: F64, y: F64) -> Vector { Vector { x, y } }
fn end_at(x: Int, y: Int) -> End { End { place: at(F64(x), F64(y)), point: point(x, y) } }

test "a place snaps to the nearest corner in reach" {
  streets = [street(0, 0, 100, 0), street(104, 0, 104, 50)]
  expect snapped_to_corner(end_at(103, 1), streets, 8.0) == end_at(104, 0)
  expect snapped_to_corner(end_at(50, 1), streets, 8.0) == end_at(50, 1)
}

expect snapped_to_angle(end_at(0, 0), at(-7.0, -24.0)).place.azimuth().is_near(195.0, 1e-9)
expect snapped_to_angle(end_at(0, 0), at(-17.0, 144.0)).point == point(0, 145)

test "blocks fill a square round the line that was dragged" {
  blocks = blocks_along(street(0, 0, 0, 200), 2)
  expect blocks.size == 12
  expect blocks.has(street(-100, 0, -100, 100)) and blocks.has(street(0, 200, 100, 200))
}

test "blocks stop at the edge of the map" {
  expect blocks_along(street(100_000, 0, 100_000, 200), 2).size == 7
}

const in_view = Region { low: at(-200.0, -100.0), high: at(200.0, 100.0) }

test "an eraser takes what it crosses or brushes" {
  road = street(0, 0, 100, 0)
  expect is_swept(road, in_view, at(50.0, -90.0), at(50.0, 90.0), 5.0)
  expect is_swept(road, in_view, at(104.0, -90.0), at(104.0, 90.0), 5.0)
  expect is_swept(road, in_view, at(50.0, 4.0), at(50.0, 4.0), 5.0)
  expect not is_swept(road, in_view, at(106.0, -90.0), at(106.0, 90.0), 5.0)
  expect not is_swept(road, in_view, at(50.0, 6.0), at(50.0, 90.0), 5.0)
}

test "a street that's partly in view is only taken by that part" {
  road = each(street(-900, -900, 900, 900), street(900, 900, -900, -900))
  expect is_swept(road, in_view, at(0.0, 90.0), at(300.0, 90.0), 5.0)
  expect not is_swept(road, in_view, at(0.0, 110.0), at(300.0, 110.0), 5.0)
  expect not is_swept(road, in_view, at(0.0, -110.0), at(-300.0, -110.0), 5.0)
}

// This one passes just outside the corner.
expect not is_swept(street(150, 160, 260, 50), in_view, at(0.0, 0.0), at(400.0, 200.0), 5.0)
