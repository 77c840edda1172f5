// Streets for the tests to share.
import ./segment { Point, Segment, micrometers_per_meter }

// The coordinates are in meters.
pub fn point(x: Int, y: Int) -> Point {
  Point { x: x * micrometers_per_meter, y: y * micrometers_per_meter }
}

pub fn street(from_x: Int, from_y: Int, to_x: Int, to_y: Int) -> Segment {
  Segment { from: point(from_x, from_y), to: point(to_x, to_y) }
}

pub fn corners(meters: [(Int, Int)]) -> List<Point> { meters.map(((x, y)) => point(x, y)) }
