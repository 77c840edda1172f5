import ./rules/segment { Point, Segment, micrometers_per_meter, reach }
import ./rules/sharing { Piece }

// A place or a step in the plane. On the map it's in meters with y to the north, and on the screen
// it's in pixels with y down.
pub data Vector { x: F64 = 0.0, y: F64 = 0.0 }
pub Vector is vector

// One unit on the map, at this many degrees clockwise from north.
pub fn Vector.toward(degrees: F64) -> Vector {
  Vector { x: degrees.to_radians().sin(), y: degrees.to_radians().cos() }
}

pub fn Vector.length(self) -> F64 { @x.hypot(@y) }
pub fn Vector.dot(self, other: Vector) -> F64 { @x * other.x + @y * other.y }
pub fn Vector.blend(self, other: Vector, share: F64) -> Vector { self + (other - self) * share }

// A quarter turn clockwise on the map.
pub fn Vector.turned(self) -> Vector { Vector { x: @y, y: -@x } }

// Degrees clockwise from north on the map, from 0 up to 360.
pub fn Vector.azimuth(self) -> F64 { @x.atan2(@y).to_degrees().floor_mod(360.0) }

pub fn Vector.of(point: Point) -> Vector {
  Vector { x: F64(point.x), y: F64(point.y) } / F64(micrometers_per_meter)
}

pub fn ends_of(piece: Piece) -> (Vector, Vector) {
  (from, to) = (Vector.of(piece.along.from), Vector.of(piece.along.to))
  if piece.start == 0 and piece.end == piece.whole { return (from, to) }
  whole = F64(piece.whole)
  (from.blend(to, F64(piece.start) / whole), from.blend(to, F64(piece.end) / whole))
}

// The nearest point to a centimeter, which is none if it's off the edge of the map.
fn Vector.to_point(self) -> Point? {
  centimeter = micrometers_per_meter / 100
  limit = reach / centimeter
  Point {
    x: (try (@x * 100.0).round().to_int(-limit, limit)) * centimeter,
    y: (try (@y * 100.0).round().to_int(-limit, limit)) * centimeter,
  }
}

// This is none if an end is off the map, or the ends are too close to tell apart.
pub fn segment_between(from: Vector, to: Vector) -> Segment? {
  Segment.between(try from.to_point(), try to.to_point())
}
