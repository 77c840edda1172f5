import ./rules/segment { Point, micrometers_per_meter }

// A place or a step in the plane. On the map it's in meters with y to the north, and on the screen
// it's in pixels with y down.
pub data Vector { x: F64 = 0.0, y: F64 = 0.0 }
pub Vector is vector

// One unit on the map, at this many degrees clockwise from north.
pub fn Vector.toward(degrees: F64) -> Vector {
  Vector { x: degrees.to_radians().sin(), y: degrees.to_radians().cos() }
}

pub fn Vector.length(self) -> F64 { @x.hypot(@y) }
pub fn Vector.dot(self, other: Vector) -> F64 { @x * other.x + @y * other.y }
pub fn Vector.blend(self, other: Vector, share: F64) -> Vector { self + (other - self) * share }

// A quarter turn clockwise on the map.
pub fn Vector.turned(self) -> Vector { Vector { x: @y, y: -@x } }

// Degrees clockwise from north on the map, from 0 up to 360.
pub fn Vector.azimuth(self) -> F64 { @x.atan2(@y).to_degrees().floor_mod(360.0) }

pub fn Vector.of(point: Point) -> Vector {
  Vector { x: F64(point.x), y: F64(point.y) } / F64(micrometers_per_meter)
}
