// The geometry of drawing and erasing by hand. Places and distances are in meters.
import ../rules/segment { Point, Segment }
import ../vector { Vector, segment_between }

// One end of a stroke, and the corner that it has snapped to, if any.
pub data End { place: Vector, corner: Point? = none }

// A corner is used just as it is. Rounding it would bend a street that's drawn through it in
// pieces.
fn End.point(self) -> Point? {
  if @corner is none { @place.to_point() } else { @corner }
}

// This is none if an end is off the map, or the ends are too close to tell apart.
pub fn line_between(from: End, to: End) -> Segment? {
  claim if result is some(line) and from.corner is some(corner) { line.from == corner }
  claim if result is some(line) and to.corner is some(corner) { line.to == corner }

  Segment.between(try from.point(), try to.point())
}

// The nearest end of a street within `radius`, or else the place itself.
pub fn snapped_to_corner(place: Vector, segments: [Segment], radius: F64) -> End {
  var nearest = End { place }, distance = radius
  for segment in segments {
    for corner in [segment.from, segment.to] {
      if (Vector.of(corner) - place).length() < distance {
        nearest = End { place: Vector.of(corner), corner }
        distance = (nearest.place - place).length()
      }
    }
  }

  nearest
}

// Swings `to` round `from`, to the nearest multiple of 15°.
pub fn snapped_to_angle(from: Vector, to: Vector) -> Vector {
  from + Vector.toward(((to - from).azimuth() / 15.0).round() * 15.0) * (to - from).length()
}

// A square of `count` by `count` blocks, whose middle line runs between the two places.
pub fn blocks_between(from: Vector, to: Vector, count: Size) -> List<Segment> {
  ahead = (to - from) / F64(count)
  aside = ahead.turned()
  start = from - aside * (F64(count) / 2.0)
  var segments = List<Segment>()
  for line in 0..=count {
    for block in 0..count {
      for (across, along) in [(aside, ahead), (ahead, aside)] {
        corner = start + across * F64(line) + along * F64(block)
        if segment_between(corner, corner + along) is some(segment) { segments.push(segment) }
      }
    }
  }

  segments
}

pub fn distance_to(segment: Segment, place: Vector) -> F64 {
  distance_to_path(Vector.of(segment.from), Vector.of(segment.to), place)
}

fn distance_to_path(from: Vector, to: Vector, place: Vector) -> F64 {
  path = to - from
  share = if from == to { 0.0 } else { (place - from).dot(path) / path.dot(path) }
  (from.blend(to, share.clamp(0.0, 1.0)) - place).length()
}

// Whether an eraser touches a segment anywhere on its way, since a quick hand moves far at a time.
pub fn is_swept(segment: Segment, from: Vector, to: Vector, radius: F64) -> Bool {
  (start, end) = (Vector.of(segment.from), Vector.of(segment.to))
  (separates(from, to, start, end) and separates(start, end, from, to))
    or min(distance_to(segment, from), distance_to(segment, to)) <= radius
    or min(distance_to_path(from, to, start), distance_to_path(from, to, end)) <= radius
}

// Whether two places are on opposite sides of the line through `from` and `to`.
fn separates(from: Vector, to: Vector, one: Vector, other: Vector) -> Bool {
  side = (to - from).turned()
  (one - from).dot(side) * (other - from).dot(side) < 0.0
}
