// The geometry of drawing and erasing by hand. Places and distances are in meters.
import ../geometry { Region, distance_to_path, distance_to_segment }
import ../rules/segment { Coordinate, Point, Segment, micrometers_per_meter }
import ../vector { Vector }

// One end of a stroke, and its point, which is none if it's off the edge of the map.
pub data End { place: Vector, point: Point? }

// This is none if an end is off the map, or the ends are too close to tell apart.
pub fn line_between(from: End, to: End) -> Segment? {
  // A point is used just as it is. Rounding it would bend a street that's drawn through it.
  claim if result is some(line) { from.point == line.from and to.point == line.to }
  claim (result is none) == (from.point is none or to.point is none or from.point == to.point)

  Segment.between(try from.point, try to.point)
}

// The nearest end of a street within `radius`, or else the loose end itself.
pub fn snapped_to_corner(loose: End, segments: [Segment], radius: F64) -> End {
  var nearest = loose, distance = radius
  for segment in segments {
    for corner in [segment.from, segment.to] {
      if (Vector.of(corner) - loose.place).length() < distance {
        nearest = End { place: Vector.of(corner), point: corner }
        distance = (nearest.place - loose.place).length()
      }
    }
  }

  nearest
}

// A move across the map, in micrometers.
data Step { east: Int, north: Int }

// It's rounded to a grain that's too fine to turn it, and leaves points inside it to be cut at.
fn Step.nearest(meters: Vector) -> Step {
  exact = meters * F64(micrometers_per_meter)
  grain = max((exact.length() / 100_000.0).floor(), 4.0)
  Step {
    east: ((exact.x / grain).round() * grain).to_int_clamped(),
    north: ((exact.y / grain).round() * grain).to_int_clamped(),
  }
}

// This is none if it leads off the edge of the map.
fn Step.taken_from(self, start: Point) -> Point? {
  Point { x: try Coordinate.of(start.x + @east), y: try Coordinate.of(start.y + @north) }
}

// Swings `to` round `from`, to the nearest multiple of 15°.
pub fn snapped_to_angle(from: End, to: Vector) -> End {
  pull = to - from.place
  swung = Vector.toward((pull.azimuth() / 15.0).round() * 15.0) * pull.length()
  End {
    place: from.place + swung,
    point: if from.point is some(start) { Step.nearest(swung).taken_from(start) } else { none },
  }
}

// A square of `count` by `count` blocks round a line, whichever way that was drawn.
pub fn blocks_along(line: Segment, count: Size) -> List<Segment> {
  blocks_from_start(line.northward(), count)
}

// Every side is one step, or that step turned. The step is rounded, so the square begins exactly at
// the line's start, and may just miss its end.
pub fn blocks_from_start(line: Segment, count: Size) -> List<Segment> {
  side = Step.nearest((Vector.of(line.to) - Vector.of(line.from)) / F64(count))
  corners = List.filled_by(count + 1, aside => List.filled_by(count + 1, ahead => {
    Step {
      east: ahead * side.east + aside * side.north - count * side.north / 2,
      north: ahead * side.north - aside * side.east + count * side.east / 2,
    }.taken_from(line.from)
  }))

  var segments = List<Segment>()
  for i in 0..=count {
    for j in 0..count {
      for ends in [(corners[i][j], corners[i][j + 1]), (corners[j][i], corners[j + 1][i])] {
        (some(from), some(to)) = ends else continue
        if Segment.between(from, to) is some(segment) { segments.push(segment) }
      }
    }
  }

  segments
}

pub proof fn blocks_are_the_same_from_either_end(line: Segment, count: Size) {
  claim blocks_along(line.reversed(), count) == blocks_along(line, count)
}

// Whether an eraser touches the part of a segment that's in view. It may do so anywhere on its way,
// since a quick hand moves far at a time.
pub fn is_swept(segment: Segment, in_view: Region, from: Vector, to: Vector, radius: F64) -> Bool {
  (start, end) = in_view.clip(Vector.of(segment.from), Vector.of(segment.to)) else return false
  (separates(from, to, start, end) and separates(start, end, from, to))
    or min(distance_to_segment(segment, from), distance_to_segment(segment, to)) <= radius
    or min(distance_to_path(from, to, start), distance_to_path(from, to, end)) <= radius
}

// Whether two places are on opposite sides of the line through `from` and `to`.
fn separates(from: Vector, to: Vector, one: Vector, other: Vector) -> Bool {
  side = (to - from).turned()
  (one - from).dot(side) * (other - from).dot(side) < 0.0
}
