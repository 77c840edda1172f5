// Distances and clipping in the plane, for painting, pointing and erasing. They're in floating
// point, so no road is measured by them.
import ./rules/segment { Segment }
import ./rules/sharing { Piece }
import ./vector { Vector }

pub fn ends_of(piece: Piece) -> (Vector, Vector) {
  (from, to) = (Vector.of(piece.along.from), Vector.of(piece.along.to))
  if piece.start == 0 and piece.end == piece.whole { return (from, to) }
  whole = F64(piece.whole)
  (from.blend(to, F64(piece.start) / whole), from.blend(to, F64(piece.end) / whole))
}

pub fn distance_to_piece(piece: Piece, place: Vector) -> F64 {
  (from, to) = ends_of(piece)
  distance_to_path(from, to, place)
}

pub fn distance_to_segment(segment: Segment, place: Vector) -> F64 {
  distance_to_path(Vector.of(segment.from), Vector.of(segment.to), place)
}

pub fn distance_to_path(from: Vector, to: Vector, place: Vector) -> F64 {
  path = to - from
  share = if from == to { 0.0 } else { (place - from).dot(path) / path.dot(path) }
  (from.blend(to, share.clamp(0.0, 1.0)) - place).length()
}

// A rectangle, by its least and greatest corners. On the map those are southwest and northeast.
pub data Region { low: Vector, high: Vector }

// The ends of the part of a line that's inside, or none if no part is.
pub fn Region.clip(self, start: Vector, end: Vector) -> (Vector, Vector)? {
  var enters = 0.0, leaves = 1.0
  for (from, to, low, high) in [
    (start.x, end.x, @low.x, @high.x),
    (start.y, end.y, @low.y, @high.y),
  ] {
    if max(from, to) < low or min(from, to) > high { return none }
    if from == to { continue }
    enters = max(enters, (from.clamp(low, high) - from) / (to - from))
    leaves = min(leaves, (to.clamp(low, high) - from) / (to - from))
  }

  if enters > leaves { none } else { (start.blend(end, enters), start.blend(end, leaves)) }
}
