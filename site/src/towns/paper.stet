// The graph paper that's laid over the map for drawing. Its squares are a whole number of
// micrometers, so nothing is rounded on the way to the map, and a straight line stays straight.
import ../rules/segment { Coordinate, Point, Segment, reach }

// A crossing of the paper's lines, in squares from its middle.
pub data Crossing { east: Int, north: Int }

// Where its middle is, and the side of a square, in micrometers.
pub data Paper { x: Int, y: Int, pitch: Int } where pitch > 0

// This is none if it's off the edge of the map.
pub fn Paper.point(self, crossing: Crossing) -> Point? {
  spec east = @x + crossing.east * @pitch
  spec north = @y + crossing.north * @pitch
  claim (result is none) == (max(east.abs(), north.abs()) > reach)

  Point {
    x: try Coordinate.of(@x + crossing.east * @pitch),
    y: try Coordinate.of(@y + crossing.north * @pitch),
  }
}

// A cut that's on a street's line on the paper is on it on the map, which is what
// `splitting_keeps_the_rose` asks for.
pub proof fn a_cut_stays_on_its_street(paper: Paper, from: Crossing, cut: Crossing, to: Crossing) {
  require (cut.east - from.east) * (to.north - cut.north)
    == (cut.north - from.north) * (to.east - cut.east)
  require min(from.east, to.east) <= cut.east <= max(from.east, to.east)
  require min(from.north, to.north) <= cut.north <= max(from.north, to.north)
  require cut != from and cut != to
  claim if paper.point(from) is some(start) and paper.point(to) is some(end) {
    Segment.between(start, end) is some(whole)
      and paper.point(cut) is some(point)
      and whole.passes_through(point)
  }
}
