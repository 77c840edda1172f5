// Where an outline crosses a segment.
//
// A crossing is seldom a lattice point, so it's given as whole nanometers along the segment,
// rounded down. Lattice points are whole nanometers apart along their line, and every segment is
// measured northward. So a crossing is rounded to the same place, however the street was drawn.
import ./outline { Outline, doubled_area, leftness }
import ./segment { Point, Segment }

const rough_limit = 16_384
type Rough = Int where -rough_limit <= it <= rough_limit

// A line through two points, with a rough copy of its direction.
pub type Line { pub readonly from: Point, pub readonly to: Point, east: Rough, north: Rough }

fn Line.new(from: Point, to: Point) -> Line {
  (east, north) = (to.x - from.x, to.y - from.y)
  grain = max(east.abs(), north.abs()) / rough_limit + 1
  Line { from, to, east: east / grain, north: north / grain }
}

// 1 if the point is to the left, -1 if it's to the right, and 0 if it's in line. The exact products
// are too wide for a browser to work out quickly, and are only needed when it's close.
fn Line.side_of(self, point: Point) -> Int {
  (x, y) = (point.x - @from.x, point.y - @from.y)
  (rough, error) = (@east * y - @north * x, x.abs() + y.abs())
  if rough > error { return 1 }
  if rough < -error { return -1 }
  Int(leftness(@from, @to, point).sign())
}

// An outline that's ready to be laid over many segments.
pub data Border { sides: List<Line>, area: i128 }

pub fn Border.of(outline: Outline) -> Border {
  sides = List.filled_by(outline.size, i => Line(outline[i], outline[(i + 1) % outline.size]))
  Border { sides, area: doubled_area(outline) }
}

// A street may run along an outline, or through its corners. So its two curbs are followed instead,
// which are a hair to each side of it, and pass through no corner. This says which of them cross.
pub data Crossing { at: Int, district: Size, left: Bool, right: Bool }

// Those that come before the segment's start, on its line, are put at its start. Any that come
// after its end are left out.
pub fn crossings_of(northward: Segment, length: Int, borders: [Border]) -> List<Crossing> {
  street = Line(northward.from, northward.to)
  var crossings = List<Crossing>()
  for district, border in borders {
    for side in border.sides {
      (first, last) = (street.side_of(side.from), street.side_of(side.to))
      if first == last { continue }
      at = meeting(northward, length, side, first < last) else continue
      crossings.push(Crossing {
        at,
        district,
        left: (first > 0) != (last > 0),
        right: (first < 0) != (last < 0),
      })
    }
  }

  crossings
}

// A side that runs leftward across a street has what comes before it on its own left.
fn meeting(street: Segment, length: Int, side: Line, runs_leftward: Bool) -> Int? {
  before = if runs_leftward { 1 } else { -1 }
  if side.side_of(street.from) != before { return 0 }
  if side.side_of(street.to) != -before { return none }
  behind = leftness(side.from, side.to, street.from).abs()
  ahead = leftness(side.from, side.to, street.to).abs()
  Int(behind * length / (behind + ahead))
}
