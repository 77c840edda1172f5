// Where an outline crosses a segment.
//
// A crossing is seldom a lattice point, so it's given as whole nanometers along the segment,
// rounded down. Lattice points are whole nanometers apart along their line, and every segment is
// measured northward. So a crossing is rounded to the same place, however the street was drawn.
import ./outline { Outline, doubled_area, leftness }
import ./segment { Point, Segment, splitting_keeps_measures, splitting_keeps_proportions }

const rough_limit = 16_384
type Rough = Int where -rough_limit <= it <= rough_limit

// A line through two points, with a rough copy of its direction.
pub type Line { pub readonly from: Point, pub readonly to: Point, east: Rough, north: Rough }
  claim @east == (@to.x - @from.x) / grain_of(@from, @to)
  claim @north == (@to.y - @from.y) / grain_of(@from, @to)

fn grain_of(from: Point, to: Point) -> Int {
  max((to.x - from.x).abs(), (to.y - from.y).abs()) / rough_limit + 1
}

fn Line.new(from: Point, to: Point) -> Line {
  grain = grain_of(from, to)
  Line { from, to, east: (to.x - from.x) / grain, north: (to.y - from.y) / grain }
}

// 1 if the point is to the left, -1 if it's to the right, and 0 if it's in line. The exact products
// are too wide for a browser to work out quickly, and are only needed when it's close.
fn Line.side_of(self, point: Point) -> Int {
  claim result == leftness(@from, @to, point).sign()

  (x, y) = (point.x - @from.x, point.y - @from.y)
  (rough, error) = (@east * y - @north * x, x.abs() + y.abs())
  proof rough_error_is_small(@to.x - @from.x, @to.y - @from.y, grain_of(@from, @to), x, y)
  if rough > error { return 1 }
  if rough < -error { return -1 }
  Int(leftness(@from, @to, point).sign())
}

proof fn rough_error_is_small(east: Int, north: Int, grain: Int, x: Int, y: Int) {
  require grain > 0

  spec rough = east / grain * y - north / grain * x
  claim if rough > x.abs() + y.abs() { east * y - north * x > 0 }
  claim if rough < -(x.abs() + y.abs()) { east * y - north * x < 0 }
}

// An outline that's ready to be laid over many segments.
pub data Border { sides: List<Line>, area: i128 }

pub fn Border.of(outline: Outline) -> Border {
  claim result.sides.size == outline.size and every i, side in result.sides {
    side.from == outline[i] and side.to == outline[(i + 1) % outline.size]
  }

  sides = List.filled_by(outline.size, i => Line(outline[i], outline[(i + 1) % outline.size]))
  Border { sides, area: doubled_area(outline) }
}

// A street may run along an outline, or through its corners. So its two curbs are followed instead,
// which are a hair to each side of it, and pass through no corner. This says which of them cross.
pub data Crossing { at: Int, district: Size, left: Bool, right: Bool }

pub type Curb = left | right

pub fn Crossing.is_of(self, district: Int, curb: Curb) -> Bool {
  @district == district and if curb == :left { @left } else { @right }
}

// Whether a curb has crossed a side by the end of the street's nanometer number `step`.
pub spec fn has_crossed(street: Segment, curb: Curb, side: Line, step: Int) -> Bool {
  first = leftness(street.from, street.to, side.from)
  last = leftness(street.from, street.to, side.to)
  straddles = if curb == :left { (first > 0) != (last > 0) } else { (first < 0) != (last < 0) }
  here = leftness_at(street, step + 1, side)
  straddles and if first < last { here < 0 } else { here > 0 }
}

// The leftness of the place that's so many nanometers along a street, times the street's length.
spec fn leftness_at(street: Segment, at: Int, side: Line) -> Int {
  leftness(side.from, side.to, street.from) * (street.length() - at)
    + leftness(side.from, side.to, street.to) * at
}

pub spec fn sides_crossed(street: Segment, curb: Curb, sides: [Line], step: Int) -> Int {
  sides.count(side => has_crossed(street, curb, side, step))
}

pub spec fn crossed_by(crossings: [Crossing], district: Int, curb: Curb, step: Int) -> Int {
  crossings.count(crossing => crossing.is_of(district, curb) and crossing.at <= step)
}

// Those that come before the segment's start, on its line, are put at its start. Any that come
// after its end are left out.
pub fn crossings_of(northward: Segment, length: Int, borders: [Border]) -> List<Crossing> {
  proved require length == northward.length()
  claim every crossing in result {
    0 <= crossing.at < length and crossing.district < borders.size
  }

  claim every district in 0..borders.size, curb: Curb, step: Int {
    if 0 <= step < length {
      crossed_by(result, district, curb, step)
        == sides_crossed(northward, curb, borders[district].sides, step)
    }
  }

  street = Line(northward.from, northward.to)
  var crossings = List<Crossing>()
  for district, border in borders {
    invariant every d in 0..borders.size, curb: Curb, step: Int {
      if 0 <= step < length {
        crossed_by(crossings, d, curb, step)
          == if d < district { sides_crossed(northward, curb, borders[d].sides, step) } else { 0 }
      }
    }

    spec earlier = crossings
    for i, side in border.sides {
      invariant every d in 0..borders.size, curb: Curb, step: Int {
        if 0 <= step < length {
          crossed_by(crossings, d, curb, step)
            == crossed_by(earlier, d, curb, step)
              + if d == district {
                sides_crossed(northward, curb, border.sides[..i], step)
              } else {
                0
              }
        }
      }

      if crossing_of(northward, length, street, side, district) is some(crossing) {
        crossings.push(crossing)
      }
    }
  }

  crossings
}

fn crossing_of(
  northward: Segment,
  length: Int,
  street: Line,
  side: Line,
  district: Size,
) -> Crossing? {
  proved require length == northward.length()
    and street.from == northward.from
    and street.to == northward.to
  claim if result is some(crossing) { 0 <= crossing.at < length and crossing.district == district }
  claim every curb: Curb, step: Int {
    if 0 <= step < length {
      has_crossed(northward, curb, side, step)
        == (result is some(crossing) and crossing.is_of(district, curb) and crossing.at <= step)
    }
  }

  (first, last) = (street.side_of(side.from), street.side_of(side.to))
  if first == last { return none }
  spec start = leftness(side.from, side.to, street.from)
  spec end = leftness(side.from, side.to, street.to)

  // The side runs leftward across the street just when the street runs rightward across the side.
  prove (first < last) == (start > end)
  prove every at in 1..=length {
    here = leftness_at(northward, at, side)
    (zero_of(start, end, length) < at) == if start > end { here < 0 } else { here > 0 }
  } by {
    sign_changes_at_zero(start, end, length, at)
  }

  at = try meeting(northward, length, side, first < last)
  Crossing { at, district, left: (first > 0) != (last > 0), right: (first < 0) != (last < 0) }
}

// A side that runs leftward across a street has what comes before it on its own left.
fn meeting(street: Segment, length: Int, side: Line, runs_leftward: Bool) -> Int? {
  spec start = leftness(side.from, side.to, street.from)
  spec end = leftness(side.from, side.to, street.to)
  proved require length > 0 and start != end and runs_leftward == (start > end)
  claim if result is some(at) { 0 <= at < length }
  claim (result else length) == zero_of(start, end, length)

  before = if runs_leftward { 1 } else { -1 }
  if side.side_of(street.from) != before { return 0 }
  if side.side_of(street.to) != -before { return none }
  behind = leftness(side.from, side.to, street.from).abs()
  ahead = leftness(side.from, side.to, street.to).abs()
  Int(behind * length / (behind + ahead))
}

// Where a quantity that goes evenly from `start` to `end` is zero, kept within 0 and `length`.
spec fn zero_of(start: Int, end: Int, length: Int) -> Int {
  if start == 0 or (start > 0) != (start > end) { return 0 }
  if end == 0 or (end > 0) == (start > end) { return length }
  start.abs() * length / (start.abs() + end.abs())
}

proof fn sign_changes_at_zero(start: Int, end: Int, length: Int, at: Int) {
  require start != end and 1 <= at <= length

  spec here = start * (length - at) + end * at
  claim (zero_of(start, end, length) < at) == if start > end { here < 0 } else { here > 0 }
}

// Each part of a street that's cut is crossed just where the whole street was.
pub proof fn splitting_keeps_crossings(
  whole: Segment,
  cut: Point,
  curb: Curb,
  side: Line,
  step: Int,
) {
  require whole.passes_through(cut)

  spec first = Segment { from: whole.from, to: cut }
  spec second = Segment { from: cut, to: whole.to }
  claim has_crossed(first, curb, side, step) == has_crossed(whole, curb, side, step)
  claim has_crossed(second, curb, side, step)
    == has_crossed(whole, curb, side, first.length() + step)

  splitting_keeps_measures(whole, cut)
  splitting_keeps_proportions(whole, cut)
  (a, b) = (first.length(), second.length())
  keeps_sign(leftness_at(first, step + 1, side), a + b, leftness_at(whole, step + 1, side), a)
  keeps_sign(leftness_at(second, step + 1, side), a + b, leftness_at(whole, a + step + 1, side), b)
  spec (near, far) =
    (leftness(whole.from, whole.to, side.from), leftness(whole.from, whole.to, side.to))
  keeps_order(
    leftness(whole.from, cut, side.from),
    leftness(whole.from, cut, side.to),
    a + b,
    near,
    far,
    a,
  )
  keeps_order(
    leftness(cut, whole.to, side.from),
    leftness(cut, whole.to, side.to),
    a + b,
    near,
    far,
    b,
  )
}

proof fn keeps_sign(x: Int, x_scale: Int, y: Int, y_scale: Int) {
  require x_scale > 0 and y_scale > 0 and x * x_scale == y * y_scale
  claim (x < 0) == (y < 0) and (x > 0) == (y > 0)
}

proof fn keeps_order(x1: Int, x2: Int, x_scale: Int, y1: Int, y2: Int, y_scale: Int) {
  require x_scale > 0
    and y_scale > 0
    and x1 * x_scale == y1 * y_scale
    and x2 * x_scale == y2 * y_scale
  claim (x1 < 0) == (y1 < 0)
    and (x1 > 0) == (y1 > 0)
    and (x2 < 0) == (y2 < 0)
    and (x2 > 0) == (y2 > 0)
  claim (x1 < x2) == (y1 < y2)
}
