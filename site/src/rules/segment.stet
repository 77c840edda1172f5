// A straight piece of street, and how it's measured.
//
// Reversing or splitting a street mustn't change the rose, even by a rounding error. So points lie
// on a lattice of whole micrometers, and a segment is measured as a whole number of equal strides:
// the shortest hop from one lattice point to the next along its line. Only the stride goes through
// floating point, and every piece of a line has the same stride, whichever way it's drawn.
import json { Json }
import ./divisor { divides_both, gcd, proportional_pairs_add }

pub const micrometers_per_meter = 1_000_000
pub const nanometers_per_meter = 1_000_000_000

// The map reaches 100 km each way from its origin.
pub const reach = 100_000 * micrometers_per_meter

// No segment has more nanometers than this, which is a little over two sides of the map.
pub const length_limit = 4002 * reach

// Angles are in hundredths of a degree.
pub const degree = 100
pub const half_turn = 180 * degree

pub type Coordinate = Int where -reach <= it <= reach

// A direction, clockwise from north. A street runs both ways, so half a turn covers them all.
pub type Bearing = Int where 0 <= it < half_turn

// x grows to the east, and y to the north.
pub data Point is Json { x: Coordinate, y: Coordinate }
pub data Segment is Json { from: Point, to: Point } where from != to

// A stride is taken northward, and leans to the west or else doesn't.
data Stride { across: Size, up: Size, leans_west: Bool }

fn Stride.bearing(self) -> Bearing {
  lean = (F64(@across).atan2(F64(@up)).to_degrees() * F64(degree)).round()
  hundredths = lean.to_int_clamped(0, half_turn / 2)
  if @leans_west and hundredths > 0 { half_turn - hundredths } else { hundredths }
}

// In nanometers. The limits are never reached, but they tell the prover that a length is positive.
fn Stride.length(self) -> Int {
  claim 1 <= result <= 1000 * (@across + @up) + 1

  (F64(@across).hypot(F64(@up)) * 1000.0).round().to_int_clamped(1, 1000 * (@across + @up) + 1)
}

// This is none if the points are the same.
pub fn Segment.between(from: Point, to: Point) -> Segment? {
  if from == to { none } else { Segment { from, to } }
}

fn Segment.east(self) -> Int { @to.x - @from.x }
fn Segment.north(self) -> Int { @to.y - @from.y }
fn Segment.stride_count(self) -> Size { gcd(@east().abs(), @north().abs()) }

fn Segment.stride(self) -> Stride {
  (east, north, count) = (@east(), @north(), @stride_count())
  Stride {
    across: east.abs() / count,
    up: north.abs() / count,
    leans_west: (east < 0 and north > 0) or (east > 0 and north < 0),
  }
}

pub fn Segment.bearing(self) -> Bearing { @stride().bearing() }

// In nanometers.
pub fn Segment.length(self) -> Int {
  claim 0 < result <= length_limit

  @stride_count() * @stride().length()
}

pub fn Segment.reversed(self) -> Segment { Segment { from: @to, to: @from } }

// The same segment whichever way it was drawn. One that has no northward end runs east.
pub fn Segment.northward(self) -> Segment {
  if @north() > 0 or (@north() == 0 and @east() > 0) { self } else { @reversed() }
}

// The endless line that a segment lies on. `east` and `north` are its northward stride, and
// `offset` tells it from the lines beside it.
pub data Track { east: Int, north: Int, offset: i128 }

pub fn Segment.track(self) -> Track {
  stride = @stride()
  (east, north) = (if stride.leans_west { -Int(stride.across) } else { stride.across }, stride.up)
  Track { east, north, offset: i128(east) * @from.y - i128(north) * @from.x }
}

// A number that grows along a segment's track, going northward.
pub fn Segment.place_of(self, point: Point) -> Int {
  if @north() == 0 { point.x } else { point.y }
}

pub fn Segment.start(self) -> Int { min(@place_of(@from), @place_of(@to)) }
pub fn Segment.end(self) -> Int { max(@place_of(@from), @place_of(@to)) }

// Whether a point is on the segment, and isn't one of its ends.
pub spec fn Segment.passes_through(self, point: Point) -> Bool {
  is_in_line = (point.x - @from.x) * (@to.y - point.y) == (point.y - @from.y) * (@to.x - point.x)
  is_in_box = min(@from.x, @to.x) <= point.x <= max(@from.x, @to.x)
    and min(@from.y, @to.y) <= point.y <= max(@from.y, @to.y)
  is_in_line and is_in_box and point != @from and point != @to
}

// The lattice point that's nearest to the middle, or none if a segment is just one stride long.
pub fn Segment.middle(self) -> Point? {
  claim if result is some(point) { @passes_through(point) }

  (stride, count) = (@stride(), @stride_count())
  if count < 2 { return none }
  (across, up) = (stride.across * (count / 2), stride.up * (count / 2))
  proof divides_both(@east().abs(), @north().abs())
  prove 0 <= across <= @east().abs() and 0 <= up <= @north().abs()
  prove 0 < across + up < @east().abs() + @north().abs()
  prove across * @north().abs() == up * @east().abs()
  Point {
    x: if @east() < 0 { @from.x - across } else { @from.x + across },
    y: if @north() < 0 { @from.y - up } else { @from.y + up },
  }
}

pub proof fn reversing_keeps_measures(segment: Segment) {
  claim segment.reversed().bearing() == segment.bearing()
  claim segment.reversed().length() == segment.length()
}

pub proof fn splitting_keeps_measures(whole: Segment, cut: Point) {
  require whole.passes_through(cut)

  spec first = Segment { from: whole.from, to: cut }
  spec second = Segment { from: cut, to: whole.to }
  claim first.bearing() == whole.bearing() and second.bearing() == whole.bearing()
  claim first.length() + second.length() == whole.length()
  claim first.stride() == whole.stride() and second.stride() == whole.stride()
  claim first.stride_count() + second.stride_count() == whole.stride_count()

  (a, b) = (first.east().abs(), first.north().abs())
  (c, d) = (second.east().abs(), second.north().abs())

  // The pieces are in line, so their sides are in proportion.
  prove a * d == b * c
  proportional_pairs_add(a, b, c, d, whole.east().abs(), whole.north().abs())
}

// A cut is the same fraction of the way along by length as it is by either coordinate.
pub proof fn splitting_keeps_proportions(whole: Segment, cut: Point) {
  require whole.passes_through(cut)

  spec first = Segment { from: whole.from, to: cut }
  claim (cut.x - whole.from.x) * whole.length() == (whole.to.x - whole.from.x) * first.length()
  claim (cut.y - whole.from.y) * whole.length() == (whole.to.y - whole.from.y) * first.length()

  splitting_keeps_measures(whole, cut)
  (stride, count, taken) = (whole.stride(), whole.stride_count(), first.stride_count())
  divides_both(whole.east().abs(), whole.north().abs())
  divides_both(first.east().abs(), first.north().abs())
  prove whole.east().abs() == stride.across * count and whole.north().abs() == stride.up * count
  prove first.east().abs() == stride.across * taken and first.north().abs() == stride.up * taken
  prove whole.length() == count * stride.length() and first.length() == taken * stride.length()
  prove first.east().abs() * whole.length() == whole.east().abs() * first.length()
  prove first.north().abs() * whole.length() == whole.north().abs() * first.length()
}

pub spec fn Track.has(self, point: Point) -> Bool { @east * point.y - @north * point.x == @offset }

// A segment is a whole number of its track's strides.
pub proof fn strides_lead_along(segment: Segment) {
  spec (track, along) = (segment.track(), segment.northward())
  claim along.to.x - along.from.x == segment.stride_count() * track.east
  claim along.to.y - along.from.y == segment.stride_count() * track.north
  claim track.has(segment.from) and track.has(segment.to)
  claim if segment.from.y == segment.to.y {
    track.north == 0 and track.east > 0
  } else {
    track.north > 0
  }

  divides_both(segment.east().abs(), segment.north().abs())
}

pub proof fn reversing_keeps_track(segment: Segment) {
  claim segment.reversed().track() == segment.track()
  claim segment.northward().track() == segment.track()

  strides_lead_along(segment)
}

pub proof fn splitting_keeps_track(whole: Segment, cut: Point) {
  require whole.passes_through(cut)

  spec first = Segment { from: whole.from, to: cut }
  spec second = Segment { from: cut, to: whole.to }
  claim first.track() == whole.track() and second.track() == whole.track()
  claim whole.start() < whole.place_of(cut) < whole.end()
  claim (whole.from.y == cut.y) == (whole.from.y == whole.to.y)
  claim (whole.to.y == cut.y) == (whole.from.y == whole.to.y)

  splitting_keeps_measures(whole, cut)
  strides_lead_along(whole)
  strides_lead_along(first)
  strides_lead_along(second)
}

pub proof fn on_track_is_on_segment(segment: Segment, point: Point) {
  require segment.track().has(point) and segment.start() <= segment.place_of(point) <= segment.end()
  claim point == segment.from or point == segment.to or segment.passes_through(point)

  strides_lead_along(segment)
}

// A segment that can be cut at all has a middle, and no other cut is nearer to halfway.
pub proof fn middle_is_the_best_cut(whole: Segment, other: Point) {
  require whole.passes_through(other)
  claim whole.middle() is some(cut) and off_center(whole, cut) <= off_center(whole, other)

  splitting_keeps_measures(whole, other)
  first = Segment { from: whole.from, to: other }
  (stride, count, taken) = (whole.stride(), whole.stride_count(), first.stride_count())
  prove count >= 2
  divides_both(whole.east().abs(), whole.north().abs())
  divides_both(first.east().abs(), first.north().abs())
  prove whole.east().abs() == stride.across * count and whole.north().abs() == stride.up * count
  prove first.east().abs() == stride.across * taken and first.north().abs() == stride.up * taken
  prove off_center(whole, other) == (stride.across + stride.up) * (2 * taken - count).abs()
  prove whole.middle() is some(cut)
    and off_center(whole, cut) == (stride.across + stride.up) * (count % 2)
  prove count % 2 <= (2 * taken - count).abs()
}

// Twice the way from a segment's exact center to a point, along the two axes.
spec fn off_center(whole: Segment, point: Point) -> Int {
  (2 * point.x - whole.from.x - whole.to.x).abs() + (2 * point.y - whole.from.y - whole.to.y).abs()
}
