// However a town's streets spread round its grids, no grid is found that the town doesn't have.
import random { Rng }
import ../towns/patchwork { rounded_to_centimeters }
import ../vector { Vector }
import ./detection { find_axes, max_grids }
import ./family { Axis, Tolerance, deviation, fits, quarter_turn }
import ./segment { Segment, degree, half_turn, nanometers_per_meter }
import ./tally { Tally, tally_of }

type Shape = flat | dome | cone | bell | spire

// The share of the peak's road that's left at some share of the way out to the edge.
fn Shape.height(self, out: F64) -> F64 {
  match self {
    :flat => 1.0
    :dome => 1.0 - out * out
    :cone => 1.0 - out
    :bell => (-4.5 * out * out).exp()
    :spire => 1.0 / (1.0 + 20.0 * out)
  }
}

type Width = Int where 0 <= it <= 45
type Meters = Int where 1 <= it <= 1000

// The angle from one street to the next, which is at most 2°.
type Spacing = Int where 1 <= it <= 2 * degree

// One arm's streets. They reach so many degrees to each side of their peak.
data Spread { shape: Shape, before: Width, after: Width, peak: Meters, spacing: Spacing }

fn lay(edit tally: Tally, center: Int, spread: Spread) {
  (before, after) = (spread.before * degree, spread.after * degree)
  for street in -(before / spread.spacing)..=after / spread.spacing {
    offset = street * spread.spacing
    out = F64(offset.abs()) / F64(1 + if offset < 0 { before } else { after })
    road = F64(spread.peak * nanometers_per_meter) * spread.shape.height(out)
    tally[(center + offset).floor_mod(half_turn)] += road.to_int_clamped()
  }
}

// How far a grid's corners are from square.
type Skew = Int where -5 * degree <= it <= 5 * degree

test "streets that spread smoothly round one pair of directions never make two grids" (
  axis: Axis,
  skew: Skew,
  along: Spread,
  across: Spread,
  tolerance: Tolerance,
) {
  var tally: Tally = List.filled(half_turn, 0)
  lay(edit tally, axis, along)
  lay(edit tally, axis + quarter_turn + skew, across)
  expect find_axes(tally, tolerance).size <= 1
}

type Aside = Int where -15 * degree <= it <= 15 * degree

test "a highway doesn't turn a stronger grid's shoulder into a grid" (
  axis: Axis,
  spread: Spread,
  aside: Aside,
  highway: Meters,
  tolerance: Tolerance,
) {
  var tally: Tally = List.filled(half_turn, 0)
  for arm in [axis, axis + quarter_turn] { lay(edit tally, arm, spread) }
  bearing = (axis + aside).floor_mod(half_turn)
  tally[bearing] += 10 * highway * nanometers_per_meter
  found = find_axes(tally, tolerance)

  // A highway and its cross streets can be the stronger grid, and then the peak is a second one.
  is_highway_stronger = found.first() is some(strongest) and fits(bearing, strongest, tolerance)
  expect found.size <= if is_highway_stronger { 2 } else { 1 }
}

type Roughness = Int where 1 <= it <= 6

// 15 by 15 blocks of 80 m.
fn rough_town(edit rng: Rng, axis: Int, meters_out: Roughness) -> List<Segment> {
  along = Vector.toward(F64(axis) / F64(degree)) * 80.0
  corners = List.filled_by(16, i => List.filled_by(16, j => {
    error = Vector { x: 2.0 * rng.float() - 1.0, y: 2.0 * rng.float() - 1.0 } * F64(meters_out)
    along * F64(i) + along.turned() * F64(j) + error
  }))

  blocks = List.filled_by(16 * 15, n => (n % 16, n / 16))
  rows = blocks.filter_map(((i, j)) => rounded_to_centimeters(corners[i][j], corners[i][j + 1]))
  columns = blocks.filter_map(((i, j)) => rounded_to_centimeters(corners[j][i], corners[j + 1][i]))
  rows + columns
}

test "a town whose corners are out of true is one grid" (
  seed: Int,
  axis: Axis,
  meters_out: Roughness,
  tolerance: Tolerance,
) {
  var rng = random.new(seed)
  expect find_axes(tally_of(rough_town(edit rng, axis, meters_out)), tolerance).size == 1
}

// This is near the limit, where chance starts to count, so the towns are the same on every run.
// Their axes go all the way round, and the last pairs straddle north.
test "two towns with corners 3 m out are told apart at 8°, until the tolerance spans the gap" {
  seed = each(0..100)
  var rng = random.new(seed)
  planned = [seed * 90, seed * 90 + 8 * degree]
  tally = tally_of(rough_town(edit rng, planned[0], 3) + rough_town(edit rng, planned[1], 3))
  for tolerance in 1..=7 {
    found = find_axes(tally, tolerance)
    expect found.size == 2

    // A narrow tolerance sees little of a grid, and a wide one sees some of its neighbor.
    error = if 3 <= tolerance <= 5 { degree / 2 } else { 2 * degree }
    for axis in planned { expect found.any(other => deviation(axis, other) <= error) }
  }

  expect find_axes(tally, 8).size == 1
}

type Strength = Int where 100 <= it <= 200
type Strengths = List<Strength> where 1 <= it.size <= max_grids
type NarrowTolerance = Int where 1 <= it <= 9

// At ±10° or more, one grid could take in its neighbor's streets.
test "grids that are 15° apart are each found once, and no shoulder takes a place" (
  first: Axis,
  strengths: Strengths,
  tolerance: NarrowTolerance,
) {
  planned = List.filled_by(strengths.size, i => (first + i * 15 * degree) % quarter_turn)
  var tally: Tally = List.filled(half_turn, 0)
  for i, axis in planned {
    // These widths leave most of the compass empty, so that no grid is lost in the scatter.
    width = if i == 0 { 5 } else { 1 }
    spread = Spread { shape: :cone, before: width, after: width, peak: strengths[i], spacing: 50 }
    for arm in [axis, axis + quarter_turn] { lay(edit tally, arm, spread) }
  }

  found = find_axes(tally, tolerance)
  expect found.size == planned.size
  for axis in planned {
    expect found.any(other => deviation(axis, other) <= degree / 2)
  }
}
