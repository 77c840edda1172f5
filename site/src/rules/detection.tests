import ./segment { nanometers_per_meter }

// Each pair is a bearing and its meters of road.
fn tally_with(roads: [(Int, Int)]) -> Tally {
  var tally = List.filled(half_turn, 0)
  for (bearing, meters) in roads { tally[bearing] += meters * nanometers_per_meter }

  tally
}

fn scattered_roads() -> List<(Int, Int)> { List.filled_by(180, i => (i * degree, 100)) }

expect find_axes(tally_with([]), 4) == []

test "streets at right angles make a grid, at any angle" (step: u16, tolerance: Tolerance) {
  axis = Int(step) % 900 * 10
  expect find_axes(tally_with([(axis, 300), (axis + 9000, 100)]), tolerance) == [axis]
}

test "parallel or slanting streets don't" {
  expect find_axes(tally_with([(2000, 5000)]), 4) == []
  expect find_axes(tally_with([(2000, 500), (8000, 500), (14000, 500)]), 4) == []
}

test "an arm needs a fiftieth of the road" {
  expect find_axes(tally_with([(2000, 979), (11000, 21)]), 4) == [2000]
  expect find_axes(tally_with([(2000, 981), (11000, 19)]), 4) == []
}

test "a crooked corner is a grid only if the tolerance allows it" {
  corner = tally_with([(17800, 100), (9400, 100)])
  expect find_axes(corner, 4) == [100]
  expect find_axes(corner, 2) == []
}

test "the strongest grid comes first" {
  tally = tally_with([(1000, 100), (10000, 100), (2000, 300), (11000, 300)])
  expect find_axes(tally, 3) == [2000, 1000]
}

test "a wide tolerance merges neighboring grids" {
  tally = tally_with([(1000, 100), (10000, 100), (2000, 100), (11000, 100)])
  expect find_axes(tally, 15) == [1500]
}

test "streets that point every way have no grid" (tolerance: Tolerance) {
  expect find_axes(tally_with(scattered_roads()), tolerance) == []
}

test "a grid stands out from scattered streets" {
  expect find_axes(tally_with(scattered_roads() + [(3300, 2000), (12300, 2000)]), 4) == [3300]
}

test "only the six strongest grids are kept" {
  roads = List.filled_by(16, i => (i % 8 * 1100 + i / 8 * 9000, 200 - i % 8 * 10))
  expect find_axes(tally_with(roads), 2) == [0, 1100, 2200, 3300, 4400, 5500]
}

// Each road is laid along its bearing and across it.
fn squared(roads: [(Int, Int)]) -> List<(Int, Int)> {
  roads.flat_map(((bearing, meters)) => [(bearing, meters), (bearing + quarter_turn, meters)])
}

// A road at each of five whole degrees.
fn band(first_degree: Int, meters: Int) -> List<(Int, Int)> {
  List.filled_by(5, i => ((first_degree + i) * degree, meters))
}

test "a weaker grid's peak is more than twice as thick as the dip before it" {
  peaks = band(10, 300) + band(20, 200)
  expect find_axes(tally_with(squared(peaks + band(15, 90))), 2).size == 2
  expect find_axes(tally_with(squared(peaks + band(15, 110))), 2).size == 1
}

test "straight grids are two at 3° apart, and run together at 2°" {
  expect find_axes(tally_with(squared([(1000, 900), (1300, 100)])), 1) == [1000, 1300]
  expect find_axes(tally_with(squared([(1000, 900), (1200, 100)])), 1) == [1000]
}

test "a shoulder neither tugs at a small grid beside it, nor makes up its fiftieth" {
  strong = squared([(1000, 2000)] + band(11, 300))
  expect find_axes(tally_with(strong + squared([(1850, 200)])), 4)[1..] == [1850]
  expect find_axes(tally_with(strong + squared([(1850, 100)])), 4).size == 1
}

test "peaks that the tolerance merges share their shoulders" {
  before = List.filled_by(7, i => (1100 - i * degree, 100))
  after = List.filled_by(7, i => (1900 + i * degree, 100))
  tally = tally_with(squared(before + [(1200, 1500), (1800, 1500)] + after))
  expect find_axes(tally, 7) == [1500]
}

test "a crooked corner can be the weaker grid" {
  tally = tally_with(squared([(4000, 500)]) + [(17800, 100), (9400, 100)])
  expect find_axes(tally, 4) == [4000, 100]
}

test "scattered streets aren't a shoulder, and still count toward a weaker grid's arms" {
  tally = tally_with(scattered_roads() + squared([(3300, 2000), (6000, 800)]))
  expect find_axes(tally, 4) == [3300, 6000]
}

test "the two ends of one wide arm aren't a second grid" {
  wide_arm = List.filled_by(195, i => (4708 + i * 37, 1))
  expect find_axes(tally_with([(0, 4)] + wide_arm), 12).size == 1
}

test "a weaker grid is passed over if it would take a stronger one's arm" {
  // The streets at 104° are the crooked corner's, but are nearer to a grid at 18°.
  corner = [(0, 1000), (10400, 100)]
  expect find_axes(tally_with(corner + squared([(1800, 30)])), 10) == [700]
  expect find_axes(tally_with(corner + squared([(2200, 30)])), 10) == [700, 2200]
}

// These roads crowd round one pair of directions, so that grids compete for them.
data Crowded { is_across: Bool, degrees: Int, meters: Int }
  where 0 <= degrees <= 30 and 1 <= meters <= 1000

test "both arms of every grid keep a fiftieth of the road" (
  crowd: [Crowded],
  tolerance: Tolerance,
) {
  roads =
    crowd.map(road => ((road.degrees + if road.is_across { 90 } else { 0 }) * degree, road.meters))
  axes = find_axes(tally_with(roads), tolerance)
  for grid, axis in axes {
    members = roads.filter(road => family_of(road.0, axes, tolerance) == :grid(grid))
    across = members.filter(road => (road.0 - axis).abs() / (45 * degree) is 1 | 2)
    (whole, own) = (roads.sum(road => road.1), members.sum(road => road.1))
    expect 50 * across.sum(road => road.1) >= whole
    expect 50 * (own - across.sum(road => road.1)) >= whole
  }
}

test "each grid is joined by streets at right angles" (
  roads: [(Bearing, u8)],
  tolerance: Tolerance,
) {
  real_roads = roads.map(((bearing, meters)) => (Int(bearing), Int(meters) + 1))
  axes = find_axes(tally_with(real_roads), tolerance)
  for grid in 0..axes.size {
    members = real_roads.filter(road => family_of(road.0, axes, tolerance) == :grid(grid))
    expect members.any(one => members.any(other => {
      (one.0 - other.0 - quarter_turn).abs() <= 2 * tolerance * degree
    }))
  }
}
