// The compass rose of a map: its petals, and the grids that color them.
import ./detection { find_axes }
import ./family { Axis, Tolerance, family_of }
import ./segment { Bearing, Segment, degree, half_turn }
import ./tally { Tally, road_along, tally_of }

// Each petal is drawn twice, on opposite sides of the rose.
pub const petal_count = 36
pub const petal_width = half_turn / petal_count

// `road` is in nanometers. `by_grid` says how much of it each grid has, and the rest is left over.
pub data Petal { road: Int, by_grid: List<Int> }

pub data Rose { axes: List<Axis>, petals: List<Petal> }

// Petals are centered on multiples of 5°, so that streets running north don't straddle two.
pub fn petal_of(bearing: Bearing) -> Int {
  claim 0 <= result < petal_count
  spec offset = (bearing - result * 5 * degree).abs()
  claim 2 * min(offset, half_turn - offset) <= 5 * degree

  (bearing + petal_width / 2) / petal_width % petal_count
}

pub fn rose_of(segments: [Segment], tolerance: Tolerance) -> Rose {
  claim result.petals.size == petal_count
  claim every i, petal in result.petals {
    petal.road == segments.sum(s => if petal_of(s.bearing()) == i { s.length() } else { 0 })
  }

  tally = tally_of(segments)
  prove every i in 0..petal_count {
    tallied_in_petal(tally, i, half_turn) == road_in_petal(segments, i, half_turn)
  } by {
    tally_fills_petal(segments, tally, i, half_turn)
  }

  rose_from(tally, tolerance)
}

fn rose_from(tally: Tally, tolerance: Tolerance) -> Rose {
  claim result.petals.size == petal_count
  claim every i, petal in result.petals { petal.road == tallied_in_petal(tally, i, half_turn) }

  axes = find_axes(tally, tolerance)
  var petals = List.filled(petal_count, Petal { road: 0, by_grid: List.filled(axes.size, 0) })
  for bearing in 0..half_turn {
    invariant every i, petal in petals { petal.road == tallied_in_petal(tally, i, bearing) }

    road = tally[bearing]
    if road == 0 { continue }
    edit petal = petals[petal_of(bearing)]
    petal.road += road
    if family_of(bearing, axes, tolerance) is :grid(grid) { petal.by_grid[grid] += road }
  }

  Rose { axes, petals }
}

pub fn Rose.longest_petal(self) -> Int { @petals.map(petal => petal.road).max() else 0 }

// These two count a petal's road on the bearings below `end`, from the tally and from the map.
spec fn tallied_in_petal(tally: Tally, petal: Int, end: Int) -> Int {
  if end <= 0 or end > half_turn { return 0 }
  tallied_in_petal(tally, petal, end - 1)
    + if petal_of(end - 1) == petal { tally[end - 1] } else { 0 }
}

spec fn road_in_petal(segments: [Segment], petal: Int, end: Int) -> Int {
  segments.sum(s => if s.bearing() < end and petal_of(s.bearing()) == petal {
    s.length()
  } else {
    0
  })
}

proof fn tally_fills_petal(segments: [Segment], tally: Tally, petal: Int, end: Int) {
  require 0 <= end <= half_turn
  require every bearing in 0..half_turn { tally[bearing] == road_along(segments, bearing) }
  claim tallied_in_petal(tally, petal, end) == road_in_petal(segments, petal, end)
  decreases end

  if end > 0 { tally_fills_petal(segments, tally, petal, end - 1) }
}
