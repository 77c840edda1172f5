// The compass rose of a map: its petals, and the grids that color them.
import ./detection { find_axes, max_grids }
import ./family { Axis, Family, Tolerance, family_of }
import ./segment { Bearing, degree, half_turn }
import ./tally { Road, Tally, road_along, tally_of }

// Each petal is drawn twice, on opposite sides of the rose.
pub const petal_count = 36
pub const petal_width = half_turn / petal_count

// `road` is in nanometers. `by_grid` says how much of it each grid has, and the rest is left over.
pub data Petal { road: Int, by_grid: List<Int> }

pub data Rose { axes: List<Axis>, petals: List<Petal> }

// Petals are centered on multiples of 5°, so that streets running north don't straddle two.
pub fn petal_of(bearing: Bearing) -> Int {
  claim 0 <= result < petal_count
  spec offset = (bearing - result * 5 * degree).abs()
  claim 2 * min(offset, half_turn - offset) <= 5 * degree

  (bearing + petal_width / 2) / petal_width % petal_count
}

// The direction of a petal's middle, in degrees.
pub fn petal_degrees(petal: Int) -> F64 { F64(petal * petal_width) / F64(degree) }

pub fn rose_of<T: Road>(segments: [T], tolerance: Tolerance) -> Rose {
  claim result.petals.size == petal_count and result.axes.size <= max_grids
  claim every i, petal in result.petals {
    petal.road == segments.sum(s => if petal_of(s.bearing()) == i { s.length() } else { 0 })
  }

  claim result.petals.sum(petal => petal.road) == segments.sum(s => s.length())

  // A petal's road is shared out by its segments' families.
  claim every i, petal in result.petals {
    petal.by_grid.size == result.axes.size and petal.has_bands(family => {
      road_where(segments, b => is_in_band(b, i, family, result.axes, tolerance))
    })
  }

  tally = tally_of(segments)
  rose = rose_from(tally, tolerance)
  prove every i in 0..petal_count {
    tallied(tally, half_turn, b => petal_of(b) == i) == road_where(segments, b => petal_of(b) == i)
  } by {
    tallied_is_mapped(segments, tally, half_turn, b => petal_of(b) == i)
  }

  spec axes = rose.axes
  prove every i in 0..petal_count, family: Family {
    tallied(tally, half_turn, b => is_in_band(b, i, family, axes, tolerance))
      == road_where(segments, b => is_in_band(b, i, family, axes, tolerance))
  } by {
    tallied_is_mapped(segments, tally, half_turn, b => is_in_band(b, i, family, axes, tolerance))
  }

  rose
}

fn rose_from(tally: Tally, tolerance: Tolerance) -> Rose {
  claim result.petals.size == petal_count and result.axes.size <= max_grids
  claim every i, petal in result.petals {
    is_tallied(petal, i, tally, half_turn, result.axes, tolerance)
  }

  claim result.petals.sum(petal => petal.road) == tally.sum()

  axes = find_axes(tally, tolerance)
  var petals = List.filled(petal_count, Petal { road: 0, by_grid: List.filled(axes.size, 0) })
  for bearing in 0..half_turn {
    invariant every i, petal in petals { is_tallied(petal, i, tally, bearing, axes, tolerance) }

    road = tally[bearing]
    if road == 0 { continue }
    edit petal = petals[petal_of(bearing)]
    petal.road += road
    if family_of(bearing, axes, tolerance) is :grid(grid) { petal.by_grid[grid] += road }
  }

  Rose { axes, petals }
}

// The petals' road alone, which is quicker when the grids aren't wanted.
pub fn petal_roads<T: Road>(segments: [T]) -> List<Int> {
  claim result.size == petal_count and result.sum() == segments.sum(s => s.length())
  claim every i, road in result {
    road == segments.sum(s => if petal_of(s.bearing()) == i { s.length() } else { 0 })
  }

  var petals = List.filled(petal_count, 0)
  for segment in segments { petals[petal_of(segment.bearing())] += segment.length() }

  petals
}

pub fn Rose.longest_petal(self) -> Int { @petals.map(petal => petal.road).max() else 0 }

// Whether each grid's band, and the leftovers' at the tip, has the road that it should.
pub spec fn Petal.has_bands(self, road_of: fn(Family) -> Int) -> Bool {
  @road - @by_grid.sum() == road_of(:leftover)
    and every grid, band in @by_grid { band == road_of(:grid(grid)) }
}

spec fn is_in_band(
  bearing: Bearing,
  petal: Int,
  family: Family,
  axes: [Axis],
  tolerance: Tolerance,
) -> Bool {
  petal_of(bearing) == petal and family_of(bearing, axes, tolerance) == family
}

// Whether the petal at `i` has its share of the tally's bearings below `end`.
spec fn is_tallied(
  petal: Petal,
  i: Int,
  tally: Tally,
  end: Int,
  axes: [Axis],
  tolerance: Tolerance,
) -> Bool {
  petal.road == tallied(tally, end, b => petal_of(b) == i)
    and petal.by_grid.size == axes.size
    and petal.has_bands(
      family => tallied(tally, end, b => is_in_band(b, i, family, axes, tolerance))
    )
}

// The road of the segments whose bearings count.
spec fn road_where<T: Road>(segments: [T], counts: fn(Bearing) -> Bool) -> Int {
  segments.sum(segment => if counts(segment.bearing()) { segment.length() } else { 0 })
}

// The tally's road along the bearings below `end` that count.
spec fn tallied(tally: Tally, end: Int, counts: fn(Bearing) -> Bool) -> Int {
  if end <= 0 or end > half_turn { return 0 }
  tallied(tally, end - 1, counts) + if counts(end - 1) { tally[end - 1] } else { 0 }
}

proof fn tallied_is_mapped<T: Road>(
  segments: [T],
  tally: Tally,
  end: Int,
  counts: fn(Bearing) -> Bool,
) {
  require 0 <= end <= half_turn
  require every bearing in 0..half_turn { tally[bearing] == road_along(segments, bearing) }
  claim tallied(tally, end, counts) == road_where(segments, b => b < end and counts(b))
  decreases end

  if end > 0 { tallied_is_mapped(segments, tally, end - 1, counts) }
}
