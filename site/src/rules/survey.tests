import ./repeats { parts_of }
import ./samples { street }
import ./segment { nanometers_per_meter }
import ./sharing { shared_out }

test "two grids and a stray street are told apart" {
  square = [street(0, 0, 0, 300), street(0, 0, 200, 0), street(0, 90, 200, 90)]
  tilted = [street(500, 0, 560, 80), street(500, 0, 580, -60)]
  map = square[..] + tilted + [street(0, 0, 50, 120)]
  axes = rose_of(map, 4).axes
  sticks = sticks_of(shared_out(parts_of(map), []), axes, 4)
  expect axes == [0, 3690]
  expect sticks.map(stick => stick.family)
    == [:grid(0), :grid(0), :grid(0), :grid(1), :grid(1), :leftover]

  meter = nanometers_per_meter
  expect by_family(sticks, 2) == ByFamily {
    grids: [Total { count: 3, road: 700 * meter }, Total { count: 2, road: 200 * meter }],
    leftovers: Total { count: 1, road: 130 * meter },
  }
}

test "a street midway between two grids has the same color in its petal as on the map" {
  ways = [(0, 3000), (3000, 0), (342, 940), (940, -342)]
  map = ways.flat_map(((x, y)) => List.filled_by(30, i => street(i, i, i + x, i + y)))
    + [street(0, 0, 70, 397)]
  rose = rose_of(shared_out(parts_of(map), []), 10)
  expect rose.axes == [0, 2000]
  midway = sticks_of(shared_out(parts_of(map), []), rose.axes, 10)[map.size - 1]
  expect (midway.share.bearing, midway.family) == (1000, :grid(0))
  expect rose.petals[2].by_grid == [midway.share.length, 0]
}

test "the rose's colors show the road that each grid has" (ends: [(i8, i8)], tolerance: Tolerance) {
  map = ends.filter(end => end != (0, 0)).map(end => street(0, 0, end.0, end.1))
  rose = rose_of(shared_out(parts_of(map), []), tolerance)
  sticks = sticks_of(shared_out(parts_of(map), []), rose.axes, tolerance)
  for grid, total in by_family(sticks, rose.axes.size).grids {
    expect rose.petals.sum(petal => petal.by_grid[grid]) == total.road
    for i, petal in rose.petals {
      band =
        sticks.filter(stick => petal_of(stick.share.bearing) == i and stick.family == :grid(grid))
      expect petal.by_grid[grid] == band.sum(stick => stick.share.length)
    }
  }
}
