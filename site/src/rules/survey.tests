import ./rose { rose_of }
import ./samples { street }
import ./segment { nanometers_per_meter }

test "two grids and a stray street are told apart" {
  square = [street(0, 0, 0, 300), street(0, 0, 200, 0), street(0, 90, 200, 90)]
  tilted = [street(500, 0, 560, 80), street(500, 0, 580, -60)]
  map = square[..] + tilted + [street(0, 0, 50, 120)]
  axes = rose_of(map, 4).axes
  sticks = sticks_of(map, axes, 4)
  expect axes == [0, 3690]
  expect sticks.map(stick => stick.family)
    == [:grid(0), :grid(0), :grid(0), :grid(1), :grid(1), :leftover]

  meter = nanometers_per_meter
  expect totals_of(sticks, 2) == Totals {
    grids: [Total { count: 3, road: 700 * meter }, Total { count: 2, road: 200 * meter }],
    leftovers: Total { count: 1, road: 130 * meter },
  }
}

test "the rose's colors show the road that each grid has" (ends: [(i8, i8)], tolerance: Tolerance) {
  map = ends.filter(end => end != (0, 0)).map(end => street(0, 0, end.0, end.1))
  rose = rose_of(map, tolerance)
  totals = totals_of(sticks_of(map, rose.axes, tolerance), rose.axes.size)
  for grid, total in totals.grids {
    expect rose.petals.sum(petal => petal.by_grid[grid]) == total.road
  }
}
