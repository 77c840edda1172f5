import ./samples { street }
import ./segment { Segment, nanometers_per_meter }

expect [0, 249, 250, 9000, 17749, 17750].map(bearing => petal_of(bearing)) == [0, 0, 1, 18, 35, 0]

test "a petal has the road that points its way, shared out among the grids" {
  meter = nanometers_per_meter
  rose = rose_of([street(0, 0, 0, 80), street(0, 0, 60, 0), street(9, 9, 39, 49)], 4)
  expect rose.axes == [0]
  expect rose.petals[0] == Petal { road: 80 * meter, by_grid: [80 * meter] }
  expect rose.petals[18] == Petal { road: 60 * meter, by_grid: [60 * meter] }
  expect rose.petals[7] == Petal { road: 50 * meter, by_grid: [0] }
  expect rose.petals.count(petal => petal.road > 0) == 3
  expect rose.longest_petal() == 80 * meter
}

test "a blank map has no petals to show" { expect rose_of<Segment>([], 4).longest_petal() == 0 }
