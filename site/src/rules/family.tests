test "the tolerance includes its edge, on both sides of both directions" {
  for bearing in [2600, 3400, 11600, 12400] { expect family_of(bearing, [3000], 4) == :grid(0) }
  for bearing in [2599, 3401, 11599, 12401] { expect family_of(bearing, [3000], 4) == :leftover }
}

test "a grid reaches across north" {
  expect family_of(17900, [100], 2) == :grid(0)
  expect family_of(50, [8900], 2) == :grid(0)
  expect family_of(17899, [100], 2) == :leftover
}

test "a street that fits two grids joins the nearer, or else the earlier" {
  expect family_of(1600, [1000, 2000], 8) == :grid(1)
  expect family_of(1500, [2000, 1000], 8) == :grid(0)
}

expect family_of(0, [], 15) == :leftover
