import ../rules/rose { rose_of }

test "a seed always gives the same town, and another seed gives another" {
  expect generate(1) == generate(1)
  expect generate(1).segments != generate(2).segments
}

test "the grids that are detected are the ones that were planned" {
  seed = each(0..40)
  var rng = random.new(seed)
  planned = SitePlan(edit rng).grids.map(grid => grid.axis)
  found = rose_of(generate(seed).segments, 3).axes.map(axis => F64(axis) / 100.0)
  expect found.size == planned.size
  for axis in planned {
    expect found.any(other => (other - axis + 45.0).floor_mod(90.0).is_near(45.0, 0.5))
  }
}
