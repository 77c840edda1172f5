// The page's first rule: how a street was drawn never changes the rose, or the grids found in it.
// Each claim is about one change anywhere in a map, and so it holds for any series of them.
import ./family { Tolerance }
import ./rose { rose_of }
import ./segment { Point, Segment, reversing_keeps_measures }
import ./tally { Road, are_alike, split_is_alike, tally_of }

pub proof fn reversing_keeps_the_rose(
  map: [Segment],
  at: Int,
  changed: [Segment],
  tolerance: Tolerance,
) {
  require 0 <= at < map.size
  require changed == map[..at] + [map[at].reversed()] + map[at + 1..]
  claim rose_of(changed, tolerance) == rose_of(map, tolerance)

  // The segment measures the same either way, so the tally is kept, and with it the rose.
  reversing_keeps_measures(map[at])
  prove are_alike(changed, map)
  alike_maps_have_one_rose(changed, map, tolerance)
}

pub proof fn splitting_keeps_the_rose(
  map: [Segment],
  at: Int,
  cut: Point,
  changed: [Segment],
  tolerance: Tolerance,
) {
  require 0 <= at < map.size and map[at].passes_through(cut)

  spec pieces = [Segment { from: map[at].from, to: cut }, Segment { from: cut, to: map[at].to }]

  require changed == map[..at] + pieces + map[at + 1..]

  claim rose_of(changed, tolerance) == rose_of(map, tolerance)

  split_is_alike(map[..at], map[at], cut, map[at + 1..])
}

// A winding street that's drawn backward also has its segments in the opposite order.
pub proof fn reordering_keeps_the_rose(one: [Segment], other: [Segment], tolerance: Tolerance) {
  require is_permutation(one, other)
  claim rose_of(one, tolerance) == rose_of(other, tolerance)
}

pub proof fn alike_maps_have_one_rose<T: Road, U: Road>(
  one: [T],
  other: [U],
  tolerance: Tolerance,
) {
  require are_alike(one, other)
  claim rose_of(one, tolerance) == rose_of(other, tolerance)

  // The rose sees nothing of a map but its tally.
  prove tally_of(one) == tally_of(other)
}
