// The page's first rule: how a street was drawn never changes the rose, or the grids found in it.
// Each claim is about one change anywhere in a map, and so it holds for any series of them.
import ./coverage {
  adds_up, alike_covers_measure_the_same, have_same_road, reversing_keeps_spots, split_covers_alike,
}
import ./family { Tolerance }
import ./repeats { counted_once }
import ./rose { rose_of }
import ./segment { Point, Segment, half_turn, splitting_keeps_measures }
import ./tally { Road, are_alike, road_along, tally_of }

pub proof fn reversing_keeps_the_rose(
  map: [Segment],
  at: Int,
  changed: [Segment],
  tolerance: Tolerance,
) {
  require 0 <= at < map.size
  require changed == map[..at] + [map[at].reversed()] + map[at + 1..]
  claim rose_of(counted_once(changed), tolerance) == rose_of(counted_once(map), tolerance)

  reversing_keeps_spots(map[at])
  same_road_has_one_rose(changed, map, tolerance)
}

pub proof fn splitting_keeps_the_rose(
  map: [Segment],
  at: Int,
  cut: Point,
  changed: [Segment],
  tolerance: Tolerance,
) {
  require 0 <= at < map.size and map[at].passes_through(cut)

  spec pieces = [Segment { from: map[at].from, to: cut }, Segment { from: cut, to: map[at].to }]

  require changed == map[..at] + pieces + map[at + 1..]

  claim rose_of(counted_once(changed), tolerance) == rose_of(counted_once(map), tolerance)

  split_covers_alike(map[..at], map[at], cut, map[at + 1..])
  same_road_has_one_rose(changed, map, tolerance)
}

// A winding street that's drawn backward also has its segments in the opposite order.
pub proof fn reordering_keeps_the_rose(one: [Segment], other: [Segment], tolerance: Tolerance) {
  require is_permutation(one, other)
  claim rose_of(counted_once(one), tolerance) == rose_of(counted_once(other), tolerance)

  same_road_has_one_rose(one, other, tolerance)
}

// With the three above, this goes for a repeat that's backward, in pieces or only of a stretch.
pub proof fn repeating_keeps_the_rose(
  map: [Segment],
  at: Int,
  changed: [Segment],
  tolerance: Tolerance,
) {
  require 0 <= at < map.size and changed == map + [map[at]]
  claim rose_of(counted_once(changed), tolerance) == rose_of(counted_once(map), tolerance)

  same_road_has_one_rose(changed, map, tolerance)
}

// All that matters to the rose is where a map has road.
pub proof fn same_road_has_one_rose(one: [Segment], other: [Segment], tolerance: Tolerance) {
  require have_same_road(one, other)
  claim rose_of(counted_once(one), tolerance) == rose_of(counted_once(other), tolerance)

  spec (ones, others) = (counted_once(one), counted_once(other))
  prove every bearing in 0..half_turn {
    road_along(ones, bearing) == road_along(others, bearing)
  } by {
    road_adds_up(bearing)
    alike_covers_measure_the_same(ones, others, segment => length_along(segment, bearing))
  }

  alike_maps_have_one_rose(ones, others, tolerance)
}

spec fn length_along(segment: Segment, bearing: Int) -> Int {
  if segment.bearing() == bearing { segment.length() } else { 0 }
}

proof fn road_adds_up(bearing: Int) {
  claim adds_up(segment => length_along(segment, bearing))

  prove every whole: Segment, cut: Point {
    if whole.passes_through(cut) {
      length_along(Segment { from: whole.from, to: cut }, bearing)
          + length_along(Segment { from: cut, to: whole.to }, bearing)
        == length_along(whole, bearing)
    }
  } by {
    splitting_keeps_measures(whole, cut)
  }
}

pub proof fn alike_maps_have_one_rose<T: Road, U: Road>(
  one: [T],
  other: [U],
  tolerance: Tolerance,
) {
  require are_alike(one, other)
  claim rose_of(one, tolerance) == rose_of(other, tolerance)

  // The rose sees nothing of a map but its tally.
  prove tally_of(one) == tally_of(other)
}
