// Streets as they're pasted, which are lists of corners, and the first rule for them.
import ./coverage { Spot, cover_alike, reversing_keeps_spots, splitting_keeps_spots, times_covered }
import ./family { Tolerance }
import ./invariance { same_road_has_one_rose }
import ./repeats { counted_once }
import ./rose { rose_of }
import ./segment { Point, Segment }

pub type Street = List<Point>

// A corner that repeats the one before it adds no segment.
pub fn segments_of(streets: [Street]) -> List<Segment> {
  claim result == streets.flat_map(street => hops(street))

  var segments = List<Segment>()
  for street in streets {
    spec earlier = segments
    for i in 1..street.size {
      invariant segments == earlier + hops(street[..min(i, street.size)])

      if Segment.between(street[i - 1], street[i]) is some(segment) { segments.push(segment) }
    }
  }

  segments
}

// A segment from each corner to the next.
spec fn hops(corners: [Point]) -> [Segment] {
  last = corners.size - 1
  if last < 1 {
    []
  } else {
    hops(corners[..last]) + hop(corners[last - 1], corners[last])
  }
}

spec fn hop(from: Point, to: Point) -> [Segment] {
  if from == to { [] } else { [Segment { from, to }] }
}

// Each of these is about one street anywhere in a map, and so they hold for any series of changes.
pub proof fn a_backward_street_keeps_the_rose(
  map: [Street],
  at: Int,
  changed: [Street],
  tolerance: Tolerance,
) {
  require 0 <= at < map.size
  require changed == map[..at] + [map[at].reversed()] + map[at + 1..]
  claim rose_of(counted_once(segments_of(changed)), tolerance)
    == rose_of(counted_once(segments_of(map)), tolerance)

  prove every spot: Spot {
    times_covered(hops(map[at].reversed()), spot) == times_covered(hops(map[at]), spot)
  } by {
    backward_is_alike(map[at], spot)
  }

  swapping_keeps_the_rose(map, at, [map[at].reversed()], changed, tolerance)
}

pub proof fn a_broken_street_keeps_the_rose(
  map: [Street],
  at: Int,
  corner: Int,
  changed: [Street],
  tolerance: Tolerance,
) {
  require 0 <= at < map.size and 0 <= corner < map[at].size
  require changed == map[..at] + [map[at][..corner + 1], map[at][corner..]] + map[at + 1..]
  claim rose_of(counted_once(segments_of(changed)), tolerance)
    == rose_of(counted_once(segments_of(map)), tolerance)

  // The two parts have the very segments that the whole street had.
  hops_meet(map[at], corner)
}

pub proof fn a_corner_in_line_keeps_the_rose(
  map: [Street],
  at: Int,
  corner: Int,
  cut: Point,
  changed: [Street],
  tolerance: Tolerance,
) {
  require 0 <= at < map.size and 0 < corner < map[at].size
  require Segment.between(map[at][corner - 1], map[at][corner]) is some(whole)
    and whole.passes_through(cut)
  require changed == map[..at] + [map[at][..corner] + [cut] + map[at][corner..]] + map[at + 1..]
  claim rose_of(counted_once(segments_of(changed)), tolerance)
    == rose_of(counted_once(segments_of(map)), tolerance)

  prove every spot: Spot {
    times_covered(hops(changed[at]), spot) == times_covered(hops(map[at]), spot)
  } by {
    cut_is_alike(map[at], corner, cut, spot)
  }

  swapping_keeps_the_rose(map, at, [changed[at]], changed, tolerance)
}

proof fn swapping_keeps_the_rose(
  map: [Street],
  at: Int,
  pieces: [Street],
  changed: [Street],
  tolerance: Tolerance,
) {
  require 0 <= at < map.size and changed == map[..at] + pieces + map[at + 1..]
  require cover_alike(pieces.flat_map(street => hops(street)), hops(map[at]))
  claim rose_of(counted_once(segments_of(changed)), tolerance)
    == rose_of(counted_once(segments_of(map)), tolerance)

  same_road_has_one_rose(segments_of(changed), segments_of(map), tolerance)
}

proof fn hops_meet(corners: [Point], at: Int) {
  require 0 <= at < corners.size
  claim hops(corners) == hops(corners[..at + 1]) + hops(corners[at..])
  decreases corners.size

  if at < corners.size - 1 { hops_meet(corners[..corners.size - 1], at) }
}

proof fn backward_is_alike(corners: [Point], spot: Spot) {
  claim times_covered(hops(corners.reversed()), spot) == times_covered(hops(corners), spot)
  decreases corners.size

  if corners.size > 1 {
    backward_is_alike(corners[..corners.size - 1], spot)
    hops_meet(corners.reversed(), 1)
    if Segment.between(corners[corners.size - 2], corners[corners.size - 1]) is some(last) {
      reversing_keeps_spots(last)
    }

    prove corners.reversed()[1..] == corners[..corners.size - 1].reversed()
  }
}

proof fn cut_is_alike(corners: [Point], at: Int, cut: Point, spot: Spot) {
  require 0 < at < corners.size and corners[at - 1] != corners[at]

  spec whole = Segment { from: corners[at - 1], to: corners[at] }

  require whole.passes_through(cut)

  spec longer = corners[..at] + [cut] + corners[at..]
  claim times_covered(hops(longer), spot) == times_covered(hops(corners), spot)

  hops_meet(corners, at)
  hops_meet(longer, at + 1)
  prove longer[at + 1..] == corners[at..] and longer[..at] == corners[..at]
  prove hops(longer[..at + 1]) == hops(corners[..at]) + hop(whole.from, cut)
  prove hops(longer[..at + 2]) == hops(longer[..at + 1]) + hop(cut, whole.to)
  prove hops(corners[..at + 1]) == hops(corners[..at]) + [whole]
  splitting_keeps_spots(whole, cut)

  // The two streets differ only up to the corner after the cut.
  prove times_covered(hops(longer[..at + 2]), spot) == times_covered(hops(corners[..at + 1]), spot)
}
