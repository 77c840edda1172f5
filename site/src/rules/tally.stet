// How much road runs along each bearing. The rose and the grids are worked out from this alone, so
// whatever keeps the tally keeps them too.
import ./segment { Bearing, Segment, half_turn }

// A length of road along one bearing: a segment, or a district's share of one.
pub trait Road {
  bearing(self) -> Bearing
  length(self) -> Int
}

pub Segment is Road {
  fn bearing(self) -> Bearing { Segment.bearing(self) }
  fn length(self) -> Int { Segment.length(self) }
}

// The road is in nanometers, and is indexed by bearing.
pub type Tally = List<Int> where it.size == half_turn

pub spec fn road_along<T: Road>(segments: [T], bearing: Int) -> Int {
  segments.sum(segment => if segment.bearing() == bearing { segment.length() } else { 0 })
}

pub fn tally_of<T: Road>(segments: [T]) -> Tally {
  claim every bearing in 0..half_turn { result[bearing] == road_along(segments, bearing) }
  claim result.sum() == segments.sum(segment => segment.length())

  var road = List.filled(half_turn, 0)
  for segment in segments { road[segment.bearing()] += segment.length() }

  road
}

// Whether two maps have just as much road as each other along every bearing.
pub spec fn are_alike<T: Road, U: Road>(one: [T], other: [U]) -> Bool {
  every bearing in 0..half_turn { road_along(one, bearing) == road_along(other, bearing) }
}
