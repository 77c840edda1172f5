// The timetable of the flight, whose progress runs from 0 to 1. The sticks leave the map one
// direction at a time, stack up into petals, take their colors, and fly home one grid at a time.
import ../rules/family { Tolerance }
import ../rules/rose { petal_count, petal_of, rose_of }
import ../rules/sharing { Share }
import ../rules/survey { Stick, sticks_of }

pub const flight_seconds = 8.0

const first_departure = 0.05
const last_departure = 0.37
const coloring_start = 0.55
const first_return = 0.63
const last_return = 0.86
const sunrise = 0.95
const outward_time = 0.17
const homeward_time = 0.13

// `below` is the road that's stacked under this stick in its petal. A petal has a twin across the
// rose, and `is_opposite` says that the stick goes to that one.
pub data Flyer {
  stick: Stick,
  below: Int,
  is_opposite: Bool,
  departs: F64 = 0.0,
  returns: F64 = 0.0,
}

pub type Leg = waiting | outward(F64) | landed | homeward(F64) | home

// In each petal the sticks nearest to the east go first, so that a wave crosses the map.
pub fn plan_flight(sticks: [Stick]) -> List<Flyer> {
  // Every stick flies, and only once.
  claim is_permutation(result.map(flyer => flyer.stick), sticks)

  var stacked = List.filled(petal_count, 0), flyers = List<Flyer>()
  queue = sticks.sorted_by(stick => (petal_of(stick.share.bearing), -stick.share.segment.from.x))
  for i, stick in queue {
    invariant flyers.map(flyer => flyer.stick) == queue[..i]

    petal = petal_of(stick.share.bearing)
    departs = spread(i, sticks.size, first_departure, last_departure)
    flyers.push(Flyer { stick, below: stacked[petal], is_opposite: i % 2 == 1, departs })
    stacked[petal] += stick.share.length
  }

  flyers.sort_by(flyer => (homeward_turn(flyer.stick), flyer.stick.share.segment.from.x))
  for i in 0..flyers.size {
    flyers[i].returns = spread(i, sticks.size, first_return, last_return)
  }

  flyers
}

fn spread(position: Int, count: Int, first: F64, last: F64) -> F64 {
  first + (last - first) * F64(position) / F64(max(count - 1, 1))
}

fn homeward_turn(stick: Stick) -> Int {
  if stick.family is :grid(grid) { grid } else { Int.max_value() }
}

pub fn Flyer.leg(self, progress: F64) -> Leg {
  if progress <= @departs { return :waiting }
  if progress < @departs + outward_time { return :outward((progress - @departs) / outward_time) }
  if progress <= @returns { return :landed }
  if progress < @returns + homeward_time { return :homeward((progress - @returns) / homeward_time) }
  :home
}

// Starts and stops gently.
pub fn eased(share: F64) -> F64 { share * share * (3.0 - 2.0 * share) }

// The road that has reached each petal. A petal stays when its sticks fly home.
pub fn landed_road(flyers: [Flyer], progress: F64) -> List<Int> {
  claim result.size == petal_count
  claim every petal, road in result {
    road == flyers.sum(flyer => {
      has_arrived = flyer.leg(progress) is :landed | :homeward(_) | :home
      share = flyer.stick.share
      if has_arrived and petal_of(share.bearing) == petal { share.length } else { 0 }
    })
  }

  var road = List.filled(petal_count, 0)
  for flyer in flyers {
    if flyer.leg(progress) is :waiting | :outward(_) { continue }
    road[petal_of(flyer.stick.share.bearing)] += flyer.stick.share.length
  }

  road
}

pub proof fn no_petal_outgrows_the_rose(shares: [Share], tolerance: Tolerance, progress: F64) {
  spec rose = rose_of(shares, tolerance)
  spec flyers = plan_flight(sticks_of(shares, rose.axes, tolerance))
  claim every petal, road in landed_road(flyers, progress) { road <= rose.petals[petal].road }

  spec sticks = sticks_of(shares, rose.axes, tolerance)
  prove every petal in 0..petal_count {
    landed_road(flyers, progress)[petal] <= rose.petals[petal].road
  } by {
    permutation_sum(
      flyers.map(flyer => flyer.stick),
      sticks,
      stick => if petal_of(stick.share.bearing) == petal { stick.share.length } else { 0 },
    )
  }
}

// How far the petals have turned from white to their grids' colors, from 0 to 1.
pub fn coloring(progress: F64) -> F64 {
  ((progress - coloring_start) / (first_return - coloring_start)).clamp(0.0, 1.0)
}

// How far the sunlight has spread over the map, from 0 to 1. It comes as the last sticks land.
pub fn daylight(progress: F64) -> F64 { ((progress - sunrise) / (1.0 - sunrise)).clamp(0.0, 1.0) }

pub fn caption(progress: F64) -> Str {
  if progress <= first_departure { return "A town is a heap of straight sticks." }
  if progress < coloring_start { return "Each stick slides to the petal that points its way." }
  if progress < first_return { return "Petals at right angles give away a grid." }
  if progress < 1.0 { return "The sticks fly home in their grids' colors." }
  "A petal's length is the amount of road that points its way."
}
