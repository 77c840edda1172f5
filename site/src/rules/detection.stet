// Finds the grids in a tally. A grid has two arms at right angles, and both must carry real road,
// so a long highway by itself isn't one. This is a heuristic, and none of the rules depends on it.
import ./family { Axis, Tolerance, family_of, fits, quarter_turn }
import ./segment { Bearing, degree, half_turn }
import ./tally { Tally }

pub const max_grids = 6

// Axes are tried a tenth of a degree apart. That's how the page prints them, so the axis that it
// states is exactly the one that it uses.
const axis_step = degree / 10

// An arm has at least this share of the map's road.
const least_arm_share = 0.02

// It also has this many times the road that scattered streets would put there.
const least_contrast = 2.0

// All the road along one bearing.
data Spoke { bearing: Bearing, road: F64 }

// The axes, with the strongest first.
pub fn find_axes(tally: Tally, tolerance: Tolerance) -> List<Axis> {
  claim result.size <= max_grids

  spokes = spokes_of(tally)
  least_arm = least_arm_road(spokes, tolerance)
  var unexplained = copy spokes, axes = List<Axis>()
  while axes.size < max_grids {
    axis = strongest_axis(unexplained, tolerance, least_arm) else break
    unexplained.retain(spoke => not fits(spoke.bearing, axis, tolerance))

    // Streets join the nearest grid, so a new one could take an arm away from its neighbor.
    axes.push(axis)
    if not all_keep_their_arms(spokes, axes, tolerance, least_arm) { _ = axes.pop() }
  }

  axes
}

fn spokes_of(tally: Tally) -> List<Spoke> {
  var spokes = List<Spoke>()
  for bearing in 0..half_turn {
    if tally[bearing] > 0 { spokes.push(Spoke { bearing, road: F64(tally[bearing]) }) }
  }

  spokes
}

// Grids fill few of the sectors, so the median sector shows how thickly the rest is scattered.
fn least_arm_road(spokes: [Spoke], tolerance: Tolerance) -> F64 {
  sector_degrees = 3
  var sectors = List.filled(180 / sector_degrees, 0.0), total = 0.0
  for spoke in spokes {
    sectors[spoke.bearing / (sector_degrees * degree)] += spoke.road
    total += spoke.road
  }

  sectors.sort()
  scattered = sectors[sectors.size / 2] * F64(2 * tolerance) / F64(sector_degrees)
  max(least_arm_share * total, least_contrast * scattered)
}

// The road within the tolerance of a direction. The weight favors the road that's nearest to it,
// and fades smoothly, so that a street at the edge doesn't tug the axis aside.
data Arm { road: F64 = 0.0, weight: F64 = 0.0 }

// There's an arm for each step around half a turn.
fn arms_of(spokes: [Spoke], tolerance: Tolerance) -> List<Arm> {
  var arms = List.filled(half_turn / axis_step, Arm {})
  spread = tolerance * degree
  for spoke in spokes {
    first = (spoke.bearing - spread).ceil_div(axis_step)
    for step in first..=(spoke.bearing + spread) / axis_step {
      offset = F64(step * axis_step - spoke.bearing) / F64(spread + 1)
      edit arm = arms[step.floor_mod(half_turn / axis_step)]
      arm.road += spoke.road
      arm.weight += spoke.road * (1.0 - offset * offset).powi(2)
    }
  }

  arms
}

// Multiplying the arms' weights favors an axis that suits both of them.
fn strongest_axis(spokes: [Spoke], tolerance: Tolerance, least_arm: F64) -> Axis? {
  arms = arms_of(spokes, tolerance)
  var strongest: Axis? = none, best_score = 0.0
  for axis in 0..quarter_turn by axis_step {
    (along, across) = (arms[axis / axis_step], arms[(axis + quarter_turn) / axis_step])
    score = along.weight * across.weight
    if min(along.road, across.road) >= least_arm and score > best_score {
      strongest = axis
      best_score = score
    }
  }

  strongest
}

fn all_keep_their_arms(spokes: [Spoke], axes: [Axis], tolerance: Tolerance, least: F64) -> Bool {
  var arms = List.filled(2 * axes.size, 0.0)
  for spoke in spokes {
    :grid(grid) = family_of(spoke.bearing, axes, tolerance) else continue
    turns = (spoke.bearing - axes[grid] + quarter_turn / 2).floor_div(quarter_turn)
    arms[2 * grid + turns.floor_mod(2)] += spoke.road
  }

  arms.all(road => road >= least)
}
