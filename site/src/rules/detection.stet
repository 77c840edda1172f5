// Finds the grids in a tally. A grid has two arms at right angles, and both must carry real road,
// so a long highway by itself isn't one. It also needs a peak of its own, so the shoulder of a
// stronger grid isn't one either. This is a heuristic, and no proof depends on what it finds.
import ./family { Axis, Tolerance, deviation, family_of, fits, quarter_turn }
import ./segment { Bearing, degree, half_turn }
import ./tally { Tally }

pub const max_grids = 6

// Axes are tried a tenth of a degree apart. That's how the page prints them, so the axis that it
// states is exactly the one that it uses.
const axis_step = degree / 10
const step_count = half_turn / axis_step

// An arm has at least this share of the map's road.
const least_arm_share = 0.02

// It also has this many times the road that scattered streets would put there.
const least_contrast = 2.0

// The road's thickness in a direction is the weight of the road within this angle of it. That's
// wide enough to blend streets that are 2° apart, and leaves a gap between those that are 3° apart.
const blur = 7 * degree / 4

// A peak is more than this many times as thick as the dip that sets it apart.
const least_rise = 2.0

// All the road along one bearing.
data Spoke { bearing: Bearing, road: F64 }

// The axes, with the strongest first.
pub fn find_axes(tally: Tally, tolerance: Tolerance) -> List<Axis> {
  claim result.size <= max_grids
  claim never panics
  claim terminates

  spokes = spokes_of(tally)
  least_arm = least_arm_road(spokes, tolerance)
  profile = profile_of(spokes)
  var unexplained = copy spokes, axes = List<Axis>()
  while axes.size < max_grids {
    decreases unexplained.size

    axis = strongest_axis(unexplained, tolerance, least_arm) else break
    unexplained.retain(spoke => not fits(spoke.bearing, axis, tolerance))

    // Streets join the nearest grid, so a new one could take an arm away from its neighbor.
    axes.push(axis)
    if all_keep_their_arms(spokes, axes, tolerance, least_arm) {
      is_shoulder = profile.shoulders(axis, tolerance)
      unexplained.retain(spoke => not is_shoulder[nearest_step(spoke.bearing)])
    } else {
      _ = axes.pop()
    }
  }

  axes
}

fn spokes_of(tally: Tally) -> List<Spoke> {
  var spokes = List<Spoke>()
  for bearing in 0..half_turn {
    if tally[bearing] > 0 { spokes.push(Spoke { bearing, road: F64(tally[bearing]) }) }
  }

  spokes
}

fn least_arm_road(spokes: [Spoke], tolerance: Tolerance) -> F64 {
  total = spokes.sum(spoke => spoke.road)
  max(least_arm_share * total, least_contrast * scattered_road(spokes, F64(2 * tolerance)))
}

// The road that scattered streets put in so many degrees. Grids fill few of the sectors, so the
// median sector shows how thickly the rest is scattered.
fn scattered_road(spokes: [Spoke], degrees: F64) -> F64 {
  sector_degrees = 3
  var sectors = List.filled(180 / sector_degrees, 0.0)
  for spoke in spokes {
    sectors[spoke.bearing / (sector_degrees * degree)] += spoke.road
  }

  sectors.sort()
  sectors[sectors.size / 2] * degrees / F64(sector_degrees)
}

// How far an arm reaches to each side, which is at most the widest tolerance.
type Spread = Int where 0 < it <= 15 * degree

// The road within its spread of a direction. The weight favors the road that's nearest to it,
// and fades smoothly, so that a street at the edge doesn't tug the axis aside.
data Arm { road: F64 = 0.0, weight: F64 = 0.0 }

// There's an arm for each step around half a turn.
fn arms_of(spokes: [Spoke], spread: Spread) -> List<Arm> {
  claim result.size == step_count
  claim every step, arm in result { arm.weight == 0.0 or is_near_road(step, spokes, spread) }

  var arms = List.filled(step_count, Arm {})
  for spoke in spokes {
    first = (spoke.bearing - spread).ceil_div(axis_step)
    for step in first..=(spoke.bearing + spread) / axis_step {
      offset = F64(step * axis_step - spoke.bearing) / F64(spread + 1)
      edit arm = arms[step.floor_mod(step_count)]
      arm.road += spoke.road
      arm.weight += spoke.road * (1.0 - offset * offset).powi(2)
    }
  }

  arms
}

spec fn is_near_road(step: Int, spokes: [Spoke], spread: Spread) -> Bool {
  any spoke in spokes {
    deviation(spoke.bearing, (step * axis_step).floor_mod(quarter_turn)) <= spread
  }
}

// Multiplying the arms' weights favors an axis that suits both of them.
fn strongest_axis(spokes: [Spoke], tolerance: Tolerance, least_arm: F64) -> Axis? {
  // So each axis explains some road, and the search for more comes to an end.
  claim if result is some(axis) {
    any spoke in spokes { fits(spoke.bearing, axis, tolerance) }
  }

  arms = arms_of(spokes, tolerance * degree)
  var strongest: Axis? = none, best_score = 0.0
  for axis in 0..quarter_turn by axis_step {
    invariant best_score >= 0.0

    (along, across) = (arms[axis / axis_step], arms[(axis + quarter_turn) / axis_step])
    score = along.weight * across.weight
    if min(along.road, across.road) >= least_arm and score > best_score {
      strongest = axis
      best_score = score
    }
  }

  strongest
}

fn all_keep_their_arms(spokes: [Spoke], axes: [Axis], tolerance: Tolerance, least: F64) -> Bool {
  var arms = List.filled(2 * axes.size, 0.0)
  for spoke in spokes {
    :grid(grid) = family_of(spoke.bearing, axes, tolerance) else continue
    turns = (spoke.bearing - axes[grid] + quarter_turn / 2).floor_div(quarter_turn)
    arms[2 * grid + turns.floor_mod(2)] += spoke.road
  }

  arms.all(road => road >= least)
}

// How thick the road is at each step, and how thick scattered streets alone would make it.
data Profile { thickness: List<F64>, scattered: F64 }

fn profile_of(spokes: [Spoke]) -> Profile {
  // Road that's spread evenly across an arm has 8/15 of its length as its weight.
  scattered = scattered_road(spokes, F64(2 * blur) / F64(degree)) * 8.0 / 15.0
  Profile { thickness: arms_of(spokes, blur).map(arm => arm.weight), scattered }
}

fn nearest_step(angle: Int) -> Int {
  (angle + axis_step / 2).floor_div(axis_step).floor_mod(step_count)
}

// Says of each step whether it's on a grid's shoulder: whether the road gets there from the grid
// without thinning out clearly and rising again. That goes by the mean of the two arms, which evens
// out chance gaps. But each arm has to rise too, so that a highway can't make a peak for both.
fn Profile.shoulders(self, axis: Axis, tolerance: Tolerance) -> List<Bool> {
  var is_shoulder = List.filled(step_count, false)
  for way in [-1, 1] {
    var crest = 0.0, dip = F64.infinity()
    for turn in 0..quarter_turn by axis_step {
      steps = [axis, axis + quarter_turn].map(arm => nearest_step(arm + way * turn))
      thickness = steps.sum(step => @thickness[step]) / 2.0
      crest = max(crest, thickness)

      // An axis can lie between two peaks that the tolerance has merged, and that's no dip.
      has_left_peak = thickness * least_rise < crest or turn >= tolerance * degree
      if has_left_peak { dip = min(dip, thickness) }
      if dip <= @scattered { break }
      for step in steps {
        if min(thickness, @thickness[step]) <= dip * least_rise { is_shoulder[step] = true }
      }
    }
  }

  is_shoulder
}
