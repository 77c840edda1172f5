// Which grid a direction belongs to.
import ./segment { Bearing, degree }

pub const quarter_turn = 90 * degree

// A grid's streets run along its axis, or at right angles to it.
pub type Axis = Int where 0 <= it < quarter_turn

// How far a street may turn from a grid and still join it, in whole degrees.
pub type Tolerance = Int where 1 <= it <= 15

// A grid is named by its position in the list of axes.
pub type Family = grid(Size) | leftover

// The angle between a bearing and the nearer of a grid's two directions.
pub fn deviation(bearing: Bearing, axis: Axis) -> Int {
  // These are the compass points of the grid that a bearing could be nearest to.
  spec points = [axis - quarter_turn, axis, axis + quarter_turn, axis + 2 * quarter_turn]
  claim every point in points { result <= (bearing - point).abs() }
  claim any point in points { result == (bearing - point).abs() }

  past = (bearing - axis).floor_mod(quarter_turn)
  min(past, quarter_turn - past)
}

pub fn fits(bearing: Bearing, axis: Axis, tolerance: Tolerance) -> Bool {
  deviation(bearing, axis) <= tolerance * degree
}

// A direction joins the nearest grid that's within the tolerance, and is left over if there's none.
pub spec fn is_right_family(
  family: Family,
  bearing: Bearing,
  axes: [Axis],
  tolerance: Tolerance,
) -> Bool {
  match family {
    :grid(grid) => grid < axes.size
      and deviation(bearing, axes[grid]) <= tolerance * degree
      and every axis in axes { deviation(bearing, axes[grid]) <= deviation(bearing, axis) }
    :leftover => every axis in axes { deviation(bearing, axis) > tolerance * degree }
  }
}

// A tie goes to the earlier grid.
pub fn family_of(bearing: Bearing, axes: [Axis], tolerance: Tolerance) -> Family {
  claim is_right_family(result, bearing, axes, tolerance)

  if axes.is_empty() { return :leftover }
  var nearest: Size = 0
  for grid, axis in axes {
    if deviation(bearing, axis) < deviation(bearing, axes[nearest]) { nearest = grid }
  }

  if fits(bearing, axes[nearest], tolerance) { :grid(nearest) } else { :leftover }
}
