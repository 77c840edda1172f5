// Which streets a sun on the horizon shines along.
import ./family { Axis }
import ./segment { Bearing, degree, half_turn }
import ./survey { Stick }

// Whole degrees clockwise from north.
pub type Azimuth = Int where 0 <= it < 360

// A street is lit if it points within this many degrees of the sun.
pub const beam_degrees = 2

// The sun can be at either end of the street, and on either side of north.
spec fn points_at_sun(bearing: Bearing, sun: Azimuth) -> Bool {
  ends = [bearing - half_turn, bearing, bearing + half_turn, bearing + 2 * half_turn]
  any end in ends { (end - sun * degree).abs() <= 2 * degree }
}

fn shines_along(sun: Azimuth, bearing: Bearing) -> Bool {
  claim result == points_at_sun(bearing, sun)

  past = (bearing - sun * degree).floor_mod(half_turn)
  min(past, half_turn - past) <= beam_degrees * degree
}

pub fn lit_sticks(sticks: [Stick], sun: Azimuth) -> List<Stick> {
  claim result == sticks.filter(stick => points_at_sun(stick.share.bearing, sun))

  sticks.filter(stick => shines_along(sun, stick.share.bearing))
}

// There's no street that the sun can't be dragged to, and either end of a street will do.
pub proof fn every_street_can_be_lit(stick: Stick) {
  claim lit_sticks([stick], stick.share.bearing / degree + 180) == [stick]
  claim lit_sticks([stick], stick.share.bearing / degree) == [stick]
}

pub fn nearest_azimuth(degrees: F64) -> Azimuth { degrees.round().to_int_clamped().floor_mod(360) }

// The next place clockwise from which the sun shines along one of the grids.
pub fn next_alignment(sun: Azimuth, axes: [Axis]) -> Azimuth? {
  alignments = axes.flat_map(axis => {
    List.filled_by(4, turns => nearest_azimuth(F64(axis) / F64(degree) + 90.0 * F64(turns)))
  })

  alignments.min_by(azimuth => (azimuth - sun - 1).floor_mod(360))
}

expect shines_along(359, 100) and not shines_along(359, 101) and not shines_along(90, 0)
expect [0, 36, 37, 307].map(sun => next_alignment(sun, [3690, 0])) == [37, 37, 90, 0]
expect next_alignment(10, []) is none
