// Where the sun is, and what it lights.
import ../rules/sunlight { Azimuth, lit_sticks, next_alignment }
import ../rules/survey { total_of }
import ./atlas
import ./playback

// It starts out shining along one of the first town's grids.
pub var sun: Azimuth = 239

pub live lit = total_of(lit_sticks(atlas.sticks, @sun))

// The light only shows once the sticks are home, so moving the sun ends their flight.
pub fn move_sun(azimuth: Azimuth) {
  @sun = azimuth
  playback.finish()
}

pub fn move_to_next_grid() { move_sun(next_alignment(@sun, atlas.rose.axes) else return) }
