// The outline that the District tool is making. The town only changes when it's closed.
import widgets/toasts
import ../rules/outline { least_corners, max_corners }
import ../rules/segment { Point }
import ../towns/district { Refusal, max_districts, next_name, with_district }
import ../towns/sketching { End, snapped_to_corner }
import ../vector { Vector }
import ./atlas
import ./commands
import ./drawing { snap_radius }
import ./playback
import ./viewport

// In pixels. The first corner may have snapped away from its press, which still has to close it.
const closing_radius = snap_radius + 1.0
const finger_closing_radius = 16.0

pub var corners: List<Point> = []
var aimed_at: Vector? = none

// Where a press would put a corner.
pub live next: Point? = if @aimed_at is some(pixel) {
  corner_at(pixel, closing_radius)
} else {
  none
}

// This is none if it's off the edge of the map.
fn corner_at(pixel: Vector, radius: F64) -> Point? {
  lens = viewport.lens
  if @corners.first() is some(first) and (lens.pixel_of(first) - pixel).length() <= radius {
    return first
  }

  loose = End { place: lens.place(pixel), point: lens.point(pixel) }
  targets = atlas.town.segments + atlas.town.district_sides()
  snapped_to_corner(loose, targets, snap_radius / lens.scale).point
}

pub fn aim_at(pixel: Vector?) { @aimed_at = pixel }

pub fn press(pixel: Vector, is_by_finger: Bool = false) {
  if atlas.town.districts.size == max_districts { return refuse(:no_room) }
  can_close = @corners.size >= least_corners
  radius = if is_by_finger and can_close { finger_closing_radius } else { closing_radius }
  corner = corner_at(pixel, radius) else return refuse(:off_the_map)
  if corner == @corners.first() { return close() }

  // A double click makes one corner.
  if corner == @corners.last() { return }
  if @corners.size == max_corners { return refuse(:too_many_corners) }
  playback.finish()
  @corners.push(corner)
}

fn close() {
  (earlier, outline) = (copy atlas.town.districts, copy @corners)
  abandon()
  districts = with_district(earlier, next_name(earlier), outline) catch refusal {
    return refuse(refusal)
  }

  if commands.set_districts(districts) { commands.study(:owner(:district(earlier.size))) }
}

fn refuse(refusal: Refusal) { toasts.show(refusal.sentence(), kind: :warning) }

pub fn abandon() { (@corners, @aimed_at) = ([], none) }
