// What the pointer is resting on: a street on the map, or a petal of the rose.
import ../geometry { distance_to_piece }
import ../picture/scene { Focus }
import ../rules/rose { petal_count, petal_degrees, petal_of }
import ../rules/segment { degree }
import ../rules/survey { Stick }
import ../vector { Vector }
import ./atlas
import ./playback
import ./viewport

const street_radius = 9.0

// It's in pixels on the canvas, so that the focus is found afresh when the map changes under it.
pub var pixel: Vector? = none

pub live focus: Focus? = if playback.is_over and @pixel is some(pixel) {
  if viewport.layout.map.has(pixel) { street_at(pixel) } else { petal_at(pixel) }
} else {
  none
}

pub fn point_at(pixel: Vector?) { @pixel = pixel }

// Points at the next petal that has any road, which is clockwise if `way` is 1, and back if
// it's -1.
pub fn point_at_next_petal(way: Int) {
  playback.finish()
  first = if @focus is some(:petal(current)) { current + way } else { 0 }
  in_turn = List.filled_by(petal_count, i => (first + way * i).floor_mod(petal_count))
  petal = in_turn.first_where(i => atlas.rose.petals[i].road > 0) else return
  dial = viewport.layout.dial()
  @pixel = dial.at(petal_degrees(petal), dial.petal_reach() * 0.9)
}

fn street_at(pixel: Vector) -> Focus? {
  place = viewport.lens.place(pixel)
  stick = try atlas.sticks.min_by(stick => distance_to(stick, place))
  if distance_to(stick, place) * viewport.lens.scale > street_radius { return none }
  :street(stick)
}

fn distance_to(stick: Stick, place: Vector) -> F64 {
  var nearest = F64.infinity()
  for piece in stick.share.pieces { nearest = min(nearest, distance_to_piece(piece, place)) }
  for piece in stick.share.repeats { nearest = min(nearest, distance_to_piece(piece, place)) }

  nearest
}

// The whole sector counts, since some petals are too short to point at.
fn petal_at(pixel: Vector) -> Focus? {
  dial = viewport.layout.dial()
  offset = Vector { x: pixel.x - dial.center.x, y: dial.center.y - pixel.y }
  if offset.length() > dial.petal_reach() { return none }
  petal = petal_of((offset.azimuth() * F64(degree)).to_int_clamped() % (180 * degree))
  if atlas.rose.petals[petal].road == 0 { none } else { :petal(petal) }
}
