// The size of the canvas, and the part of the map that it shows.
import extra/gestures { Motion }
import ../geometry { Region }
import ../picture/camera { Camera }
import ../picture/layout { Layout }
import ../vector { Vector }
import ./atlas

pub var layout = Layout(1280.0, 560.0)
pub var camera = whole_town()

pub live lens = @camera.lens(@layout.frame())

pub live in_view = Region {
  low: @lens.place(Vector { y: @layout.map.height }),
  high: @lens.place(Vector { x: @layout.map.width }),
}

pub fn resize(width: F64, height: F64) { @layout = Layout(width, height) }
pub fn set_camera(camera: Camera) { @camera = camera }
pub fn show_whole_town() { @camera = whole_town() }

// An outline may be far larger than the streets, so it's only fitted if there are none.
fn whole_town() -> Camera {
  if atlas.town.segments.is_empty() { return Camera.showing(atlas.town.district_sides()) }
  Camera.showing(atlas.town.segments)
}

pub fn show_all() {
  :owner(:district(at)) = atlas.studied else return show_whole_town()
  @camera = Camera.showing(atlas.town.segments + atlas.town.districts[at].sides())
}

pub fn follow(motion: Motion) {
  to = Vector { x: motion.x, y: motion.y }
  @camera =
    @camera.moved(@layout.frame(), to - Vector { x: motion.dx, y: motion.dy }, to, motion.scale)
}

// A factor of 0 is Show all.
pub fn zoom(factor: F64) {
  if factor == 0.0 { return show_all() }
  @camera =
    @camera.moved(@layout.frame(), @layout.frame().center(), @layout.frame().center(), factor)
}
