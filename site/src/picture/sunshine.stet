// Paints the sun, and its light on the map.
import browser
import ../rules/almanac { solstice_swing }
import ../rules/sunlight { beam_degrees, lit_sticks }
import ../vector { Vector }
import ./layout { screen_toward }
import ./pen { Pen, add_arc, add_circle, fill_circle, stroke }
import ./scene { Scene }
import ./streets { add_pieces, street_width }

pub const sunlit_color = "#fff3c9"

fn amber(opacity: F64) -> Text { "rgb(255 170 60 / {opacity})" }

fn fill_glow(pen: Pen, center: Vector, radius: F64, opacity: F64) {
  glow = pen.create_radial_gradient(center.x, center.y, 0, center.x, center.y, radius)
  for stop in [0.0, 0.2, 0.4, 0.6, 0.8, 1.0] {
    glow.add_color_stop(stop, amber(opacity * (1.0 - stop).powi(2)))
  }

  pen.begin_path()
  add_circle(pen, center, radius)
  pen.fill_style = glow
  pen.fill()
}

// The ground is warmer on the side of the map that faces the sun.
pub fn paint_afterglow(pen: Pen, scene: Scene) {
  (map, toward) = (scene.layout.map, screen_toward(F64(scene.sun)))
  edge = map.center() + Vector { x: toward.x * map.width, y: toward.y * map.height } * 0.55
  fill_glow(pen, edge, max(map.width, map.height) * 0.75, 0.26)
}

pub fn paint_lit_streets(pen: Pen, scene: Scene) {
  (width, lit) = (street_width(scene), lit_sticks(scene.sticks, scene.sun))
  layers = [
    (amber(0.16), width * 4.0 + 2.0),
    (amber(0.45), width * 2.0 + 1.0),
    (sunlit_color, width + 0.3),
  ]

  // A round end would spill light past an outline.
  if scene.studied != :whole_town { pen.line_cap = :butt }
  for (color, layer_width) in layers {
    stroke(pen, color, layer_width, () => {
      for stick in lit { add_pieces(pen, scene, stick.share.pieces) }
    })
  }
}

// The beam crosses the dial, and is as wide as the angle that it lights.
pub fn paint_beam(pen: Pen, scene: Scene) {
  (dial, spread) = (scene.layout.dial(), F64(beam_degrees))
  for (degrees, opacity) in [(F64(scene.sun), 0.5), (F64(scene.sun) + 180.0, 0.25)] {
    pen.begin_path()
    add_arc(pen, dial.center, dial.radius, degrees - spread, degrees + spread)
    pen.line_to(dial.center.x, dial.center.y)
    pen.fill_style = amber(opacity)
    pen.fill()
  }
}

// The horizon is gilded wherever the real sun rises or sets in the course of a year.
pub fn paint_sun(pen: Pen, scene: Scene) {
  (dial, swing) = (scene.layout.dial(), solstice_swing(scene.latitude))
  stroke(pen, amber(0.75), 2.5, () => {
    for middle in [90.0, 270.0] {
      add_arc(pen, dial.center, dial.radius, middle - swing, middle + swing)
    }
  })

  center = dial.sun_at(scene.sun)
  fill_glow(pen, center, 60.0, 0.85)
  fill_circle(pen, "#ffc35c", center, 13.0)
  fill_circle(pen, sunlit_color, center, 10.0)
}
