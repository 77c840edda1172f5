// Paints a scene, from the back to the front.
import browser
import ./sunshine { paint_afterglow, paint_beam, paint_lit_streets, paint_sun }
import ./compass {
  label_rings, paint_dial, paint_focused_petal, paint_petals, paint_rings, paint_white_petals,
}
import ./districts { paint_names, paint_open_outline, paint_outlines }
import ./flight { coloring, daylight, landed_road }
import ./flock { paint_airborne, paint_darts, paint_grounded }
import ./inks { night }
import ./pen { Pen, clipped_to, with_opacity }
import ./scene { Scene }
import ./streets {
  paint_draft, paint_focused_streets, paint_other_road, paint_scale_bar, paint_streets,
  street_width,
}

pub fn paint(pen: Pen, scene: Scene) {
  // Round ends are slow to paint, and don't show on fine lines.
  pen.line_cap = if street_width(scene) > 2.0 { :round } else { :butt }
  pen.line_join = :round
  pen.fill_style = night
  pen.fill_rect(0, 0, scene.layout.whole.width, scene.layout.whole.height)

  paint_afterglow(pen, scene)
  clipped_to(pen, scene.layout.map, () => paint_map(pen, scene))
  paint_compass(pen, scene)
  paint_airborne(pen, scene)
  if scene.flourish is :dart(count) { paint_darts(pen, scene, count) }
}

fn paint_map(pen: Pen, scene: Scene) {
  paint_other_road(pen, scene)
  if scene.progress < 1.0 { paint_grounded(pen, scene) } else { paint_streets(pen, scene) }
  light = daylight(scene.progress)
  if light > 0.0 {
    with_opacity(pen, light, () => paint_lit_streets(pen, scene))
  }

  if scene.focus is some(focus) { paint_focused_streets(pen, scene, focus) }
  paint_outlines(pen, scene)
  paint_names(pen, scene)
  paint_draft(pen, scene)
  paint_open_outline(pen, scene)
  paint_scale_bar(pen, scene)
}

fn paint_compass(pen: Pen, scene: Scene) {
  paint_dial(pen, scene.layout.dial())
  paint_rings(pen, scene)
  paint_beam(pen, scene)
  color = coloring(scene.progress)
  if color < 1.0 {
    paint_white_petals(pen, scene, landed_road(scene.flyers, scene.progress))
  }

  if color > 0.0 { with_opacity(pen, color, () => paint_petals(pen, scene)) }
  if scene.focus is some(focus) { paint_focused_petal(pen, scene, focus) }
  label_rings(pen, scene)
  paint_sun(pen, scene)
}
