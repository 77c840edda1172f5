// Paints a scene, from the back to the front.
import browser
import ./compass { label_rings, paint_dial, paint_petals, paint_rings }
import ./pen { Pen, clipped_to, night }
import ./scene { Scene }
import ./streets { paint_scale_bar, paint_streets }

pub fn paint(pen: Pen, scene: Scene) {
  pen.line_cap = :round
  pen.line_join = :round
  pen.fill_style = night
  pen.fill_rect(0, 0, scene.layout.whole.width, scene.layout.whole.height)

  clipped_to(pen, scene.layout.map, () => paint_streets(pen, scene))
  paint_scale_bar(pen, scene)

  paint_dial(pen, scene.layout.dial())
  paint_rings(pen, scene)
  paint_petals(pen, scene)
  label_rings(pen, scene)
}
