// Paints the map.
import ../rules/segment { Segment }
import ../vector { Vector }
import ../words { degrees_text, meters_text, road_text, round_number_within }
import ./camera { Lens }
import ./inks { chalk, faded }
import ./pen { Pen, add_line, label_color, stroke, write }
import ./scene { Scene }

// Streets get wider as the map is zoomed in, and finer when there are many.
pub fn street_width(scene: Scene) -> F64 {
  least = if scene.sticks.size < 300 { 2.4 } else if scene.sticks.size < 4000 { 1.4 } else { 0.8 }
  (scene.lens.scale * 7.0).clamp(least, 4.0)
}

pub fn add_segment(pen: Pen, lens: Lens, segment: Segment) {
  add_line(pen, lens.pixel_of(segment.from), lens.pixel_of(segment.to))
}

pub fn paint_streets(pen: Pen, scene: Scene) {
  for family in scene.families() {
    stroke(pen, scene.color(family), street_width(scene), () => {
      for stick in scene.sticks {
        if stick.family == family { add_segment(pen, scene.lens, stick.segment) }
      }
    })
  }
}

pub fn paint_draft(pen: Pen, scene: Scene) {
  width = street_width(scene) + 1.0
  stroke(pen, faded, width, () => {
    for segment in scene.draft.erased { add_segment(pen, scene.lens, segment) }
  })

  stroke(pen, chalk, width, () => {
    for segment in scene.draft.added { add_segment(pen, scene.lens, segment) }
  })

  line = scene.draft.line else return
  label = "{degrees_text(line.bearing())} · {road_text(line.length())}"
  write(pen, label, scene.lens.pixel_of(line.to) - Vector { y: 22.0 }, color: chalk)
}

pub fn paint_scale_bar(pen: Pen, scene: Scene) {
  meters = round_number_within(110.0 / scene.lens.scale)
  left = Vector { x: 20.0, y: scene.layout.map.height - 18.0 }
  right = left + Vector { x: meters * scene.lens.scale }
  stroke(pen, label_color, 1.0, () => {
    add_line(pen, left, right)
    for end in [left, right] { add_line(pen, end, end - Vector { y: 5.0 }) }
  })

  write(pen, meters_text(meters), left.blend(right, 0.5) - Vector { y: 12.0 })
}
