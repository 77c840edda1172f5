// Paints the map.
import math { pi }
import ../geometry { ends_of }
import ../rules/rose { petal_of }
import ../rules/segment { Segment }
import ../rules/sharing { Piece }
import ../vector { Vector }
import ../words { mark_text, round_number_within }
import ./flight { eased }
import ./inks { chalk, dimmed, faded, focus_color }
import ./pen { Pen, add_line, label_color, stroke, write }
import ./scene { Focus, Scene }

// Streets get wider as the map is zoomed in, and finer when there are many.
pub fn street_width(scene: Scene) -> F64 {
  least = if scene.segment_count < 300 {
    2.4
  } else if scene.segment_count < 4000 {
    1.4
  } else {
    0.8
  }

  (scene.lens.scale * 7.0).clamp(least, 4.0)
}

fn add_segment(pen: Pen, scene: Scene, segment: Segment) {
  add_street(pen, scene, Vector.of(segment.from), Vector.of(segment.to))
}

pub fn add_pieces(pen: Pen, scene: Scene, pieces: [Piece]) {
  for piece in pieces {
    (start, end) = ends_of(piece)
    add_street(pen, scene, start, end)
  }
}

fn add_street(pen: Pen, scene: Scene, start: Vector, end: Vector) {
  (from, to) = (scene.lens.pixel(start), scene.lens.pixel(end))
  if scene.flourish is :still | :dart(_) { return add_line(pen, from, to) }
  middle = from.blend(to, 0.5)
  half = flourished(to - middle, scene)
  add_line(pen, middle - half, middle + half)
}

fn flourished(half: Vector, scene: Scene) -> Vector {
  angle = pi * eased(scene.flourish_progress)
  if scene.flourish == :crack { return half * (1.0 - 0.6 * angle.sin()) }
  half * angle.cos() + half.turned() * angle.sin()
}

pub fn paint_other_road(pen: Pen, scene: Scene) {
  stroke(pen, dimmed, street_width(scene), () => add_pieces(pen, scene, scene.other_road))
}

pub fn paint_streets(pen: Pen, scene: Scene) {
  for family in scene.families() {
    stroke(pen, scene.color(family), street_width(scene), () => {
      for stick in scene.sticks {
        if stick.family == family { add_pieces(pen, scene, stick.share.pieces) }
      }
    })
  }
}

pub fn paint_draft(pen: Pen, scene: Scene) {
  width = street_width(scene) + 1.0
  stroke(pen, faded, width, () => {
    for segment in scene.draft.erased { add_segment(pen, scene, segment) }
  })

  stroke(pen, chalk, width, () => {
    for segment in scene.draft.added { add_segment(pen, scene, segment) }
  })
}

pub fn paint_focused_streets(pen: Pen, scene: Scene, focus: Focus) {
  stroke(pen, focus_color, street_width(scene) + 1.5, () => match focus {
    :street(stick) => add_pieces(pen, scene, stick.share.all_pieces())
    :petal(petal) => for stick in scene.sticks {
      if petal_of(stick.share.bearing) == petal { add_pieces(pen, scene, stick.share.pieces) }
    }
  })
}

pub fn paint_scale_bar(pen: Pen, scene: Scene) {
  meters = round_number_within(110.0 / scene.lens.scale)
  left = Vector { x: 20.0, y: scene.layout.map.height - 18.0 }
  right = left + Vector { x: meters * scene.lens.scale }
  stroke(pen, label_color, 1.0, () => {
    add_line(pen, left, right)
    for end in [left, right] { add_line(pen, end, end - Vector { y: 5.0 }) }
  })

  write(pen, mark_text(meters), left.blend(right, 0.5) - Vector { y: 12.0 })
}
