// Paints the districts' outlines and names. An outline is dashed, which no street is.
import browser
import ../geometry { Region }
import ../vector { Vector }
import ./inks { night_veil, outline_color }
import ./layout { Box }
import ./pen { Pen, add_circle, add_line, fill_circle, stroke, write }
import ./scene { Scene }

const name_font = "italic 15px Georgia, 'Liberation Serif', serif"
const name_height = 20.0
const dash = 6.0
const gap = 4.0

// A line of one pixel is much the quickest to paint, so only the studied outline is wider.
pub fn paint_outlines(pen: Pen, scene: Scene) {
  for at, district in scene.districts {
    pixels = district.outline.map(corner => scene.lens.pixel_of(corner))
    width = if scene.studied == :owner(:district(at)) { 2.5 } else { 1.0 }
    stroke_dashes(pen, scene, width, pixels + [pixels[0]])
  }
}

// Dashes are slow to paint as one path, and take time even where they're out of view. So each side
// is painted by itself, and only as far as it shows.
fn stroke_dashes(pen: Pen, scene: Scene, width: F64, pixels: [Vector]) {
  map = scene.layout.map
  in_view = Region {
    low: Vector { x: -width, y: -width },
    high: Vector { x: map.width + width, y: map.height + width },
  }

  pen.save()
  pen.line_cap = :butt
  pen.set_line_dash([dash, gap])
  var walked = 0.0
  for i in 1..pixels.size {
    walked += (pixels[i] - pixels[i - 1]).length()
    (from, to) = in_view.clip(pixels[i - 1], pixels[i]) else continue
    pen.line_dash_offset = (walked - (pixels[i] - from).length()) % (dash + gap)
    stroke(pen, outline_color, width, () => add_line(pen, from, to))
  }

  pen.restore()
}

// The first corner has a ring round it, since a press there closes the outline.
pub fn paint_open_outline(pen: Pen, scene: Scene) {
  var pixels = scene.corners.map(corner => scene.lens.pixel_of(corner))
  if scene.next_corner is some(next) { pixels.push(scene.lens.pixel_of(next)) }
  first = pixels.first() else return
  stroke_dashes(pen, scene, 2.5, pixels)
  for pixel in pixels { fill_circle(pen, outline_color, pixel, 3.5) }

  stroke(pen, outline_color, 1.5, () => add_circle(pen, first, 8.0))
}

pub fn paint_names(pen: Pen, scene: Scene) {
  pen.font = name_font
  var taken = List<Box>()
  for district in scene.districts {
    corners = district.outline.map(corner => scene.lens.pixel_of(corner))
    width = pen.measure_text(district.name).width + 12.0
    box = name_box(corners, width, scene.layout.frame(), taken) else continue
    pen.begin_path()
    pen.rect(box.left, box.top, box.width, box.height)
    pen.fill_style = night_veil
    pen.fill()
    write(pen, district.name, box.center(), color: outline_color, font: name_font)
    taken.push(box)
  }
}

// A name goes as high in its district as it fits in view, clear of the other names. If it fits
// nowhere, it goes above the highest corner in view.
fn name_box(corners: [Vector], width: F64, frame: Box, taken: [Box]) -> Box? {
  // The frame's top has the notice of what's being studied.
  var y = max(corners.map(corner => corner.y).min() else 0.0, frame.top + 40.0) + name_height
  while y < frame.top + frame.height - name_height {
    if widest_stretch(corners, y, frame) is some((left, right)) and right - left >= width {
      box = Box {
        left: (left + right - width) / 2.0,
        top: y - name_height / 2.0,
        width,
        height: name_height,
      }

      if not taken.any(other => other.overlaps(box)) { return box }
    }

    y += name_height
  }

  top = try corners.filter(corner => frame.has(corner)).min_by(corner => corner.y)
  left = max(min(top.x - width / 2.0, frame.left + frame.width - width), frame.left)
  var box = Box { left, top: top.y - name_height - 4.0, width, height: name_height }
  while taken.any(other => other.overlaps(box)) { box.top -= name_height }

  box
}

// The ends of the longest run of a row of pixels that's inside both the outline and the frame.
fn widest_stretch(corners: [Vector], y: F64, frame: Box) -> (F64, F64)? {
  var edges = List<F64>()
  for i, from in corners {
    to = corners[(i + 1) % corners.size]
    if (from.y > y) == (to.y > y) { continue }
    x = from.blend(to, (y - from.y) / (to.y - from.y)).x
    edges.push(x.clamp(frame.left, frame.left + frame.width))
  }

  edges.sort()
  stretches = List.filled_by(edges.size / 2, i => (edges[2 * i], edges[2 * i + 1]))
  stretches.max_by(((left, right)) => right - left)
}
