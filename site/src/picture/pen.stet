// Small helpers for the canvas.
import browser
import math { tau }
import ../vector { Vector }
import ./inks { night_veil }
import ./layout { Box, screen_toward }

pub type Pen = CanvasRenderingContext2D

pub const label_color = "#9aa3c2"
pub const small_font = "12px system-ui, sans-serif"

pub fn add_line(pen: Pen, from: Vector, to: Vector) {
  pen.move_to(from.x, from.y)
  pen.line_to(to.x, to.y)
}

// Strokes, in one go, the lines that `add_lines` adds.
pub fn stroke(pen: Pen, color: Str, width: F64, add_lines: fn()) {
  pen.begin_path()
  add_lines()
  pen.stroke_style = color
  pen.line_width = width
  pen.stroke()
}

pub fn add_circle(pen: Pen, center: Vector, radius: F64) {
  pen.move_to(center.x + radius, center.y)
  pen.arc(center.x, center.y, radius, 0, tau)
}

// The angles are in degrees clockwise from north.
pub fn add_arc(pen: Pen, center: Vector, radius: F64, from: F64, to: F64) {
  start = center + screen_toward(from) * radius
  pen.move_to(start.x, start.y)
  pen.arc(center.x, center.y, radius, (from - 90.0).to_radians(), (to - 90.0).to_radians())
}

pub fn fill_circle(pen: Pen, color: Str, center: Vector, radius: F64) {
  pen.begin_path()
  add_circle(pen, center, radius)
  pen.fill_style = color
  pen.fill()
}

// The text is centered on `at`, and has a dark edge so that it can be read over anything.
pub fn write(pen: Pen, text: Str, at: Vector, color: Str = label_color, font: Str = small_font) {
  pen.font = font
  pen.text_align = :center
  pen.text_baseline = :middle
  pen.stroke_style = night_veil
  pen.line_width = 3
  pen.stroke_text(text, at.x, at.y)
  pen.fill_style = color
  pen.fill_text(text, at.x, at.y)
}

pub fn clipped_to(pen: Pen, box: Box, paint: fn()) {
  pen.save()
  pen.begin_path()
  pen.rect(box.left, box.top, box.width, box.height)
  pen.clip()
  paint()
  pen.restore()
}

pub fn with_opacity(pen: Pen, opacity: F64, paint: fn()) {
  pen.save()
  pen.global_alpha *= opacity
  paint()
  pen.restore()
}
