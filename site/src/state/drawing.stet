// The stroke that Street, Blocks or Erase is making. The town only changes when it ends.
import ../picture/scene { Draft }
import ../rules/segment { Segment }
import ../towns/sketching {
  End, blocks_along, blocks_from_start, is_swept, line_between, snapped_to_angle, snapped_to_corner,
}
import ../vector { Vector }
import ./atlas
import ./commands
import ./flourish
import ./playback
import ./viewport

// These are in pixels, so that the tools feel the same at any zoom.
pub const snap_radius = 7.0
const eraser_radius = 8.0
const shortest_drag = 6.0
const block_size = 30.0

pub type StrokeKind = street | blocks | erase

data Stroke {
  kind: StrokeKind,
  pointer: Int,
  from: End,
  to: End,
  snaps_angle: Bool = false,
  swept: Set<Segment> = Set(),
}

var stroke: Stroke? = none

pub live draft = if @stroke is some(stroke) { draft_of(stroke) } else { Draft {} }

fn meters(pixels: F64) -> F64 { pixels / viewport.lens.scale }

fn draft_of(stroke: Stroke) -> Draft {
  if stroke.kind == :erase { return Draft { erased: stroke.swept } }
  length = (stroke.to.place - stroke.from.place).length()
  if length < meters(shortest_drag) { return Draft {} }
  line = line_between(stroke.from, stroke.to) else return Draft {}
  if stroke.kind == :street { return Draft { line, added: [line] } }
  count = (length / meters(block_size)).round().to_int_clamped(1, 16)

  // With Shift, only the start is where the hand put it.
  if stroke.snaps_angle { return Draft { line, added: blocks_from_start(line, count) } }
  Draft { line, added: blocks_along(line, count) }
}

fn end_at(pixel: Vector, kind: StrokeKind) -> End {
  loose = End { place: viewport.lens.place(pixel), point: viewport.lens.point(pixel) }
  if kind != :street { return loose }
  snapped_to_corner(loose, atlas.town.segments, meters(snap_radius))
}

pub fn begin(kind: StrokeKind, pointer: Int, pixel: Vector) {
  playback.finish()
  start = end_at(pixel, kind)
  @stroke = Stroke { kind, pointer, from: start, to: start }
  extend(pointer, pixel, false)
}

pub fn extend(pointer: Int, pixel: Vector, snaps_angle: Bool) {
  var next = copy @stroke else return
  if next.pointer != pointer { return }
  if next.kind == :erase {
    (to, radius) = (end_at(pixel, next.kind), meters(eraser_radius))
    for segment in atlas.town.segments {
      if is_swept(segment, viewport.in_view, next.to.place, to.place, radius) {
        next.swept.add(segment)
      }
    }

    next.to = to
  } else if snaps_angle {
    next.to = snapped_to_angle(next.from, viewport.lens.place(pixel))
  } else {
    next.to = end_at(pixel, next.kind)
  }

  next.snaps_angle = snaps_angle
  @stroke = next
}

pub fn is_held_by(pointer: Int) -> Bool { @stroke?.pointer == pointer }

pub fn finish(pointer: Int) {
  if not is_held_by(pointer) { return }
  done = copy @draft
  cancel()
  kept = atlas.town.segments.filter(segment => not done.erased.has(segment))
  if not commands.set_segments(kept + done.added, is_by_hand: true) { return }
  darts = atlas.count_studied(done.added)
  if darts > 0 { flourish.play(:dart(darts)) }
}

pub fn cancel() { @stroke = none }
