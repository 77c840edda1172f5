// Which part of the map is in view.
import ../rules/segment { Point, Segment, micrometers_per_meter }
import ../towns/paper { Crossing, Paper }
import ../vector { Vector }
import ./layout { Box }

// The limits of the zoom, as the meters that are in view.
const closest = 1.0
const farthest = 250_000.0

// A fine screen's pointer moves by halves or thirds of a pixel.
const squares_per_pixel = 6.0

// The region that has to fit in the map's box, in meters. It means the same in a window of any
// size.
pub data Camera { center: Vector = Vector {}, span: Vector = Vector { x: 1500.0, y: 1000.0 } }

// A camera in a box. Its scale is in pixels to a meter.
pub data Lens { center: Vector, middle: Vector, scale: F64 }

pub fn Camera.showing(segments: [Segment]) -> Camera {
  first = segments.first() else return Camera {}
  var low = Vector.of(first.from), high = Vector.of(first.from)
  for segment in segments {
    for end in [Vector.of(segment.from), Vector.of(segment.to)] {
      low = Vector { x: min(low.x, end.x), y: min(low.y, end.y) }
      high = Vector { x: max(high.x, end.x), y: max(high.y, end.y) }
    }
  }

  span = Vector { x: max(high.x - low.x, 1.0), y: max(high.y - low.y, 1.0) }
  Camera { center: low.blend(high, 0.5), span: span * 1.12 }
}

pub fn Camera.lens(self, box: Box) -> Lens {
  scale = min(max(box.width, 1.0) / @span.x, max(box.height, 1.0) / @span.y)
  Lens { center: @center, middle: box.center(), scale }
}

fn Camera.size(self) -> F64 { max(@span.x, @span.y) }
pub fn Camera.can_zoom_in(self) -> Bool { @size() > closest * 1.01 }
pub fn Camera.can_zoom_out(self) -> Bool { @size() < farthest * 0.99 }

// Zooms by `factor`, and moves so that what was at the pixel `from` is now at `to`.
pub fn Camera.moved(self, box: Box, from: Vector, to: Vector, factor: F64) -> Camera {
  zoomed = Camera { ..self, span: @span * ((@size() / factor).clamp(closest, farthest) / @size()) }
  Camera { ..zoomed, center: @center + @lens(box).place(from) - zoomed.lens(box).place(to) }
}

pub fn Lens.pixel(self, place: Vector) -> Vector {
  @middle + Vector { x: place.x - @center.x, y: @center.y - place.y } * @scale
}

pub fn Lens.pixel_of(self, point: Point) -> Vector { @pixel(Vector.of(point)) }

pub fn Lens.place(self, pixel: Vector) -> Vector {
  @center + Vector { x: pixel.x - @middle.x, y: @middle.y - pixel.y } / @scale
}

// The point that's drawn at a pixel, which is none if it's off the edge of the map.
pub fn Lens.point(self, pixel: Vector) -> Point? {
  middle = @center * F64(micrometers_per_meter)
  pitch = nearest_int(F64(micrometers_per_meter) / @scale / squares_per_pixel)
  Paper { x: nearest_int(middle.x), y: nearest_int(middle.y), pitch }.point(Crossing {
    east: squares(pixel.x) - squares(@middle.x),
    north: squares(@middle.y) - squares(pixel.y),
  })
}

fn squares(pixels: F64) -> Int { nearest_int(pixels * squares_per_pixel) }
fn nearest_int(number: F64) -> Int { number.round().to_int_clamped() }

test "zooming keeps the place under the pointer, even at its limits" {
  (box, pointer) = (Box { width: 800.0, height: 500.0 }, Vector { x: 120.0, y: 400.0 })
  moved = Camera {}.moved(box, pointer, pointer, each(1e-9, 0.5, 3.0, 1e9))
  expect (moved.lens(box).place(pointer) - Camera {}.lens(box).place(pointer)).length() < 1e-6
  expect closest * 0.999 <= moved.size() <= farthest * 1.001
}

test "what's drawn is within a pixel of the pointer, at any zoom" {
  (box, pointer) = (Box { width: 800.0, height: 500.0 }, Vector { x: 3.3, y: 490.9 })
  lens = Camera {}.moved(box, pointer, box.center(), each(0.02, 1.0, 777.0, 1e9)).lens(box)
  expect lens.point(pointer) is some(point) and (lens.pixel_of(point) - pointer).length() < 1.0
}
