// Where things are on the canvas. The map and the rose share one, so that sticks can fly between
// them.
import ../vector { Vector }

pub data Box { left: F64 = 0.0, top: F64 = 0.0, width: F64, height: F64 }

pub fn Box.center(self) -> Vector { Vector { x: @left + @width / 2.0, y: @top + @height / 2.0 } }

pub fn Box.has(self, pixel: Vector) -> Bool {
  @left <= pixel.x < @left + @width and @top <= pixel.y < @top + @height
}

pub fn Box.overlaps(self, other: Box) -> Bool {
  max(@left, other.left) < min(@left + @width, other.left + other.width)
    and max(@top, other.top) < min(@top + @height, other.top + other.height)
}

// The radius is the horizon's.
pub data Dial { center: Vector, radius: F64 }

// The map's box always starts at the canvas's top left corner.
pub data Layout { whole: Box, map: Box, rose: Box }

// The rose is beside the map on a wide screen, and below it on a tall one.
pub fn Layout.new(width: F64, height: F64) -> Layout {
  whole = Box { width, height }
  if width >= height {
    side = min(height * 1.08, width * 0.45)
    map = Box { width: width - side, height }
    return Layout { whole, map, rose: Box { left: map.width, width: side, height } }
  }

  side = min(width, height * 0.48)
  map = Box { width, height: height - side }
  Layout { whole, map, rose: Box { top: map.height, width, height: side } }
}

pub fn Layout.is_stacked(self) -> Bool { @rose.top > 0.0 }

// The part of the map that a town is fitted to, which keeps clear of the tools.
pub fn Layout.frame(self) -> Box {
  if @is_stacked() {
    return Box { top: 44.0, width: @map.width, height: @map.height - 60.0 }
  }

  Box { left: 60.0, width: @map.width - 60.0, height: @map.height - 16.0 }
}

// The margin leaves room for the sun.
pub fn Layout.dial(self) -> Dial {
  Dial { center: @rose.center(), radius: max(min(@rose.width, @rose.height) / 2.0 - 30.0, 50.0) }
}

// A small dial has fewer labels.
pub fn Dial.is_small(self) -> Bool { @radius < 170.0 }

// How far the longest petal reaches.
pub fn Dial.petal_reach(self) -> F64 { @radius - 36.0 }

// One pixel on the screen, at this many degrees clockwise from north.
pub fn screen_toward(degrees: F64) -> Vector {
  step = Vector.toward(degrees)
  Vector { x: step.x, y: -step.y }
}

pub fn Dial.at(self, degrees: F64, distance: F64) -> Vector {
  @center + screen_toward(degrees) * distance
}

pub fn Dial.sun_at(self, azimuth: Int) -> Vector { @at(F64(azimuth), @radius + 8.0) }
