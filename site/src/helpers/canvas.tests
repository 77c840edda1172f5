// Finds where things are on the canvas, and reads back their colors.
import test_tabs { BrowserTab, css }
import ../picture/layout { Layout, screen_toward }
import ../vector { Vector }

pub fn xy(x: F64, y: F64) -> Vector { Vector { x, y } }

pub fn stage_layout(tab: BrowserTab) -> Layout {
  box = tab.bounding_box(css("canvas"))
  Layout(box.width.round(), box.height.round())
}

// Pixels on the map, from how far each is to the right of its middle and below it.
pub fn from_middle(tab: BrowserTab, offsets: [(Int, Int)]) -> List<Vector> {
  middle = stage_layout(tab).frame().center()
  offsets.map(((x, y)) => middle + Vector { x: F64(x), y: F64(y) })
}

// Where a place is drawn when the view is fitted to a box, with a margin of 12%. It's worked out
// here, and not by the camera, so that the tests check that too.
pub fn fitted(tab: BrowserTab, southwest: Vector, northeast: Vector, place: Vector) -> Vector {
  (map, size) = (stage_layout(tab).frame(), northeast - southwest)
  scale = min(map.width / size.x, map.height / size.y) / 1.12
  offset = place - southwest.blend(northeast, 0.5)
  map.center() + xy(offset.x, -offset.y) * scale
}

pub fn on_two_grids(tab: BrowserTab, east: F64, north: F64) -> Vector {
  fitted(tab, xy(0.0, 0.0), xy(680.0, 600.0), xy(east, north))
}

pub fn on_mill(tab: BrowserTab, east: F64, north: F64) -> Vector {
  fitted(tab, xy(0.0, -100.0), xy(300.0, 100.0), xy(east, north))
}

pub fn color_at(tab: BrowserTab, pixel: Vector) -> Text {
  color = tab.color_at(css("canvas"), pixel.x, pixel.y)
  "#{color.r.hex(2)}{color.g.hex(2)}{color.b.hex(2)}"
}

// The color at a place of `two_grids`.
pub fn street_color(tab: BrowserTab, east: F64, north: F64) -> Text {
  color_at(tab, on_two_grids(tab, east, north))
}

// The color just inside the unshaded half of a petal, at a share of the longest petal's length.
pub fn petal_color(tab: BrowserTab, degrees: F64, share: F64) -> Text {
  dial = stage_layout(tab).dial()
  along = dial.at(degrees, dial.petal_reach() * share)
  color_at(tab, along + screen_toward(degrees - 90.0) * 1.6)
}
