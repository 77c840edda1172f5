// Finds where things are on the canvas, and reads back their colors.
import test_tabs { BrowserTab, css }
import ../picture/layout { Layout, screen_toward }
import ../vector { Vector }

pub fn stage_layout(tab: BrowserTab) -> Layout {
  box = tab.bounding_box(css("canvas"))
  Layout(box.width.round(), box.height.round())
}

// Pixels on the map, from how far each is to the right of its middle and below it.
pub fn from_middle(tab: BrowserTab, offsets: [(Int, Int)]) -> List<Vector> {
  middle = stage_layout(tab).frame().center()
  offsets.map(((x, y)) => middle + Vector { x: F64(x), y: F64(y) })
}

// Where a place of `two_grids` is drawn. That map is 680 by 600 meters, and has a margin of 12%.
pub fn pixel_of(tab: BrowserTab, east: F64, north: F64) -> Vector {
  map = stage_layout(tab).frame()
  scale = min(map.width / 680.0, map.height / 600.0) / 1.12
  map.center() + Vector { x: east - 340.0, y: 300.0 - north } * scale
}

// Where a place of `mill` is drawn. That map is 300 by 200 meters.
pub fn on_mill(tab: BrowserTab, east: F64, north: F64) -> Vector {
  map = stage_layout(tab).frame()
  scale = min(map.width / 300.0, map.height / 200.0) / 1.12
  map.center() + Vector { x: east - 150.0, y: -north } * scale
}

pub fn color_at(tab: BrowserTab, pixel: Vector) -> Text {
  color = tab.color_at(css("canvas"), pixel.x, pixel.y)
  "#{color.r.hex(2)}{color.g.hex(2)}{color.b.hex(2)}"
}

pub fn street_color(tab: BrowserTab, east: F64, north: F64) -> Text {
  color_at(tab, pixel_of(tab, east, north))
}

// The color just inside the unshaded half of a petal, at a share of the longest petal's length.
pub fn petal_color(tab: BrowserTab, degrees: F64, share: F64) -> Text {
  dial = stage_layout(tab).dial()
  along = dial.at(degrees, dial.petal_reach() * share)
  color_at(tab, along + screen_toward(degrees - 90.0) * 1.6)
}
