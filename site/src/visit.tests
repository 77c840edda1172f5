// Steps that the page's tests share.
import test_tabs { BrowserTab, css, open_tab }
import ./picture/layout { Layout, screen_toward }
import ./vector { Vector }

pub fn paste(tab: BrowserTab, coordinates: Str) {
  tab.click("Paste coordinates")
  tab.type("Coordinates", "")
  tab.paste("Coordinates", coordinates)
  tab.click("Show this map")
}

// The flight is skipped.
pub fn open_with(coordinates: Str) -> BrowserTab {
  tab = open_tab("/")
  paste(tab, coordinates)
  tab.type("Flight", "1000")
  tab
}

// These are pixels on the map.
pub fn begin_drag(tab: BrowserTab, from: Vector, to: Vector) {
  tab.point_at(css(".surface"), from.x, from.y)
  tab.pointer_down()
  tab.point_at(css(".surface"), to.x, to.y)
}

pub fn drag(tab: BrowserTab, from: Vector, to: Vector) {
  begin_drag(tab, from, to)
  tab.pointer_up()
}

// This stroke crosses the middle of the map from west to east, `down` pixels below it.
pub fn stroke(tab: BrowserTab, tool: Str, down: F64 = 0.0) {
  tab.click(tool)
  middle = stage_layout(tab).frame().center()
  drag(tab, middle + Vector { x: -50.0, y: down }, middle + Vector { x: 50.0, y: down })
}

pub fn text_of(tab: BrowserTab, selector: Str) -> Text { tab.texts(css(selector)).join(" | ") }

pub fn legend(tab: BrowserTab) -> Text { text_of(tab, ".share, .directions, .amount") }

// Each corner is joined to its neighbors.
pub fn blocks(count: Size, corner: fn(Int, Int) -> Text) -> Text {
  List
    .filled_by(count + 1, i => {
      along = List.filled_by(count + 1, j => corner(i, j)).join(" ")
      across = List.filled_by(count + 1, j => corner(j, i)).join(" ")
      "{along}\n{across}\n"
    })
    .join("")
}

// A square grid with 1,400 m of road, a tilted one with 500 m, a street of 401 m that's 4.3° off
// the square grid, and a stray one of 130 m.
pub const two_grids = """
  0,0 0,600 500,600
  0,0 300,0
  500,0 680,240
  500,0 340,120
  100,100 130,500
  200,300 250,420
  """

pub fn stage_layout(tab: BrowserTab) -> Layout {
  box = tab.bounding_box(css("canvas"))
  Layout(box.width.round(), box.height.round())
}

pub fn color_at(tab: BrowserTab, pixel: Vector) -> Text {
  color = tab.color_at(css("canvas"), pixel.x, pixel.y)
  "#{color.r.hex(2)}{color.g.hex(2)}{color.b.hex(2)}"
}

// Where a place of `two_grids` is drawn. That map is 680 by 600 meters, and has a margin of 12%.
pub fn pixel_of(tab: BrowserTab, east: F64, north: F64) -> Vector {
  map = stage_layout(tab).frame()
  scale = min(map.width / 680.0, map.height / 600.0) / 1.12
  map.center() + Vector { x: east - 340.0, y: 300.0 - north } * scale
}

pub fn street_color(tab: BrowserTab, east: F64, north: F64) -> Text {
  color_at(tab, pixel_of(tab, east, north))
}

// The color just inside the unshaded half of a petal, at a share of the longest petal's length.
pub fn petal_color(tab: BrowserTab, degrees: F64, share: F64) -> Text {
  dial = stage_layout(tab).dial()
  along = dial.at(degrees, dial.petal_reach() * share)
  color_at(tab, along + screen_toward(degrees - 90.0) * 1.6)
}

pub fn petal_readout(tab: BrowserTab, degrees: F64) -> Text {
  box = stage_layout(tab).rose
  pixel = Vector { x: box.width, y: box.height } / 2.0 + screen_toward(degrees) * 60.0
  tab.point_at(css(".horizon"), pixel.x, pixel.y)
  text_of(tab, ".readout span")
}

// The list of districts, with a row's name and then its figures.
pub fn rows(tab: BrowserTab) -> List<Text> {
  figures = tab.texts(css(".study small"))
  names = tab.texts(css(".study strong"))
  List.filled_by(names.size, i => "{names[i]}: {figures[i]}")
}

pub fn study(tab: BrowserTab, name: Str) { tab.click(css(".study strong", text: name)) }

pub fn studied(tab: BrowserTab) -> Text { text_of(tab, `.study[aria-pressed="true"] strong`) }

pub const mill = """
  0,0 300,0
  100,-100 100,100
  District Mill: 50,-50 150,-50 150,50 50,50
  """

// Where a place of `mill` is drawn. That map is 300 by 200 meters.
pub fn on_mill(tab: BrowserTab, east: F64, north: F64) -> Vector {
  map = stage_layout(tab).frame()
  scale = min(map.width / 300.0, map.height / 200.0) / 1.12
  map.center() + Vector { x: east - 150.0, y: -north } * scale
}

pub const nested = """
  0,0 400,0
  District Big: 0,-100 300,-100 300,100 0,100
  District Small: 100,0 200,0 200,50 100,50
  District Tip: 350,0 380,40 320,40
  """

// These press each of the pixels on the map in turn.
pub fn click_at(tab: BrowserTab, pixels: [Vector]) {
  for pixel in pixels {
    tab.point_at(css(".surface"), pixel.x, pixel.y)
    tab.pointer_down()
    tab.pointer_up()
  }
}

pub fn tap_at(tab: BrowserTab, pixels: [Vector]) {
  for pixel in pixels {
    tab.finger_down(css(".surface"), pixel.x, pixel.y)
    tab.finger_up()
  }
}

// Pixels on the map, from how far each is to the right of its middle and below it.
pub fn from_middle(tab: BrowserTab, offsets: [(Int, Int)]) -> List<Vector> {
  middle = stage_layout(tab).frame().center()
  offsets.map(((x, y)) => middle + Vector { x: F64(x), y: F64(y) })
}

pub fn download(tab: BrowserTab) -> Text {
  tab.click("Download coordinates")
  (tab.downloads().last() else panic("a download")).text()
}
