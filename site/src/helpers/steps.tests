// What a visitor does on the page.
import test_tabs { BrowserTab, css, open_tab }
import ../picture/layout { screen_toward }
import ../rules/segment { Segment }
import ../towns/coordinates { read_town }
import ../vector { Vector }
import ./canvas { stage_layout }
import ./screen { text_of }

pub fn paste(tab: BrowserTab, coordinates: Str) {
  tab.click("Paste coordinates")
  tab.type("Coordinates", "")
  tab.paste("Coordinates", coordinates)
  tab.click("Show this map")
}

// The flight is skipped.
pub fn open_with(coordinates: Str) -> BrowserTab {
  tab = open_tab("/")
  paste(tab, coordinates)
  tab.type("Flight", "1000")
  tab
}

// The Street tool is then in hand.
pub fn open_blank_map() -> BrowserTab {
  tab = open_tab("/")
  tab.click("Blank map")
  tab
}

pub fn open_with_two_streets() -> BrowserTab {
  tab = open_blank_map()
  tab.set_frame_rate(4)
  stroke(tab, "Street")
  stroke(tab, "Street", down: 40.0)
  tab
}

pub fn download(tab: BrowserTab) -> Text {
  tab.click("Download coordinates")
  (tab.downloads().last() else panic("a download")).text()
}

pub fn downloaded_segments(tab: BrowserTab) -> List<Segment> {
  read_town("Downloaded", download(tab), :meters).segments
}

pub fn set_latitude(tab: BrowserTab, typed: Str) {
  tab.type("Latitude", typed)
  tab.press("enter")
}

pub fn rename(tab: BrowserTab, name: Str, new_name: Str) {
  tab.click("Rename {name}")
  tab.type("Name", new_name)
  tab.press("enter")
}

pub fn study(tab: BrowserTab, name: Str) { tab.click(css(".study strong", text: name)) }

// These are pixels on the map.
pub fn begin_drag(tab: BrowserTab, from: Vector, to: Vector) {
  tab.point_at(css(".surface"), from.x, from.y)
  tab.pointer_down()
  tab.point_at(css(".surface"), to.x, to.y)
}

pub fn drag(tab: BrowserTab, from: Vector, to: Vector) {
  begin_drag(tab, from, to)
  tab.pointer_up()
}

// This stroke crosses the middle of the map from west to east, `down` pixels below it.
pub fn stroke(tab: BrowserTab, tool: Str, down: F64 = 0.0) {
  tab.click(tool)
  middle = stage_layout(tab).frame().center()
  drag(tab, middle + Vector { x: -50.0, y: down }, middle + Vector { x: 50.0, y: down })
}

// These press each of the pixels on the map in turn.
pub fn click_at(tab: BrowserTab, pixels: [Vector]) {
  for pixel in pixels {
    tab.point_at(css(".surface"), pixel.x, pixel.y)
    tab.pointer_down()
    tab.pointer_up()
  }
}

pub fn tap_at(tab: BrowserTab, pixels: [Vector]) {
  for pixel in pixels {
    tab.finger_down(css(".surface"), pixel.x, pixel.y)
    tab.finger_up()
  }
}

// The keys' names have spaces between them.
pub fn press_on_map(tab: BrowserTab, keys: Str) {
  tab.focus(css(".surface"))
  for key in keys.words() { tab.press(key) }
}

pub fn petal_readout(tab: BrowserTab, degrees: F64) -> Text {
  box = stage_layout(tab).rose
  pixel = Vector { x: box.width, y: box.height } / 2.0 + screen_toward(degrees) * 60.0
  tab.point_at(css(".horizon"), pixel.x, pixel.y)
  text_of(tab, ".readout span")
}
