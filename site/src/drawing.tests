import test_tabs { BrowserTab, css, open_tab, wait }
import ./picture/inks { Ink }
import ./vector { Vector }
import ./visit { color_at, open_with, pixel_of, stage_layout, street_color, text_of, two_grids }

with test_tabs

const blank = "Your town · 0 segments · 0 m of road"

fn open_blank_map() -> BrowserTab {
  tab = open_tab("/")
  tab.click("Blank map")
  tab
}

// Where a place is drawn on a blank map, which shows at least 1,500 by 1,000 meters.
fn on_blank(tab: BrowserTab, east: F64, north: F64) -> Vector {
  map = stage_layout(tab).frame()
  map.center() + Vector { x: east, y: -north } * min(map.width / 1500.0, map.height / 1000.0)
}

fn begin_drag(tab: BrowserTab, from: Vector, to: Vector) {
  tab.point_at(css(".surface"), from.x, from.y)
  tab.pointer_down()
  tab.point_at(css(".surface"), to.x, to.y)
}

fn drag(tab: BrowserTab, from: Vector, to: Vector) {
  begin_drag(tab, from, to)
  tab.pointer_up()
}

test "two streets drawn at right angles make a grid" {
  tab = open_blank_map()
  expect text_of(tab, "#summary") == blank
  drag(tab, on_blank(tab, -300.0, -300.0), on_blank(tab, -300.0, 300.0))
  expect text_of(tab, "#grids-title") == "No grids found"
  drag(tab, on_blank(tab, 500.0, 0.0), on_blank(tab, -100.0, 0.0))
  expect text_of(tab, "#summary") == "Your town · 2 segments · 1.2 km of road"
  expect text_of(tab, ".directions") == "0° and 90° | In no grid"
  wait(1s)
  expect color_at(tab, on_blank(tab, 200.0, 0.0)) == Ink.sky.color
}

test "a street that ends near a corner joins it exactly" {
  tab = open_with(two_grids)
  tab.click("Street")
  drag(tab, pixel_of(tab, 303.0, 4.0), pixel_of(tab, 497.0, -3.0))
  tab.click("Download coordinates")
  expect tab.downloads()[0].text().ends_with("\n300,0 500,0\n")
}

test "blocks are laid at the angle of the drag, which Shift rounds" {
  tab = open_blank_map()
  tab.click("Blocks")
  tab.key_down("shift")
  drag(tab, Vector { x: 300.0, y: 250.0 }, Vector { x: 350.0, y: 175.0 })
  expect text_of(tab, ".directions") == "30° and 120° | In no grid"
  expect text_of(tab, "#summary").contains("· 24 segments ·")
}

test "the eraser takes what it crosses, in one step that can be undone and redone" {
  tab = open_with(two_grids)
  tab.click("Erase")
  drag(tab, pixel_of(tab, 400.0, 30.0), pixel_of(tab, 650.0, 130.0))
  expect text_of(tab, ".amount") == "1.4 km · 3 segments | 531 m · 2 segments"
  tab.press("ctrl+z")
  expect text_of(tab, "#grids-title") == "2 grids found"
  tab.click("Redo")
  expect text_of(tab, "#grids-title") == "1 grid found" and tab.is_disabled("Redo")
}

test "Undo brings back a town that was replaced, and its view" {
  tab = open_with(two_grids)
  tab.click("New town")
  tab.click("Undo")
  expect street_color(tab, 0.0, 300.0) == Ink.sky.color
}

test "a click, or a stroke that's abandoned, changes nothing" {
  tab = open_blank_map()
  (from, to) = (Vector { x: 200.0, y: 200.0 }, Vector { x: 400.0, y: 250.0 })
  drag(tab, from, from)
  begin_drag(tab, from, to)
  tab.press("escape")
  tab.pointer_up()

  tab.finger_down(css(".surface"), from.x, from.y)
  tab.finger_move(css(".surface"), to.x, to.y)
  tab.cancel_touch()
  expect text_of(tab, "#summary") == blank

  tab.click("Undo")
  expect text_of(tab, "#summary").starts_with("Quillwick") and tab.is_disabled("Undo")
}

test "a second finger turns a stroke into a pinch" {
  tab = open_blank_map()
  tab.finger_down(css(".surface"), 200.0, 200.0)
  tab.finger_move(css(".surface"), 300.0, 200.0)
  tab.finger_down(css(".surface"), 400.0, 200.0, finger: 2)
  tab.finger_move(css(".surface"), 500.0, 200.0, finger: 2)
  tab.finger_up(finger: 2)
  tab.finger_up()
  expect text_of(tab, "#summary") == blank
}
