import test_tabs { BrowserTab, css }
import ./helpers/canvas { on_two_grids, petal_color, stage_layout, street_color }
import ./helpers/maps { two_grids }
import ./helpers/screen { text_of }
import ./helpers/steps { open_with }
import ./picture/inks { Ink, focus_color }

with test_tabs

fn point_at_street(tab: BrowserTab, east: F64, north: F64) {
  pixel = on_two_grids(tab, east, north)
  tab.point_at(css(".surface"), pixel.x, pixel.y)
}

test "pointing at a street says how it runs and where it belongs" {
  tab = open_with(two_grids)
  point_at_street(tab, 590.0, 120.0)
  expect text_of(tab, ".readout > *") == "36.87° · 300 m | Teal grid, 0.03° off"
  expect street_color(tab, 560.0, 80.0) == focus_color
  expect petal_color(tab, 35.0, 0.3) == focus_color and petal_color(tab, 0.0, 0.3) == Ink.sky.color
  point_at_street(tab, 225.0, 360.0)
  expect text_of(tab, ".readout > *") == "22.62° · 130 m | Left over"
  point_at_street(tab, 400.0, 400.0)
  expect tab.count(css(".readout")) == 0
}

test "pointing at a petal measures it, and picks out its streets" {
  tab = open_with(two_grids)
  box = stage_layout(tab).rose
  tab.point_at(css(".horizon"), box.width / 2.0 - 80.0, box.height / 2.0)
  expect text_of(tab, ".readout > *") == "90° and 270° | 800 m, 33% of the road"
  expect street_color(tab, 250.0, 600.0) == focus_color
  expect street_color(tab, 0.0, 300.0) == Ink.sky.color
  tab.hover("New town")
  expect tab.count(css(".readout")) == 0
}

test "a street is measured while it's being drawn" {
  tab = open_with(two_grids)
  tab.click("Street")
  point_at_street(tab, 300.0, 0.0)
  tab.pointer_down()
  point_at_street(tab, 0.0, 600.0)
  expect text_of(tab, ".readout") == "153.43° · 671 m"
}

test "a tap on a street reads it too" {
  tab = open_with(two_grids)
  pixel = on_two_grids(tab, 0.0, 300.0)
  tab.finger_down(css(".surface"), pixel.x, pixel.y)
  tab.finger_up()
  expect text_of(tab, ".readout > *") == "0° · 600 m | Blue grid, 0° off"
}

test "a tap on a street reads it, though it takes the focus from the rose" {
  tab = open_with(two_grids)
  tab.focus(css(".horizon"))
  pixel = on_two_grids(tab, 0.0, 300.0)
  tab.finger_down(css(".surface"), pixel.x, pixel.y)
  tab.finger_up()
  tab.focus(css(".surface"))
  expect text_of(tab, ".readout > *") == "0° · 600 m | Blue grid, 0° off"
}
