import test_tabs { css }
import ./picture/inks { Ink }
import ./vector { Vector }
import ./visit { color_at, open_with, pixel_of, stage_layout, street_color, two_grids }

with test_tabs

test "the map can be dragged, and brought back" {
  tab = open_with(two_grids)
  street = pixel_of(tab, 0.0, 300.0)
  tab.point_at(css(".surface"), 300.0, 200.0)
  tab.pointer_down()
  tab.point_at(css(".surface"), 340.0, 230.0)
  tab.pointer_up()
  expect color_at(tab, street + Vector { x: 40.0, y: 30.0 }) == Ink.sky.color
  expect color_at(tab, street) != Ink.sky.color
  tab.press_in(css(".surface"), "0")
  expect color_at(tab, street) == Ink.sky.color
}

test "the buttons zoom about the middle of the map" {
  tab = open_with(two_grids)
  tab.click("Zoom out")
  expect street_color(tab, 170.0, 300.0) == Ink.sky.color
  tab.click("Zoom in")
  expect street_color(tab, 0.0, 300.0) == Ink.sky.color
  tab.click("Zoom in")
  expect street_color(tab, 0.0, 300.0) != Ink.sky.color
  tab.click("Show all")
  expect street_color(tab, 0.0, 300.0) == Ink.sky.color
}

test "the scale bar is as long as 100 m of street" {
  tab = open_with(two_grids)
  end = 20.0 + pixel_of(tab, 100.0, 0.0).x - pixel_of(tab, 0.0, 0.0).x
  y = stage_layout(tab).map.height - 18.0
  expect tab.color_at(css("canvas"), end - 3.0, y).b > 90
  expect tab.color_at(css("canvas"), end + 3.0, y).b < 90
}
