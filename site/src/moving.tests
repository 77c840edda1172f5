import test_tabs { BrowserTab, css, open_tab }
import ./helpers/canvas { color_at, fitted, on_two_grids, stage_layout, street_color, xy }
import ./helpers/maps { two_grids }
import ./helpers/screen { text_of }
import ./helpers/steps { open_with, study }
import ./picture/inks { Ink }
import ./vector { Vector }

with test_tabs

test "the map can be dragged, and brought back" {
  tab = open_with(two_grids)
  street = on_two_grids(tab, 0.0, 300.0)
  tab.point_at(css(".surface"), 300.0, 200.0)
  tab.pointer_down()
  tab.point_at(css(".surface"), 340.0, 230.0)
  tab.pointer_up()
  expect color_at(tab, street + Vector { x: 40.0, y: 30.0 }) == Ink.sky.color
  expect color_at(tab, street) != Ink.sky.color
  tab.press_in(css(".surface"), "0")
  expect color_at(tab, street) == Ink.sky.color
}

test "the buttons zoom about the middle of the map" {
  tab = open_with(two_grids)
  tab.click("Zoom out")
  expect street_color(tab, 170.0, 300.0) == Ink.sky.color
  tab.click("Zoom in")
  expect street_color(tab, 0.0, 300.0) == Ink.sky.color
  tab.click("Zoom in")
  expect street_color(tab, 0.0, 300.0) != Ink.sky.color
  tab.click("Show all")
  expect street_color(tab, 0.0, 300.0) == Ink.sky.color
}

test "the scale bar is as long as 100 m of street" {
  tab = open_with(two_grids)
  end = 20.0 + on_two_grids(tab, 100.0, 0.0).x - on_two_grids(tab, 0.0, 0.0).x
  y = stage_layout(tab).map.height - 18.0
  expect tab.color_at(css("canvas"), end - 3.0, y).b > 90
  expect tab.color_at(css("canvas"), end + 3.0, y).b < 90
}

const wide = """
  0,0 100,0
  District Wide: -500,-500 900,-500 900,500 -500,500
  District Far: 2000,-300 2400,-300 2400,300
  """

// An outline is dashed, so this looks for a dash near the corner.
fn shows_corner(tab: BrowserTab, pixel: Vector) -> Bool {
  [-4.0, 0.0, 4.0].any(step => {
    [Vector { x: step }, Vector { y: step }].any(way => color_at(tab, pixel + way) > "#c0")
  })
}

fn street_fills_view(tab: BrowserTab) -> Bool {
  colors = [-2.0, 1.0, 99.0, 102.0].map(x => {
    color_at(tab, fitted(tab, xy(0.0, -0.5), xy(100.0, 0.5), xy(x, 0.0))) > "#40"
  })

  colors == [false, true, true, false]
}

test "Show all fits the outline of the district that's studied, and no other" {
  tab = open_with(wide)
  study(tab, "Wide")
  expect street_fills_view(tab)
  if each(true, false) { tab.click("Show all") } else { tab.press_in(css(".surface"), "0") }
  for (x, y) in [(-500.0, -500.0), (900.0, -500.0), (900.0, 500.0), (-500.0, 500.0)] {
    expect shows_corner(tab, fitted(tab, xy(-500.0, -500.0), xy(900.0, 500.0), xy(x, y)))
  }

  study(tab, each("Whole town", "The rest"))
  expect not street_fills_view(tab)
  tab.click("Show all")
  study(tab, "Whole town")
  expect street_fills_view(tab)
}

test "Show all keeps the streets in sight beside a district that's far from them" {
  tab = open_with(wide)
  study(tab, "Far")
  tab.click("Show all")
  (southwest, northeast) = (xy(0.0, -300.0), xy(2400.0, 300.0))
  expect shows_corner(tab, fitted(tab, southwest, northeast, xy(2400.0, -300.0)))
  street = fitted(tab, southwest, northeast, xy(50.0, 0.0))
  study(tab, "Whole town")
  tab.point_at(css(".surface"), street.x, street.y)
  expect text_of(tab, ".readout b") == "90° · 100 m"
}

test "another tab's edit fits the streets alone, even while a district is studied" {
  tab = open_with(wide)
  study(tab, "Wide")
  open_tab("/").click("Reverse all")
  expect text_of(tab, "#studying") == "Studying “Wide”" and street_fills_view(tab)
}
