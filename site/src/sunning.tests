import test_tabs { BrowserTab, css }
import ./helpers/canvas { color_at, stage_layout, street_color }
import ./helpers/maps { two_grids }
import ./helpers/screen { text_of }
import ./helpers/steps { open_with, set_latitude }
import ./picture/inks { Ink }
import ./picture/sunshine { sunlit_color }
import ./vector { Vector }

with test_tabs

// A point of the horizon, measured from the corner of the compass's own surface.
fn on_horizon(tab: BrowserTab, degrees: F64) -> Vector {
  layout = stage_layout(tab)
  layout.dial().at(degrees, layout.dial().radius + 8.0)
    - Vector { x: layout.rose.left, y: layout.rose.top }
}

fn point_at_horizon(tab: BrowserTab, degrees: F64) {
  tab.point_at(css(".horizon"), on_horizon(tab, degrees).x, on_horizon(tab, degrees).y)
}

test "dragging the sun lights the streets that point at it, and no others" {
  tab = open_with(two_grids)
  expect text_of(tab, "#lit") == "No street points within 2° of it."
  point_at_horizon(tab, 239.0)
  tab.pointer_down()
  point_at_horizon(tab, 270.0)
  expect text_of(tab, "#lit") == "It shines along 800 m of road."
  expect street_color(tab, 250.0, 600.0) == sunlit_color
  expect street_color(tab, 0.0, 300.0) == Ink.sky.color
  point_at_horizon(tab, 37.0)
  tab.pointer_up()
  point_at_horizon(tab, 100.0)
  expect text_of(tab, "#azimuth") == "37°"
  expect text_of(tab, "#lit") == "It shines along 300 m of road."
  expect street_color(tab, 590.0, 120.0) == sunlit_color
  expect street_color(tab, 250.0, 600.0) == Ink.sky.color
}

test "the light reaches 2° to each side, across north, on the map and in the total" {
  // After two streets that frame the map, these point 2°, 2.01°, 178° and 177.99° from north.
  tab = open_with("""
    0,0 680,0
    0,600 680,600
    100,100 103.49,200
    200,100 207.02,300
    300,100 286.04,500
    400,100 394.74,250
    """)
  for sun in ["0", "180"] {
    tab.type("Sun", sun)
    expect text_of(tab, "#lit") == "It shines along 500 m of road."
    is_lit = [(101.7, 150.0), (203.5, 200.0), (293.0, 300.0), (397.4, 175.0)].map(
      ((east, north)) => { street_color(tab, east, north) == sunlit_color }
    )
    expect is_lit == [true, false, true, false]
  }

  tab.type("Sun", "4")
  expect text_of(tab, "#lit") == "It shines along 300 m of road."
}

test "a finger drags the sun, and lets go if it's interrupted" {
  tab = open_with(two_grids)
  (start, end) = (on_horizon(tab, 239.0), on_horizon(tab, 180.0))
  tab.finger_down(css(".horizon"), start.x, start.y)
  tab.finger_move(css(".horizon"), end.x, end.y)
  expect text_of(tab, "#azimuth") == "180°" and tab.count(css(".held")) == 1
  tab.cancel_touch()
  expect tab.count(css(".held")) == 0
}

test "Next grid goes clockwise from one alignment to the next" {
  tab = open_with(two_grids)
  for expected in ["270°", "307°", "0°", "37°"] {
    tab.click("Next grid")
    expect text_of(tab, "#azimuth") == expected
  }
}

test "the dates follow the sun and the latitude" {
  tab = open_with(two_grids)
  tab.type("Sun", "299")
  expect text_of(tab, "#almanac") == "the real sun sets here around May 28 and Jul 15."
  tab.type("Sun", "90")
  expect text_of(tab, "#almanac") == "the real sun rises here around Mar 20 and Sep 23."
  tab.type("Sun", "299")
  for latitude in ["0", "500", ""] {
    set_latitude(tab, latitude)
    expect text_of(tab, "#almanac") == "the real sun only rises and sets on the gold arcs."
  }
}

test "moving the sun ends the flight, so that its light shows" {
  tab = open_with(two_grids)
  tab.type("Flight", "500")
  tab.type("Sun", "180")
  expect street_color(tab, 0.0, 300.0) == sunlit_color
}

test "the sun is painted at its azimuth" {
  tab = open_with(two_grids)
  tab.type("Sun", "90")
  dial = stage_layout(tab).dial()
  expect color_at(tab, dial.center + Vector { x: dial.radius + 8.0 }) == sunlit_color
}

test "the gold arcs span the sunrises and sunsets of the town's latitude" {
  tab = open_with(two_grids)
  tab.type("Sun", "180")
  dial = stage_layout(tab).dial()

  // At the solstices, the sun is 31.8° from east or west at 41° north, and 52.7° at 60° south.
  for (latitude, swing) in [("41", 31.8), ("-60", 52.7)] {
    set_latitude(tab, latitude)
    for (middle, side) in [(90.0, -1.0), (90.0, 1.0), (270.0, -1.0), (270.0, 1.0)] {
      is_gold = [swing - 1.5, swing + 1.5].map(turn => {
        pixel = dial.at(middle + side * turn, dial.radius)
        tab.color_at(css("canvas"), pixel.x, pixel.y).r > 160
      })

      expect is_gold == [true, false]
    }
  }
}
