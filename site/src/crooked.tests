// What the page makes of grids whose streets are a little out of true.
import test_tabs { BrowserTab, open_tab }
import ./helpers/canvas { petal_color }
import ./helpers/screen { summary, text_of }
import ./helpers/steps { open_with }
import ./picture/inks { Ink, leftover_color }
import ./vector { Vector }

with test_tabs

// 15 by 15 blocks of 80 m, with each corner up to 3 m out. It's turned clockwise by `degrees`.
fn traced_town(degrees: F64 = 0.0) -> Text {
  avenues = List.filled_by(16, i => List.filled_by(16, j => traced_corner(i, j, degrees)).join(" "))
  streets = List.filled_by(16, j => List.filled_by(16, i => traced_corner(i, j, degrees)).join(" "))
  (avenues + streets).join("\n")
}

fn traced_corner(i: Int, j: Int, degrees: F64) -> Text {
  east = 80 * i + (i * i + 2 * j * j + 3 * i * j + j) % 7 - 3
  north = 80 * j + (3 * i * i + j * j + 5 * i * j + i) % 7 - 3
  place = Vector.toward(degrees) * F64(north) + Vector.toward(degrees).turned() * F64(east)
  "{place.x.round_to(6)},{place.y.round_to(6)}"
}

// A pair is two streets of 100 m at right angles. Each is a meter east of the last, so that it's no
// repeat.
fn pairs(count: Int, degrees: F64) -> Text {
  ends = [degrees, degrees + 90.0].map(way => Vector.toward(way) * 100.0)
  lines = List.filled_by(count, i => {
    ends.map(end => "{i},0 {(F64(i) + end.x).to_fixed(4)},{end.y.to_fixed(4)}\n").join("")
  })

  lines.join("")
}

// 6 pairs at half a degree to each side, and one fewer for each degree beyond that.
fn fan(degrees: F64) -> Text {
  List
    .filled_by(6, i => {
      pairs(6 - i, degrees - 0.5 - F64(i)) + pairs(6 - i, degrees + 0.5 + F64(i))
    })
    .join("")
}

fn directions(tab: BrowserTab) -> Text { text_of(tab, ".directions") }
fn amounts(tab: BrowserTab) -> Text { text_of(tab, ".amount") }

test "a traced town is one grid, however it's drawn, and its most crooked segments are left over" {
  expect traced_town().starts_with("-3,-3 0,78 0,161 -3,239 ")
  tab = open_with(traced_town())
  expect summary(tab) == "Pasted map · 480 segments · 38.4 km of road"
  expect text_of(tab, "#grids-title") == "1 grid found"
  expect directions(tab) == "0° and 90° | In no grid"
  expect amounts(tab) == "34.9 km · 436 segments | 3.5 km · 44 segments"
  tab.click("Reverse all")
  expect directions(tab) == "0° and 90° | In no grid"
  expect amounts(tab) == "34.9 km · 436 segments | 3.5 km · 44 segments"
  tab.click("Cut all in two")
  expect directions(tab) == "0° and 90° | In no grid"
  expect amounts(tab) == "34.9 km · 872 segments | 3.5 km · 88 segments"
}

test "two traced towns are told apart at 8°" {
  tab = open_with("{traced_town(degrees: 20.0)}\n{traced_town(degrees: 28.0)}")

  // They have the same road, so either may be listed first.
  expect directions(tab).split_text(" | ").list().sorted()
    == ["20° and 110°", "28° and 118°", "In no grid"]
  expect amounts(tab) == "34.9 km · 436 segments | 34.9 km · 436 segments | 7 km · 88 segments"
}

test "a fan is one grid, for the legend, the petals and the sun" {
  tab = open_with(fan(30.0))
  expect directions(tab) == "30° and 120° | In no grid"
  expect amounts(tab) == "6 km · 60 segments | 2.4 km · 24 segments"

  // The longest petal has 2.6 km, and the one at 35° has 400 m of the grid and 600 m left over.
  expect petal_color(tab, 30.0, 0.5) == Ink.teal.color
  expect petal_color(tab, 35.0, 0.28) == leftover_color

  tab.type("Sun", "30")
  tab.click("Next grid")
  expect text_of(tab, "#azimuth") == "120°"
}

test "a fan is one grid at a narrow tolerance and at a wide one" {
  tab = open_with(fan(30.0))
  tab.type("Tolerance", "1")
  expect directions(tab) == "30° and 120° | In no grid"
  expect amounts(tab) == "2.4 km · 24 segments | 6 km · 60 segments"
  tab.type("Tolerance", "6")
  expect directions(tab) == "30° and 120° | In no grid"
  expect amounts(tab) == "8.4 km · 84 segments | 0 m · 0 segments"
}

test "two fans are two grids" {
  tab = open_with(fan(30.0) + fan(50.0))

  // They have the same road, so either may be listed first.
  expect directions(tab).split_text(" | ").list().sorted()
    == ["30° and 120°", "50° and 140°", "In no grid"]
  expect amounts(tab) == "6 km · 60 segments | 6 km · 60 segments | 4.8 km · 48 segments"
}

test "a small grid is found beside a fan whose shoulders have more road" {
  tab = open_with(fan(30.0) + pairs(3, 60.0))
  expect directions(tab) == "30° and 120° | 60° and 150° | In no grid"
  expect amounts(tab) == "6 km · 60 segments | 600 m · 6 segments | 2.4 km · 24 segments"
}

test "two straight grids are told apart at 4°" {
  tab = open_with(pairs(10, 10.0) + pairs(5, 14.0))
  expect directions(tab) == "10° and 100° | 14° and 104° | In no grid"
  expect amounts(tab) == "2 km · 20 segments | 1 km · 10 segments | 0 m · 0 segments"
}

test "the first town has its five grids" {
  tab = open_tab("/")
  expect directions(tab).split_text(" | ").list().sorted() == [
    "26.8° and 116.8°",
    "4.6° and 94.6°",
    "40.5° and 130.5°",
    "59.3° and 149.3°",
    "81.5° and 171.5°",
    "In no grid",
  ]
  expect amounts(tab).ends_with(" · 286 segments")
}
