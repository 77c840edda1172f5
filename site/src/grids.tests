import test_tabs { css }
import ./helpers/canvas { petal_color, street_color }
import ./helpers/maps { two_grids }
import ./helpers/screen { summary, text_of }
import ./helpers/steps { open_with, paste }
import ./picture/inks { Ink, chalk, faded, leftover_color }

with test_tabs

const blue = Ink.sky.color
const teal = Ink.teal.color

test "the legend gives each grid's directions and road, and the leftovers have the rest" {
  tab = open_with(two_grids)
  expect summary(tab) == "Pasted map · 7 segments · 2.4 km of road"
  expect text_of(tab, "#grids-title") == "2 grids found"
  expect text_of(tab, ".name") == "Blue grid | Teal grid | Leftovers"
  expect text_of(tab, ".directions") == "0° and 90° | 36.9° and 126.9° | In no grid"
  expect text_of(tab, ".share") == "58% | 21% | 22%"
  expect text_of(tab, ".amount") == "1.4 km · 3 segments | 500 m · 2 segments | 531 m · 2 segments"
}

test "streets have their grid's color on the map" {
  tab = open_with(two_grids)
  expect street_color(tab, 0.0, 300.0) == blue and street_color(tab, 250.0, 600.0) == blue
  expect street_color(tab, 590.0, 120.0) == teal and street_color(tab, 420.0, 60.0) == teal
  expect street_color(tab, 225.0, 360.0) == leftover_color
}

test "a petal's length is in proportion to its road, on both sides of the rose" {
  tab = open_with(two_grids)

  // The longest petal is the eastern one, with 800 m.
  for (degrees, meters, color) in [
    (90.0, 800.0, blue),
    (0.0, 600.0, blue),
    (35.0, 300.0, teal),
    (125.0, 200.0, teal),
  ] {
    for side in [degrees, degrees + 180.0] {
      expect petal_color(tab, side, meters / 800.0 - 0.06) == color
      expect petal_color(tab, side, meters / 800.0 + 0.03) != color
    }
  }
}

test "a street joins a grid only once the tolerance reaches it" {
  tab = open_with(two_grids)
  tab.type("Tolerance", "2")
  expect text_of(tab, "#tolerance") == "±2°"
  expect street_color(tab, 115.0, 300.0) == leftover_color
  tab.type("Tolerance", "5")
  expect street_color(tab, 115.0, 300.0) == blue
  expect text_of(tab, ".amount") == "1.8 km · 4 segments | 500 m · 2 segments | 130 m · 1 segment"
}

test "the stated tolerance is the very edge, on the map and in the rose alike" {
  // The last two streets are 204 m long, point 12° and 12.01° from north, and share a petal.
  tab = open_with("0,0 0,600 680,600\n100,100 142.511,300\n300,100 342.548,300")
  gray = leftover_color
  for (tolerance, colors) in [("11", [gray, gray]), ("12", [blue, gray])] {
    tab.type("Tolerance", tolerance)
    expect text_of(tab, "#tolerance") == "±{tolerance}°"
    expect text_of(tab, ".directions") == "0° and 90° | In no grid"
    expect [street_color(tab, 121.3, 200.0), street_color(tab, 321.3, 200.0)] == colors
    expect [petal_color(tab, 10.0, 0.23), petal_color(tab, 10.0, 0.5)] == colors
  }
}

test "the legend puts the most road first, and each emblem has its grid's color and slant" {
  // The tilted grid has less road, but is the stronger, since its arms are even.
  tab = open_with("0,0 0,600 100,600\n500,0 680,240\n500,0 260,180")
  expect text_of(tab, ".name") == "Blue grid | Teal grid | Leftovers"
  expect text_of(tab, ".amount") == "700 m · 2 segments | 600 m · 2 segments | 0 m · 0 segments"
  emblems = [1, 2, 3].map(place => ".family:nth-child({place}) svg")
  expect emblems.map(emblem => tab.attribute(css(emblem), "stroke") else "")
    == [blue, teal, leftover_color]
  expect tab.attribute(css("{emblems[1]} path"), "transform") == "rotate(36.9)"
  expect street_color(tab, 0.0, 300.0) == blue and street_color(tab, 590.0, 120.0) == teal
}

test "a grid can be singled out, until it's pressed again or the town changes" {
  tab = open_with(two_grids)
  tab.click(css(".name", text: "Teal grid"))
  expect street_color(tab, 0.0, 300.0) == faded and street_color(tab, 590.0, 120.0) == teal
  tab.click(css(".name", text: "Teal grid"))
  expect street_color(tab, 0.0, 300.0) == blue
  tab.click(css(".name", text: "Leftovers"))
  expect street_color(tab, 225.0, 360.0) == chalk
  expect tab.count(css(".family[aria-pressed=true]")) == 1
  tab.click("New town")
  expect tab.count(css(".family[aria-pressed=true]")) == 0
}

test "parallel streets are all left over" {
  tab = open_with("0,0 100,0\n0,50 100,50")
  expect text_of(tab, "#grids-title") == "No grids found"
  expect text_of(tab, ".share") == "100%"
}

test "the largest and the smallest streets are added up exactly" {
  crosses = List.filled_by(50, i => "-100000,{i} 100000,{i}\n{i},-100000 {i},100000")
  tab = open_with(crosses.join("\n"))
  expect text_of(tab, ".amount") == "20000 km · 100 segments | 0 m · 0 segments"
  paste(tab, "0,0 0.000001,0 0.000001,0.000001")
  tab.type("Flight", "1000")
  expect text_of(tab, ".share") == "100% | 0%"
}

test "a full map of the longest streets is added up without overflowing" {
  set_time_limit(120s)

  // They're a micrometer apart, so none is a repeat.
  streets = List.filled_by(20_000, i => {
    "-100000,-99999.{(999_999 - i).zero_pad(6)} 100000,99999.{(i + 1).zero_pad(6)}"
  })

  tab = open_with(streets.join("\n"))
  expect text_of(tab, ".amount") == "5656840.1 km · 20,000 segments"
  tab.type("Sun", "45")
  expect text_of(tab, "#lit") == "It shines along 5656840.1 km of road."
}

test "a petal that's shared has a band for each grid, and the leftovers at its tip" {
  tab = open_with("0,0 7,200\n0,0 200,-7\n0,0 -3.5,100\n0,0 100,3.5\n0,0 0,100")
  tab.type("Tolerance", "1")
  expect text_of(tab, ".directions") == "2° and 92° | 88° and 178° | In no grid"
  colors = [0.42, 0.56, 0.68, 0.8, 0.92].map(share => petal_color(tab, 0.0, share))
  expect colors == [blue, Ink.pink.color, Ink.pink.color, leftover_color, leftover_color]
}
