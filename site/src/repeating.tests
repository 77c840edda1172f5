// Streets that are on the map more than once.
import test_tabs { BrowserTab, css, open_tab }
import ./helpers/canvas { color_at, fitted, on_mill, stage_layout, xy }
import ./helpers/maps { blocks, exact_rose, mill }
import ./helpers/screen { legend, rows, summary, text_of }
import ./helpers/steps {
  download, drag, open_blank_map, open_with, paste, petal_readout, stroke, study,
}
import ./picture/inks { Ink, chalk, focus_color }
import ./vector { Vector }

with test_tabs

const no_leftovers = "0% | In no grid | 0 m · 0 segments"

const corner = "0,0 300,0\n0,0 0,200"

fn on_corner(tab: BrowserTab, east: F64, north: F64) -> Vector {
  fitted(tab, xy(0.0, 0.0), xy(300.0, 200.0), xy(east, north))
}

// All that comes after the town's name.
fn figures(tab: BrowserTab) -> Text { summary(tab).cut_text(" · ").1 else "" }

fn readout_at(tab: BrowserTab, pixel: Vector) -> Text {
  tab.point_at(css(".surface"), pixel.x, pixel.y)
  text_of(tab, ".readout b")
}

test "a street that's given again counts once, and is still a segment" {
  again = each(1, 2)
  tab = open_with("{each("0,0 300,0\n", "300,0 0,0\n").repeat(again)}{corner}")
  expect figures(tab) == "{2 + again} segments · 500 m of road · {300 * again} m repeated"
  expect petal_readout(tab, 90.0) == "300 m, 60% of the road"
  expect petal_readout(tab, 0.0) == "200 m, 40% of the road"
  expect legend(tab) == "100% | 0° and 90° | 500 m · {2 + again} segments | {no_leftovers}"
  tab.type("Sun", "90")
  expect text_of(tab, "#lit") == "It shines along 300 m of road."
  expect readout_at(tab, on_corner(tab, 150.0, 0.0)) == "90° · 300 m"
}

test "streets that share a stretch are each measured whole, and neither trick changes their rose" {
  tab = open_with("0,0 180,0\n300,0 100,0\n0,0 0,200")
  expect readout_at(tab, on_corner(tab, 50.0, 0.0)) == "90° · 180 m"
  expect readout_at(tab, on_corner(tab, 250.0, 0.0)) == "90° · 200 m"
  colors = [90.0, 110.0].map(east => color_at(tab, on_corner(tab, east, 0.0)))
  expect colors == [Ink.sky.color, focus_color]
  for trick in ["Cut all in two", "Reverse all"] {
    tab.click(trick)
    expect text_of(tab, "#verdict").ends_with("The rose is exactly the same.")
    expect figures(tab) == "6 segments · 500 m of road · 80 m repeated"
    expect legend(tab) == "100% | 0° and 90° | 500 m · 6 segments | {no_leftovers}"
  }
}

test "of two grids of one size, the one that's given twice has half the road" {
  square = blocks(10, (i, j) => "{100 * i},{100 * j}")
  tilted = blocks(10, (i, j) => "{2000 + 60 * i + 80 * j},{80 * i - 60 * j}")
  tab = open_with(square + tilted + tilted)
  expect figures(tab) == "660 segments · 44 km of road · 22 km repeated"
  expect legend(tab)
    == "50% | 0° and 90° | 22 km · 220 segments | "
      + "50% | 36.9° and 126.9° | 22 km · 440 segments | {no_leftovers}"
  expect exact_rose(square + tilted + tilted) == exact_rose(square + tilted)
}

test "a street that's beside another, or crosses or meets it, is no repeat" {
  tab = open_with("0,0 300,0\n0,0.01 300,0.01\n300,0 600,0\n150,-50 150,50")
  expect figures(tab) == "4 segments · 1 km of road"
}

test "nor is a copy whose corner has been rounded off the street's line" {
  tab = open_with("0,0 300,100\n0,0 100,33.333333 300,100")
  expect figures(tab) == "3 segments · 632 m of road"
}

test "a stroke that's made again is a repeat, until it's undone" {
  tab = open_blank_map()
  tool = each("Street", "Blocks")
  stroke(tab, tool)
  first = figures(tab)
  (count, road) = (if tool == "Street" { 1 } else { 24 }, first.cut_text(" · ").1 else "")
  expect first == "{count.with_noun("segment")} · {road}" and road.ends_with("m of road")
  stroke(tab, tool)
  expect figures(tab) == "{2 * count} segments · {road} · {road.replace("of road", "repeated")}"
  tab.click("Undo")
  expect figures(tab) == first
}

test "the eraser takes every copy that it crosses, and a repeat that's left counts again" {
  tab = open_with("0,0 300,0\n0,0 100,0\n{corner}")
  tab.click("Erase")
  drag(tab, on_corner(tab, 200.0, 30.0), on_corner(tab, 200.0, -5.0))
  expect figures(tab) == "2 segments · 300 m of road"
}

test "the heading fits a phone" {
  tab = open_with("-100000,-100000 100000,99999\n".repeat(1000))
  tab.resize(320, 640)
  expect figures(tab) == "1,000 segments · 282.8 km of road · 282559.2 km repeated"
  for part in ["html", "#summary"] { expect not tab.overflows_horizontally(css(part)) }
}

type Return = at_once | reloaded | pasted_back

test "each row counts a repeat once, even after a reload or a download" {
  tab = open_with("0,0 300,0\n{mill}")
  match each(Return.all) {
    :at_once => {}
    :reloaded => tab.reload()
    :pasted_back => paste(tab, download(tab))
  }

  expect rows(tab) == [
    "Whole town: 500 m · 100% · 3 segments",
    "Mill: 200 m · 40% · 3 segments",
    "The rest: 300 m · 60% · 3 segments",
  ]

  tab.type("Sun", "90")
  for (name, east, road) in [
    ("Whole town", 130.0, "300 m"),
    ("Mill", 130.0, "100 m"),
    ("The rest", 200.0, "200 m"),
  ] {
    study(tab, name)
    expect figures(tab) == "3 segments · 500 m of road · 300 m repeated"
    expect text_of(tab, "#lit") == "It shines along {road} of road."
    expect readout_at(tab, on_mill(tab, east, 0.0)) == "90° · {road}"
  }
}

test "in the flight, no petal grows past its final length" {
  // The northern petal is two thirds as long as the eastern, and would be longer with its repeats.
  tab = open_with("0,50 0,200\n0,200 0,0\n0,0 0,120\n{corner}")
  dial = stage_layout(tab).dial()
  for progress in 200..=550 by 25 {
    tab.type("Flight", "{progress}")
    for degrees in [0.0, 180.0] {
      expect color_at(tab, dial.at(degrees, dial.petal_reach() * 0.72) - Vector { x: 1.0 }) != chalk
    }
  }

  expect color_at(tab, dial.at(0.0, dial.petal_reach() * 0.6) - Vector { x: 2.0 }) == chalk
}

test "a paste's preview counts the road once, and many repeats don't make it tiny" {
  tab = open_tab("/")
  tab.click("Paste coordinates")
  tab.type("Coordinates", "0,0 1,0\n".repeat(20))
  expect text_of(tab, "#preview") == "Found 20 segments, with 1 m of road."
}
