// What the pointer can do on the canvas, the keys can too.
import test_tabs { BrowserTab, css }
import ./helpers/canvas { stage_layout }
import ./helpers/maps { two_grids }
import ./helpers/screen { summary, text_of }
import ./helpers/steps { drag, open_with }
import ./state/tools { Tool }
import ./vector { Vector }

with test_tabs

fn tab_to(tab: BrowserTab, selector: Str) {
  tab.focus("New town")
  for _ in 0..12 {
    if not tab.is_focused(css(selector)) { tab.press("tab") }
  }

  expect tab.is_focused(css(selector))
}

fn figures(tab: BrowserTab) -> Text { "{summary(tab)} | {text_of(tab, ".directions, .amount")}" }
fn readout(tab: BrowserTab) -> Text { text_of(tab, ".readout > *") }

test "the street at the middle of the map is measured" {
  tab = open_with("0,0 0,600")
  tab_to(tab, ".surface")
  expect readout(tab) == "0° · 600 m | Left over"
  tab.press("left")
  expect readout(tab) == ""
  tab.press("right")
  tab.press("+")
  expect readout(tab) == "0° · 600 m | Left over"
  tab.press("tab")
  expect readout(tab) == ""
}

test "the arrows go round the petals, and measure each" {
  tab = open_with(two_grids)
  tab_to(tab, ".horizon")
  for expected in [
    "0° and 180° | 600 m, 25% of the road",
    "5° and 185° | 401 m, 16% of the road",
    "25° and 205° | 130 m, 5% of the road",
    "35° and 215° | 300 m, 12% of the road",
    "90° and 270° | 800 m, 33% of the road",
    "125° and 305° | 200 m, 8% of the road",
  ] {
    expect readout(tab) == expected
    tab.press("right")
  }

  expect readout(tab).starts_with("0° and 180°")
  tab.press("left")
  expect readout(tab).starts_with("125° and 305°")
  tab.press("tab")
  expect readout(tab) == ""
}

// The District tool makes no strokes, and outlining.tests tries it with the keys.
test "every tool that drags does with the keys what it does with the pointer" {
  set_time_limit(2m)
  (tool, has_shift) = (each(Tool.all.filter(tool => tool != :district)), each(false, true))
  tab = open_with("0,0 0,600 680,600\n400,0 400,500")
  tab.set_frame_rate(4)
  tab.click(tool.label)
  (before, middle) = (figures(tab), stage_layout(tab).frame().center())
  if has_shift { tab.key_down("shift") }
  drag(tab, middle, middle + Vector { x: 80.0, y: -36.0 })
  if has_shift { tab.key_up("shift") }
  by_pointer = figures(tab)
  expect (by_pointer == before) == (tool == :move)
  if tool != :move { tab.click("Undo") }

  tab_to(tab, ".surface")
  for key in ["enter", "right", "right", "up", "shift+down"] { tab.press(key) }
  expect figures(tab) == before
  tab.press(if has_shift { "shift+enter" } else { "enter" })
  expect figures(tab) == by_pointer
}

test "Escape, or leaving the map, abandons a stroke that the keys began" {
  tab = open_with(two_grids)
  tab.click("Street")
  before = figures(tab)
  for way_out in ["escape", "tab"] {
    tab_to(tab, ".surface")
    for key in ["enter", "up"] { tab.press(key) }
    expect readout(tab).starts_with("0° · ")
    tab.press(way_out)
    expect readout(tab) == "" and figures(tab) == before
  }
}

test "tabbing past the canvas leaves the flight alone" {
  tab = open_with(two_grids)
  tab.type("Flight", "300")
  tab_to(tab, ".horizon")
  expect tab.value("Flight") == "300"
}
