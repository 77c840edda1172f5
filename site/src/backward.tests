// A stroke lays the same streets from either end.
import test_tabs { BrowserTab, open_tab }
import ./vector { Vector }
import ./visit { drag, petal_readout, text_of }

with test_tabs

fn open_blank_map(tool: Str) -> BrowserTab {
  tab = open_tab("/")
  tab.resize(1280, 800)
  tab.set_frame_rate(4)
  for button in ["Blank map", tool] { tab.click(button) }
  tab
}

fn there_and_back(from: Vector, to: Vector) -> BrowserTab {
  tab = open_blank_map("Blocks")
  drag(tab, from, to)
  drag(tab, to, from)
  tab
}

test "a level patch that's drawn again backward is all repeated" {
  tab = there_and_back(Vector { x: 200.0, y: 300.0 }, Vector { x: 410.0, y: 300.0 })
  expect text_of(tab, "#summary") == "Your town · 224 segments · 7.5 km of road · 7.5 km repeated"
  for degrees in [0.0, 90.0] {
    expect petal_readout(tab, degrees) == "3.8 km, 50% of the road"
  }
}

test "so is a slanting one" {
  tab = there_and_back(Vector { x: 250.0, y: 350.0 }, Vector { x: 430.0, y: 270.0 })
  expect text_of(tab, "#summary") == "Your town · 224 segments · 7.1 km of road · 7.1 km repeated"
  expect text_of(tab, ".directions") == "66° and 156° | In no grid"
}
