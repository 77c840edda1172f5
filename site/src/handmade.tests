// What makes a town handmade, going by the copy that's saved.
import test_tabs { BrowserTab, open_tab }
import ./helpers/saves { saved_town }
import ./helpers/screen { summary }
import ./helpers/steps { drag, open_blank_map, open_with, paste, set_latitude, stroke }
import ./vector { Vector }

with test_tabs

const avenue = "0,0 0,600"

fn is_handmade(tab: BrowserTab) -> Bool { saved_town(tab).is_handmade }

test "a stroke of any tool makes a town handmade, and Undo and Redo bring it back as it was" {
  tab = open_with(avenue)
  expect not is_handmade(tab)
  stroke(tab, each("Street", "Blocks", "Erase"))
  expect is_handmade(tab)
  tab.click("Undo")
  expect not is_handmade(tab)
  tab.click("Redo")
  expect is_handmade(tab)
}

test "no town begins handmade" {
  tab = open_tab("/")
  tab.set_frame_rate(4)
  for button in ["New town", "Blank map"] {
    tab.click(button)
    expect not is_handmade(tab)
  }

  for text in [avenue, `{"type":"LineString","coordinates":[[0,0],[0,0.001]]}`] {
    paste(tab, text)
    expect not is_handmade(tab)
  }
}

test "a stroke that changes nothing doesn't make a town handmade" {
  tab = open_with(avenue)
  corner = Vector { x: 120.0, y: 100.0 }
  for tool in ["Street", "Blocks", "Erase"] {
    tab.click(tool)
    drag(tab, corner, corner)
  }

  stroke(tab, "Move")
  expect not is_handmade(tab)
  tab.click("Undo")
  expect tab.is_disabled("Undo")
}

test "the tricks, the latitude and a download neither make a town handmade nor stop it being so" {
  tab = open_with(avenue)
  is_drawn_on = each(false, true)
  if is_drawn_on { stroke(tab, "Street") }
  tab.reload()
  for button in ["Download coordinates", "Reverse all", "Cut all in two"] { tab.click(button) }
  set_latitude(tab, "60")
  expect is_handmade(tab) == is_drawn_on
}

test "Blank map leaves no step to undo on a map that has been erased to a blank" {
  tab = open_blank_map()
  stroke(tab, "Street")
  stroke(tab, "Erase")
  tab.click("Blank map")
  tab.click("Undo")
  expect summary(tab).starts_with("Your town · 1 segment ·")
}
