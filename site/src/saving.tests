import test_tabs { open_tab, wait }
import ./helpers/canvas { street_color }
import ./helpers/maps { two_grids }
import ./helpers/screen { summary }
import ./helpers/steps { open_blank_map, open_with, paste }
import ./picture/inks { Ink }

with test_tabs

const pasted = "Pasted map · 7 segments · 2.4 km of road"

test "the town outlasts a reload, and so does an Undo" {
  tab = open_with(two_grids)
  tab.click("New town")
  tab.click("Undo")
  tab.reload()
  tab.type("Flight", "1000")
  expect summary(tab) == pasted
  expect street_color(tab, 0.0, 300.0) == Ink.sky.color
}

test "a blank map has nothing to fly after a reload" {
  tab = open_blank_map()
  tab.reload()
  expect tab.is_disabled("Replay")
  expect tab.is_visible("Drag to draw a street. Hold Shift for steps of 15°.")
}

test "a second tab's town is taken up, and Undo can't erase it" {
  first = open_with("0,0 5,5")
  second = open_tab("/")
  paste(second, two_grids)
  expect summary(first) == pasted and first.is_disabled("Undo")
}

test "a town that a second tab replaces can be brought back" {
  first = open_with(two_grids)
  second = open_tab("/")
  second.click("New town")
  second.close()
  expect summary(first) != pasted
  first.click("Bring it back")
  first.reload()
  expect summary(first) == pasted
}

type Origin = made_here | reloaded | unsaved | made_since_an_offer

test "however a tab came by its town, and whatever the other does, neither's work is lost" {
  set_time_limit(2m)
  origin = each(Origin.all)
  (first, second) = (open_with("0,0 1,0"), open_tab("/"))
  for tab in [first, second] { tab.set_frame_rate(1) }
  if origin == :made_since_an_offer { paste(second, "0,0 2,0") }
  first.set_storage_full(origin == :unsaved)
  paste(first, two_grids)
  first.set_storage_full(false)
  if origin == :reloaded { first.reload() }

  second.click("Blank map")
  paste(second, "0,0 3,0")
  wait(1h)
  theirs = "Pasted map · 1 segment · 3 m of road"
  if origin == :unsaved {
    // It keeps its town, which is saved with its next change.
    expect summary(first) == pasted
    first.click("Reverse all")
  } else {
    expect summary(first) == theirs
    first.click("Bring it back")
  }

  expect (summary(first), summary(second)) == (pasted, pasted)
  second.click("Bring it back")
  expect (summary(first), summary(second)) == (theirs, theirs)
}

test "the page goes on working when it can't save" {
  tab = open_tab("/")
  tab.set_storage_full(true)
  paste(tab, two_grids)
  expect summary(tab) == pasted
}

test "a saved town that breaks the rules is passed over" {
  tab = open_with(two_grids)
  tab.store(:local, "town", `{"name":"Dot","segments":[{"from":{"x":1,"y":1},"to":{"x":1,"y":1}}]}`)
  tab.reload()
  expect summary(tab).starts_with("Quillwick")
}
