// What one tab saves, and what it makes of older saves. For several tabs, see other_tabs.tests.
import test_tabs { BrowserTab, open_blank_tab, open_tab }
import ./helpers/canvas { street_color }
import ./helpers/maps { two_grids, two_grids_summary }
import ./helpers/saves { save_text, saved_town }
import ./helpers/screen { asks_about, rows, summary, text_of, town_name }
import ./helpers/steps { open_blank_map, open_with, paste, set_latitude }
import ./picture/inks { Ink }

with test_tabs

test "the town outlasts a reload, and so does an Undo" {
  tab = open_with(two_grids)
  tab.click("New town")
  tab.click("Undo")
  tab.reload()
  tab.type("Flight", "1000")
  expect summary(tab) == two_grids_summary
  expect street_color(tab, 0.0, 300.0) == Ink.sky.color
}

test "a reload resets the tolerance and the sun, and keeps the last whole latitude" {
  tab = open_with("0,0 300,0")
  tab.type("Tolerance", "7")
  tab.type("Sun", "90")
  for latitude in ["60", "51.5"] { set_latitude(tab, latitude) }
  expect text_of(tab, "#tolerance, #azimuth") == "±7° | 90°"
  tab.reload()
  expect (text_of(tab, "#tolerance, #azimuth"), tab.value("Latitude")) == ("±3° | 239°", "60")
}

test "a blank map has nothing to fly after a reload" {
  tab = open_blank_map()
  tab.reload()
  expect tab.is_disabled("Replay")
  expect tab.is_visible("Drag to draw a street. Hold Shift for steps of 15°.")
}

test "the page goes on working when it can't save" {
  tab = open_tab("/")
  tab.set_storage_full(true)
  paste(tab, two_grids)
  expect summary(tab) == two_grids_summary
}

test "a saved town that breaks the rules is passed over" {
  tab = open_with(two_grids)
  save_text(tab, `{"name":"Dot","segments":[{"from":{"x":1,"y":1},"to":{"x":1,"y":1}}]}`)
  tab.reload()
  expect summary(tab).starts_with("Quillwick")
}

// Older saves are written out, since the page's own encoding would give them today's fields.
fn open_saved(text: Str) -> BrowserTab {
  tab = open_blank_tab()
  save_text(tab, text)
  tab.visit("/")
  tab
}

test "a town that was saved before the page kept track opens, and counts as handmade" {
  tab = open_saved(`
    {"name":"Old","segments":[{"from":{"x":0,"y":0},"to":{"x":100000000,"y":0}}],"latitude":12}
    `)
  expect (summary(tab), tab.value("Latitude")) == ("Old · 1 segment · 100 m of road", "12")
  tab.click("New town")
  expect asks_about(tab, "Old", "1 segment")
  tab.click("Keep it")
  tab.click("Reverse all")
  expect saved_town(tab).is_handmade
}

test "a town that was saved before has its repeats counted once" {
  tab = open_saved(`
    {"name":"Old","segments":[
      {"from":{"x":0,"y":0},"to":{"x":300000000,"y":0}},
      {"from":{"x":0,"y":0},"to":{"x":300000000,"y":0}}
    ]}
    `)
  expect summary(tab) == "Old · 2 segments · 300 m of road · 300 m repeated"
}

test "an older save has no districts, and one with a bad district is passed over" {
  older = open_saved(`{"name":"Old","segments":[{"from":{"x":0,"y":0},"to":{"x":100,"y":0}}]}`)
  expect town_name(older) == "Old" and rows(older).is_empty()
  good = `
    {"name":"Old","segments":[{"from":{"x":0,"y":0},"to":{"x":100,"y":0}}],
    "districts":[{"name":"A","outline":[{"x":0,"y":0},{"x":9,"y":0},{"x":0,"y":9}]}]}
    `
  expect rows(open_saved(good)).size == 3
  expect town_name(open_saved(good.replace(`"y":9`, `"y":0`))) == "Quillwick"
}

test "a town is taken up from a tab that still runs an older page" {
  tab = open_with("0,0 100,0")
  older = each(
    `{"name":"Old","segments":[{"from":{"x":0,"y":0},"to":{"x":0,"y":5000000}}]}`,
    `{"name":"Old","segments":[{"from":{"x":0,"y":0},"to":{"x":0,"y":5000000}}],"is_handmade":true}`,
  )

  save_text(tab, older, is_heard: each(true, false))
  tab.click("New town")
  expect asks_about(tab, "Old", "1 segment")
}
