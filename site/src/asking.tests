// The question before a handmade town is replaced, in one tab. For several, see other_tabs.tests.
import test_tabs { BrowserTab, css, open_blank_tab, open_tab }
import ./helpers/canvas { stage_layout }
import ./helpers/saves { save_town, saved_text }
import ./helpers/screen { asks_about, is_asking, shows_generated_town, summary, text_of }
import ./helpers/steps {
  begin_drag, download, drag, open_with, open_with_two_streets, paste, set_latitude, stroke,
}
import ./rules/samples { street }
import ./towns/town { Town }
import ./vector { Vector }

with test_tabs

test "New town asks about two drawn streets, and Escape keeps them" {
  tab = open_with_two_streets()
  tab.click("New town")
  expect asks_about(tab, "Your town", "2 segments")
  expect tab.count(css("[aria-busy=true]")) == 0
  tab.press("escape")
  expect not is_asking(tab) and summary(tab).starts_with("Your town · 2 segments ·")
  tab.click("Undo")
  expect summary(tab).starts_with("Your town · 1 segment ·")
}

test "it asks after a reload, and again once Undo has brought the town back" {
  tab = open_with_two_streets()
  drawn = summary(tab)
  tab.reload()
  tab.click("New town")
  tab.click("Replace it")
  expect shows_generated_town(tab)
  first = summary(tab)
  tab.click("New town")
  expect shows_generated_town(tab) and summary(tab) != first
  for _ in 0..2 { tab.click("Undo") }
  expect summary(tab) == drawn
  tab.click("Blank map")
  expect asks_about(tab, "Your town", "2 segments")
}

test "nothing asks while no stroke has been made" {
  set_time_limit(2m)
  tab = open_tab("/")
  tab.set_frame_rate(1)
  for button in ["New town", "Reverse all", "Cut all in two"] { tab.click(button) }
  set_latitude(tab, "60")
  tab.reload()
  before = summary(tab)
  tab.click("New town")
  expect shows_generated_town(tab) and summary(tab) != before
  paste(tab, "0,0 100,0")
  expect summary(tab) == "Pasted map · 1 segment · 100 m of road"
  tab.click("Blank map")
  expect summary(tab) == "Your town · 0 segments · 0 m of road"
  tab.click("New town")
  expect shows_generated_town(tab)
}

test "nothing asks once the only stroke is undone, or the only street erased" {
  tab = open_with("0,0 100,0")
  tab.set_frame_rate(4)
  stroke(tab, "Street", down: 40.0)
  expect summary(tab).starts_with("Pasted map · 2 segments ·")
  tab.click("Undo")
  tab.click("New town")
  expect shows_generated_town(tab)

  tab.click("Blank map")
  stroke(tab, "Street")
  expect summary(tab).starts_with("Your town · 1 segment ·")
  stroke(tab, "Erase")
  tab.click("New town")
  expect shows_generated_town(tab)
}

test "a generated town that's been drawn on is asked about by its own name" {
  tab = open_tab("/")
  tab.set_frame_rate(4)
  stroke(tab, "Street")
  tab.click("Blank map")
  expect asks_about(tab, "Quillwick", summary(tab).split_text(" · ").list()[1])
}

test "Blank map only takes up the Street tool once the town is replaced" {
  tab = open_with_two_streets()
  tab.click("Erase")
  tab.click("Blank map")
  tab.click("Keep it")
  expect text_of(tab, ".toolbar [aria-pressed=true]") == "Erase"
  tab.click("Blank map")
  tab.click("Replace it")
  expect summary(tab) == "Your town · 0 segments · 0 m of road"
  expect text_of(tab, ".toolbar [aria-pressed=true]") == "Street"
}

test "the keys reach every answer, and the focus begins on Keep it and goes back afterward" {
  tab = open_with_two_streets()
  drawn = summary(tab)
  tab.press_in("New town", "enter")
  expect tab.is_focused("Keep it")
  tab.press("ctrl+z")
  tab.press("enter")
  expect not is_asking(tab) and summary(tab) == drawn and tab.is_focused("New town")

  for key in ["enter", "tab", "enter"] { tab.press(key) }
  expect is_asking(tab) and tab.downloads().size == 1
  for key in ["tab", "enter"] { tab.press(key) }
  expect shows_generated_town(tab) and tab.is_focused("New town")
}

test "the question fits a phone, however long the town's name, and takes a tap" {
  tab = open_blank_tab()
  tab.add_touch_screen()
  tab.resize(320, 568)
  save_town(tab, Town { name: "Llanfair".repeat(12), segments: [street(0, 0, 100, 0)] })
  tab.visit("/")
  tab.tap("Blank map")
  expect not tab.overflows_horizontally(css("dialog.replace"))
  for box in tab.bounding_boxes(css("dialog.replace, dialog.replace button")) {
    expect box.x >= 0.0 and box.x + box.width <= 320.0
    expect box.y >= 0.0 and box.y + box.height <= 568.0
  }

  tab.tap("Replace it")
  expect summary(tab) == "Your town · 0 segments · 0 m of road"
}

type Route = pasted | dropped | chosen

// A file is called Long.txt.
fn submit(tab: BrowserTab, route: Route, coordinates: Str) {
  if route == :pasted { return paste(tab, coordinates) }
  tab.add_file("Long.txt", "text/plain", coordinates.bytes)
  tab.click("Paste coordinates")
  if route == :dropped {
    tab.drop_files("Coordinates", ["Long.txt"])
  } else {
    tab.type(css("input[type=file]"), "Long.txt")
  }
}

test "a paste or a file asks about a town that's been erased from, which can be downloaded first" {
  set_time_limit(2m)
  route = each(Route.all)
  tab = open_with("0,0 100,0\n0,0 0,100")
  tab.click("Erase")
  map = stage_layout(tab).frame()
  drag(tab, map.center(), map.center() - Vector { x: map.height / 2.0 })
  submit(tab, route, "0,0 300,0")
  expect asks_about(tab, "Pasted map", "1 segment")

  tab.click("Download")
  [file] = tab.downloads() else panic("one download")
  expect file.name == "Pasted map.txt"
  expect file.text() == "# Pasted map, in meters east and north\n# Latitude 41\n0,0 100,0\n"
  expect is_asking(tab)

  tab.click("Replace it")
  name = if route == :pasted { "Pasted map" } else { "Long" }
  expect summary(tab) == "{name} · 1 segment · 300 m of road"
  expect tab.count(css("dialog[open]")) == 0 and tab.is_focused("Paste coordinates")
  tab.click("Undo")
  expect summary(tab) == "Pasted map · 1 segment · 100 m of road"
}

test "unreadable text is refused with no question, and Keep it leaves text in its box" {
  tab = open_with_two_streets()
  drawn = summary(tab)
  tab.add_file("Bad.txt", "text/plain", "0,0 xyz".bytes)
  tab.click("Paste coordinates")
  tab.drop_files("Coordinates", ["Bad.txt"])
  expect text_of(tab, "#preview") == "Line 1: “xyz” isn't a number." and not is_asking(tab)
  tab.paste("Coordinates", "0,0 abc")
  expect text_of(tab, "#preview") == "Line 1: “abc” isn't a number."
  expect tab.is_disabled("Show this map") and not is_asking(tab)

  tab.type("Coordinates", "0,0 300,0")
  tab.click("Show this map")
  tab.click("Keep it")
  expect not is_asking(tab) and summary(tab) == drawn
  expect tab.value("Coordinates") == "0,0 300,0" and tab.is_focused("Show this map")
}

test "Keep it and Escape leave the town, its saved copy, Undo and Redo as they were" {
  set_time_limit(2m)
  is_escaped = each(false, true)
  tab = open_with_two_streets()
  tab.click("Undo")
  (drawn, saved) = (summary(tab), saved_text(tab))
  for way in ["New town", "Blank map", "pasted", "dropped", "chosen"] {
    route = Route.from_name(way)
    if route is some(by) { submit(tab, by, "0,0 300,0") } else { tab.click(way) }
    expect tab.is_focused("Keep it")
    if is_escaped { tab.press("escape") } else { tab.click("Keep it") }
    if route is not none { tab.click("Cancel") }
    expect not is_asking(tab) and (summary(tab), saved_text(tab)) == (drawn, saved)
  }

  tab.click("Redo")
  expect summary(tab).starts_with("Your town · 2 segments ·")
  for _ in 0..3 { tab.click("Undo") }
  expect summary(tab).starts_with("Quillwick") and tab.is_disabled("Undo")
}

test "a tiny file can be chosen again after Keep it, and is only warned of once it opens" {
  tab = open_with_two_streets()
  submit(tab, :chosen, "10,60 10.02,60")
  tab.click("Keep it")
  expect not tab.screen().contains("That's tiny.")
  tab.type(css("input[type=file]"), "Long.txt")
  tab.click("Replace it")
  expect tab.screen().contains("That's tiny.")
}

test "a town's own download replaces it like any other file" {
  tab = open_with_two_streets()
  tab.add_file("Your town.txt", "text/plain", download(tab).bytes)
  tab.click("Paste coordinates")
  tab.drop_files("Coordinates", ["Your town.txt"])
  tab.click("Replace it")
  tab.click("New town")
  expect shows_generated_town(tab)
  for _ in 0..2 { tab.click("Undo") }
  tab.click("New town")
  expect asks_about(tab, "Your town", "2 segments")
}

test "a stroke that's in progress doesn't land behind the question" {
  tab = open_with_two_streets()
  drawn = summary(tab)
  begin_drag(tab, Vector { x: 200.0, y: 100.0 }, Vector { x: 300.0, y: 100.0 })
  tab.press_in("New town", "enter")
  tab.pointer_up()
  expect is_asking(tab) and summary(tab) == drawn
}

test "a full map is asked about only once a stroke has really changed it" {
  set_time_limit(3m)
  zigzag = List.filled_by(20_001, i => "{i},{i % 2}").join(" ")
  tab = open_with(zigzag)
  tab.set_frame_rate(1)
  stroke(tab, "Street", down: 40.0)
  expect tab.is_visible("A map can hold at most 20,000 segments.")
  submit(tab, :dropped, zigzag)
  expect summary(tab).starts_with("Long · 20,000 segments ·") and not is_asking(tab)

  stroke(tab, "Erase")
  erased = summary(tab)
  submit(tab, :dropped, zigzag)
  expect asks_about(tab, "Long", erased.split_text(" · ").list()[1])
  tab.click("Replace it")
  expect summary(tab).starts_with("Long · 20,000 segments ·") and summary(tab) != erased
}
