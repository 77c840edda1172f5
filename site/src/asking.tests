// The question before a handmade town is replaced.
import test_tabs { BrowserTab, css, open_blank_tab, open_tab }
import ./visit { open_with, paste, stroke, text_of }

with test_tabs

fn is_asking(tab: BrowserTab) -> Bool { tab.is_visible("Replace it") }
fn summary(tab: BrowserTab) -> Text { text_of(tab, "#summary") }

fn shows_generated_town(tab: BrowserTab) -> Bool {
  not is_asking(tab) and summary(tab).cut(' ').0 is not "Your" | "Pasted"
}

fn asks_about(tab: BrowserTab, name: Str, segments: Str) -> Bool {
  text_of(tab, "dialog.replace :is(h2, p)")
    .starts_with("Replace “{name}”? | It's handmade, and has {segments}.")
}

fn open_with_two_streets() -> BrowserTab {
  tab = open_tab("/")
  tab.set_frame_rate(4)
  tab.click("Blank map")
  stroke(tab, "Street")
  stroke(tab, "Street", down: 40.0)
  tab
}

test "New town asks about two drawn streets, and Escape keeps them" {
  tab = open_with_two_streets()
  tab.click("New town")
  expect asks_about(tab, "Your town", "2 segments")
  tab.press("escape")
  expect not is_asking(tab) and summary(tab).starts_with("Your town · 2 segments ·")
  tab.click("Undo")
  expect summary(tab).starts_with("Your town · 1 segment ·")
}

test "it asks after a reload, and again once Undo has brought the town back" {
  tab = open_with_two_streets()
  drawn = summary(tab)
  tab.reload()
  tab.click("New town")
  tab.click("Replace it")
  expect shows_generated_town(tab)
  first = summary(tab)
  tab.click("New town")
  expect shows_generated_town(tab) and summary(tab) != first
  for _ in 0..2 { tab.click("Undo") }
  expect summary(tab) == drawn
  tab.click("Blank map")
  expect asks_about(tab, "Your town", "2 segments")
}

test "nothing asks while no stroke has been made" {
  set_time_limit(2m)
  tab = open_tab("/")
  tab.set_frame_rate(1)
  for button in ["New town", "Reverse all", "Cut all in two"] { tab.click(button) }
  tab.type("Latitude", "60")
  tab.press("enter")
  tab.reload()
  before = summary(tab)
  tab.click("New town")
  expect shows_generated_town(tab) and summary(tab) != before
  paste(tab, "0,0 100,0")
  expect summary(tab) == "Pasted map · 1 segment · 100 m of road"
  tab.click("Blank map")
  expect summary(tab) == "Your town · 0 segments · 0 m of road"
  tab.click("New town")
  expect shows_generated_town(tab)
}

test "nothing asks once the only stroke is undone, or the only street erased" {
  tab = open_with("0,0 100,0")
  tab.set_frame_rate(4)
  stroke(tab, "Street", down: 40.0)
  expect summary(tab).starts_with("Pasted map · 2 segments ·")
  tab.click("Undo")
  tab.click("New town")
  expect shows_generated_town(tab)

  tab.click("Blank map")
  stroke(tab, "Street")
  expect summary(tab).starts_with("Your town · 1 segment ·")
  stroke(tab, "Erase")
  tab.click("New town")
  expect shows_generated_town(tab)
}

test "a generated town that's been drawn on is asked about by its own name" {
  tab = open_tab("/")
  tab.set_frame_rate(4)
  stroke(tab, "Street")
  tab.click("Blank map")
  expect asks_about(tab, "Quillwick", summary(tab).split_text(" · ").list()[1])
}

test "Blank map only takes up the Street tool once the town is replaced" {
  tab = open_with_two_streets()
  tab.click("Erase")
  tab.click("Blank map")
  tab.click("Keep it")
  expect text_of(tab, ".toolbar [aria-pressed=true]") == "Erase"
  tab.click("Blank map")
  tab.click("Replace it")
  expect summary(tab) == "Your town · 0 segments · 0 m of road"
  expect text_of(tab, ".toolbar [aria-pressed=true]") == "Street"
}

test "the keys reach every answer, and the focus begins on Keep it and goes back afterward" {
  tab = open_with_two_streets()
  drawn = summary(tab)
  tab.press_in("New town", "enter")
  expect tab.is_focused("Keep it")
  tab.press("ctrl+z")
  tab.press("enter")
  expect not is_asking(tab) and summary(tab) == drawn and tab.is_focused("New town")

  for key in ["enter", "tab", "enter"] { tab.press(key) }
  expect is_asking(tab) and tab.downloads().size == 1
  for key in ["tab", "enter"] { tab.press(key) }
  expect shows_generated_town(tab) and tab.is_focused("New town")
}

test "the question fits a phone, however long the town's name, and takes a tap" {
  tab = open_blank_tab()
  tab.add_touch_screen()
  tab.resize(320, 568)
  street = `{"from":{"x":0,"y":0},"to":{"x":100000000,"y":0}}`
  tab.store(:local, "town", "\{\"name\":\"{"Llanfair".repeat(12)}\",\"segments\":[{street}]}")
  tab.visit("/")
  tab.tap("Blank map")
  expect not tab.overflows_horizontally(css("dialog.replace"))
  for box in tab.bounding_boxes(css("dialog.replace, dialog.replace button")) {
    expect box.x >= 0.0 and box.x + box.width <= 320.0
    expect box.y >= 0.0 and box.y + box.height <= 568.0
  }

  tab.tap("Replace it")
  expect summary(tab) == "Your town · 0 segments · 0 m of road"
}
