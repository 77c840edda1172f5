// Renaming and removing districts, and keeping them with the town.
import test_tabs { BrowserTab, open_tab }
import ./helpers/canvas { from_middle }
import ./helpers/maps { mill, nested }
import ./helpers/screen { rows, studied, text_of }
import ./helpers/steps { download, drag, open_with, paste, press_on_map, rename, study, tap_at }

with test_tabs

fn names(tab: BrowserTab) -> Text { text_of(tab, ".study strong") }

// This leaves the town as it was, if it's handmade.
fn new_town_asks(tab: BrowserTab) -> Bool {
  tab.click("New town")
  if not tab.is_visible("Keep it") { return false }
  tab.click("Keep it")
  true
}

test "removing the studied district goes back to Whole town, and can be undone" {
  tab = open_with(nested)
  study(tab, "Small")
  tab.click("Remove Small")
  expect studied(tab) == "Whole town" and rows(tab)[1] == "Big: 300 m · 75% · 1 segment"
  expect new_town_asks(tab)
  tab.click("Undo")
  expect studied(tab) == "Whole town" and rows(tab)[2] == "Small: 100 m · 25% · 1 segment"
  expect not new_town_asks(tab)
}

test "a district stays studied as it's renamed, and as others come and go, in any tab" {
  tab = open_with(nested)
  study(tab, "Small")
  editor = if each(false, true) { open_tab("/") } else { tab }
  editor.click("Remove Big")
  expect studied(tab) == "Small"
  rename(editor, "Small", " Little ")
  expect studied(tab) == "Little"
  for _ in 0..2 { editor.click("Undo") }

  expect studied(tab) == "Small" and rows(tab).size == 5
}

test "a twin with the same outline doesn't take a removed district's place" {
  tab = open_with("{mill}\nDistrict Twin: 50,-50 150,-50 150,50 50,50")
  study(tab, "Mill")
  tab.click("Remove Mill")
  expect studied(tab) == "Whole town" and rows(tab)[1] == "Twin: 200 m · 40% · 2 segments"
}

test "the rest's row goes with the last district" {
  tab = open_with(mill)
  study(tab, "The rest")
  tab.click("Remove Mill")
  expect rows(tab).is_empty() and text_of(tab, ".amount").starts_with("500 m")
  tab.press("ctrl+z")
  expect studied(tab) == "Whole town"
}

test "a name that's blank, too long or taken is refused, and the same name is no change" {
  tab = open_with(nested)
  tab.reload()
  tab.set_frame_rate(1)
  for (name, reason) in [
    (" ", "a name has 1 to 30 characters."),
    ("0123456789012345678901234567890", "a name has 1 to 30 characters."),
    ("Big ", "another district has that name."),
  ] {
    rename(tab, "Tip", name)
    expect text_of(tab, "dialog .danger") == "That's refused: {reason}"
    tab.click("Cancel")
  }

  tab.click("Rename Tip")
  tab.press("backspace")
  expect tab.value("Name") == ""
  tab.type("Name", "Tip")
  tab.click("Rename")
  expect tab.is_disabled("Undo") and tab.is_focused("Rename Tip")
  rename(tab, "Tip", "big")
  expect names(tab) == "Whole town | Big | Small | big | The rest" and new_town_asks(tab)
}

test "a renaming follows its district while another tab changes the list" {
  (tab, second) = (open_with(nested), open_tab("/"))
  tab.click("Rename Small")
  second.click("Remove Big")
  tab.type("Name", "Little")
  tab.press("enter")
  expect names(second) == "Whole town | Little | Tip | The rest"

  tab.click("Rename Little")
  second.click("Remove Little")
  second.click("Undo")
  expect not tab.is_visible("Name")
}

test "a first visit's districts are numbered, shared, saved and downloaded" {
  set_time_limit(2m)
  tab = open_tab("/")
  tab.set_frame_rate(2)
  tab.click("District")
  tap_at(tab, from_middle(tab, [(-150, -90), (-50, -90), (-50, 20), (-150, 20), (-150, -90)]))
  press_on_map(tab, "enter right right enter up up enter left left down down enter")
  expect names(tab) == "Whole town | District 1 | District 2 | The rest"
  expect studied(tab) == "District 2"

  rename(tab, "District 1", "St. Mary's: #2")
  expect studied(tab) == "District 2"

  // The third is south of the town, and 80 pixels wide. The street reaches 40 pixels into it.
  press_on_map(
    tab,
    "down ".repeat(9) + "enter right right enter down enter left left enter up enter",
  )
  expect rows(tab)[3] == "District 1: 0 m · 0% · 0 segments"
  tab.click("Street")
  ends = from_middle(tab, [(-60, 20), (40, 20)])
  drag(tab, ends[0], ends[1])
  numbers = download(tab)
    .lines()[1826]
    .replace(",", " ")
    .words()
    .list()
    .map(n => n.to_float() else panic("a number"))
  expect rows(tab)[3]
    == "District 1: {(0.4 * (numbers[2] - numbers[0])).round()} m · <1% · 1 segment"

  listed = rows(tab)
  expect rows(open_tab("/")) == listed
  tab.reload()
  expect rows(tab) == listed and studied(tab) == "Whole town" and new_town_asks(tab)
  elsewhere = open_tab("/", browser: "another")
  paste(elsewhere, download(tab))
  expect rows(elsewhere) == listed
}
