// Whose town wins when there are several tabs, and how the loser's is offered back.
import json
import test_tabs { BrowserTab, css, open_blank_tab, open_tab, wait }
import ./helpers/canvas { from_middle }
import ./helpers/maps { two_grids, two_grids_summary }
import ./helpers/saves { save_town, saved_text, saved_town }
import ./helpers/screen { asks_about, is_asking, shows_generated_town, summary }
import ./helpers/steps {
  click_at, open_blank_map, open_with, open_with_two_streets, paste, press_on_map, rename,
  set_latitude, stroke,
}
import ./rules/samples { corners, street }
import ./towns/district { District }
import ./towns/town { Town }

with test_tabs

test "a second tab's town is taken up, and Undo can't erase it" {
  first = open_with("0,0 5,5")
  second = open_tab("/")
  paste(second, two_grids)
  expect summary(first) == two_grids_summary and first.is_disabled("Undo")
}

test "a town that a second tab replaces can be brought back" {
  first = open_with(two_grids)
  second = open_tab("/")
  second.click("New town")
  second.close()
  expect summary(first) != two_grids_summary
  first.click("Bring it back")
  first.reload()
  expect summary(first) == two_grids_summary
}

type Origin = made_here | reloaded | unsaved | made_since_an_offer

test "however a tab came by its town, and whatever the other does, neither's work is lost" {
  set_time_limit(2m)
  origin = each(Origin.all)
  (first, second) = (open_with("0,0 1,0"), open_tab("/"))
  for tab in [first, second] { tab.set_frame_rate(1) }
  if origin == :made_since_an_offer { paste(second, "0,0 2,0") }
  first.set_storage_full(origin == :unsaved)
  paste(first, two_grids)
  first.set_storage_full(false)
  if origin == :reloaded { first.reload() }

  second.click("Blank map")
  paste(second, "0,0 3,0")
  wait(1h)
  theirs = "Pasted map · 1 segment · 3 m of road"
  if origin == :unsaved {
    // It keeps its town, which is saved with its next change.
    expect summary(first) == two_grids_summary
    first.click("Reverse all")
  } else {
    expect summary(first) == theirs
    first.click("Bring it back")
  }

  expect (summary(first), summary(second)) == (two_grids_summary, two_grids_summary)
  second.click("Bring it back")
  expect (summary(first), summary(second)) == (theirs, theirs)
}

test "a patch that the keys laid in one tab is asked about in another" {
  (first, second) = (open_tab("/"), open_tab("/"))
  for tab in [first, second] { tab.set_frame_rate(4) }
  for button in ["Blank map", "Blocks"] { first.click(button) }
  press_on_map(first, "enter right right enter")
  patch = summary(first)
  expect patch.starts_with("Your town · 24 segments ·")

  for button in ["Reverse all", "New town"] { second.click(button) }
  expect asks_about(second, "Your town", "24 segments") and not is_asking(first)
  second.click("Keep it")
  expect (summary(first), summary(second)) == (patch, patch)
}

test "when two tabs ask at once, one's answer withdraws the other's question" {
  first = open_with_two_streets()
  drawn = summary(first)
  second = open_tab("/")
  paste(first, "0,0 300,0")
  second.click("Blank map")
  expect is_asking(first) and is_asking(second)
  second.click("Replace it")
  expect not is_asking(first) and summary(first) == "Your town · 0 segments · 0 m of road"
  expect first.value("Coordinates") == "0,0 300,0"

  first.click("Cancel")
  first.click("Bring it back")
  expect (summary(first), summary(second)) == (drawn, drawn)
  first.click("New town")
  expect asks_about(first, "Your town", "2 segments")
}

test "a question is withdrawn when another tab draws, and gives way to Bring it back's" {
  first = open_with_two_streets()
  second = open_tab("/")
  second.click("New town")
  stroke(first, "Street", down: 80.0)
  expect not is_asking(second) and summary(second).starts_with("Your town · 3 segments ·")
  second.click("New town")
  expect asks_about(second, "Your town", "3 segments")

  second.click("Bring it back")
  expect asks_about(second, "Your town", "3 segments")
  second.click("Replace it")
  expect not is_asking(second) and summary(second).starts_with("Your town · 2 segments ·")
}

fn draw_patch_in_another_tab() {
  other = open_blank_map()
  other.set_frame_rate(4)
  stroke(other, "Blocks")
  other.close()
}

// An idle tab on Quillwick, after another has drawn a patch of blocks and closed.
fn left_idle() -> BrowserTab {
  idle = open_tab("/")
  idle.set_frame_rate(4)
  draw_patch_in_another_tab()
  idle
}

test "Bring it back asks about a handmade town, and is still on offer when that's kept" {
  tab = left_idle()
  (patch, saved) = (summary(tab), saved_text(tab))
  for is_escaped in [false, true] {
    tab.click("Bring it back")
    expect asks_about(tab, "Your town", "24 segments")
    if is_escaped { tab.press("escape") } else { tab.click("Keep it") }
    expect not is_asking(tab) and (summary(tab), saved_text(tab)) == (patch, saved)
    expect tab.is_visible("Bring it back") and tab.is_disabled("Undo")
  }

  tab.click("Bring it back")
  tab.click("Replace it")
  expect summary(tab).starts_with("Quillwick") and not tab.is_visible("Bring it back")
  tab.click("Undo")
  expect not is_asking(tab) and (summary(tab), saved_text(tab)) == (patch, saved)
  tab.click("Redo")
  expect not is_asking(tab) and summary(tab).starts_with("Quillwick")
}

test "the keys reach Bring it back again after Keep it" {
  tab = left_idle()
  tab.focus("New town")
  for key in ["f8", "enter"] { tab.press(key) }
  expect tab.is_focused("Keep it")
  tab.press("enter")
  expect tab.is_focused("New town")
  for key in ["f8", "enter", "tab", "tab", "enter"] { tab.press(key) }
  expect summary(tab).starts_with("Quillwick")
}

test "Bring it back's question is withdrawn when another tab draws, and the offer stays" {
  (tab, other) = (left_idle(), open_tab("/"))
  tab.click("Bring it back")
  stroke(other, "Street", down: 80.0)
  expect not is_asking(tab) and summary(tab).starts_with("Your town · 25 segments ·")
  tab.click("Bring it back")
  expect asks_about(tab, "Your town", "25 segments")
  tab.click("Replace it")
  expect summary(tab).starts_with("Quillwick") and summary(other) == summary(tab)
}

test "Bring it back doesn't ask about a generated town" {
  tab = open_with("0,0 300,0")
  open_tab("/").click("New town")
  tab.click("Bring it back")
  expect not is_asking(tab) and summary(tab) == "Pasted map · 1 segment · 300 m of road"
}

// From here on, a tab is behind another, since its own save failed or it wasn't told.

// Its town has two streets, and only the pasted one is saved.
fn open_with_unsaved_street() -> BrowserTab {
  tab = open_with("0,0 100,0")
  tab.set_frame_rate(4)
  tab.set_storage_full(true)
  stroke(tab, "Street", down: 40.0)
  tab.set_storage_full(false)
  tab
}

test "a tab whose save failed takes up another's drawing, and offers its own back" {
  tab = open_with_unsaved_street()
  own = summary(tab)
  draw_patch_in_another_tab()
  stroke(tab, "Street", down: 120.0)
  expect summary(tab).starts_with("Your town · 25 segments ·")
  expect tab.is_visible("Another tab has changed or replaced “Pasted map”.")
  if each(false, true) {
    tab.click("Bring it back")
    tab.click("Replace it")
    tab.reload()
    expect summary(tab) == own
  } else {
    tab.reload()
    expect summary(tab).starts_with("Your town · 25 segments ·")
  }
}

test "a drawing that was never saved stays on offer, whatever both tabs go on to do" {
  tab = open_with_unsaved_street()
  own = summary(tab)
  draw_patch_in_another_tab()
  other = open_tab("/")
  stroke(other, "Street", down: 80.0)
  expect tab.count("Bring it back") == 1
  stroke(tab, "Street", down: 120.0)
  stroke(other, "Street", down: 160.0)
  expect tab.is_visible("Another tab has changed or replaced “Your town”.")

  // The older offer is below the newer.
  tab.click(css("[data-kind] ~ [data-kind] button", text: "Bring it back"))
  tab.click("Replace it")
  expect (summary(tab), summary(other)) == (own, own)
}

test "once it has taken up a drawing, it follows the other tab like any other" {
  tab = open_with_unsaved_street()
  draw_patch_in_another_tab()
  other = open_tab("/")
  paste(other, "0,0 300,0")
  other.click("Replace it")
  expect summary(tab) == "Pasted map · 1 segment · 300 m of road"
}

test "a tab that slept through another's drawing still asks" {
  tab = open_with("0,0 100,0")
  drawn = Town { name: "Your town", segments: [street(0, 0, 0, 5)], is_handmade: true }
  tab.hide()
  save_town(tab, drawn, is_heard: false)
  tab.show()
  tab.click("New town")
  expect asks_about(tab, "Your town", "1 segment")

  // Nor does its answer count for a town that it hasn't shown.
  newer = Town { ..drawn, segments: [street(0, 0, 0, 7)] }
  save_town(tab, newer, is_heard: false)
  tab.click("Replace it")
  expect summary(tab) == "Your town · 1 segment · 7 m of road"
  expect saved_text(tab) == json.encode(newer)
}

test "a handmade town that couldn't be saved is asked about too" {
  tab = open_with_unsaved_street()
  if each(false, true) { paste(open_tab("/"), "0,0 300,0") }
  tab.click("New town")
  expect asks_about(tab, "Pasted map", "2 segments")
  tab.click("Replace it")
  expect shows_generated_town(tab)
}

// Every way that a tab has of changing its town.
type Step =
  | stroke(tool: Text)
  | outline
  | rename
  | latitude
  | paste
  | keys(Text)
  | press(button: Text)

const every_step: List<Step> = [
  :stroke("Street"),
  :stroke("Blocks"),
  :stroke("Erase"),
  :outline,
  :rename,
  :latitude,
  :paste,
  :keys("ctrl+z"),
  :keys("ctrl+shift+z"),
  :press("Remove Mill"),
  :press("Reverse all"),
  :press("Cut all in two"),
  :press("New town"),
  :press("Blank map"),
]

fn take_step(tab: BrowserTab, step: Step) {
  match step {
    :stroke(tool) => stroke(tab, tool)
    :outline => {
      tab.click("District")
      click_at(tab, from_middle(tab, [(60, 0), (160, 0), (60, 80), (60, 0)]))
    }
    :rename => { rename(tab, "Mill", "Forge") }
    :latitude => set_latitude(tab, "70")
    :paste => paste(tab, "0,0 300,0")
    :keys(keys) => tab.press_in("Street", keys)
    :press(button) => tab.click(button)
  }
}

// An eraser across the middle of the map takes just one of its streets.
fn drawing_named(name: Str) -> Town {
  Town {
    name,
    segments: [street(0, -100, 0, 100), street(-100, 100, 100, 100)],
    districts: [District { name: "Mill", outline: corners([(-90, 0), (-50, 0), (-90, 40)]) }],
  }
}

test "whatever a tab does next, another's drawing stays saved, and its own is on offer" {
  set_time_limit(4m)
  (has_failed, is_heard) = each((true, true), (true, false), (false, false))
  tab = open_blank_tab()
  for step in every_step {
    save_town(tab, drawing_named("Ours"))
    tab.visit("/")
    tab.set_frame_rate(1)

    // This leaves a step to undo, and one to redo.
    tab.set_storage_full(has_failed)
    for latitude in ["50", "60"] { set_latitude(tab, latitude) }
    tab.press_in("Street", "ctrl+z")
    tab.set_storage_full(false)

    save_town(tab, drawing_named("Theirs"), is_heard: is_heard)
    take_step(tab, step)
    is_offered = tab.is_visible("Another tab has changed or replaced “Ours”.")
    expect (step, saved_town(tab).name, is_offered) == (step, "Theirs", true)
    expect summary(tab).starts_with("Theirs ·")
  }
}

test "the stroke that finds another's drawing is in the town that's offered back" {
  tab = open_with("0,0 100,0")
  save_town(tab, drawing_named("Theirs"), is_heard: false)
  stroke(tab, "Street", down: 40.0)
  tab.click("Bring it back")
  tab.click("Replace it")
  expect summary(tab).starts_with("Pasted map · 2 segments ·")
}

test "Bring it back doesn't save over a drawing that the tab wasn't told of" {
  tab = open_with("0,0 100,0")
  paste(open_tab("/"), "0,0 300,0")
  is_drawn_on = each(false, true)
  if is_drawn_on { stroke(tab, "Street", down: 40.0) }
  save_town(tab, drawing_named("Theirs"), is_heard: false)
  tab.click("Bring it back")
  expect saved_town(tab).name == "Theirs" and summary(tab).starts_with("Theirs ·")

  // As when it's told, a town that it has changed since takes over the offer.
  if is_drawn_on { tab.click("Bring it back") }
  tab.click("Replace it")
  expect summary(tab).starts_with("Pasted map · {if is_drawn_on { 2 } else { 1 }} segment")
}
