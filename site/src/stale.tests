// A tab that hasn't taken up what another has saved, since its own save failed or it wasn't told.
import test_tabs { BrowserTab, css, open_blank_tab, open_tab }
import ./helpers/canvas { from_middle }
import ./helpers/saves { save_town, saved_town }
import ./helpers/screen { summary }
import ./helpers/steps { click_at, open_blank_map, open_with, paste, rename, set_latitude, stroke }
import ./rules/samples { corners, street }
import ./towns/district { District }
import ./towns/town { Town }

with test_tabs

// Its town has two streets, and only the pasted one is saved.
fn open_with_unsaved_street() -> BrowserTab {
  tab = open_with("0,0 100,0")
  tab.set_frame_rate(4)
  tab.set_storage_full(true)
  stroke(tab, "Street", down: 40.0)
  tab.set_storage_full(false)
  tab
}

fn draw_patch_in_another_tab() {
  other = open_blank_map()
  other.set_frame_rate(4)
  stroke(other, "Blocks")
  other.close()
}

test "a tab whose save failed takes up another's drawing, and offers its own back" {
  tab = open_with_unsaved_street()
  own = summary(tab)
  draw_patch_in_another_tab()
  stroke(tab, "Street", down: 120.0)
  expect summary(tab).starts_with("Your town · 25 segments ·")
  expect tab.is_visible("Another tab has changed or replaced “Pasted map”.")
  if each(false, true) {
    tab.click("Bring it back")
    tab.click("Replace it")
    tab.reload()
    expect summary(tab) == own
  } else {
    tab.reload()
    expect summary(tab).starts_with("Your town · 25 segments ·")
  }
}

test "a drawing that was never saved stays on offer, whatever both tabs go on to do" {
  tab = open_with_unsaved_street()
  own = summary(tab)
  draw_patch_in_another_tab()
  other = open_tab("/")
  stroke(other, "Street", down: 80.0)
  expect tab.count("Bring it back") == 1
  stroke(tab, "Street", down: 120.0)
  stroke(other, "Street", down: 160.0)
  expect tab.is_visible("Another tab has changed or replaced “Your town”.")

  // The older offer is below the newer.
  tab.click(css("[data-kind] ~ [data-kind] button", text: "Bring it back"))
  tab.click("Replace it")
  expect (summary(tab), summary(other)) == (own, own)
}

test "once it has taken up a drawing, it follows the other tab like any other" {
  tab = open_with_unsaved_street()
  draw_patch_in_another_tab()
  other = open_tab("/")
  paste(other, "0,0 300,0")
  other.click("Replace it")
  expect summary(tab) == "Pasted map · 1 segment · 300 m of road"
}

// Every way that a tab has of changing its town.
type Step =
  | stroke(tool: Text)
  | outline
  | rename
  | latitude
  | paste
  | keys(Text)
  | press(button: Text)

const every_step: List<Step> = [
  :stroke("Street"),
  :stroke("Blocks"),
  :stroke("Erase"),
  :outline,
  :rename,
  :latitude,
  :paste,
  :keys("ctrl+z"),
  :keys("ctrl+shift+z"),
  :press("Remove Mill"),
  :press("Reverse all"),
  :press("Cut all in two"),
  :press("New town"),
  :press("Blank map"),
]

fn take_step(tab: BrowserTab, step: Step) {
  match step {
    :stroke(tool) => stroke(tab, tool)
    :outline => {
      tab.click("District")
      click_at(tab, from_middle(tab, [(60, 0), (160, 0), (60, 80), (60, 0)]))
    }
    :rename => { rename(tab, "Mill", "Forge") }
    :latitude => set_latitude(tab, "70")
    :paste => paste(tab, "0,0 300,0")
    :keys(keys) => tab.press_in("Street", keys)
    :press(button) => tab.click(button)
  }
}

// An eraser across the middle of the map takes just one of its streets.
fn drawing_named(name: Str) -> Town {
  Town {
    name,
    segments: [street(0, -100, 0, 100), street(-100, 100, 100, 100)],
    districts: [District { name: "Mill", outline: corners([(-90, 0), (-50, 0), (-90, 40)]) }],
  }
}

test "whatever a tab does next, another's drawing stays saved, and its own is on offer" {
  set_time_limit(4m)
  (has_failed, is_heard) = each((true, true), (true, false), (false, false))
  tab = open_blank_tab()
  for step in every_step {
    save_town(tab, drawing_named("Ours"))
    tab.visit("/")
    tab.set_frame_rate(1)

    // This leaves a step to undo, and one to redo.
    tab.set_storage_full(has_failed)
    for latitude in ["50", "60"] { set_latitude(tab, latitude) }
    tab.press_in("Street", "ctrl+z")
    tab.set_storage_full(false)

    save_town(tab, drawing_named("Theirs"), is_heard: is_heard)
    take_step(tab, step)
    is_offered = tab.is_visible("Another tab has changed or replaced “Ours”.")
    expect (step, saved_town(tab).name, is_offered) == (step, "Theirs", true)
    expect summary(tab).starts_with("Theirs ·")
  }
}

test "the stroke that finds another's drawing is in the town that's offered back" {
  tab = open_with("0,0 100,0")
  save_town(tab, drawing_named("Theirs"), is_heard: false)
  stroke(tab, "Street", down: 40.0)
  tab.click("Bring it back")
  tab.click("Replace it")
  expect summary(tab).starts_with("Pasted map · 2 segments ·")
}

test "Bring it back doesn't save over a drawing that the tab wasn't told of" {
  tab = open_with("0,0 100,0")
  paste(open_tab("/"), "0,0 300,0")
  is_drawn_on = each(false, true)
  if is_drawn_on { stroke(tab, "Street", down: 40.0) }
  save_town(tab, drawing_named("Theirs"), is_heard: false)
  tab.click("Bring it back")
  expect saved_town(tab).name == "Theirs" and summary(tab).starts_with("Theirs ·")

  // As when it's told, a town that it has changed since takes over the offer.
  if is_drawn_on { tab.click("Bring it back") }
  tab.click("Replace it")
  expect summary(tab).starts_with("Pasted map · {if is_drawn_on { 2 } else { 1 }} segment")
}
