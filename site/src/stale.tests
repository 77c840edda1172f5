// A tab that hasn't taken up what another has saved, since its own save failed or it wasn't told.
import test_tabs { BrowserTab, open_tab }
import ./visit { open_with, stroke, text_of }

with test_tabs

fn summary(tab: BrowserTab) -> Text { text_of(tab, "#summary") }

// Its town has two streets, and only the pasted one is saved.
fn open_with_unsaved_street() -> BrowserTab {
  tab = open_with("0,0 100,0")
  tab.set_frame_rate(4)
  tab.set_storage_full(true)
  stroke(tab, "Street", down: 40.0)
  tab.set_storage_full(false)
  tab
}

fn draw_patch_in_another_tab() {
  other = open_tab("/")
  other.set_frame_rate(4)
  other.click("Blank map")
  stroke(other, "Blocks")
  other.close()
}

test "a tab whose save failed takes up another's drawing, and offers its own back" {
  tab = open_with_unsaved_street()
  own = summary(tab)
  draw_patch_in_another_tab()
  stroke(tab, "Street", down: 120.0)
  expect summary(tab).starts_with("Your town · 25 segments ·")
  expect tab.is_visible("Another tab has changed or replaced “Pasted map”.")
  if each(false, true) {
    tab.click("Bring it back")
    tab.click("Replace it")
    tab.reload()
    expect summary(tab) == own
  } else {
    tab.reload()
    expect summary(tab).starts_with("Your town · 25 segments ·")
  }
}
