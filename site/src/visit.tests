// Steps that the page's tests share.
import test_tabs { BrowserTab, css, open_tab }

pub fn paste(tab: BrowserTab, coordinates: Str) {
  tab.click("Paste coordinates")
  tab.type("Coordinates", coordinates)
  tab.click("Show this map")
}

pub fn open_with(coordinates: Str) -> BrowserTab {
  tab = open_tab("/")
  paste(tab, coordinates)
  tab
}

pub fn text_of(tab: BrowserTab, selector: Str) -> Text { tab.texts(css(selector)).join(" | ") }
