// Reads back what the page says.
import test_tabs { BrowserTab, css }

pub fn text_of(tab: BrowserTab, selector: Str) -> Text { tab.texts(css(selector)).join(" | ") }

// The heading: the town's name, its segments and its road.
pub fn summary(tab: BrowserTab) -> Text { text_of(tab, "#summary") }

pub fn town_name(tab: BrowserTab) -> Text { text_of(tab, "#summary strong") }

pub fn legend(tab: BrowserTab) -> Text { text_of(tab, ".share, .directions, .amount") }

// The list of districts, with a row's name and then its figures.
pub fn rows(tab: BrowserTab) -> List<Text> {
  figures = tab.texts(css(".study small"))
  names = tab.texts(css(".study strong"))
  List.filled_by(names.size, i => "{names[i]}: {figures[i]}")
}

pub fn studied(tab: BrowserTab) -> Text { text_of(tab, `.study[aria-pressed="true"] strong`) }

pub fn is_asking(tab: BrowserTab) -> Bool { tab.is_visible("Replace it") }

pub fn asks_about(tab: BrowserTab, name: Str, segments: Str) -> Bool {
  text_of(tab, "dialog.replace :is(h2, p)")
    .starts_with("Replace “{name}”? | It's handmade, and has {segments}.")
}

pub fn shows_generated_town(tab: BrowserTab) -> Bool {
  not is_asking(tab) and summary(tab).cut(' ').0 is not "Your" | "Pasted"
}
