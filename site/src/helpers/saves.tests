// Reads and writes the town that's saved in the browser. Saves in older formats are in
// saving.tests.
import json
import test_tabs { BrowserTab }
import ../towns/town { Town }

pub fn saved_text(tab: BrowserTab) -> Text? { tab.stored(:local, "town") }

pub fn saved_town(tab: BrowserTab) -> Town {
  json.decode_saved<Town>(saved_text(tab) else panic("a saved town"))
}

// The page takes this for another tab's save. One that isn't heard is one that it slept through.
pub fn save_text(tab: BrowserTab, text: Str, is_heard: Bool = true) {
  tab.store(:local, "town", text, is_heard: is_heard)
}

pub fn save_town(tab: BrowserTab, town: Town, is_heard: Bool = true) {
  save_text(tab, json.encode(town), is_heard: is_heard)
}
