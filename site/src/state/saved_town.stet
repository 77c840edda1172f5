// The town that's saved in the browser, which all tabs share. safekeeping.stet decides when to read
// and write it.
import json
import storage
import ../towns/patchwork
import ../towns/town { Town }

pub const storage_key = "town"
const first_seed = 7

live slot = storage.slot(storage_key, patchwork.generate(first_seed))

// The text that was saved when this tab last looked.
var last_seen = saved_text()

fn saved_text() -> Text? { Storage.get(:local, storage_key) }

pub fn at_start() -> Town { @slot.value }

// Returns false if storage is full or blocked.
pub fn save(town: Town) -> Bool {
  @slot.set(town)
  @last_seen = saved_text()
  not @slot.has_failed
}

// The town that another tab has saved since this one last looked, if there is one.
pub fn look_for_newer() -> Town? {
  text = saved_text()
  if text == @last_seen { return none }
  @last_seen = text
  @slot.read_again()
  if not @slot.has_failed { return @slot.value }

  // A slot takes no value from other tabs once its save has failed.
  if text is some(saved) and json.try_decode<Town>(saved) is some(town) { return town }
  patchwork.generate(first_seed)
}
