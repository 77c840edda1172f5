// What the page's controls do with the town. Their changes are saved by safekeeping.stet.
import browser
import widgets/toasts
import ../rules/almanac { Latitude }
import ../rules/segment { Segment }
import ../towns/coordinates { write_town }
import ../towns/district { Districts }
import ../towns/patchwork
import ../towns/study { Row }
import ../towns/town { Town, max_segments }
import ./atlas
import ./flourish
import ./history { Snapshot }
import ./playback
import ./safekeeping
import ./viewport

pub action generate() {
  skip if running

  await safekeeping.replace_town(patchwork.generate(Random.below(1_000_000_000)))
}

// Returns whether the change was made. It isn't if the map has no room, or another tab's town wins.
pub fn set_segments(segments: List<Segment>, is_by_hand: Bool = false) -> ignorable Bool {
  if segments.size > max_segments {
    toasts.show("A map can hold at most {max_segments.with_commas()} segments.", kind: :warning)
    return false
  }

  winner = safekeeping.change(atlas.town.with_segments(segments, is_by_hand))
  if winner == :other_tab { return false }
  playback.finish()
  true
}

// Returns whether the change was made.
pub fn set_districts(districts: Districts) -> ignorable Bool {
  safekeeping.change(atlas.town.with_districts(districts)) == :this_tab
}

pub fn set_latitude(latitude: Latitude) { _ = safekeeping.change(Town { ..atlas.town, latitude }) }

// This changes nothing in the town, so it isn't a step to undo.
pub fn study(row: Row) {
  atlas.study(row)
  flourish.stop()
  if atlas.studied_total.count == 0 { playback.finish() }
}

pub fn undo() {
  if history.step_back() is some(snapshot) { restore(snapshot) }
}

pub fn redo() {
  if history.step_forward() is some(snapshot) { restore(snapshot) }
}

fn restore(snapshot: Snapshot) {
  if safekeeping.set_town(snapshot.town) == :other_tab { return }
  flourish.stop()
  viewport.set_camera(snapshot.camera)
  playback.finish()
}

pub fn download() {
  Files.download(File([write_town(atlas.town)], "{atlas.town.name}.txt"))
}
