// Every change to the town goes through here, so that it can be undone.
import browser
import extra/undo { History }
import widgets/toasts
import ../picture/camera { Camera }
import ../rules/almanac { Latitude }
import ../rules/segment { Segment }
import ../towns/coordinates { write_town }
import ../towns/district { Districts }
import ../towns/patchwork
import ../towns/study { Row }
import ../towns/town { Town, max_segments }
import ./atlas
import ./flourish
import ./playback
import ./pointing
import ./question
import ./viewport

// Undo also brings back the view, so that what it restores is in sight.
data Snapshot { town: Town, camera: Camera }

var history = History<Snapshot>.new(max_steps: 100)

pub live can_undo = @history.can_undo()
pub live can_redo = @history.can_redo()

fn snapshot() -> Snapshot { Snapshot { town: atlas.town, camera: viewport.camera } }

// Returns false if another tab's drawing is taken up instead, which leaves `town` on offer.
fn change(town: Town) -> ignorable Bool {
  if town.is_same_as(atlas.town) { return true }
  @history.record(snapshot())
  flourish.stop()
  atlas.set_town(town)
}

fn open(town: Town) {
  change(Town { ..town, edition: atlas.town.edition + 1 })
  atlas.study(:whole_town)
  atlas.show_all_families()
  pointing.point_at(none)
  viewport.show_whole_town()
  playback.introduce_town()
}

// Opens a town in place of the one that's open. Returns false if that one is kept instead.
pub fn replace_town(town: Town) -> ignorable Bool {
  atlas.catch_up()
  if atlas.town.has_handiwork() and await question.ask() != :replace { return false }
  open(town)
  true
}

pub action generate() {
  skip if running

  await replace_town(patchwork.generate(Random.below(1_000_000_000)))
}

// Returns false, and says why, if the map has no room for so many, or the change gives way.
pub fn set_segments(segments: List<Segment>, is_by_hand: Bool = false) -> ignorable Bool {
  if segments.size > max_segments {
    toasts.show("A map can hold at most {max_segments.with_commas()} segments.", kind: :warning)
    return false
  }

  if not change(atlas.town.with_segments(segments, is_by_hand)) { return false }
  playback.finish()
  true
}

pub fn set_districts(districts: Districts) -> ignorable Bool {
  change(atlas.town.with_districts(districts))
}

pub fn set_latitude(latitude: Latitude) { change(Town { ..atlas.town, latitude }) }

// This changes nothing in the town, so it isn't a step to undo.
pub fn study(row: Row) {
  atlas.study(row)
  flourish.stop()
  if atlas.studied_total.count == 0 { playback.finish() }
}

pub fn undo() {
  var current = snapshot()
  if @history.undo(edit current) { restore(current) }
}

pub fn redo() {
  var current = snapshot()
  if @history.redo(edit current) { restore(current) }
}

fn restore(earlier: Snapshot) {
  if not atlas.set_town(earlier.town) { return }
  flourish.stop()
  viewport.set_camera(earlier.camera)
  playback.finish()
}

// This is for when another tab has changed the town, whose work Undo would erase.
pub fn start_afresh(replaced: Town, is_only_copy: Bool) {
  // After a run of the other tab's changes, it's the town from before them all that's on offer.
  was_ours = @can_undo or @can_redo or not (offer_back.running or offer_only_copy.running)
  is_blank = replaced.segments.is_empty() and replaced.districts.is_empty()
  if is_only_copy {
    offer_back.stop()
    offer_only_copy(replaced)
  } else if was_ours and not is_blank {
    offer_back(replaced)
  }

  @history.clear()
  viewport.show_whole_town()
  flourish.stop()
  playback.finish()
}

action offer_back(town: Town) {
  restart if running

  await offer(town)
}

// No other tab saw this drawing, so nobody has agreed to lose it, and no later offer takes its
// place.
action offer_only_copy(town: Town) {
  overlap if running

  await offer(town)
}

fn offer(town: Town) {
  notice = "Another tab has changed or replaced “{town.name}”."
  while await toasts.show_with_button(notice, "Bring it back", duration: 0s) {
    // The notice can be pressed while another question is open, and this one takes its place.
    await question.withdraw()

    // The notice has to be gone first, or the focus doesn't go back to where it was.
    await next_draw()
    if await replace_town(town) { return }
  }
}

pub fn download() {
  Files.download(File([write_town(atlas.town)], "{atlas.town.name}.txt"))
}
