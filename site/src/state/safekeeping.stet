// Every change to the open town comes through here, from this tab or another. Three things keep a
// drawing, which is a handmade town with streets, from being lost:
//
// - `set_town` looks before it saves, and gives way to a drawing that this tab hasn't shown.
// - `take_up`, which is how a tab gives way, offers this tab's town back.
// - `replace_town` asks before it replaces a drawing, even for a town that's offered back.
import storage
import widgets/toasts
import ../towns/town { Town }
import ./atlas
import ./flourish
import ./history
import ./playback
import ./pointing
import ./question
import ./saved_town
import ./viewport

// Whose town is open, once this tab has looked at what's saved.
pub type Winner = this_tab | other_tab

// The open town is unsaved on its way to being saved, and after that has failed.
var is_unsaved = false

live other_tabs = storage.watch(saved_town.storage_key, on.outside_change: catch_up())

// Shows a town and saves it, with no step to undo.
pub fn set_town(town: Town) -> Winner {
  // The change is made before looking, so that it's treated like any other unsaved work: it gives
  // way only to a drawing, and is then in the town that's offered back.
  atlas.show(town)
  @is_unsaved = true
  if catch_up() == :other_tab { return :other_tab }
  @is_unsaved = not saved_town.save(town)
  :this_tab
}

// The same, as a step that can be undone.
pub fn change(town: Town) -> Winner {
  if town.is_same_as(atlas.town) { return :this_tab }
  history.record()
  flourish.stop()
  set_town(town)
}

// Opens a town in place of the one that's open. Returns false if that one is kept instead.
pub fn replace_town(town: Town) -> ignorable Bool {
  catch_up()
  if atlas.town.has_handiwork() and not await agrees_to_replace() { return false }

  // This tab has just caught up, so another can only win by saving at this very moment. What
  // follows suits that one's town too.
  _ = change(Town { ..town, edition: atlas.town.edition + 1 })
  atlas.study(:whole_town)
  atlas.show_all_families()
  pointing.point_at(none)
  viewport.show_whole_town()
  playback.introduce_town()
  true
}

// An answer is only good for the town that the question named, which another tab may have changed.
fn agrees_to_replace() -> Bool {
  named = copy atlas.town
  answer = await question.ask_about(named)
  catch_up()
  answer == :replace and atlas.town == named
}

// Takes up what another tab has saved, even if this one was frozen and didn't hear of it. A town
// that's unsaved only gives way to a drawing.
fn catch_up() -> ignorable Winner {
  theirs = saved_town.look_for_newer() else return :this_tab
  if @is_unsaved and not theirs.has_handiwork() { return :this_tab }
  take_up(theirs)
  :other_tab
}

fn take_up(theirs: Town) {
  offer_open_town()
  atlas.show(theirs)
  @is_unsaved = false

  // Undo would erase the other tab's work.
  history.clear()
  viewport.show_whole_town()
  flourish.stop()
  playback.finish()
}

fn offer_open_town() {
  ours = copy atlas.town
  if @is_unsaved and ours.has_handiwork() {
    offer_back.stop()
    return offer_only_copy(ours)
  }

  // After a run of the other tab's changes, it's the town from before them all that's on offer.
  has_offer = offer_back.running or offer_only_copy.running
  was_changed_here = history.can_undo or history.can_redo
  is_blank = ours.segments.is_empty() and ours.districts.is_empty()
  if (was_changed_here or not has_offer) and not is_blank { offer_back(ours) }
}

action offer_back(town: Town) {
  restart if running

  await offer(town)
}

// No other tab saw this drawing, so nobody has agreed to lose it, and no later offer takes its
// place.
action offer_only_copy(town: Town) {
  overlap if running

  await offer(town)
}

fn offer(town: Town) {
  notice = "Another tab has changed or replaced “{town.name}”."
  while await toasts.show_with_button(notice, "Bring it back", duration: 0s) {
    // The notice can be pressed while another question is open, and this one takes its place.
    await question.withdraw()

    // The notice has to be gone first, or the focus doesn't go back to where it was.
    await next_draw()
    if await replace_town(town) { return }
  }
}
