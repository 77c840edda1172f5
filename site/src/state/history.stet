// This tab's steps of Undo and Redo.
import extra/undo { History }
import ../picture/camera { Camera }
import ../towns/town { Town }
import ./atlas
import ./viewport

// Undo also brings back the view, so that what it restores is in sight.
pub data Snapshot { town: Town, camera: Camera }

var steps = History<Snapshot>.new(max_steps: 100)

pub live can_undo = @steps.can_undo()
pub live can_redo = @steps.can_redo()

fn snapshot() -> Snapshot { Snapshot { town: atlas.town, camera: viewport.camera } }

pub fn record() { @steps.record(snapshot()) }
pub fn clear() { @steps.clear() }

// These two return what to restore, or none if there's no such step.
pub fn step_back() -> Snapshot? {
  var current = snapshot()
  if @steps.undo(edit current) { current } else { none }
}

pub fn step_forward() -> Snapshot? {
  var current = snapshot()
  if @steps.redo(edit current) { current } else { none }
}
