import widgets/shortcuts { Command, Listener }
import widgets/toasts { ToastList }
import ./state/atlas
import ./state/commands
import ./state/question
import ./state/safekeeping
import ./state/saved_town
import ./state/tools
import ./views/district_list { DistrictList }
import ./views/legend { Legend }
import ./views/masthead { Masthead }
import ./views/replace_dialog { ReplaceDialog }
import ./views/stage { Stage }
import ./views/sun_panel { SunPanel }
import ./views/transport { Transport }
import ./views/tricks_panel { TricksPanel }

// Nothing shows or saves a town without the care that safekeeping.stet takes.
claim never uses atlas.show except [safekeeping.set_town, safekeeping.take_up]
claim never uses saved_town.save except [safekeeping.set_town]

// Apart from edits, Undo and Redo, only `replace_town` can save a town.
claim never uses safekeeping.set_town except [
  safekeeping.replace_town,
  commands.set_segments,
  commands.set_districts,
  commands.set_latitude,
  commands.undo,
  commands.redo,
]

type Shortcut = undo | redo | cancel

const keys: List<Command<Shortcut>> = [
  Command { id: :undo, label: "Undo", keys: "mod+z" },
  Command { id: :redo, label: "Redo", keys: "mod+shift+z" },
  Command { id: :cancel, label: "Abandon the stroke", keys: "escape" },
]

var listener = Listener()

// Each of these abandons a stroke or an outline, even if there's nothing to undo or redo.
fn run(shortcut: Shortcut) {
  tools.abandon()
  if shortcut == :undo { commands.undo() }
  if shortcut == :redo { commands.redo() }
}

view Page() {
  <main
    class="app dark"
    on.keydown={if @listener.press(event, keys) is some(shortcut) { run(shortcut) }}
  >
    <Masthead/>
    <Stage/>
    <Transport/>
    if not atlas.town.districts.is_empty() { <DistrictList/> }
    <div class="dock">
      <Legend/>
      <SunPanel/>
      <TricksPanel/>
    </div>
    if question.is_open { <ReplaceDialog/> }
    <ToastList/>
  </main>
}
