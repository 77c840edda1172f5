// The dialog in which coordinates are pasted, or a file of them is opened.
import uploads
import widgets/dialog
import widgets/toasts
import ../rules/repeats { counted_once }
import ../rules/segment { nanometers_per_meter }
import ../state/safekeeping
import ../towns/coordinates { Units, has_own_units, read_town }
import ../towns/town { Town }
import ../words { road_text }

const largest_file_megabytes = 30

const example = """
  # Three avenues, and the streets that cross them
  0,0 0,400
  100,0 100,400
  200,0 200,400
  0,0 200,0
  0,200 200,200
  0,400 200,400
  # A tilted quarter, and a winding lane
  200,200 360,320 480,160 320,40 200,200
  280,260 400,100
  260,120 420,240
  200,400 290,420 350,385 360,320
  """

type Reading = nothing | town(Town) | problem(Text)

// These outlast the dialog, so that a stray click outside it loses nothing.
var draft = ""
var units = Units.meters

fn try_reading(name: Str, text: Str, units: Units) -> Reading {
  if text.is_blank() { return :nothing }
  :town(read_town(name, text, units) catch e { return :problem(e.message) })
}

fn read_file(file: File) -> Reading {
  if Files.size(file) > largest_file_megabytes * 1_000_000 {
    return :problem("A file can be at most {largest_file_megabytes} MB.")
  }

  text = await Files.read_text(file) else return :problem("That file isn't text.")
  try_reading(Files.name(file).cut_last('.').0, text.strip_prefix("\u{feff}") else text, @units)
}

fn road_of(town: Town) -> Int { counted_once(town.segments).sum(segment => segment.length()) }

// This goes by how long the segments are, whether or not they're repeats.
fn is_tiny(town: Town) -> Bool {
  town.segments.sum(segment => segment.length()) < town.segments.size * nanometers_per_meter / 10
}

fn preview(town: Town) -> Text {
  streets = "{town.segments.size.with_noun("segment")}, with {road_text(road_of(town))} of road"
  districts = if town.districts.is_empty() {
    ""
  } else {
    ", and {town.districts.size.with_noun("district")}"
  }

  found = "Found {streets}{districts}."
  if is_tiny(town) { "{found} That's tiny. Are these degrees?" } else { found }
}

pub view PasteDialog(on.close) {
  var file_problem: Text? = none
  live reading = try_reading("Pasted map", @draft, @units)

  // The question has to be gone first, or the focus doesn't go back to the button that opened this.
  fn close_after_question() {
    await next_draw()
    await on.close()
  }

  action show_draft() {
    skip if running

    :town(town) = @reading else return
    if await safekeeping.replace_town(town) { await close_after_question() }
  }

  action open_file(files: List<File>) {
    restart if running

    match await read_file(files.first() else return) {
      :town(town) => {
        if not await safekeeping.replace_town(town) { return }

        // Nobody has seen a file's preview.
        if is_tiny(town) { toasts.show(preview(town), kind: :warning, duration: 15s) }
        await close_after_question()
      }
      :problem(message) => @file_problem = message
      :nothing => @file_problem = "That file is empty."
    }
  }

  <dialog.Dialog class="paste" aria-labelledby="paste-title" on.close={on.close()}>
    <form on.submit={show_draft()} on.input={@file_problem = none}>
      <h2 id="paste-title">"Paste coordinates"</h2>
      <p class="muted">
        "Put one street on each line, as in " <code>"0,0 120,40 260,40"</code>
        ", and each district, as in " <code>"District Mill: 0,0 90,0 0,60"</code>
        ". For a real town, use GeoJSON, such as an export from OpenStreetMap."
      </p>
      <uploads.DropZone on.files={open_file(value)}>
        <textarea
          aria-label="Coordinates"
          spellcheck="false"
          autofocus
          value={edit @draft}
        ></textarea>
      </uploads.DropZone>
      <div class="row">
        <select aria-label="Units" disabled={has_own_units(@draft)} value={edit @units}>
          for choice in Units.all {
            <option value={choice.name}>{choice.label}</option>
          }
        </select>
        <uploads.FileButton multiple={false} on.files={open_file(value)}>
          "Open a file"
        </uploads.FileButton>
        if @draft.is_blank() {
          <button
            type="button"
            class="ghost"
            on.click={
              @draft = example
              @units = :meters
              @file_problem = none
            }
          >
            "Try an example"
          </button>
        }
      </div>
      <p id="preview" role="status">
        if @file_problem is some(message) {
          <span class="danger">{message}</span>
        } else {
          match @reading {
            :nothing => "Nothing is pasted yet."
            :town(town) => "{preview(town)}"
            :problem(message) => <span class="danger">{message}</span>
          }
        }
      </p>
      <footer>
        <button type="button" on.click={on.close()}>"Cancel"</button>
        <button class="primary" disabled={@reading is not :town(_)}>"Show this map"</button>
      </footer>
    </form>
  </dialog.Dialog>
}
