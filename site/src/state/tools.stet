// The tool in hand, and what it makes of the pointer and the keys.
import ../towns/town { Town }
import ../vector { Vector }
import ./atlas
import ./drawing { StrokeKind }
import ./outlining
import ./pointing
import ./question
import ./safekeeping

// These are done by pointing.stet, drawing.stet and outlining.stet.
pub type Job = measure | stroke(StrokeKind) | outline

pub table Tool | label: Str | job: Job         | hint: Str {
  move         | "Move"     | :measure         | "Point at a street or a petal to measure it."
  street       | "Street"   | :stroke(:street) | "Drag to draw a street. Hold Shift for steps of 15°."
  blocks       | "Blocks"   | :stroke(:blocks) | "Drag to lay out a grid of blocks at any angle."
  erase        | "Erase"    | :stroke(:erase)  | "Drag across streets to rub them out."
  district     | "District" | :outline         | "Press each corner in turn, and then the first again."
}

pub table hint_for_keys(job: Job) -> Str {
  :measure   => "The arrows move the cross to a street. Hold Shift for small steps."
  :stroke(_) => "Press Enter, move with the arrows, and press Enter again."
  :outline   => "Move with the arrows. Press Enter at each corner, and at the first again."
}

pub var in_hand = if atlas.town.segments.is_empty() { Tool.street } else { Tool.move }

pub live draws = @in_hand.job != :measure

// Nobody would guess how to close an outline, so its hint shows even on a phone.
pub live needs_hint = @in_hand.job == :outline

pub fn choose(tool: Tool) {
  @in_hand = tool
  abandon()
}

pub action start_blank_map() {
  skip if running

  blank = Town {
    name: "Your town",
    latitude: atlas.town.latitude,
    is_handmade: false,
    districts: [],
    edition: 0,
  }

  if not await safekeeping.replace_town(blank) { return }
  if @in_hand is :move | :erase | :district { choose(:street) }
}

pub fn hover(pixel: Vector) {
  match @in_hand.job {
    :measure => pointing.point_at(pixel)
    :stroke(_) => {}
    :outline => outlining.aim_at(pixel)
  }
}

pub fn stop_hovering() {
  pointing.point_at(none)
  outlining.aim_at(none)
}

// Returns false if the tool has no use for a drag.
pub fn begin_drag(pointer: Int, pixel: Vector) -> Bool {
  :stroke(kind) = @in_hand.job else return false
  drawing.begin(kind, pointer, pixel)
  true
}

pub fn tap(pixel: Vector, is_main_button: Bool, is_by_finger: Bool) {
  match @in_hand.job {
    :measure => pointing.point_at(pixel)
    :stroke(_) => {}
    :outline => if is_main_button { outlining.press(pixel, is_by_finger: is_by_finger) }
  }
}

// One press begins a stroke, and the next ends it. An outline takes a press for each corner.
pub fn press_enter(pointer: Int, pixel: Vector, snaps_angle: Bool) {
  match @in_hand.job {
    :measure => {}
    :stroke(_) if drawing.is_held_by(pointer) => {
      drawing.extend(pointer, pixel, snaps_angle)
      drawing.finish(pointer)
    }
    :stroke(kind) => drawing.begin(kind, pointer, pixel)
    :outline => outlining.press(pixel)
  }
}

// An outline outlasts a pinch, or a visit to the zoom buttons, which a stroke doesn't.
pub fn abandon() {
  drawing.cancel()
  outlining.abandon()
}

// A stroke or an outline belongs to the town that it began on, and mustn't change it behind a
// question.
task abandon_stale_work {
  restart on atlas.town, question.is_open

  abandon()
}
