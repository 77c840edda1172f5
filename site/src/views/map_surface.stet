// The surface over the map, which hears the pointer and the keys.
import extra/gestures
import extra/zoomable/buttons { Buttons }
import ../state/atlas
import ../state/drawing
import ../state/outlining
import ../state/tools
import ../state/viewport
import ../vector { Vector }
import ./district_list { StudyNotice }
import ./toolbar { Toolbar }

var pointers = gestures.Pointers.new()
var is_panning = false

// For the keys, a cross at the middle of the map stands in for the pointer. No pointer has its id.
const cross_id = -2
live cross = viewport.layout.frame().center()
var is_aiming = false

// How far an arrow moves the map, in pixels, and how far with Shift.
const key_step = 40.0
const fine_key_step = 4.0

fn pixel_of(event: PointerEvent) -> Vector { Vector { x: event.x, y: event.y } }

// The middle button or a second finger moves the map, whichever tool is in hand. So does any drag
// that the tool has no use for.
fn press(event: PointerEvent) {
  if event.button > 1 { return }
  stop_aiming()
  @pointers.press(event)
  tools.stop_hovering()
  is_for_map = event.button == 1 or @pointers.count() > 1
  @is_panning = is_for_map or not tools.begin_drag(event.id, pixel_of(event))
  if @is_panning { drawing.cancel() }
}

fn move(event: PointerEvent) {
  if @pointers.move(event) is some(motion) and @is_panning { viewport.follow(motion) }
  drawing.extend(event.id, pixel_of(event), event.shift)
  if @pointers.count() == 0 { tools.hover(pixel_of(event)) }
}

fn lift(event: PointerEvent) {
  if @pointers.lift(event) {
    tools.tap(pixel_of(event), is_main_button: event.button == 0, is_by_finger: event.touch)
  }

  drawing.finish(event.id)
}

fn cancel(event: PointerEvent) {
  @pointers.cancel(event)
  drawing.cancel()
}

fn press_key(event: KeyEvent) {
  if event.key == "Enter" { return press_enter(event) }
  map = viewport.layout.map
  motion = gestures.key(event, map.width, map.height) else return
  event.prevent_default()
  way = Vector { x: motion.dx, y: motion.dy }
  if event.key == "0" {
    viewport.show_all()
  } else if way.length() == 0.0 {
    viewport.zoom(motion.scale)
  } else {
    step = way / way.length() * if event.shift { fine_key_step } else { key_step }
    viewport.follow(gestures.Motion { ..motion, dx: step.x, dy: step.y })
  }

  aim()
}

fn press_enter(event: KeyEvent) {
  aim()
  if @is_aiming and not event.repeat { tools.press_enter(cross_id, @cross, event.shift) }
}

fn aim() {
  if @pointers.count() > 0 { return }
  @is_aiming = true
  drawing.extend(cross_id, @cross, false)
  tools.hover(@cross)
}

fn stop_aiming() {
  if not @is_aiming { return }
  @is_aiming = false
  drawing.cancel()
  tools.stop_hovering()
}

fn hint() -> Str {
  if @is_aiming { tools.hint_for_keys(tools.in_hand.job) } else { tools.in_hand.hint }
}

fn is_bare() -> Bool {
  atlas.town_total.count == 0 and atlas.town.districts.is_empty() and outlining.corners.is_empty()
}

pub view MapSurface() {
  <div
    class="map"
    class.stacked={viewport.layout.is_stacked()}
    style.width="{viewport.layout.map.width}px"
    style.height="{viewport.layout.map.height}px"
  >
    <div
      class="surface"
      class.drawing={tools.draws}
      tabindex="0"
      role="application"
      aria-label="Map. The arrow keys move it, plus and minus zoom, and Enter begins or ends a stroke, or places a corner."
      on.pointerdown={press(event)}
      on.pointermove={move(event)}
      on.pointerup={lift(event)}
      on.pointercancel={cancel(event)}
      on.pointerleave={if not event.touch { tools.stop_hovering() }}
      on.wheel.prevent={viewport.follow(gestures.wheel(event, always_zooms: true))}
      on.keydown={press_key(event)}
      on.keyup={if event.key == "Tab" { aim() }}
      on.blur={stop_aiming()}
    ></div>
    if @is_aiming {
      <svg
        class="cross"
        viewBox="-10 -10 20 20"
        aria-hidden="true"
        style.left="{@cross.x}px"
        style.top="{@cross.y}px"
      >
        <path d="M-10 0H-3M3 0H10M0-10V-3M0 3V10"/>
      </svg>
    }
    <Toolbar/>
    if not atlas.town.districts.is_empty() { <StudyNotice/> }
    <p class="hint" class.prompt={is_bare() and not @is_aiming} class.needed={tools.needs_hint}>
      {hint()}
    </p>
    <Buttons
      can_zoom_in={viewport.camera.can_zoom_in()}
      can_zoom_out={viewport.camera.can_zoom_out()}
      on.zoom={viewport.zoom(value)}
    />
  </div>
}
