// The surface over the map, which hears the pointer and the keys.
import extra/gestures
import extra/zoomable/buttons { Buttons }
import ../state/atlas
import ../state/drawing
import ../state/pointing
import ../state/viewport
import ../vector { Vector }
import ./toolbar { Toolbar }

var pointers = gestures.Pointers.new()
var is_panning = false

fn pixel_of(event: PointerEvent) -> Vector { Vector { x: event.x, y: event.y } }

// The middle button or a second finger moves the map, whichever tool is in hand.
fn press(event: PointerEvent) {
  if event.button > 1 { return }
  @pointers.press(event)
  pointing.point_at(none)
  @is_panning = drawing.tool == :move or event.button == 1 or @pointers.count() > 1
  if @is_panning { drawing.cancel() } else { drawing.begin(event.id, pixel_of(event)) }
}

fn move(event: PointerEvent) {
  if @pointers.move(event) is some(motion) and @is_panning { viewport.follow(motion) }
  drawing.extend(event.id, pixel_of(event), event.shift)
  if @pointers.count() == 0 { inspect(event) }
}

fn inspect(event: PointerEvent) {
  if drawing.tool == :move { pointing.point_at(pixel_of(event)) }
}

fn lift(event: PointerEvent) {
  if @pointers.lift(event) { inspect(event) }
  drawing.finish(event.id)
}

fn cancel(event: PointerEvent) {
  @pointers.cancel(event)
  drawing.cancel()
}

fn press_key(event: KeyEvent) {
  map = viewport.layout.map
  motion = gestures.key(event, map.width, map.height) else return
  event.prevent_default()
  if event.key == "0" { viewport.show_whole_town() } else { viewport.follow(motion) }
}

pub view MapSurface() {
  <div
    class="map"
    class.stacked={viewport.layout.is_stacked()}
    style.width="{viewport.layout.map.width}px"
    style.height="{viewport.layout.map.height}px"
  >
    <div
      class="surface"
      class.drawing={drawing.tool != :move}
      tabindex="0"
      role="application"
      aria-label="Map. The arrow keys move it, and plus and minus zoom."
      on.pointerdown={press(event)}
      on.pointermove={move(event)}
      on.pointerup={lift(event)}
      on.pointercancel={cancel(event)}
      on.pointerleave={if not event.touch { pointing.point_at(none) }}
      on.wheel.prevent={viewport.follow(gestures.wheel(event, always_zooms: true))}
      on.keydown={press_key(event)}
    ></div>
    <Toolbar/>
    <p class="hint" class.prompt={atlas.total.count == 0}>{drawing.tool.hint}</p>
    <Buttons
      can_zoom_in={viewport.camera.can_zoom_in()}
      can_zoom_out={viewport.camera.can_zoom_out()}
      on.zoom={viewport.zoom(value)}
    />
  </div>
}
