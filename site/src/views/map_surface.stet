// The surface over the map, which hears the pointer and the keys.
import extra/gestures
import extra/zoomable/buttons { Buttons }
import ../state/viewport

var pointers = gestures.Pointers.new()

fn move(event: PointerEvent) {
  if @pointers.move(event) is some(motion) { viewport.follow(motion) }
}

fn press_key(event: KeyEvent) {
  map = viewport.layout.map
  motion = gestures.key(event, map.width, map.height) else return
  event.prevent_default()
  if event.key == "0" { viewport.show_whole_town() } else { viewport.follow(motion) }
}

pub view MapSurface() {
  <div
    class="map"
    style.width="{viewport.layout.map.width}px"
    style.height="{viewport.layout.map.height}px"
  >
    <div
      class="surface"
      tabindex="0"
      role="application"
      aria-label="Map. The arrow keys move it, and plus and minus zoom."
      on.pointerdown={if event.button != 2 { @pointers.press(event) }}
      on.pointermove={move(event)}
      on.pointerup={@pointers.lift(event)}
      on.pointercancel={@pointers.cancel(event)}
      on.wheel.prevent={viewport.follow(gestures.wheel(event, always_zooms: true))}
      on.keydown={press_key(event)}
    ></div>
    <Buttons
      can_zoom_in={viewport.camera.can_zoom_in()}
      can_zoom_out={viewport.camera.can_zoom_out()}
      on.zoom={viewport.zoom(value)}
    />
  </div>
}
