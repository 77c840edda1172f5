// The surface over the compass, on which the sun is dragged and the petals are measured.
import ../rules/sunlight { nearest_azimuth }
import ../state/playback
import ../state/pointing
import ../state/sky
import ../state/viewport
import ../vector { Vector }

// A press has to be this near to the dial, in pixels, to take hold of the sun.
const grip_margin = 32.0

// From the middle of the dial to the pointer, with y to the north.
fn offset_of(event: PointerEvent) -> Vector {
  Vector { x: event.x - event.width / 2.0, y: event.height / 2.0 - event.y }
}

fn press_key(event: KeyEvent) {
  if event.alt or event.ctrl or event.meta { return }
  match event.key {
    "ArrowRight" | "ArrowDown" => pointing.point_at_next_petal(1)
    "ArrowLeft" | "ArrowUp" => pointing.point_at_next_petal(-1)
    else => return
  }

  event.prevent_default()
}

pub view Horizon() {
  var holder: Int? = none
  live box = viewport.layout.rose
  live sun = viewport.layout.dial().sun_at(sky.sun)

  fn follow(event: PointerEvent) { sky.move_sun(nearest_azimuth(offset_of(event).azimuth())) }

  fn inspect(event: PointerEvent) {
    pointing.point_at(Vector { x: @box.left + event.x, y: @box.top + event.y })
  }

  // A finger has to start on the sun itself, so that it can scroll the page from anywhere else.
  fn press(event: PointerEvent) {
    is_near = offset_of(event).length() <= viewport.layout.dial().radius + grip_margin
    if event.touch and event.target_is_self { return inspect(event) }
    if event.button != 0 or not is_near { return }
    pointing.point_at(none)
    @holder = event.id
    follow(event)
  }

  fn release(event: PointerEvent) {
    if @holder == event.id { @holder = none }
  }

  <div
    class="horizon"
    class.held={@holder is not none}
    style.left="{@box.left}px"
    style.top="{@box.top}px"
    style.width="{@box.width}px"
    style.height="{@box.height}px"
    tabindex="0"
    role="application"
    aria-label="Rose. The arrow keys go from petal to petal."
    on.keydown={press_key(event)}
    on.keyup={if event.key == "Tab" and playback.is_over { pointing.point_at_next_petal(1) }}
    on.blur={if pointing.focus is some(:petal(_)) { pointing.point_at(none) }}
    on.pointerdown={press(event)}
    on.pointermove={if @holder == event.id { follow(event) } else { inspect(event) }}
    on.pointerleave={if not event.touch { pointing.point_at(none) }}
    on.pointerup={release(event)}
    on.pointercancel={release(event)}
  >
    <div
      class="sun"
      title="Drag the sun"
      style.left="{@sun.x - @box.left}px"
      style.top="{@sun.y - @box.top}px"
    ></div>
  </div>
}
