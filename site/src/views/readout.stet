// The label beside the pointer, which measures what it's drawing or resting on.
import ../picture/scene { Focus }
import ../rules/family { deviation }
import ../rules/rose { petal_width }
import ../rules/segment { Bearing, half_turn }
import ../rules/sharing { length_of }
import ../rules/survey { Stick }
import ../state/atlas
import ../state/drawing
import ../state/pointing
import ../state/viewport
import ../vector { Vector }
import ../words { degrees_text, road_text, share_text }

fn measures(bearing: Bearing, length: Int) -> Text {
  "{degrees_text(bearing)} · {road_text(length)}"
}

fn membership(stick: Stick) -> Text {
  :grid(grid) = stick.family else return "Left over"
  angle = deviation(stick.share.bearing, atlas.rose.axes[grid])
  "{atlas.inks[grid].label}, {degrees_text(angle)} off"
}

fn describe(focus: Focus) -> (Text, Text) {
  match focus {
    :street(stick) =>
      (measures(stick.share.bearing, length_of(stick.share.all_pieces())), membership(stick))
    :petal(petal) => {
      (bearing, road) = (petal * petal_width, atlas.rose.petals[petal].road)
      (
        "{degrees_text(bearing)} and {degrees_text(bearing + half_turn)}",
        "{road_text(road)}, {share_text(road, atlas.studied_total.road)} of the road",
      )
    }
  }
}

pub view Readout() {
  if drawing.draft.line is some(line) {
    <Label at={viewport.lens.pixel_of(line.to)} title={measures(line.bearing(), line.length())}/>
  } else if pointing.focus is some(focus) and pointing.pixel is some(pixel) {
    (title, detail) = describe(focus)
    <Label at={pixel} title={title} detail={detail}/>
  }
}

// It keeps clear of the canvas's edges.
view Label(at: Vector, title: Str, detail: Str = "") {
  live x = min(max(at.x, 85.0), viewport.layout.whole.width - 85.0)

  <p class="readout" class.below={at.y < 70.0} style.left="{@x}px" style.top="{at.y}px">
    <b>{title}</b>
    if not detail.is_empty() { <span>{detail}</span> }
  </p>
}
