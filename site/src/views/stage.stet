// The canvas, which is painted again whenever its scene changes.
import browser
import ../picture/painter
import ../picture/scene { Scene }
import ../state/atlas
import ../state/drawing
import ../state/flourish
import ../state/outlining
import ../state/playback
import ../state/pointing
import ../state/sky
import ../state/viewport
import ./horizon { Horizon }
import ./map_surface { MapSurface }
import ./readout { Readout }

var pixel_ratio = 1.0

live scene = Scene {
  layout: viewport.layout,
  lens: viewport.lens,
  segment_count: atlas.town_total.count,
  districts: atlas.town.districts,
  studied: atlas.studied,
  other_road: atlas.other_road,
  sticks: atlas.sticks,
  rose: atlas.rose,
  inks: atlas.inks,
  singled_out: atlas.singled_out,
  petal_scale: viewport.layout.dial().petal_reach() / F64(max(atlas.rose.longest_petal(), 1)),
  flyers: playback.flyers,
  progress: playback.progress,
  flourish: flourish.kind,
  flourish_progress: flourish.progress,
  focus: pointing.focus,
  sun: sky.sun,
  draft: drawing.draft,
  corners: outlining.corners,
  next_corner: outlining.next,
  latitude: atlas.town.latitude,
}

task paint {
  restart on @scene, @pixel_ratio

  await next_draw()
  canvas = document.element("canvas#picture")
  pen = canvas.get_context("2d") else return
  (width, height) = (to_pixels(@scene.layout.whole.width), to_pixels(@scene.layout.whole.height))
  if canvas.width != width { canvas.width = width }
  if canvas.height != height { canvas.height = height }
  pen.set_transform(@pixel_ratio, 0, 0, @pixel_ratio, 0, 0)
  painter.paint(pen, @scene)
}

fn to_pixels(length: F64) -> Int { (length * @pixel_ratio).to_int_clamped(1, 16_000) }

fn measure(stage: HTMLElement) {
  viewport.resize(F64(stage.client_width), F64(stage.client_height))
  @pixel_ratio = window.device_pixel_ratio
}

pub view Stage() {
  <div class="stage" on.mount={ResizeObserver(_ => measure(element)).observe(element)}>
    <canvas
      id="picture"
      role="img"
      aria-label="A map of {atlas.town.name}, beside the compass rose of its streets"
    ></canvas>
    <MapSurface/>
    <Horizon/>
    <Readout/>
  </div>
}
