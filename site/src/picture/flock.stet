// Paints the sticks during their flight.
import math { pi }
import ../rules/rose { petal_of }
import ../rules/segment { degree }
import ./flight { Flyer, eased }
import ./inks { chalk }
import ./layout { screen_toward }
import ./pen { Pen, add_line, stroke }
import ./scene { Scene }
import ./streets { add_segment, street_width }
import ../vector { Vector }

const ghost_color = "rgb(150 165 230 / 0.12)"

// A street leaves a faint trace on the map while it's away.
pub fn paint_grounded(pen: Pen, scene: Scene) {
  width = street_width(scene)
  stroke(pen, ghost_color, width, () => {
    for flyer in scene.flyers { add_segment(pen, scene, flyer.stick.segment) }
  })

  stroke(pen, chalk, width, () => {
    for flyer in scene.flyers {
      if flyer.leg(scene.progress) == :waiting { add_segment(pen, scene, flyer.stick.segment) }
    }
  })

  for family in scene.families() {
    stroke(pen, scene.color(family), width, () => {
      for flyer in scene.flyers {
        if flyer.stick.family == family and flyer.leg(scene.progress) == :home {
          add_segment(pen, scene, flyer.stick.segment)
        }
      }
    })
  }
}

pub fn paint_airborne(pen: Pen, scene: Scene) {
  width = street_width(scene) + 0.4
  stroke(pen, chalk, width, () => {
    for flyer in scene.flyers {
      if flyer.leg(scene.progress) is :outward(share) { add_flyer(pen, scene, flyer, share) }
    }
  })

  for family in scene.families() {
    stroke(pen, scene.color(family), width, () => {
      for flyer in scene.flyers {
        if flyer.stick.family == family and flyer.leg(scene.progress) is :homeward(share) {
          add_flyer(pen, scene, flyer, 1.0 - share)
        }
      }
    })
  }
}

// The newest sticks fly to the tips of their petals.
pub fn paint_darts(pen: Pen, scene: Scene, count: Size) {
  stroke(pen, chalk, street_width(scene), () => {
    for i in max(scene.sticks.size - count, 0)..scene.sticks.size {
      stick = scene.sticks[i]
      below = scene.rose.petals[petal_of(stick.bearing)].road - stick.length
      for is_opposite in [false, true] {
        add_flyer(pen, scene, Flyer { stick, below, is_opposite }, scene.flourish_progress)
      }
    }
  })
}

// `share` is how far the stick is from the map to the rose. It never turns on the way. It only
// slides, and changes from the map's scale to the rose's.
fn add_flyer(pen: Pen, scene: Scene, flyer: Flyer, share: F64) {
  stick = flyer.stick
  (from, to) = (scene.lens.pixel_of(stick.segment.from), scene.lens.pixel_of(stick.segment.to))
  degrees = F64(stick.bearing) / F64(degree) + if flyer.is_opposite { 180.0 } else { 0.0 }
  (below, length) = (F64(flyer.below) * scene.petal_scale, F64(stick.length) * scene.petal_scale)
  berth = scene.layout.dial().at(degrees, below + length / 2.0)

  lift = Vector { y: -0.12 * scene.layout.map.height * (pi * share).sin() }
  middle = from.blend(to, 0.5).blend(berth, eased(share)) + lift
  shrunk = eased(share).powi(4)
  half = screen_toward(degrees) * (((to - from).length() * (1.0 - shrunk) + length * shrunk) / 2.0)
  add_line(pen, middle - half, middle + half)
}
