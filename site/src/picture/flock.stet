// Paints the sticks during their flight.
import math { pi }
import ../geometry { ends_of }
import ../rules/rose { petal_of }
import ../rules/segment { degree }
import ../rules/sharing { Share, length_of }
import ../vector { Vector }
import ./flight { Flyer, eased }
import ./inks { chalk }
import ./layout { screen_toward }
import ./pen { Pen, add_line, stroke }
import ./scene { Scene }
import ./streets { add_pieces, street_width }

const ghost_color = "rgb(150 165 230 / 0.12)"

// A street leaves a faint trace on the map while it's away.
pub fn paint_grounded(pen: Pen, scene: Scene) {
  width = street_width(scene)
  stroke(pen, ghost_color, width, () => {
    for flyer in scene.flyers { add_pieces(pen, scene, flyer.stick.share.pieces) }
  })

  stroke(pen, chalk, width, () => {
    for flyer in scene.flyers {
      if flyer.leg(scene.progress) == :waiting { add_pieces(pen, scene, flyer.stick.share.pieces) }
    }
  })

  for family in scene.families() {
    stroke(pen, scene.color(family), width, () => {
      for flyer in scene.flyers {
        if flyer.stick.family == family and flyer.leg(scene.progress) == :home {
          add_pieces(pen, scene, flyer.stick.share.pieces)
        }
      }
    })
  }
}

pub fn paint_airborne(pen: Pen, scene: Scene) {
  width = street_width(scene) + 0.4
  stroke(pen, chalk, width, () => {
    for flyer in scene.flyers {
      if flyer.leg(scene.progress) is :outward(flown) { add_flyer(pen, scene, flyer, flown) }
    }
  })

  for family in scene.families() {
    stroke(pen, scene.color(family), width, () => {
      for flyer in scene.flyers {
        if flyer.stick.family == family and flyer.leg(scene.progress) is :homeward(flown) {
          add_flyer(pen, scene, flyer, 1.0 - flown)
        }
      }
    })
  }
}

// The newest sticks fly to the tips of their petals. They fly whole, even if they're repeats.
pub fn paint_darts(pen: Pen, scene: Scene, count: Size) {
  stroke(pen, chalk, street_width(scene), () => {
    for i in max(scene.sticks.size - count, 0)..scene.sticks.size {
      pieces = scene.sticks[i].share.all_pieces()
      share = Share { ..scene.sticks[i].share, length: length_of(pieces), pieces, repeats: [] }
      below = scene.rose.petals[petal_of(share.bearing)].road - share.length
      for is_opposite in [false, true] {
        add_stick(pen, scene, share, below, is_opposite, scene.flourish_progress)
      }
    }
  })
}

fn add_flyer(pen: Pen, scene: Scene, flyer: Flyer, flown: F64) {
  add_stick(pen, scene, flyer.stick.share, flyer.below, flyer.is_opposite, flown)
}

// `flown` is how far the stick is from the map to the rose. It never turns on the way. It only
// slides, and changes from the map's scale to the rose's. Its pieces land end to end.
fn add_stick(pen: Pen, scene: Scene, share: Share, below: Int, is_opposite: Bool, flown: F64) {
  degrees = F64(share.bearing) / F64(degree) + if is_opposite { 180.0 } else { 0.0 }
  lift = Vector { y: -0.12 * scene.layout.map.height * (pi * flown).sin() }
  shrunk = eased(flown).powi(4)
  var stacked = F64(below) * scene.petal_scale
  for piece in share.pieces {
    (start, end) = ends_of(piece)
    (from, to) = (scene.lens.pixel(start), scene.lens.pixel(end))
    length = F64(piece.end - piece.start) * scene.petal_scale
    berth = scene.layout.dial().at(degrees, stacked + length / 2.0)
    middle = from.blend(to, 0.5).blend(berth, eased(flown)) + lift
    half =
      screen_toward(degrees) * (((to - from).length() * (1.0 - shrunk) + length * shrunk) / 2.0)
    add_line(pen, middle - half, middle + half)
    stacked += length
  }
}
