// Paints the compass: its dial, and the petals of the rose.
import browser
import ../rules/rose { Petal, petal_count, petal_degrees, petal_of }
import ../rules/segment { nanometers_per_meter }
import ../vector { Vector }
import ../words { mark_text, round_number_within }
import ./inks { chalk, focus_color, night, night_shade }
import ./layout { Dial }
import ./pen { Pen, add_circle, add_line, fill_circle, stroke, write }
import ./scene { Focus, Scene }

const letter_font = "600 17px Georgia, 'Liberation Serif', serif"

pub fn paint_dial(pen: Pen, dial: Dial) {
  fill_circle(pen, "#121936", dial.center, dial.radius)
  stroke(pen, "#1d2648", 1.0, () => {
    for degrees in 0..360 by 30 {
      add_line(pen, dial.center, dial.at(F64(degrees), dial.petal_reach()))
    }
  })

  stroke(pen, "#56618c", 1.0, () => {
    add_circle(pen, dial.center, dial.radius)
    for degrees in 0..360 by 5 {
      length = if degrees % 30 == 0 { 9.0 } else { 4.0 }
      add_line(pen, dial.at(F64(degrees), dial.radius), dial.at(F64(degrees), dial.radius - length))
    }
  })

  for degrees in 0..360 by 30 {
    at = dial.at(F64(degrees), dial.radius - 23.0)
    if degrees % 90 == 0 {
      write(pen, ["N", "E", "S", "W"][degrees / 90], at, color: chalk, font: letter_font)
    } else if not dial.is_small() {
      write(pen, "{degrees}°", at, color: "#7b85aa")
    }
  }
}

// Each ring's radius, and the meters of road in a petal that reaches it.
fn rings(scene: Scene) -> List<(F64, F64)> {
  longest = F64(scene.rose.longest_petal()) / F64(nanometers_per_meter)
  if longest == 0.0 { return [] }
  step = round_number_within(longest / 2.0)
  List.filled_by((longest / step).floor().to_int_clamped(0, 5), i => {
    meters = F64(i + 1) * step
    (scene.layout.dial().petal_reach() * meters / longest, meters)
  })
}

pub fn paint_rings(pen: Pen, scene: Scene) {
  stroke(pen, "#2a3560", 1.0, () => {
    for (radius, _) in rings(scene) { add_circle(pen, scene.layout.dial().center, radius) }
  })
}

// The labels go in the south, where the petals are shortest, and between the dial's own. The inner
// rings go without, since petals crowd them.
pub fn label_rings(pen: Pen, scene: Scene) {
  (petals, dial) = (scene.rose.petals, scene.layout.dial())
  emptiest = [2, 3, 4, 8, 9, 10, 26, 27, 28, 32, 33, 34].min_by(i => {
    petals[i - 1..i + 2].sum(petal => petal.road)
  }) else return

  degrees = petal_degrees(emptiest) + if emptiest < petal_count / 2 { 180.0 } else { 0.0 }
  for (radius, meters) in rings(scene) {
    if radius < dial.petal_reach() * 0.6 { continue }
    write(pen, mark_text(meters), dial.at(degrees, radius))
  }
}

// Longer petals go behind shorter ones, so that none is hidden.
pub fn paint_petals(pen: Pen, scene: Scene) {
  petals = scene.rose.petals
  for i in List.filled_by(petal_count, i => i).sorted_by(i => -petals[i].road) {
    paint_bands(pen, scene, i, petals[i])
  }

  fill_circle(pen, night, scene.layout.dial().center, 3.0)
}

// The petals as they grow, before they have any color.
pub fn paint_white_petals(pen: Pen, scene: Scene, road: [Int]) {
  for i in List.filled_by(petal_count, i => i).sorted_by(i => -road[i]) {
    paint_leaves(pen, scene, i, road[i], chalk)
  }
}

pub fn paint_focused_petal(pen: Pen, scene: Scene, focus: Focus) {
  index = match focus {
    :street(stick) => petal_of(stick.share.bearing)
    :petal(index) => index
  }

  paint_leaves(pen, scene, index, scene.rose.petals[index].road, focus_color)
}

// The grids' road is nearest to the center, and the leftovers' is at the tip.
fn paint_bands(pen: Pen, scene: Scene, index: Int, petal: Petal) {
  var road = petal.by_grid.sum()
  if petal.road > road {
    paint_leaves(pen, scene, index, petal.road, scene.color(:leftover))
  }

  for grid, band in reverse petal.by_grid {
    if band > 0 {
      paint_leaves(pen, scene, index, road, scene.color(:grid(grid)))
    }

    road -= band
  }
}

// A street points two ways, so its petal has a twin on the opposite side.
fn paint_leaves(pen: Pen, scene: Scene, index: Int, road: Int, color: Str) {
  (dial, length) = (scene.layout.dial(), F64(road) * scene.petal_scale)
  for degrees in [petal_degrees(index), petal_degrees(index) + 180.0] {
    for side in [-1.0, 1.0] { fill_half_leaf(pen, color, dial, degrees, length, side) }

    // One half is in shade, as on the points of an old chart's compass.
    fill_half_leaf(pen, night_shade, dial, degrees, length, 1.0)
  }
}

fn fill_half_leaf(pen: Pen, color: Str, dial: Dial, degrees: F64, length: F64, side: F64) {
  waist = dial.at(degrees + side * 3.0, length * 0.35)
  shoulder = dial.at(degrees + side * 9.5, length * 0.8)
  tip = dial.at(degrees, length)
  pen.begin_path()
  pen.move_to(dial.center.x, dial.center.y)
  pen.bezier_curve_to(waist.x, waist.y, shoulder.x, shoulder.y, tip.x, tip.y)
  pen.fill_style = color
  pen.fill()
}
