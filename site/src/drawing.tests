import test_tabs { BrowserTab, css, wait }
import ./helpers/canvas { color_at, on_two_grids, petal_color, stage_layout, street_color, xy }
import ./helpers/maps { exact_rose, two_grids }
import ./helpers/saves { save_town }
import ./helpers/screen { summary, text_of }
import ./helpers/steps {
  begin_drag, download, downloaded_segments, drag, open_blank_map, open_with, set_latitude,
}
import ./picture/inks { Ink }
import ./rules/rose { Rose }
import ./rules/samples { street }
import ./towns/coordinates { read_town }
import ./towns/town { Town }
import ./vector { Vector }

with test_tabs

const blank = "Your town · 0 segments · 0 m of road"

// Where a place is drawn on a blank map, which shows at least 1,500 by 1,000 meters.
fn on_blank(tab: BrowserTab, east: F64, north: F64) -> Vector {
  map = stage_layout(tab).frame()
  map.center() + Vector { x: east, y: -north } * min(map.width / 1500.0, map.height / 1000.0)
}

test "two streets drawn at right angles make a grid" {
  tab = open_blank_map()
  expect summary(tab) == blank
  drag(tab, on_blank(tab, -300.0, -300.0), on_blank(tab, -300.0, 300.0))
  expect text_of(tab, "#grids-title") == "No grids found"
  drag(tab, on_blank(tab, 500.0, 0.0), on_blank(tab, -100.0, 0.0))
  expect summary(tab) == "Your town · 2 segments · 1.2 km of road"
  expect text_of(tab, ".directions") == "0° and 90° | In no grid"
  wait(1s)
  expect color_at(tab, on_blank(tab, 200.0, 0.0)) == Ink.sky.color
}

test "a street that ends near a corner joins it exactly" {
  tab = open_with(two_grids)
  tab.click("Street")
  drag(tab, on_two_grids(tab, 303.0, 4.0), on_two_grids(tab, 497.0, -3.0))
  expect download(tab).ends_with("\n300,0 500,0\n")
}

// All that the page has to say about the rose: its figures, its picture, and the exact rose of the
// streets that it gives back.
data Outcome { figures: Text, colors: List<Text>, rose: Rose }

// Each stroke is a pair of pixels. They're undone afterward.
fn outcome_of(tab: BrowserTab, strokes: [(Vector, Vector)]) -> Outcome {
  for (from, to) in strokes { drag(tab, from, to) }
  wait(1s)

  // Strokes that overlapped would have the right rose too.
  expect summary(tab).ends_with(" of road")
  rose = exact_rose(download(tab))
  outcome = Outcome {
    figures: text_of(tab, ".directions, .share"),
    colors: [0.0, 35.0, 90.0, 125.0].flat_map(degrees => {
      [0.3, 0.6, 0.9].map(share => petal_color(tab, degrees, share))
    }),
    rose,
  }

  for _ in strokes { tab.click("Undo") }
  outcome
}

test "a winding street that's drawn backward by hand has the same rose" {
  tab = open_blank_map()
  tab.set_frame_rate(4)
  (a, b, c, d) = (xy(150.0, 400.0), xy(270.0, 240.0), xy(390.0, 330.0), xy(601.0, 317.0))
  forward = outcome_of(tab, [(a, b), (b, c), (c, d)])
  expect forward.figures == "62% | 36.9° and 126.9° | 38% | In no grid"
  expect outcome_of(tab, [(d, c), (c, b), (b, a)]) == forward
  expect outcome_of(tab, [(a, b), (b, c)]).colors != forward.colors
}

test "a street that's drawn by hand in pieces has the same rose" {
  tab = open_blank_map()
  tab.set_frame_rate(4)
  avenue = (xy(150.0, 100.0), xy(150.0, 400.0))
  whole = outcome_of(tab, [avenue, (xy(200.0, 250.0), xy(600.0, 250.0))])
  expect whole.figures == "100% | 0° and 90° | 0% | In no grid"

  // The hand misses each join by a few pixels, and the middle piece goes backward.
  pieces = outcome_of(tab, [
    avenue,
    (xy(200.0, 250.0), xy(310.0, 250.0)),
    (xy(470.0, 250.0), xy(312.0, 247.0)),
    (xy(468.0, 253.0), xy(600.0, 250.0)),
  ])
  expect pieces == whole
}

test "a slanting street that's drawn freehand in pieces has the same rose" {
  tab = open_blank_map()
  tab.set_frame_rate(4)
  (start, cut, end) = (xy(200.0, 420.0), xy(272.0, 324.0), xy(440.0, 100.0))
  (whole, pieces) = (outcome_of(tab, [(start, end)]), outcome_of(tab, [(end, cut), (start, cut)]))
  expect pieces == whole
  expect whole.rose.petals[7].road > 0 and pieces.rose.petals.count(petal => petal.road > 0) == 1
}

test "a street at the edge of a petal stays in it when it's drawn in two halves" {
  tab = open_blank_map()
  tab.set_frame_rate(4)
  (start, cut, end) = (xy(270.0, 310.0), xy(306.0, 277.0), xy(342.0, 244.0))
  (whole, halves) = (outcome_of(tab, [(start, end)]), outcome_of(tab, [(start, cut), (cut, end)]))
  expect whole.rose.petals[9].road > 0 and halves.rose.petals[10].road == 0
  expect halves == whole
}

test "pieces drawn between corners have the same rose, however finely the corners were given" {
  // This is a hundredth of the size of `two_grids`. The three stubs start on one straight line.
  tab = open_with("""
    0,0 6.8,0 6.8,6
    1.004,1.004 0.5,1
    2.007,2.335 1.5,2.3
    4.013,4.997 3.5,5
    """)
  tab.set_frame_rate(4)
  tab.click("Street")
  (start, end) = (on_two_grids(tab, 100.0, 100.0), on_two_grids(tab, 400.0, 500.0))
  cut = on_two_grids(tab, 200.0, 233.0)
  whole = outcome_of(tab, [(start, end)])
  expect outcome_of(tab, [(end, start)]) == whole
  expect outcome_of(tab, [(start, cut), (end, cut)]) == whole
  expect tab.downloads()[0].text().ends_with("\n1.004,1.004 4.013,4.997\n")
}

test "blocks are laid at the angle of the drag, which Shift rounds" {
  tab = open_blank_map()
  tab.click("Blocks")
  tab.key_down("shift")
  drag(tab, Vector { x: 300.0, y: 250.0 }, Vector { x: 350.0, y: 175.0 })
  expect text_of(tab, ".directions") == "30° and 120° | In no grid"
  expect summary(tab).contains("· 24 segments ·")
}

test "a patch of blocks on a map of one meter is one grid" {
  tab = open_with("0,0 1,0")
  tab.click("Blocks")
  drag(tab, xy(300.0, 350.0), xy(400.0, 100.0))
  expect text_of(tab, ".directions") == "21.8° and 111.8° | In no grid"
}

test "the eraser takes what it crosses, in one step that can be undone and redone" {
  tab = open_with(two_grids)
  tab.click("Erase")
  drag(tab, on_two_grids(tab, 400.0, 30.0), on_two_grids(tab, 650.0, 130.0))
  expect text_of(tab, ".amount") == "1.4 km · 3 segments | 531 m · 2 segments"
  tab.press("ctrl+z")
  expect text_of(tab, "#grids-title") == "2 grids found"
  tab.click("Redo")
  expect text_of(tab, "#grids-title") == "1 grid found" and tab.is_disabled("Redo")
  tab.click("Undo")
  tab.press("ctrl+shift+z")
  expect text_of(tab, "#grids-title") == "1 grid found"
}

test "an eraser that strays over the rose takes nothing from behind it" {
  tab = open_with("0,0 0,600\n680,0 680,600")
  tab.click("Zoom in")
  tab.click("Erase")
  drag(tab, xy(400.0, 200.0), xy(1200.0, 200.0))
  expect summary(tab) == "Pasted map · 2 segments · 1.2 km of road"
}

test "whichever edge the eraser reaches, it takes only streets that are in view" {
  set_time_limit(2m)

  // This fills the bounds of `two_grids` with a cross of dashes, each 1 m long.
  row = List.filled_by(227, i => "{3 * i + 1},300 {3 * i + 2},300")
  column = List.filled_by(200, i => "340,{3 * i + 2} 340,{3 * i + 3}")
  text = "0,0 1,1\n{(row + column).join("\n")}"
  tab = open_with(text)
  tab.click("Zoom in")
  tab.click("Erase")
  (middle, map) = (on_two_grids(tab, 340.0, 300.0), stage_layout(tab).map)
  scale = 2.0 * (on_two_grids(tab, 341.0, 300.0).x - middle.x)
  drag(
    tab,
    middle,
    each(xy(1.0, middle.y), xy(1200.0, middle.y), xy(middle.x, -50.0), xy(middle.x, 700.0)),
  )

  kept = downloaded_segments(tab)
  erased = read_town("All", text, :meters).segments.filter(dash => not kept.has(dash))
  expect erased.size > 50
  for dash in erased {
    expect [Vector.of(dash.from), Vector.of(dash.to)].any(end => {
      map.has(middle + xy(end.x - 340.0, 300.0 - end.y) * scale)
    })
  }
}

test "Undo brings back a town that was replaced, and its view" {
  tab = open_with(two_grids)
  tab.click("New town")
  tab.click("Undo")
  expect street_color(tab, 0.0, 300.0) == Ink.sky.color
}

test "Undo goes back 100 steps" {
  set_time_limit(4m)
  tab = open_with("0,0 300,0")
  tab.reload()
  tab.set_frame_rate(1)
  for latitude in -50..=50 { set_latitude(tab, "{latitude}") }
  for _ in 0..100 { tab.click("Undo") }
  expect tab.value("Latitude") == "-50" and tab.is_disabled("Undo")
}

test "a click, or a stroke that's abandoned, changes nothing" {
  tab = open_blank_map()
  (from, to) = (Vector { x: 200.0, y: 200.0 }, Vector { x: 400.0, y: 250.0 })
  drag(tab, from, from)
  begin_drag(tab, from, to)
  tab.press("escape")
  tab.pointer_up()

  tab.finger_down(css(".surface"), from.x, from.y)
  tab.finger_move(css(".surface"), to.x, to.y)
  tab.cancel_touch()
  expect summary(tab) == blank

  tab.click("Undo")
  expect summary(tab).starts_with("Quillwick") and tab.is_disabled("Undo")
}

test "a stroke doesn't land on a town that another tab has just saved" {
  tab = open_blank_map()
  begin_drag(tab, xy(400.0, 200.0), xy(450.0, 200.0))
  save_town(tab, Town { name: "Far", segments: [street(50_000, 0, 50_100, 0)] })
  tab.point_at(css(".surface"), 451.0, 200.0)
  tab.pointer_up()
  expect summary(tab) == "Far · 1 segment · 100 m of road"
}

test "whatever changes the town abandons the stroke that's in progress" {
  tab = open_with(two_grids)
  tab.set_frame_rate(4)
  tab.click("Blocks")
  for button in ["Reverse all", "Cut all in two", "Undo", "Redo", "Blank map", "New town"] {
    begin_drag(tab, xy(400.0, 200.0), xy(450.0, 200.0))
    expect tab.count(css(".readout")) == 1
    tab.press_in(button, "enter")
    changed = summary(tab)
    tab.pointer_up()
    expect (button, summary(tab)) == (button, changed)
  }
}

test "a second finger turns a stroke into a pinch" {
  tab = open_blank_map()
  tab.finger_down(css(".surface"), 200.0, 200.0)
  tab.finger_move(css(".surface"), 300.0, 200.0)
  tab.finger_down(css(".surface"), 400.0, 200.0, finger: 2)
  tab.finger_move(css(".surface"), 500.0, 200.0, finger: 2)
  tab.finger_up(finger: 2)
  tab.finger_up()
  expect summary(tab) == blank
}

test "the mouse doesn't pull a finger's stroke aside" {
  tab = open_blank_map()
  (from, to) = (on_blank(tab, -300.0, 0.0), on_blank(tab, 300.0, 0.0))
  tab.finger_down(css(".surface"), from.x, from.y)
  tab.finger_move(css(".surface"), to.x, to.y)
  tab.point_at(css(".surface"), 150.0, 100.0)
  expect text_of(tab, ".readout") == "90° · 600 m"
  tab.finger_up()
  expect summary(tab) == "Your town · 1 segment · 600 m of road"
}
