// A stroke lays the same streets from either end.
import random
import test_tabs { BrowserTab }
import ./helpers/screen { summary, text_of }
import ./helpers/steps { downloaded_segments, drag, open_blank_map, open_with, petal_readout }
import ./rules/segment { Segment }
import ./vector { Vector }

with test_tabs

fn open_with_blocks_in_hand() -> BrowserTab {
  tab = open_blank_map()
  tab.resize(1280, 800)
  tab.set_frame_rate(4)
  tab.click("Blocks")
  tab
}

fn there_and_back(from: Vector, to: Vector) -> BrowserTab {
  tab = open_with_blocks_in_hand()
  drag(tab, from, to)
  drag(tab, to, from)
  tab
}

test "a level patch that's drawn again backward is all repeated" {
  tab = there_and_back(Vector { x: 200.0, y: 300.0 }, Vector { x: 410.0, y: 300.0 })
  expect summary(tab) == "Your town · 224 segments · 7.5 km of road · 7.5 km repeated"
  for degrees in [0.0, 90.0] {
    expect petal_readout(tab, degrees) == "3.8 km, 50% of the road"
  }
}

test "so is a slanting one" {
  tab = there_and_back(Vector { x: 250.0, y: 350.0 }, Vector { x: 430.0, y: 270.0 })
  expect summary(tab) == "Your town · 224 segments · 7.1 km of road · 7.1 km repeated"
  expect text_of(tab, ".directions") == "66° and 156° | In no grid"
}

test "with Shift a patch begins just where it's pressed, so two from one place share their edge" {
  tab = open_with_blocks_in_hand()
  tab.key_down("shift")
  for x in [190.0, 610.0] {
    drag(tab, Vector { x: 400.0, y: 300.0 }, Vector { x, y: 300.0 })
  }

  expect summary(tab) == "Your town · 224 segments · 14.6 km of road · 471 m repeated"
}

// The town's streets after a stroke, whichever way they run. The stroke is then undone.
fn streets_after(tab: BrowserTab, from: Vector, to: Vector) -> Set<Segment> {
  drag(tab, from, to)
  streets = downloaded_segments(tab)
  tab.click("Undo")
  Set.of(streets.map(street => street.northward()))
}

test "any stroke lays exactly the same streets from either end, at any zoom" {
  set_time_limit(2m)
  (tool, width) = (each("Street", "Blocks"), each(1, 70_001))
  tab = open_with("0,0 {width},0")
  tab.set_frame_rate(1)
  tab.click(tool)

  // The first two are just between one number of blocks and the next.
  var rng = random.new(width), hops: List<(Int, Int)> = [(45, 0), (0, 75)]
  for _ in 0..4 { hops.push((rng.below(400) - 200, 10 + rng.below(140))) }
  for (right, down) in hops {
    from = Vector { x: F64(250 + rng.below(200)), y: F64(100 + rng.below(150)) }
    to = from + Vector { x: F64(right), y: F64(down) }
    forward = streets_after(tab, from, to)
    is_the_same = streets_after(tab, to, from) == forward
    expect (from, to, forward.size > 1 and is_the_same) == (from, to, true)
  }
}
