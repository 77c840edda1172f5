// What's straight or square on the screen is just as straight or square on the map, at any zoom.
import test_tabs { BrowserTab, css }
import ./rules/family { quarter_turn }
import ./rules/segment { Segment, degree }
import ./rules/tally { tally_of }
import ./towns/coordinates { read_town }
import ./vector { Vector }
import ./visit { drag, open_with }

with test_tabs

// How many meters the map shows from side to side.
type Width = Int where 1 <= it <= 100_000

// In pixels. It's too long to snap back to where it began.
data Hop { right: Int, down: Int }
  where -40 <= right <= 40 and -40 <= down <= 40 and right.abs() + down.abs() >= 12

type HopCount = Int where 1 <= it <= 2

fn after_hops(hop: Hop, count: Int) -> Vector {
  Vector { x: F64(400 + count * hop.right), y: F64(250 + count * hop.down) }
}

// The map has one street, whose ends are out of the strokes' reach.
fn open_at_width(width: Width, tool: Str) -> BrowserTab {
  tab = open_with("{F64(width) / -2.0},0 {F64(width) / 2.0},0")
  tab.set_frame_rate(4)
  tab.click(tool)
  tab
}

fn drawn_segments(tab: BrowserTab) -> List<Segment> {
  tab.click("Download coordinates")
  file = tab.downloads().last() else panic("a download")
  read_town("Drawn", file.text(), :meters).segments[1..]
}

test "a street's pieces have just its road along just its bearing" (
  width: Width,
  hop: Hop,
  before: HopCount,
  after: HopCount,
) {
  set_time_limit(2m)
  tab = open_at_width(width, "Street")
  (start, cut, end) = (after_hops(hop, 0), after_hops(hop, before), after_hops(hop, before + after))
  drag(tab, start, end)
  whole = drawn_segments(tab)
  tab.click("Undo")
  drag(tab, end, cut)
  drag(tab, start, cut)
  pieces = drawn_segments(tab)
  expect (whole.size, pieces.size) == (1, 2) and tally_of(pieces) == tally_of(whole)
  expect pieces.all(piece => piece.middle() is not none)
}

test "a patch's blocks are equal squares, at the angle of the drag" (width: Width, hop: Hop) {
  set_time_limit(2m)
  tab = open_at_width(width, "Blocks")
  drag(tab, after_hops(hop, 0), after_hops(hop, 3))
  sides = drawn_segments(tab)
  axis = sides[0].bearing() % quarter_turn
  for side in sides {
    expect (side.bearing() % quarter_turn, side.length()) == (axis, sides[0].length())
    expect side.middle() is not none
  }

  error = F64(axis) / F64(degree) - F64(hop.right).atan2(F64(-hop.down)).to_degrees()
  expect ((error + 45.0).floor_mod(90.0) - 45.0).abs() <= 0.02
}

test "a street that's drawn with Shift is at a multiple of 15°" (width: Width, hop: Hop) {
  set_time_limit(2m)
  tab = open_at_width(width, "Street")
  tab.key_down("shift")
  drag(tab, after_hops(hop, 0), after_hops(hop, 5))
  [street] = drawn_segments(tab) else panic("one street")
  expect street.bearing() % (15 * degree) == 0 and street.middle() is not none
}
