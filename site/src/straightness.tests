// What's straight or square on the screen is just as straight or square on the map, at any zoom.
import test_tabs { BrowserTab }
import ./helpers/steps { downloaded_segments, drag, open_with }
import ./picture/camera { Camera }
import ./picture/layout { Layout }
import ./rules/family { quarter_turn }
import ./rules/segment { Segment, degree }
import ./rules/tally { tally_of }
import ./towns/sketching { End, blocks_along, line_between, snapped_to_angle }
import ./vector { Vector }

// How many meters the map shows from side to side.
type Width = Int where 1 <= it <= 100_000

// In pixels. It's too long to snap back to where it began.
data Hop { right: Int, down: Int }
  where -40 <= right <= 40 and -40 <= down <= 40 and right.abs() + down.abs() >= 12

type HopCount = Int where 1 <= it <= 4

fn after_hops(hop: Hop, count: Int) -> Vector {
  Vector { x: F64(400 + count * hop.right), y: F64(250 + count * hop.down) }
}

fn end_after(width: Width, hop: Hop, count: Int) -> End {
  camera = Camera { center: Vector { x: 0.1234567 }, span: Vector { x: F64(width), y: 1.0 } }
  (lens, pixel) = (camera.lens(Layout(1280.0, 510.0).frame()), after_hops(hop, count))
  End { place: lens.place(pixel), point: lens.point(pixel) }
}

fn stroke(width: Width, hop: Hop, from: Int, to: Int) -> Segment {
  line_between(end_after(width, hop, from), end_after(width, hop, to)) else panic("a line")
}

fn expect_pieces(pieces: [Segment], whole: Segment) {
  expect pieces.size == 2 and tally_of(pieces) == tally_of([whole])
  expect pieces.all(piece => piece.middle() is not none)
}

fn expect_squares(sides: [Segment], hop: Hop) {
  axis = sides[0].bearing() % quarter_turn
  for side in sides {
    expect (side.bearing() % quarter_turn, side.length()) == (axis, sides[0].length())
    expect side.middle() is not none
  }

  error = F64(axis) / F64(degree) - F64(hop.right).atan2(F64(-hop.down)).to_degrees()
  expect ((error + 45.0).floor_mod(90.0) - 45.0).abs() <= 0.02
}

fn expect_round_angle(street: Segment) {
  expect street.bearing() % (15 * degree) == 0 and street.middle() is not none
}

test "a street's pieces have just its road along just its bearing" (
  width: Width,
  hop: Hop,
  before: HopCount,
  after: HopCount,
) {
  pieces = [stroke(width, hop, before + after, before), stroke(width, hop, 0, before)]
  expect_pieces(pieces, stroke(width, hop, 0, before + after))
}

test "a patch's blocks are equal squares, at the angle of the drag" (
  width: Width,
  hop: Hop,
  count: HopCount,
) {
  expect_squares(blocks_along(stroke(width, hop, 0, 2 * count), count), hop)
}

test "a street that's drawn with Shift is at a multiple of 15°" (width: Width, hop: Hop) {
  start = end_after(width, hop, 0)
  end = snapped_to_angle(start, end_after(width, hop, 5).place)
  expect_round_angle(line_between(start, end) else panic("a line"))
}

// The map has one street, whose ends are out of the strokes' reach.
fn open_at_width(width: Width, tool: Str) -> BrowserTab {
  tab = open_with("{F64(width) / -2.0},0 {F64(width) / 2.0},0")
  tab.set_frame_rate(4)
  tab.click(tool)
  tab
}

fn drawn_segments(tab: BrowserTab) -> List<Segment> { downloaded_segments(tab)[1..] }

test "the page draws pieces like that" with test_tabs {
  (tab, hop) = (open_at_width(each(1, 70_001), "Street"), Hop { right: 4, down: 8 })
  drag(tab, after_hops(hop, 0), after_hops(hop, 2))
  [whole] = drawn_segments(tab) else panic("one street")
  tab.click("Undo")
  drag(tab, after_hops(hop, 2), after_hops(hop, 1))
  drag(tab, after_hops(hop, 0), after_hops(hop, 1))
  expect_pieces(drawn_segments(tab), whole)
}

test "the page draws blocks like that" with test_tabs {
  (tab, hop) = (open_at_width(each(1, 70_001), "Blocks"), Hop { right: -5, down: 7 })
  drag(tab, after_hops(hop, 0), after_hops(hop, 3))
  expect_squares(drawn_segments(tab), hop)
}

test "the page draws with Shift like that" with test_tabs {
  (tab, hop) = (open_at_width(each(1, 70_001), "Street"), Hop { right: 2, down: 10 })
  tab.key_down("shift")
  drag(tab, after_hops(hop, 0), after_hops(hop, 5))
  [street] = drawn_segments(tab) else panic("one street")
  expect_round_angle(street)
}
