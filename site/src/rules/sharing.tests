import random { Rng }
import ./outline { flaw_in }
import ./repeats { parts_of }
import ./samples { corners, street }
import ./segment { Point, nanometers_per_meter, reach }
import ./tricks { all_halved, all_reversed }

fn owners(count: Size) -> List<Owner> {
  List.filled_by(count, i => Owner.district(i)) + [Owner.rest]
}

// The road in meters and the number of segments, for each district and then the rest.
fn figures(segments: [Segment], outlines: [Outline]) -> List<(F64, Int)> {
  shares = shared_out(parts_of(segments), outlines)
  owners(outlines.size).map(owner => {
    owned = owned_by(shares, owner)
    (F64(owned.sum(share => share.length)) / F64(nanometers_per_meter), Int(owned.size))
  })
}

fn box(west: Int, south: Int, east: Int, north: Int) -> Outline {
  corners([(west, south), (east, south), (east, north), (west, north)])
}

test "a street that crosses an outline is shared out at the crossing" {
  expect figures([street(0, 0, 300, 0), street(100, -100, 100, 100)], [box(50, -50, 150, 50)])
    == [(200.0, 2), (300.0, 2)]

  wedge = corners([(0, 0), (400, 0), (0, 300)])
  expect figures([street(0, 0, 300, 400)], [each(wedge, wedge.reversed())])
    == [(240.0, 1), (260.0, 1)]
}

test "the smallest district has the road, and one that only touches it has none" {
  tip = corners([(350, 0), (380, 40), (320, 40)])
  expect figures([street(0, 0, 400, 0)], [box(0, -100, 300, 100), box(100, 0, 200, 50), tip])
    == [(200.0, 1), (100.0, 1), (0.0, 0), (100.0, 1)]
}

test "of two districts with the same area, the first has the street between them" {
  (east, west) = (box(0, 0, 100, 100), box(0, 0, -100, 100))
  expect figures([street(0, 0, 0, 100)], each([east, west], [west, east], [east, east]))
    == [(100.0, 1), (0.0, 0), (0.0, 0)]
}

test "a segment that leaves a district and comes back counts once" {
  bay = corners([
    (0, 0), (300, 0), (300, 100), (200, 100), (200, 20), (100, 20), (100, 100), (0, 100),
  ])
  expect figures([street(0, 50, 300, 50)], [bay]) == [(200.0, 1), (100.0, 1)]
}

test "a repeat adds no road to a district, but is one of its segments if it enters it" {
  map = [street(0, 0, 300, 0), street(100, 0, 60, 0), street(200, 0, 400, 0)]
  expect figures(each(map, map.reversed()), [box(50, -50, 150, 50)]) == [(100.0, 2), (300.0, 2)]
}

test "the longest street can cross the largest outline" {
  half = corners([(-100_000, 100_000), (100_000, -100_000), (100_000, 100_000)])
  expect figures([street(-100_000, -100_000, 100_000, 100_000)], [half])
    == [(141_400.0, 1), (141_400.0, 1)]
}

// A grid of 7 by 7 points, so that corners often lie on streets, and sides along them. It's sheared
// and stretched to any size, which keeps what's in line, and the ratios of lengths and of areas.
data Sheet { east: Int, north: Int, shear: Int }

fn Sheet.point(self, edit rng: Rng) -> Point {
  (i, j) = (rng.below(7) - 3, rng.below(7) - 3)
  Point { x: i * @east + j * @shear, y: j * @north }
}

data Sample { segments: List<Segment>, outlines: List<Outline> }

fn random_map(seed: Int) -> Sample {
  var rng = random.new(seed)
  size = [1000, 100_000_000, reach / 6][rng.below(3)]
  sheet = Sheet {
    east: size - rng.below(size / 2),
    north: size - rng.below(size / 2),
    shear: rng.below(2) * rng.below(size),
  }

  var segments = List<Segment>(), outlines = List<Outline>()
  while segments.size < 12 {
    if Segment.between(sheet.point(edit rng), sheet.point(edit rng)) is some(s) { segments.push(s) }
  }

  while outlines.size < 3 {
    shape = List.filled_by(3 + rng.below(5), _ => sheet.point(edit rng))
    if flaw_in(shape) is none { outlines.push(shape) }
  }

  Sample { segments, outlines }
}

// The plain model looks at the middle of each of so many steps along a segment. None is at a
// crossing, since a crossing's fraction of the way has at most 72 parts.
const steps = 128

// A point, with its coordinates multiplied by twice the number of steps.
data Fine { x: i128, y: i128 }

fn fine(point: Point) -> Fine { Fine { x: 2 * steps * point.x, y: 2 * steps * point.y } }

// This is the usual test, which counts the sides that are due east of the point.
fn holds(outline: Outline, p: Fine) -> Bool {
  var is_inside = false
  for i in 0..outline.size {
    (a, b) = (fine(outline[i]), fine(outline[(i + 1) % outline.size]))
    turn = (b.x - a.x) * (p.y - a.y) - (b.y - a.y) * (p.x - a.x)
    if turn == 0 and (p.x - a.x) * (p.x - b.x) + (p.y - a.y) * (p.y - b.y) <= 0 { return true }
    if (a.y > p.y) != (b.y > p.y) and (turn > 0) == (b.y > a.y) { is_inside = not is_inside }
  }

  is_inside
}

fn shoelace(outline: Outline) -> i128 {
  var sum: i128 = 0
  for i, a in outline {
    b = outline[(i + 1) % outline.size]
    sum += i128(a.x) * b.y - i128(b.x) * a.y
  }

  sum.abs()
}

fn plain_owner(outlines: [Outline], place: Fine) -> Owner {
  holders = List.filled_by(outlines.size, i => i).filter(i => holds(outlines[i], place))
  :district(holders.min_by(i => (shoelace(outlines[i]), i)) else return :rest)
}

test "each place along a street has the owner that a plain model gives it" {
  set_time_limit(2m)
  map = random_map(each(0..60))
  for share in shared_out(parts_of(map.segments), map.outlines) {
    (along, whole) = (share.segment.northward(), share.segment.length())
    (from, to) = (along.from, along.to)

    // The counted pieces are measured from the end of the repeated ones.
    repeated = length_of(share.repeats)
    pieces = share.repeats + share.pieces.map(piece => {
      Piece { ..piece, start: repeated + piece.start, end: repeated + piece.end }
    })

    for step in 0..steps {
      place = Fine {
        x: fine(from).x + (2 * step + 1) * (to.x - from.x),
        y: fine(from).y + (2 * step + 1) * (to.y - from.y),
      }

      at = whole * (2 * step + 1) / (2 * steps)
      owning = pieces.filter(piece => piece.start <= at < piece.end)
      expect owning.map(piece => piece.owner) == [plain_owner(map.outlines, place)]
    }

    // On so coarse a grid, a sliver could only come of rounding at a point where things touch.
    expect pieces.all(piece => (piece.end - piece.start) * 10_000 > whole)
  }
}

fn roads(segments: [Segment], outlines: [Outline]) -> List<Int> {
  shares = shared_out(parts_of(segments), outlines)
  owners(outlines.size).map(owner => owned_by(shares, owner).sum(share => share.length))
}

test "not a nanometer is lost, or changes hands when streets are reversed, cut or repeated" {
  map = random_map(each(0..200))
  expected = roads(map.segments, map.outlines)
  shares = shared_out(parts_of(map.segments), map.outlines)
  expect expected.sum() + repeated_road(shares) == map.segments.sum(segment => segment.length())
  others = pieces_beside(shares, :district(0))
  expect others.sum(piece => piece.end - piece.start) == expected[1..].sum()
  expect roads(all_reversed(map.segments), map.outlines) == expected
  expect roads(all_halved(all_reversed(all_halved(map.segments))), map.outlines) == expected
  expect roads(all_halved(map.segments[..6]) + map.segments, map.outlines) == expected
  expect roads(map.segments, map.outlines.map(outline => outline.reversed())) == expected
}
