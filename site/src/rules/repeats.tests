import random
import ./samples { street }
import ./segment { nanometers_per_meter, reach }
import ./tally { tally_of }
import ./tricks { all_halved, all_reversed }

fn length_of(part: Segment?) -> Int {
  if part is some(segment) { segment.length() } else { 0 }
}

// The road that's counted and the road that's repeated, in nanometers.
fn roads(map: [Segment]) -> (Int, Int) {
  parts = parts_of(map)
  (parts.sum(part => length_of(part.counted)), parts.sum(part => length_of(part.repeated)))
}

fn meters(counted: Int, repeated: Int) -> (Int, Int) {
  (counted * nanometers_per_meter, repeated * nanometers_per_meter)
}

test "a repeat may run either way, be in pieces, or share just a stretch" {
  avenue = street(0, 0, 300, 400)
  expect roads([]) == (0, 0)
  expect roads([avenue, avenue, avenue.reversed()]) == meters(500, 1000)
  expect roads([street(300, 400, 60, 80), street(0, 0, 60, 80), avenue]) == meters(500, 500)
  expect roads([street(150, 200, 600, 800), avenue]) == meters(1000, 250)
  expect roads([street(0, 0, 90, 0), street(10, 0, 20, 0), street(50, 0, 99, 0)]) == meters(99, 50)
}

test "a street that's beside another, or only crosses or meets it, is its own" {
  map = [street(0, 0, 300, 0), street(300, 0, 600, 0), street(150, -50, 150, 50)]
  beside = Segment { from: Point { x: 0, y: 1 }, to: Point { x: 300_000_000, y: 1 } }
  expect roads(map[..] + [beside]) == meters(1000, 0)
  expect roads([street(0, 0, 300, 400), street(0, 0, -300, 400)]) == meters(1000, 0)
}

test "streets across the whole map are told apart by a micrometer" {
  (from, to) = (Point { x: -reach, y: -reach }, Point { x: reach - 1, y: reach - 2 })
  beside = Segment { from: Point { ..from, x: from.x + 1 }, to: Point { ..to, x: reach } }
  above = Segment {
    from: Point { x: from.x + 1, y: from.y + 1 },
    to: Point { x: reach, y: to.y + 1 },
  }

  long = Segment { from, to }
  expect roads([long, beside, above, long.reversed()]) == (3 * long.length(), long.length())
}

// Streets between the points of a grid of 5 by 5, so that many share a line. It's sheared and
// stretched to any size, and the plain model walks it a step at a time.
data Sheet { east: Int, north: Int, shear: Int }

fn Sheet.street(self, from: (Int, Int), to: (Int, Int)) -> Segment {
  ends = [from, to].map(((i, j)) => Point { x: i * @east + j * @shear, y: j * @north })
  Segment { from: ends[0], to: ends[1] }
}

// The hops from each of the grid's points to the next that's on a street, the lesser point first.
fn hops(one: (Int, Int), other: (Int, Int)) -> List<((Int, Int), (Int, Int))> {
  (from, to) = (min(one, other), max(one, other))
  all = List.filled_by(25, n => (n / 5 - 2, n % 5 - 2))
  passed = all.filter(p => {
    from <= p <= to and (p.0 - from.0) * (to.1 - from.1) == (p.1 - from.1) * (to.0 - from.0)
  })

  List.filled_by(passed.size - 1, i => (passed[i], passed[i + 1]))
}

test "each stretch counts once, as it does in a plain model, however the streets are drawn" {
  var rng = random.new(each(0..100))
  size = [10, 100_000_000, reach / 4][rng.below(3)]
  sheet = Sheet {
    east: size - rng.below(size / 2),
    north: size - rng.below(size / 2),
    shear: (rng.below(3) - 1) * rng.below(size),
  }

  ends = List
    .filled_by(
      60,
      _ => ((rng.below(5) - 2, rng.below(5) - 2), (rng.below(5) - 2, rng.below(5) - 2)),
    )
    .filter(((from, to)) => from != to)
  map = ends.map(((from, to)) => sheet.street(from, to))
  var walked = Set<Segment>(), plain = List<Segment>(), repeated = 0
  for (from, to) in ends.flat_map(((from, to)) => hops(from, to)) {
    hop = sheet.street(from, to)
    if walked.has(hop) { repeated += hop.length() } else { plain.push(hop) }
    walked.add(hop)
  }

  expect repeated > 0 and roads(map) == (plain.sum(hop => hop.length()), repeated)
  expected = tally_of(plain)
  expect tally_of(counted_once(map)) == expected
  expect tally_of(counted_once(all_halved(all_reversed(map)).reversed() + map[..20])) == expected
}
