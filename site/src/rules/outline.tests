import random
import ./samples { corners, point }

test "an outline may be concave, have a corner in line, and go either way round" {
  for shape in [
    corners([(0, 0), (9, 0), (0, 9)]),
    corners([(0, 0), (5, 0), (9, 0), (0, 9)]),
    corners([(0, 0), (9, 0), (9, 9), (6, 9), (6, 2), (3, 2), (3, 9), (0, 9)]),
  ] {
    expect flaw_in(shape) is none and flaw_in(shape.reversed()) is none
  }
}

test "an outline may not cross or touch itself" {
  for shape in [
    corners([(0, 0), (9, 9), (9, 0), (0, 9)]),                  // A bow tie.
    corners([(0, 0), (5, 0), (9, 0)]),                          // A line.
    corners([(0, 0), (9, 0), (9, 9), (5, 0), (0, 9)]),          // A corner on a side.
    corners([(0, 0), (9, 0), (5, 5), (9, 9), (0, 9), (5, 5)]),  // An hourglass.
    corners([(0, 0), (9, 0), (12, 0), (10, 0), (0, 9)]),        // A spike.
    corners([(0, 0), (9, 0), (9, 0), (0, 9)]),                  // A side of no length.
    corners([(4, 4), (4, 4), (4, 4)]),
  ] {
    expect flaw_in(shape) == :meets_itself and flaw_in(shape.reversed()) == :meets_itself
  }
}

test "an outline has 3 to 50 corners" {
  expect [0, 2, 3, 50, 51].map(count => flaw_in(List.filled_by(count, i => point(i, i * i))))
    == [some(Flaw.too_few_corners), :too_few_corners, none, none, :too_many_corners]
}

test "a micrometer's gap is told from a touch, across the whole map" {
  far = corners([(-100_000, -100_000), (100_000, 100_000), (0, 100_000)])
  expect flaw_in(far + [Point { x: 0, y: 1 }, point(-100_000, 0)]) is none
  expect flaw_in(far + [Point { x: 0, y: 0 }, point(-100_000, 0)]) == :meets_itself
}

// On a grid of 4 by 4 points, sides can only meet at a fraction of the way with at most 18 parts.
fn visits_a_place_twice(shape: [Point]) -> Bool {
  for i, a in shape {
    b = shape[(i + 1) % shape.size]
    if a == b { return true }
    for j, c in shape {
      d = shape[(j + 1) % shape.size]
      if i == j { continue }

      // Each side has its first corner and not its last, so no two should have a place in common.
      for parts in 1..=18 {
        for along in 0..parts {
          (x, y) = (a.x * parts + (b.x - a.x) * along, a.y * parts + (b.y - a.y) * along)
          (east, north) = (x - c.x * parts, y - c.y * parts)
          progress = east * (d.x - c.x) + north * (d.y - c.y)
          end = parts * ((d.x - c.x).pow(2) + (d.y - c.y).pow(2))
          if east * (d.y - c.y) == north * (d.x - c.x) and 0 <= progress < end { return true }
        }
      }
    }
  }

  false
}

test "an outline is refused just when a walk round it comes to some place twice" {
  var rng = random.new(1)
  for _ in 0..2000 {
    shape = List.filled_by(3 + rng.below(4), _ => Point { x: rng.below(4), y: rng.below(4) })
    expect (flaw_in(shape) is none) != visits_a_place_twice(shape)
  }
}

test "a concave outline's area leaves out its bay" {
  bay = corners([(9, 9), (6, 9), (6, 2), (3, 2), (3, 9), (0, 9), (0, 0), (9, 0)])
  for shape in [bay, bay.reversed()] { expect doubled_area(shape) == 2 * 60 * 1_000_000_000_000 }
}
