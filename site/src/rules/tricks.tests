import ../towns/patchwork
import ./rose { rose_of }
import ./samples { street }
import ./segment { Point }

expect all_reversed([street(1, 2, 3, 4)]) == [street(3, 4, 1, 2)]
expect all_halved([street(0, 8, -6, 0)]) == [street(0, 8, -3, 4), street(-3, 4, -6, 0)]

test "a segment of one stride stays whole" {
  segment = Segment { from: Point { x: 0, y: 0 }, to: Point { x: 1_000_000, y: 999_999 } }
  expect all_halved([segment]) == [segment]
}

test "a generated town keeps its rose through both tricks" {
  town = patchwork.generate(each(0..5)).segments
  redrawn = all_halved(all_reversed(all_halved(town)))
  expect redrawn.size == 4 * town.size
  expect rose_of(redrawn, 3) == rose_of(town, 3)
}
