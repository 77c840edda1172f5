// The shape of a district: its corners in order, with a side from the last back to the first.
import ./segment { Point }

pub const least_corners = 3
pub const max_corners = 50

pub type Outline = List<Point> where flaw_in(it) is none

pub type Flaw = too_few_corners | too_many_corners | meets_itself

pub fn flaw_in(corners: [Point]) -> Flaw? {
  if corners.size < least_corners { return :too_few_corners }
  if corners.size > max_corners { return :too_many_corners }
  for i, from in corners {
    to = corners[(i + 1) % corners.size]
    for j, corner in corners {
      is_own_end = j == i or j == (i + 1) % corners.size
      if not is_own_end and is_on_side(corner, from, to) { return :meets_itself }
      next = corners[(j + 1) % corners.size]
      if separates(from, to, corner, next) and separates(corner, next, from, to) {
        return :meets_itself
      }
    }
  }

  none
}

// Twice the area of the triangle, in square micrometers. It's positive if `point` is to the left of
// the way from `from` to `to`, negative if it's to the right, and 0 if it's in line.
pub fn leftness(from: Point, to: Point, point: Point) -> i128 {
  i128(to.x - from.x) * (point.y - from.y) - i128(to.y - from.y) * (point.x - from.x)
}

fn is_on_side(point: Point, from: Point, to: Point) -> Bool {
  min(from.x, to.x) <= point.x <= max(from.x, to.x)
    and min(from.y, to.y) <= point.y <= max(from.y, to.y)
    and leftness(from, to, point) == 0
}

fn separates(from: Point, to: Point, one: Point, other: Point) -> Bool {
  leftness(from, to, one).sign() * leftness(from, to, other).sign() < 0
}

// In square micrometers, and doubled so that it's a whole number.
pub fn doubled_area(outline: Outline) -> i128 {
  var sum: i128 = 0
  for i in 2..outline.size { sum += leftness(outline[0], outline[i - 1], outline[i]) }

  sum.abs()
}
