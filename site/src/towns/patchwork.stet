// Generates a town that grew in patches: a tangled old town, with planned grids round it.
import random { Rng }
import ../rules/segment { Point, Segment, micrometers_per_meter, reach }
import ../vector { Vector }
import ./site_plan { PlannedGrid, SitePlan, between, extent, river_half_width }
import ./town { Town }

const name_starts: List<Text> = [
  "Alder", "Bram", "Cinder", "Elder", "Fallow", "Harrow", "Kings", "Lark", "Marrow", "Nettle",
  "Otter", "Quill", "Rook", "Salt", "Thistle", "Wren",
]

const name_ends: List<Text> = ["bridge", "bury", "ford", "gate", "haven", "mouth", "stead", "wick"]

type Builder { plan: SitePlan, rng: Rng, segments: List<Segment> = [] }

// The same seed always gives the same town.
pub fn generate(seed: Int) -> Town {
  var rng = random.new(seed)
  plan = SitePlan(edit rng)
  name = name_starts[rng.below(name_starts.size)] + name_ends[rng.below(name_ends.size)]

  var builder = Builder { plan, rng }
  for i, grid in plan.grids { builder.lay_grid(i, grid) }
  builder.lay_old_town()
  builder.lay_boundaries()
  builder.lay_riverside()
  Town { name, segments: builder.segments, is_handmade: false }
}

fn Builder.lay(edit self, from: Vector, to: Vector) {
  if @plan.is_in_town(from)
      and @plan.is_in_town(to)
      and rounded_to_centimeters(from, to) is some(segment) {
    @segments.push(segment)
  }
}

// This is none if an end is off the map, or the ends are too close to tell apart.
pub fn rounded_to_centimeters(from: Vector, to: Vector) -> Segment? {
  Segment.between(try nearest_centimeter(from), try nearest_centimeter(to))
}

fn nearest_centimeter(place: Vector) -> Point? {
  centimeter = micrometers_per_meter / 100
  limit = reach / centimeter
  Point {
    x: (try (place.x * 100.0).round().to_int(-limit, limit)) * centimeter,
    y: (try (place.y * 100.0).round().to_int(-limit, limit)) * centimeter,
  }
}

// Lays the part of a street that's on a grid's dry ground. None stands for the old town.
fn Builder.lay_within(edit self, grid: Int?, from: Vector, to: Vector) {
  (start, end) = clip(from, to, place => {
    @plan.grid_at(place) == grid and not @plan.river.covers(place)
  }) else return

  if not @plan.river.covers(start.blend(end, 0.5)) { @lay(start, end) }
}

// Shortens a street that has one end inside a region, so that it stops at the region's edge.
fn clip(from: Vector, to: Vector, is_inside: fn(Vector) -> Bool) -> (Vector, Vector)? {
  if is_inside(from) == is_inside(to) {
    return if is_inside(from) { (from, to) } else { none }
  }

  (kept, lost) = if is_inside(from) { (from, to) } else { (to, from) }
  var inside = kept, outside = lost
  for _ in 0..8 {
    middle = inside.blend(outside, 0.5)
    if is_inside(middle) { inside = middle } else { outside = middle }
  }

  if (inside - kept).length() < 5.0 { none } else { (kept, inside) }
}

fn Builder.nudge(edit self, place: Vector, meters: F64) -> Vector {
  place + Vector { x: between(edit @rng, -meters, meters), y: between(edit @rng, -meters, meters) }
}

// Joins each corner to the next in its row and in its column, leaving a few gaps.
fn Builder.lay_mesh(edit self, grid: Int?, corners: [List<Vector>], gap_chance: F64) {
  for i, row in corners {
    for j, corner in row {
      if j > 0 and not @rng.chance(gap_chance) { @lay_within(grid, row[j - 1], corner) }
      if i > 0 and not @rng.chance(gap_chance) { @lay_within(grid, corners[i - 1][j], corner) }
    }
  }
}

// No surveyor is perfect, so each corner is a little out of place.
fn Builder.lay_grid(edit self, index: Int, grid: PlannedGrid) {
  along = Vector.toward(grid.axis)
  corners = List.filled_by(49, i => List.filled_by(41, j => {
    ahead = along * (F64(j - 20) * grid.block_length)
    aside = along.turned() * (F64(i - 24) * grid.block_width)
    @nudge(grid.center + ahead + aside, 1.4)
  }))

  @lay_mesh(index, corners, 0.05)
}

// The old town is a crooked web of lanes round a market square.
fn Builder.lay_old_town(edit self) {
  lane_count = 19
  rings = List.filled_by(11, i => {
    radius = 55.0 + 62.0 * F64(i)
    List.filled_by(lane_count, j => {
      place = Vector.toward(360.0 * F64(j) / F64(lane_count) + 4.0 * F64(i)) * radius
      @nudge(place, min(radius / 9.0, 22.0))
    })
  })

  @lay_mesh(none, rings, 0.12)
  for ring in rings { @lay_within(none, ring[lane_count - 1], ring[0]) }
}

// An avenue runs along each boundary between two grids.
fn Builder.lay_boundaries(edit self) {
  centers = [Vector {}][..] + @plan.grids.map(grid => grid.center)
  for i, one in centers {
    for other in centers[..i] {
      step = (other - one).turned() * (80.0 / (other - one).length())
      for n in -25..25 {
        from = one.blend(other, 0.5) + step * F64(n)
        (start, end) = clip(from, from + step, place => {
          centers.all(center => (place - center).length() > (place - one).length() - 0.01)
        }) else continue

        @lay(start, end)
      }
    }
  }
}

fn Builder.lay_riverside(edit self) {
  (river, step) = (copy @plan.river, 50.0)
  for n in 0..80 {
    along = F64(n) * step - extent
    for bank in [-river_half_width, river_half_width] {
      @lay(river.place(along, bank), river.place(along + step, bank))
    }

    is_bridged = n % 11 == 5
    if is_bridged {
      @lay(river.place(along, -river_half_width), river.place(along, river_half_width))
    }
  }
}
