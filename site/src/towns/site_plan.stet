// The ground that a generated town stands on: its outline, its river and its grids.
import random { Rng }
import ../vector { Vector }

const town_radius = 1250.0

// The town is wider than it's tall, as most screens are.
const town_stretch = 1.3

// No part of the town is farther than this from its center.
pub const extent = 2000.0

// A grid has the ground that's nearer to its center than to any other's. The axis is in
// degrees, and the block's sides are in meters.
pub data PlannedGrid { center: Vector, axis: F64, block_length: F64, block_width: F64 }

pub data River { course: Vector, offset: F64, phase: F64 }

// The old town is round the origin, and the planned grids are round that.
pub data SitePlan { grids: List<PlannedGrid>, river: River, outline_phase: F64 }

pub const river_half_width = 55.0

pub fn between(edit rng: Rng, low: F64, high: F64) -> F64 { low + (high - low) * rng.float() }

pub fn SitePlan.new(edit rng: Rng) -> SitePlan {
  river = River {
    course: Vector.toward(between(edit rng, 50.0, 130.0)),
    offset: between(edit rng, 380.0, 520.0) * if rng.chance(0.5) { 1.0 } else { -1.0 },
    phase: between(edit rng, 0.0, 6.0),
  }

  SitePlan { grids: plan_grids(edit rng), river, outline_phase: between(edit rng, 0.0, 6.0) }
}

// The axes are spread round a quarter turn, so that each grid can be told from the others.
fn plan_grids(edit rng: Rng) -> List<PlannedGrid> {
  count = 3 + rng.below(3)
  (first_axis, first_side) = (between(edit rng, 0.0, 90.0), between(edit rng, 0.0, 360.0))
  var shares = List.filled_by(count, i => F64(i) / F64(count))
  rng.shuffle(edit shares)

  var grids = List<PlannedGrid>()
  for i, share in shares {
    side = Vector.toward(first_side + 360.0 * F64(i) / F64(count) + between(edit rng, -12.0, 12.0))
    grids.push(PlannedGrid {
      center: side * between(edit rng, 720.0, 880.0),
      axis: (first_axis + 90.0 * share + between(edit rng, -3.0, 3.0)).floor_mod(90.0),
      block_length: between(edit rng, 85.0, 150.0),
      block_width: between(edit rng, 58.0, 85.0),
    })
  }

  grids
}

// The index of the grid that has this place, or none for the old town.
pub fn SitePlan.grid_at(self, place: Vector) -> Int? {
  var nearest: Int? = none, distance = place.length()
  for i, grid in @grids {
    if (place - grid.center).length() < distance {
      nearest = i
      distance = (place - grid.center).length()
    }
  }

  nearest
}

pub fn SitePlan.is_in_town(self, place: Vector) -> Bool {
  round = Vector { x: place.x / town_stretch, y: place.y }
  angle = round.azimuth().to_radians() + @outline_phase
  round.length() < town_radius * (1.0 + 0.1 * (3.0 * angle).sin() + 0.05 * (7.0 * angle).cos())
}

// A place that's `along` meters downstream, and `aside` meters from the middle of the river.
pub fn River.place(self, along: F64, aside: F64) -> Vector {
  bend = 170.0 * (along / 420.0 + @phase).sin() + 40.0 * (along / 170.0 - @phase).sin()
  @course * along + @course.turned() * (@offset + bend + aside)
}

pub fn River.covers(self, place: Vector) -> Bool {
  (place - @place(place.dot(@course), 0.0)).length() < river_half_width
}
