// Sorts a map's segments into the grids that were detected, and adds up what each one has.
import ./family { Axis, Family, Tolerance, family_of, is_right_family }
import ./rose { petal_of, rose_of }
import ./sharing { Share }

// As much of a segment as is being studied, and the one family that it belongs to. The share is
// frozen so that the flight and the sunlight can copy sticks cheaply.
pub data Stick { share: Frozen<Share>, family: Family }

// A number of sticks, and their road in nanometers.
pub data Total { count: Int = 0, road: Int = 0 }

pub data ByFamily { grids: List<Total>, leftovers: Total }

pub fn sticks_of(shares: [Share], axes: [Axis], tolerance: Tolerance) -> List<Stick> {
  claim result.size == shares.size
  claim every i, stick in result {
    stick.share == Frozen.of(shares[i])
      and is_right_family(stick.family, stick.share.bearing, axes, tolerance)
  }

  // The rose settles a tie in the same way.
  claim every stick in result {
    stick.family == family_of(stick.share.bearing, axes, tolerance)
  }

  shares.map(share => Stick {
    share: Frozen.of(share),
    family: family_of(share.bearing, axes, tolerance),
  })
}

pub fn total_of(sticks: [Stick]) -> Total {
  claim result.count == sticks.size and result.road == sticks.sum(stick => stick.share.length)

  Total { count: sticks.size, road: sticks.sum(stick => stick.share.length) }
}

spec fn is_total_of(total: Total, family: Family, sticks: [Stick]) -> Bool {
  total.count == sticks.count(stick => stick.family == family)
    and total.road
      == sticks.sum(stick => if stick.family == family { stick.share.length } else { 0 })
}

pub fn by_family(sticks: [Stick], grid_count: Size) -> ByFamily {
  claim result.grids.size == grid_count
  claim every grid, total in result.grids { is_total_of(total, :grid(grid), sticks) }
  claim is_total_of(result.leftovers, :leftover, sticks)

  // No stick is lost or counted twice, and nor is any road.
  claim result.grids.sum(total => total.count) + result.leftovers.count == sticks.size
  claim result.grids.sum(total => total.road) + result.leftovers.road
    == sticks.sum(stick => stick.share.length)

  var grids = List.filled(grid_count, Total {}), leftovers = Total {}
  for stick in sticks {
    match stick.family {
      :grid(grid) => grids[grid] = grids[grid].plus(stick)
      :leftover => leftovers = leftovers.plus(stick)
    }
  }

  ByFamily { grids, leftovers }
}

fn Total.plus(self, stick: Stick) -> Total {
  Total { count: @count + 1, road: @road + stick.share.length }
}

// The rose is colored from the tally, and the map from its sticks. This says that the two agree.
pub proof fn bands_match_the_map(shares: [Share], tolerance: Tolerance) {
  spec rose = rose_of(shares, tolerance)
  spec sticks = sticks_of(shares, rose.axes, tolerance)
  claim every i, petal in rose.petals {
    petal.has_bands(family => sticks.sum(stick => {
      if petal_of(stick.share.bearing) == i and stick.family == family {
        stick.share.length
      } else {
        0
      }
    }))
  }

  // No band is negative, and the grids' bands never reach past their petal's tip.
  claim every petal in rose.petals {
    petal.by_grid.sum() <= petal.road and every band in petal.by_grid { band >= 0 }
  }

  // No road is missing from the rose, or in it twice.
  claim rose.petals.sum(petal => petal.road) == sticks.sum(stick => stick.share.length)
}
