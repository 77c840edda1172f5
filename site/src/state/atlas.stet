// The town that's open, and what has been found in it.
import ../picture/inks { Ink, inks_for }
import ../rules/family { Family, Tolerance }
import ../rules/repeats { parts_of }
import ../rules/rose { petal_roads, rose_of }
import ../rules/segment { Segment }
import ../rules/sharing { Piece, Share, owned_by, pieces_beside, repeated_road, shared_out }
import ../rules/survey { Total, sticks_of, total_of, by_family }
import ../towns/study { Row, row_after, rows_for }
import ../towns/town { Town }
import ./saved_town

// This is a copy of what's saved, so that the page goes on working if a save fails.
pub var town = saved_town.at_start()
pub var tolerance: Tolerance = 3

// A grid is remembered by its color, since its place in the list changes with the map.
type Choice = everything | grid(Ink) | leftovers
var choice = Choice.everything

pub var studied = Row.whole_town

live outlines = @town.districts.map(district => district.outline)

live parts = Frozen.of(parts_of(@town.segments))

// The whole town's road is measured without a look at its districts.
live undivided = Frozen.of(shared_out(@parts, []))
live divided = Frozen.of(shared_out(@parts, @outlines))

fn shares_in(row: Row) -> Frozen<List<Share>> {
  if row is :owner(owner) { Frozen.of(owned_by(@divided, owner)) } else { @undivided }
}

pub data Summary { row: Row, total: Total, petals: List<Int> }

fn summary_of(row: Row) -> Summary {
  in_row = shares_in(row)
  petals = petal_roads(in_row)
  Summary { row, total: Total { count: in_row.size, road: petals.sum() }, petals }
}

pub live town_total = summary_of(:whole_town).total
pub live town_repeated = repeated_road(@undivided)
pub live summaries = rows_for(@outlines.size).map(row => summary_of(row))

pub live other_road = Frozen.of(match @studied {
  :whole_town => List<Piece>()
  :owner(owner) => pieces_beside(@divided, owner)
})

// From here on, everything goes by the road that's being studied.
live shares = shares_in(@studied)
pub live rose = rose_of(@shares, @tolerance)
pub live inks = inks_for(@rose.axes)
pub live sticks = Frozen.of(sticks_of(@shares, @rose.axes, @tolerance))
pub live studied_total = total_of(@sticks)
pub live studied_by_family = by_family(@sticks, @rose.axes.size)

pub live singled_out: Family? = match @choice {
  :everything => none
  :grid(ink) => @inks.find(ink).map(grid => Family.grid(grid))
  :leftovers => :leftover
}

// How many of these segments have some road that's being studied.
pub fn count_studied(segments: [Segment]) -> Size {
  :owner(owner) = @studied else return segments.size
  owned_by(shared_out(parts_of(segments), @outlines), owner).size
}

// This doesn't save it, so only safekeeping.stet may call it.
pub fn show(town: Town) {
  row = row_after(@studied, @town, town)
  if row == :whole_town { study(row) } else { @studied = row }
  @town = town
}

// Another row has other grids, so none stays singled out.
pub fn study(row: Row) {
  if row != @studied { show_all_families() }
  @studied = row
}

pub fn set_tolerance(tolerance: Tolerance) { @tolerance = tolerance }

pub fn show_all_families() { @choice = :everything }

// Singles a family out, or shows them all again if it's singled out already.
pub fn toggle(family: Family) {
  @choice = match family {
    _ if @singled_out == family => :everything
    :grid(grid) => :grid(@inks[grid])
    :leftover => :leftovers
  }
}
