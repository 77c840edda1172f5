// The three rules that districts must always keep.
import ./crossing { Border, Curb, has_crossed, sides_crossed, splitting_keeps_crossings }
import ./family { Tolerance }
import ./invariance { alike_maps_have_one_rose }
import ./outline { Outline }
import ./repeats { parts_of }
import ./rose { petal_of, rose_of }
import ./segment { Point, Segment, half_turn, reversing_keeps_measures, splitting_keeps_measures }
import ./sharing {
  Owner, Piece, Share, borders_of, covers, owned_by, owned_road, owns, road_in, road_owned,
  shared_out,
}
import ./tally { Road, are_alike, road_along }

// The page gives no outlines when it measures the whole town, but it wouldn't matter if it did.
pub proof fn districts_keep_the_whole_rose(
  map: [Segment],
  outlines: [Outline],
  shares: [Share],
  tolerance: Tolerance,
) {
  require shared_out(parts_of(map), outlines) returns _
    and shares == shared_out(parts_of(map), outlines)
  claim rose_of(shares, tolerance) == rose_of(map, tolerance)

  alike_maps_have_one_rose(shares, map, tolerance)
}

// Whether this is the road that the page works out for a district, or for the rest.
spec fn is_row(row: [Share], map: [Segment], outlines: [Outline], owner: Owner) -> Bool {
  shared_out(parts_of(map), outlines) returns _
    and owned_by(shared_out(parts_of(map), outlines), owner) returns _
    and row == owned_by(shared_out(parts_of(map), outlines), owner)
}

// This is what `rose_of` and `petal_roads` claim that a petal has.
spec fn in_petal<T: Road>(segments: [T], petal: Int) -> Int {
  segments.sum(s => if petal_of(s.bearing()) == petal { s.length() } else { 0 })
}

pub proof fn petals_add_up(
  map: [Segment],
  outlines: [Outline],
  districts: [List<Share>],
  rest: [Share],
  petal: Int,
) {
  require districts.size == outlines.size and is_row(rest, map, outlines, :rest)
  require every at, row in districts { is_row(row, map, outlines, :district(at)) }
  claim districts.sum(row => in_petal(row, petal)) + in_petal(rest, petal) == in_petal(map, petal)

  spec shares = shared_out(parts_of(map), outlines)
  owned_road(shares, :rest, bearing => petal_of(bearing) == petal)
  prove every at, row in districts {
    in_petal(row, petal) == owned_in_petal(shares, :district(at), petal)
  } by {
    owned_road(shares, :district(at), bearing => petal_of(bearing) == petal)
  }

  owners_add_up(shares, districts, petal)
  prove every share in shares { road_among(share.pieces, outlines.size) == share.length }
  prove up_to(shares, outlines.size, petal) == in_petal(map, petal)
}

spec fn owned_in_petal(shares: [Share], owner: Owner, petal: Int) -> Int {
  shares.sum(share => if petal_of(share.bearing) == petal {
    road_in(share.pieces, owner)
  } else {
    0
  })
}

// The road of the rest and the first so many districts.
spec fn road_among(pieces: [Piece], count: Int) -> Int {
  pieces.sum(piece => if piece.owner.is_among(count) { piece.end - piece.start } else { 0 })
}

spec fn up_to(shares: [Share], count: Int, petal: Int) -> Int {
  shares.sum(share => if petal_of(share.bearing) == petal {
    road_among(share.pieces, count)
  } else {
    0
  })
}

proof fn owners_add_up(shares: [Share], districts: [List<Share>], petal: Int) {
  require every at, row in districts {
    in_petal(row, petal) == owned_in_petal(shares, :district(at), petal)
  }

  claim districts.sum(row => in_petal(row, petal)) + owned_in_petal(shares, :rest, petal)
    == up_to(shares, districts.size, petal)
  decreases districts.size

  if districts.size > 0 {
    last = districts.size - 1
    owners_add_up(shares, districts[..last], petal)
  }
}

// One row of the list, before and after a change to the map.
pub data Trial {
  map: List<Segment>,
  changed: List<Segment>,
  outlines: List<Outline>,
  owner: Owner,
  before: List<Share>,
  after: List<Share>,
}

spec fn Trial.has_its_rows(self) -> Bool {
  is_row(@before, @map, @outlines, @owner) and is_row(@after, @changed, @outlines, @owner)
}

// Each of these is about one change anywhere in a map, and so it holds for any series of them.
// Rows that are alike have the same road along every bearing, and so the same rose and grids.
pub proof fn reversing_keeps_each_row(trial: Trial, at: Int, tolerance: Tolerance) {
  spec map = trial.map

  require trial.has_its_rows() and 0 <= at < map.size
  require trial.changed == map[..at] + [map[at].reversed()] + map[at + 1..]

  claim are_alike(trial.before, trial.after)
  claim rose_of(trial.before, tolerance) == rose_of(trial.after, tolerance)

  reversing_keeps_measures(map[at])
  prove map[at].reversed().northward() == map[at].northward()
  equal_parts_are_alike(trial, tolerance)
}

pub proof fn splitting_keeps_each_row(trial: Trial, at: Int, cut: Point, tolerance: Tolerance) {
  spec map = trial.map

  require trial.has_its_rows() and 0 <= at < map.size and map[at].passes_through(cut)

  spec pieces = [Segment { from: map[at].from, to: cut }, Segment { from: cut, to: map[at].to }]

  require trial.changed == map[..at] + pieces + map[at + 1..]

  claim are_alike(trial.before, trial.after)
  claim rose_of(trial.before, tolerance) == rose_of(trial.after, tolerance)

  splitting_keeps_measures(map[at], cut)
  parts_add_up(map[at], cut, borders_of(trial.outlines), trial.owner)
  prove map == map[..at] + [map[at]] + map[at + 1..]
  equal_parts_are_alike(trial, tolerance)
}

pub proof fn reordering_keeps_each_row(trial: Trial, tolerance: Tolerance) {
  require trial.has_its_rows() and is_permutation(trial.map, trial.changed)
  claim are_alike(trial.before, trial.after)
  claim rose_of(trial.before, tolerance) == rose_of(trial.after, tolerance)

  equal_parts_are_alike(trial, tolerance)
}

// The road that an owner has of a segment.
spec fn part_of(segment: Segment, borders: [Border], owner: Owner) -> Int {
  road_owned(owner, borders, segment.northward(), segment.length())
}

spec fn parts_along(map: [Segment], borders: [Border], owner: Owner, bearing: Int) -> Int {
  map.sum(segment => if segment.bearing() == bearing {
    part_of(segment, borders, owner)
  } else {
    0
  })
}

proof fn equal_parts_are_alike(trial: Trial, tolerance: Tolerance) {
  spec borders = borders_of(trial.outlines)

  require trial.has_its_rows()
  require every bearing in 0..half_turn {
    parts_along(trial.map, borders, trial.owner, bearing)
      == parts_along(trial.changed, borders, trial.owner, bearing)
  }

  claim are_alike(trial.before, trial.after)
  claim rose_of(trial.before, tolerance) == rose_of(trial.after, tolerance)

  prove every bearing in 0..half_turn {
    road_along(trial.before, bearing) == road_along(trial.after, bearing)
  } by {
    // Each row has just the parts that its owner wins, and those were required to be equal.
    a_row_has_its_parts(trial.before, trial.map, trial.outlines, trial.owner, bearing)
    a_row_has_its_parts(trial.after, trial.changed, trial.outlines, trial.owner, bearing)
  }
}

proof fn a_row_has_its_parts(
  row: [Share],
  map: [Segment],
  outlines: [Outline],
  owner: Owner,
  bearing: Int,
) {
  require is_row(row, map, outlines, owner)
  claim road_along(row, bearing) == parts_along(map, borders_of(outlines), owner, bearing)

  owned_road(shared_out(parts_of(map), outlines), owner, b => b == bearing)
}

proof fn parts_add_up(whole: Segment, cut: Point, borders: [Border], owner: Owner) {
  require whole.passes_through(cut)
  claim part_of(Segment { from: whole.from, to: cut }, borders, owner)
      + part_of(Segment { from: cut, to: whole.to }, borders, owner)
    == part_of(whole, borders, owner)

  along = whole.northward()
  (first, second) = (Segment { from: along.from, to: cut }, Segment { from: cut, to: along.to })
  reversing_keeps_measures(whole)
  reversing_keeps_measures(first)
  reversing_keeps_measures(second)
  splitting_keeps_measures(along, cut)
  splitting_keeps_owners(along, cut, borders, owner, first.length())
  splitting_keeps_owners(along, cut, borders, owner, second.length())
}

proof fn splitting_keeps_owners(
  whole: Segment,
  cut: Point,
  borders: [Border],
  owner: Owner,
  end: Int,
) {
  require whole.passes_through(cut) and end >= 0

  spec first = Segment { from: whole.from, to: cut }
  spec second = Segment { from: cut, to: whole.to }
  claim road_owned(owner, borders, first, end) == road_owned(owner, borders, whole, end)
  claim road_owned(owner, borders, second, end)
    == road_owned(owner, borders, whole, first.length() + end)
      - road_owned(owner, borders, whole, first.length())

  decreases end

  if end > 0 {
    splitting_keeps_owners(whole, cut, borders, owner, end - 1)
    prove every border in borders {
      covers(border, first, end - 1) == covers(border, whole, end - 1)
        and covers(border, second, end - 1) == covers(border, whole, first.length() + end - 1)
    } by {
      splitting_keeps_counts(whole, cut, :left, border, end - 1)
      splitting_keeps_counts(whole, cut, :right, border, end - 1)
    }

    prove owns(owner, borders, first, end - 1) == owns(owner, borders, whole, end - 1)
    prove owns(owner, borders, second, end - 1)
      == owns(owner, borders, whole, first.length() + end - 1)
  }
}

proof fn splitting_keeps_counts(whole: Segment, cut: Point, curb: Curb, border: Border, step: Int) {
  require whole.passes_through(cut)

  spec first = Segment { from: whole.from, to: cut }
  spec second = Segment { from: cut, to: whole.to }
  claim sides_crossed(first, curb, border.sides, step)
    == sides_crossed(whole, curb, border.sides, step)
  claim sides_crossed(second, curb, border.sides, step)
    == sides_crossed(whole, curb, border.sides, first.length() + step)

  prove every side in border.sides {
    has_crossed(first, curb, side, step) == has_crossed(whole, curb, side, step)
      and has_crossed(second, curb, side, step)
        == has_crossed(whole, curb, side, first.length() + step)
  } by {
    splitting_keeps_crossings(whole, cut, curb, side, step)
  }
}
