// The rules that districts must always keep.
import ./coverage {
  adds_up, alike_covers_measure_the_same, have_same_road, reversing_keeps_spots, split_covers_alike,
}
import ./crossing { Border, Curb, has_crossed, sides_crossed, splitting_keeps_crossings }
import ./family { Tolerance }
import ./invariance { alike_maps_have_one_rose }
import ./outline { Outline }
import ./repeats {
  Parts, counted_in, counted_once, counted_sum, measured, parts_keep_the_bearing, parts_of,
}
import ./rose { petal_of, rose_of }
import ./segment {
  Bearing, Point, Segment, half_turn, reversing_keeps_measures, splitting_keeps_measures,
}
import ./sharing {
  Owner, Piece, Share, borders_of, covers, is_shared_out, owned_by, owned_by_keeps_the_road, owns,
  owned_length, road_in, owned_up_to, shared_out,
}
import ./tally { Road, are_alike, road_along }

// The page gives no outlines when it measures the whole town, but it wouldn't matter if it did.
pub proof fn districts_keep_the_whole_rose(
  map: [Segment],
  outlines: [Outline],
  shares: [Share],
  tolerance: Tolerance,
) {
  require can_be_shared(map, outlines) and shares == shared_out(parts_of(map), outlines)
  claim rose_of(shares, tolerance) == rose_of(counted_once(map), tolerance)

  prove every bearing in 0..half_turn {
    road_along(shares, bearing) == road_along(counted_once(map), bearing)
  } by {
    shares_have_the_counted_road(map, outlines, b => b == bearing)
  }

  alike_maps_have_one_rose(shares, counted_once(map), tolerance)
}

// Whether the page's work on a map comes to an end.
spec fn can_be_shared(map: [Segment], outlines: [Outline]) -> Bool {
  parts_of(map) returns _
    and counted_once(map) returns _
    and shared_out(parts_of(map), outlines) returns _
}

proof fn shares_have_the_counted_road(
  map: [Segment],
  outlines: [Outline],
  counts: fn(Bearing) -> Bool,
) {
  require can_be_shared(map, outlines)
  claim shared_out(parts_of(map), outlines)
      .sum(share => if counts(share.bearing) { share.length } else { 0 })
    == counted_once(map).sum(part => if counts(part.bearing()) { part.length() } else { 0 })

  counted_sum(parts_of(map), part => if counts(part.bearing()) { part.length() } else { 0 })
  prove every parts in parts_of(map) {
    if parts.counted is some(part) { part.bearing() == parts.segment.bearing() }
  } by {
    parts_keep_the_bearing(parts)
  }
}

// Whether this is the road that the page works out for a district, or for the rest.
spec fn is_row(row: [Share], map: [Segment], outlines: [Outline], owner: Owner) -> Bool {
  can_be_shared(map, outlines)
    and owned_by(shared_out(parts_of(map), outlines), owner) returns _
    and row == owned_by(shared_out(parts_of(map), outlines), owner)
}

// This is what `rose_of` and `petal_roads` claim that a petal has.
spec fn in_petal<T: Road>(segments: [T], petal: Int) -> Int {
  segments.sum(s => if petal_of(s.bearing()) == petal { s.length() } else { 0 })
}

pub proof fn petals_add_up(
  map: [Segment],
  outlines: [Outline],
  districts: [List<Share>],
  rest: [Share],
  petal: Int,
) {
  require districts.size == outlines.size and is_row(rest, map, outlines, :rest)
  require every at, row in districts { is_row(row, map, outlines, :district(at)) }
  claim districts.sum(row => in_petal(row, petal)) + in_petal(rest, petal)
    == in_petal(counted_once(map), petal)

  spec shares = shared_out(parts_of(map), outlines)
  owned_by_keeps_the_road(shares, :rest, bearing => petal_of(bearing) == petal)
  prove every at, row in districts {
    in_petal(row, petal) == owned_in_petal(shares, :district(at), petal)
  } by {
    owned_by_keeps_the_road(shares, :district(at), bearing => petal_of(bearing) == petal)
  }

  owners_add_up(shares, districts, petal)
  prove every share in shares { road_among(share.pieces, outlines.size) == share.length }
  shares_have_the_counted_road(map, outlines, bearing => petal_of(bearing) == petal)
  prove up_to(shares, outlines.size, petal) == in_petal(counted_once(map), petal)
}

spec fn owned_in_petal(shares: [Share], owner: Owner, petal: Int) -> Int {
  shares.sum(share => if petal_of(share.bearing) == petal {
    road_in(share.pieces, owner)
  } else {
    0
  })
}

// The road of the rest and the first so many districts.
spec fn road_among(pieces: [Piece], count: Int) -> Int {
  pieces.sum(piece => if piece.owner.is_among(count) { piece.end - piece.start } else { 0 })
}

spec fn up_to(shares: [Share], count: Int, petal: Int) -> Int {
  shares.sum(share => if petal_of(share.bearing) == petal {
    road_among(share.pieces, count)
  } else {
    0
  })
}

proof fn owners_add_up(shares: [Share], districts: [List<Share>], petal: Int) {
  require every at, row in districts {
    in_petal(row, petal) == owned_in_petal(shares, :district(at), petal)
  }

  claim districts.sum(row => in_petal(row, petal)) + owned_in_petal(shares, :rest, petal)
    == up_to(shares, districts.size, petal)
  decreases districts.size

  if districts.size > 0 {
    last = districts.size - 1
    owners_add_up(shares, districts[..last], petal)
  }
}

// One row of the list, before and after a change to the map.
pub data Trial {
  map: List<Segment>,
  changed: List<Segment>,
  outlines: List<Outline>,
  owner: Owner,
  before: List<Share>,
  after: List<Share>,
}

spec fn Trial.has_its_rows(self) -> Bool {
  is_row(@before, @map, @outlines, @owner) and is_row(@after, @changed, @outlines, @owner)
}

// Each of these is about one change anywhere in a map, and so it holds for any series of them.
// Rows that are alike have the same road along every bearing, and so the same rose and grids.
pub proof fn reversing_keeps_each_row(trial: Trial, at: Int, tolerance: Tolerance) {
  spec map = trial.map

  require trial.has_its_rows() and 0 <= at < map.size
  require trial.changed == map[..at] + [map[at].reversed()] + map[at + 1..]

  claim are_alike(trial.before, trial.after)
  claim rose_of(trial.before, tolerance) == rose_of(trial.after, tolerance)

  reversing_keeps_spots(map[at])
  same_road_keeps_each_row(trial, tolerance)
}

pub proof fn splitting_keeps_each_row(trial: Trial, at: Int, cut: Point, tolerance: Tolerance) {
  spec map = trial.map

  require trial.has_its_rows() and 0 <= at < map.size and map[at].passes_through(cut)

  spec pieces = [Segment { from: map[at].from, to: cut }, Segment { from: cut, to: map[at].to }]

  require trial.changed == map[..at] + pieces + map[at + 1..]

  claim are_alike(trial.before, trial.after)
  claim rose_of(trial.before, tolerance) == rose_of(trial.after, tolerance)

  split_covers_alike(map[..at], map[at], cut, map[at + 1..])
  same_road_keeps_each_row(trial, tolerance)
}

pub proof fn reordering_keeps_each_row(trial: Trial, tolerance: Tolerance) {
  require trial.has_its_rows() and is_permutation(trial.map, trial.changed)
  claim are_alike(trial.before, trial.after)
  claim rose_of(trial.before, tolerance) == rose_of(trial.after, tolerance)

  same_road_keeps_each_row(trial, tolerance)
}

pub proof fn repeating_keeps_each_row(trial: Trial, at: Int, tolerance: Tolerance) {
  spec map = trial.map

  require trial.has_its_rows() and 0 <= at < map.size and trial.changed == map + [map[at]]

  claim are_alike(trial.before, trial.after)
  claim rose_of(trial.before, tolerance) == rose_of(trial.after, tolerance)

  same_road_keeps_each_row(trial, tolerance)
}

// A row's segments are all those of which it wins any length, whether or not they're repeats, and
// pointing at one measures all of that length.
pub proof fn a_row_has_its_repeats(
  row: [Share],
  map: [Segment],
  outlines: [Outline],
  owner: Owner,
) {
  spec borders = borders_of(outlines)

  require is_row(row, map, outlines, owner)

  claim row.size == map.count(segment => owned_length(segment, borders, owner) > 0)
  claim every share in row {
    share.length + share.repeats.sum(piece => piece.end - piece.start)
      == owned_length(share.segment, borders, owner)
  }

  spec shares = shared_out(parts_of(map), outlines)
  prove every i, share in shares {
    share.segment == map[i]
      and road_in(share.pieces, owner) + road_in(share.repeats, owner)
        == owned_length(map[i], borders, owner)
  } by {
    parts_make_the_owned_length(parts_of(map)[i], borders, owner)
  }

  owned_shares_are_whole(shares, map, borders, owner)
}

proof fn owned_shares_are_whole(shares: [Share], map: [Segment], borders: [Border], owner: Owner) {
  require owned_by(shares, owner) returns _ and shares.size == map.size
  require every i, share in shares {
    share.segment == map[i]
      and road_in(share.pieces, owner) + road_in(share.repeats, owner)
        == owned_length(map[i], borders, owner)
  }

  claim owned_by(shares, owner).size
    == map.count(segment => owned_length(segment, borders, owner) > 0)
  claim every share in owned_by(shares, owner) {
    share.length + share.repeats.sum(piece => piece.end - piece.start)
      == owned_length(share.segment, borders, owner)
  }
}

proof fn parts_make_the_owned_length(parts: Parts, borders: [Border], owner: Owner) {
  claim measured(parts.repeated, part => owned_length(part, borders, owner))
      + measured(parts.counted, part => owned_length(part, borders, owner))
    == owned_length(parts.segment, borders, owner)

  reversing_keeps_measures(parts.segment)
  if parts.repeated is some(first) and parts.counted is not none {
    splitting_keeps_owned_length(parts.segment.northward(), first.to, borders, owner)
  }
}

spec fn owned_along(segment: Segment, borders: [Border], owner: Owner, bearing: Int) -> Int {
  if segment.bearing() == bearing { owned_length(segment, borders, owner) } else { 0 }
}

spec fn all_owned_along(map: [Segment], borders: [Border], owner: Owner, bearing: Int) -> Int {
  map.sum(segment => owned_along(segment, borders, owner, bearing))
}

proof fn same_road_keeps_each_row(trial: Trial, tolerance: Tolerance) {
  require trial.has_its_rows() and have_same_road(trial.map, trial.changed)
  claim are_alike(trial.before, trial.after)
  claim rose_of(trial.before, tolerance) == rose_of(trial.after, tolerance)

  spec borders = borders_of(trial.outlines)
  prove every bearing in 0..half_turn {
    road_along(trial.before, bearing) == road_along(trial.after, bearing)
  } by {
    // Each row has just what its owner wins of the counted road, which is in the same places.
    a_row_has_what_it_owns(trial.before, trial.map, trial.outlines, trial.owner, bearing)
    a_row_has_what_it_owns(trial.after, trial.changed, trial.outlines, trial.owner, bearing)
    same_road_is_owned_alike(trial.map, trial.changed, borders, trial.owner, bearing)
  }

  // A rose goes by the road along each bearing, and nothing else.
  alike_maps_have_one_rose(trial.before, trial.after, tolerance)
}

proof fn a_row_has_what_it_owns(
  row: [Share],
  map: [Segment],
  outlines: [Outline],
  owner: Owner,
  bearing: Int,
) {
  spec borders = borders_of(outlines)

  require is_row(row, map, outlines, owner)

  claim road_along(row, bearing) == all_owned_along(counted_once(map), borders, owner, bearing)

  spec shares = shared_out(parts_of(map), outlines)
  owned_by_keeps_the_road(shares, owner, b => b == bearing)
  shares_have_what_is_owned(shares, parts_of(map), borders, owner, bearing)
}

proof fn shares_have_what_is_owned(
  shares: [Share],
  parts: [Parts],
  borders: [Border],
  owner: Owner,
  bearing: Int,
) {
  require shares.size == parts.size
    and every i, share in shares { is_shared_out(share, parts[i], borders) }
  claim shares.sum(share => if share.bearing == bearing { road_in(share.pieces, owner) } else { 0 })
    == all_owned_along(counted_in(parts), borders, owner, bearing)
  decreases parts.size

  if parts.size > 0 {
    last = parts.size - 1
    shares_have_what_is_owned(shares[..last], parts[..last], borders, owner, bearing)
    parts_keep_the_bearing(parts[last])
  }
}

proof fn same_road_is_owned_alike(
  one: [Segment],
  other: [Segment],
  borders: [Border],
  owner: Owner,
  bearing: Int,
) {
  require have_same_road(one, other)
    and counted_once(one) returns _
    and counted_once(other) returns _
  claim all_owned_along(counted_once(one), borders, owner, bearing)
    == all_owned_along(counted_once(other), borders, owner, bearing)

  owned_along_adds_up(borders, owner, bearing)
  alike_covers_measure_the_same(
    counted_once(one),
    counted_once(other),
    segment => owned_along(segment, borders, owner, bearing),
  )
}

proof fn owned_along_adds_up(borders: [Border], owner: Owner, bearing: Int) {
  claim adds_up(segment => owned_along(segment, borders, owner, bearing))

  prove every whole: Segment, cut: Point {
    if whole.passes_through(cut) {
      owned_along(Segment { from: whole.from, to: cut }, borders, owner, bearing)
          + owned_along(Segment { from: cut, to: whole.to }, borders, owner, bearing)
        == owned_along(whole, borders, owner, bearing)
    }
  } by {
    splitting_keeps_measures(whole, cut)
    splitting_keeps_owned_length(whole, cut, borders, owner)
  }
}

proof fn splitting_keeps_owned_length(whole: Segment, cut: Point, borders: [Border], owner: Owner) {
  require whole.passes_through(cut)
  claim owned_length(Segment { from: whole.from, to: cut }, borders, owner)
      + owned_length(Segment { from: cut, to: whole.to }, borders, owner)
    == owned_length(whole, borders, owner)

  along = whole.northward()
  (first, second) = (Segment { from: along.from, to: cut }, Segment { from: cut, to: along.to })
  reversing_keeps_measures(whole)
  reversing_keeps_measures(first)
  reversing_keeps_measures(second)
  splitting_keeps_measures(along, cut)
  splitting_keeps_owners(along, cut, borders, owner, first.length())
  splitting_keeps_owners(along, cut, borders, owner, second.length())
}

proof fn splitting_keeps_owners(
  whole: Segment,
  cut: Point,
  borders: [Border],
  owner: Owner,
  end: Int,
) {
  require whole.passes_through(cut) and end >= 0

  spec first = Segment { from: whole.from, to: cut }
  spec second = Segment { from: cut, to: whole.to }
  claim owned_up_to(owner, borders, first, end) == owned_up_to(owner, borders, whole, end)
  claim owned_up_to(owner, borders, second, end)
    == owned_up_to(owner, borders, whole, first.length() + end)
      - owned_up_to(owner, borders, whole, first.length())

  decreases end

  if end > 0 {
    splitting_keeps_owners(whole, cut, borders, owner, end - 1)
    prove every border in borders {
      covers(border, first, end - 1) == covers(border, whole, end - 1)
        and covers(border, second, end - 1) == covers(border, whole, first.length() + end - 1)
    } by {
      splitting_keeps_counts(whole, cut, :left, border, end - 1)
      splitting_keeps_counts(whole, cut, :right, border, end - 1)
    }

    prove owns(owner, borders, first, end - 1) == owns(owner, borders, whole, end - 1)
    prove owns(owner, borders, second, end - 1)
      == owns(owner, borders, whole, first.length() + end - 1)
  }
}

proof fn splitting_keeps_counts(whole: Segment, cut: Point, curb: Curb, border: Border, step: Int) {
  require whole.passes_through(cut)

  spec first = Segment { from: whole.from, to: cut }
  spec second = Segment { from: cut, to: whole.to }
  claim sides_crossed(first, curb, border.sides, step)
    == sides_crossed(whole, curb, border.sides, step)
  claim sides_crossed(second, curb, border.sides, step)
    == sides_crossed(whole, curb, border.sides, first.length() + step)

  prove every side in border.sides {
    has_crossed(first, curb, side, step) == has_crossed(whole, curb, side, step)
      and has_crossed(second, curb, side, step)
        == has_crossed(whole, curb, side, first.length() + step)
  } by {
    splitting_keeps_crossings(whole, cut, curb, side, step)
  }
}
