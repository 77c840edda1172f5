// What it means for road to be in the same place. This is only for proofs.
import ./outline { leftness }
import ./segment {
  Point, Segment, Track, middle_is_the_best_cut, on_track_is_on_segment, reversing_keeps_track,
  splitting_keeps_measures, splitting_keeps_track, strides_lead_along,
}

// The bit of a track that's just past a place on it.
pub data Spot { track: Track, place: Int }

pub spec fn Spot.is_on(self, segment: Segment) -> Bool {
  @track == segment.track() and segment.start() <= @place < segment.end()
}

pub spec fn times_covered(map: [Segment], spot: Spot) -> Int {
  map.count(segment => spot.is_on(segment))
}

// Whether two maps have road in the same places, and just as many times over.
pub spec fn cover_alike(one: [Segment], other: [Segment]) -> Bool {
  every spot: Spot { times_covered(one, spot) == times_covered(other, spot) }
}

// Whether two maps have road in the same places, however many times over.
pub spec fn have_same_road(one: [Segment], other: [Segment]) -> Bool {
  every spot: Spot {
    (times_covered(one, spot) > 0) == (times_covered(other, spot) > 0)
  }
}

pub proof fn reversing_keeps_spots(segment: Segment) {
  claim every spot: Spot { spot.is_on(segment.reversed()) == spot.is_on(segment) }

  reversing_keeps_track(segment)
}

pub proof fn splitting_keeps_spots(whole: Segment, cut: Point) {
  require whole.passes_through(cut)

  spec first = Segment { from: whole.from, to: cut }
  spec second = Segment { from: cut, to: whole.to }
  claim every spot: Spot {
    Int(spot.is_on(first)) + Int(spot.is_on(second)) == Int(spot.is_on(whole))
  }

  splitting_keeps_track(whole, cut)
}

pub proof fn split_covers_alike(before: [Segment], whole: Segment, cut: Point, after: [Segment]) {
  require whole.passes_through(cut)

  spec pieces = [Segment { from: whole.from, to: cut }, Segment { from: cut, to: whole.to }]
  claim cover_alike(before + pieces + after, before + [whole] + after)

  splitting_keeps_spots(whole, cut)
}

// Whether two segments are exactly in line, and do more than meet.
pub spec fn overlap(one: Segment, other: Segment) -> Bool {
  leftness(one.from, one.to, other.from) == 0
    and leftness(one.from, one.to, other.to) == 0
    and (ranges_overlap(one.from.x, one.to.x, other.from.x, other.to.x)
      or ranges_overlap(one.from.y, one.to.y, other.from.y, other.to.y))
}

spec fn ranges_overlap(a: Int, b: Int, c: Int, d: Int) -> Bool {
  max(min(a, b), min(c, d)) < min(max(a, b), max(c, d))
}

pub proof fn only_overlaps_share_a_spot(one: Segment, other: Segment, spot: Spot) {
  require spot.is_on(one) and spot.is_on(other)
  claim overlap(one, other)

  strides_lead_along(one)
  strides_lead_along(other)
}

// A segment in single strides, each going northward.
spec fn strides_of(segment: Segment) -> [Segment] {
  decreases segment.length()

  cut = segment.middle() else return [segment.northward()]
  proof splitting_keeps_measures(segment, cut)
  strides_of(Segment { from: segment.from, to: cut })
    + strides_of(Segment { from: cut, to: segment.to })
}

// Whether a measure of a segment is the same backward, and is the sum of its pieces'.
pub spec fn adds_up(measure: fn(Segment) -> Int) -> Bool {
  every whole: Segment {
    measure(whole.northward()) == measure(whole) and every cut: Point {
      if whole.passes_through(cut) {
        measure(Segment { from: whole.from, to: cut })
            + measure(Segment { from: cut, to: whole.to })
          == measure(whole)
      }
    }
  }
}

// Maps that cover alike are made of the very same strides, so they measure the same.
pub proof fn alike_covers_measure_the_same(
  one: [Segment],
  other: [Segment],
  measure: fn(Segment) -> Int,
) {
  require cover_alike(one, other) and adds_up(measure)
  claim one.sum(measure) == other.sum(measure)

  spec (ones, others) = (all_strides(one), all_strides(other))
  prove every stride in ones + others { ones.count_of(stride) == others.count_of(stride) } by {
    map_has_its_strides(one, stride)
    map_has_its_strides(other, stride)
  }

  // The two lists of strides differ only in their order, and each measures as its map does.
  permutation_sum(ones, others, measure)
  map_strides_add_up(one, measure)
  map_strides_add_up(other, measure)
}

spec fn all_strides(map: [Segment]) -> [Segment] { map.flat_map(segment => strides_of(segment)) }

spec fn is_stride(segment: Segment) -> Bool {
  segment.middle() is none and segment.northward() == segment
}

pub spec fn first_spot(segment: Segment) -> Spot {
  Spot { track: segment.track(), place: segment.start() }
}

proof fn map_has_its_strides(map: [Segment], stride: Segment) {
  claim all_strides(map).count_of(stride)
    == if is_stride(stride) { times_covered(map, first_spot(stride)) } else { 0 }
  decreases map.size

  if map.last() is some(last) {
    map_has_its_strides(map[..map.size - 1], stride)
    has_its_strides(last, stride)
  }
}

proof fn has_its_strides(segment: Segment, stride: Segment) {
  claim strides_of(segment).count_of(stride)
    == Int(is_stride(stride) and first_spot(stride).is_on(segment))
  decreases segment.length()

  if segment.middle() is some(cut) {
    splitting_keeps_measures(segment, cut)
    splitting_keeps_spots(segment, cut)
    has_its_strides(Segment { from: segment.from, to: cut }, stride)
    has_its_strides(Segment { from: cut, to: segment.to }, stride)
  } else {
    reversing_keeps_spots(segment)
    reversing_keeps_track(segment)
    if is_stride(stride) and first_spot(stride).is_on(segment) {
      strides_are_equal(segment.northward(), stride)
    }
  }
}

proof fn strides_are_equal(one: Segment, other: Segment) {
  require is_stride(one) and is_stride(other) and first_spot(other).is_on(one)
  claim one == other

  on_track_is_on_segment(one, other.from)
  if one.passes_through(other.from) { middle_is_the_best_cut(one, other.from) }
}

proof fn map_strides_add_up(map: [Segment], measure: fn(Segment) -> Int) {
  require adds_up(measure)
  claim all_strides(map).sum(measure) == map.sum(measure)
  decreases map.size

  if map.last() is some(last) {
    map_strides_add_up(map[..map.size - 1], measure)
    strides_add_up(last, measure)
  }
}

proof fn strides_add_up(segment: Segment, measure: fn(Segment) -> Int) {
  require adds_up(measure)
  claim strides_of(segment).sum(measure) == measure(segment)
  decreases segment.length()

  if segment.middle() is some(cut) {
    splitting_keeps_measures(segment, cut)
    strides_add_up(Segment { from: segment.from, to: cut }, measure)
    strides_add_up(Segment { from: cut, to: segment.to }, measure)
  }
}
