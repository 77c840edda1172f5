// Finds the road that's on a map more than once.
//
// Reversing or splitting one copy of a street mustn't change the rose, so it won't do to look for
// equal segments. Any stretch that two segments share along one line is a repeat.
import ./coverage { Spot, first_spot, only_overlaps_share_a_spot, overlap, times_covered }
import ./segment {
  Point, Segment, Track, on_track_is_on_segment, reversing_keeps_measures, reversing_keeps_track,
  splitting_keeps_measures, splitting_keeps_track, strides_lead_along,
}

// A segment's road, going northward: first what's counted with another segment, and then its own.
pub type Parts {
  pub readonly segment: Segment,
  pub readonly repeated: Segment?,
  pub readonly counted: Segment?,
}
  claim make_up(@repeated, @counted, @segment.northward())

spec fn make_up(first: Segment?, second: Segment?, whole: Segment) -> Bool {
  one = first else return second == whole
  other = second else return one == whole
  one.from == whole.from
    and one.to == other.from
    and other.to == whole.to
    and whole.passes_through(one.to)
}

pub spec fn Parts.counts(self, spot: Spot) -> Bool { @counted is some(part) and spot.is_on(part) }

// Each track is walked northward, and a segment counts from where those before it left off.
pub fn parts_of(segments: [Segment]) -> List<Parts> {
  claim result.size == segments.size and every i, parts in result { parts.segment == segments[i] }

  // Wherever there's road it's counted once, and nothing else is counted.
  claim every spot: Spot {
    result.count(parts => parts.counts(spot)) == min(times_covered(segments, spot), 1)
  }

  var parts =
    segments.map(segment => Parts { segment, repeated: segment.northward(), counted: none })
  var fronts = Fronts()
  starts = segments.map(segment => segment.start())
  order = List.filled_by(segments.size, at => at).sorted_by(at => starts[at])
  spec queue = order.map(at => segments[at])
  for done, at in order {
    invariant parts.size == segments.size and every i, own in parts { own.segment == segments[i] }
    invariant every later in done..order.size { parts[order[later]].counted is none }
    invariant every spot: Spot {
      parts.count(own => own.counts(spot)) == min(times_covered(queue[..done], spot), 1)
    }

    // From here on, what's behind a front is just the road that has been met.
    invariant are_on_tracks(fronts) and every spot: Spot {
      if done == 0 or spot.place >= queue[done - 1].start() {
        is_behind(spot, fronts) == (times_covered(queue[..done], spot) > 0)
      }
    }

    parts[at] = walk(edit fronts, segments[at])
  }

  proof permutation_map(order, List.filled_by(segments.size, at => at), at => segments[at])
  prove is_permutation(queue, segments)
  parts
}

// How far each track has been walked.
type Fronts = Map<Track, Point>

spec fn are_on_tracks(fronts: Fronts) -> Bool {
  every track, front in fronts { track.has(front) }
}

spec fn is_behind(spot: Spot, fronts: Fronts) -> Bool {
  fronts.get(spot.track) is some(front)
    and spot.place < if spot.track.north == 0 { front.x } else { front.y }
}

fn walk(edit fronts: Fronts, segment: Segment) -> Parts {
  proved require are_on_tracks(fronts)
  claim are_on_tracks(fronts) and result.segment == segment
  claim every spot: Spot {
    result.counts(spot) == (spot.is_on(segment) and not is_behind(spot, old fronts))
  }

  claim every spot: Spot {
    if spot.place >= segment.start() {
      is_behind(spot, fronts) == (is_behind(spot, old fronts) or spot.is_on(segment))
    }
  }

  proof strides_lead_along(segment)
  street = segment.northward()
  edit front = fronts.get_or_insert(segment.track(), street.from)
  if segment.place_of(front) >= segment.end() { return Parts.cut_at(segment, street.to) }
  cut = if segment.place_of(front) > segment.start() { copy front } else { street.from }
  front = street.to
  Parts.cut_at(segment, cut)
}

fn Parts.cut_at(segment: Segment, cut: Point) -> Parts {
  proved require segment.track().has(cut)
    and segment.start() <= segment.place_of(cut) <= segment.end()
  claim result.segment == segment
  claim every spot: Spot {
    result.counts(spot) == (spot.is_on(segment) and spot.place >= segment.place_of(cut))
  }

  street = segment.northward()
  proof {
    reversing_keeps_track(segment)
    on_track_is_on_segment(street, cut)
    if street.passes_through(cut) { splitting_keeps_track(street, cut) }
  }

  Parts {
    segment,
    repeated: Segment.between(street.from, cut),
    counted: Segment.between(cut, street.to),
  }
}

// All of a map's road, with none of it twice.
pub fn counted_once(segments: [Segment]) -> List<Segment> {
  claim every spot: Spot {
    times_covered(result, spot) == min(times_covered(segments, spot), 1)
  }

  claim result == counted_in(parts_of(segments))

  parts = parts_of(segments)
  prove every spot: Spot {
    times_covered(counted_in(parts), spot) == parts.count(own => own.counts(spot))
  } by {
    counted_sum(parts, part => Int(spot.is_on(part)))
  }

  parts.filter_map(own => own.counted)
}

pub spec fn counted_in(parts: [Parts]) -> [Segment] { parts.filter_map(own => own.counted) }

pub spec fn measured(part: Segment?, measure: fn(Segment) -> Int) -> Int {
  if part is some(segment) { measure(segment) } else { 0 }
}

pub proof fn counted_sum(parts: [Parts], measure: fn(Segment) -> Int) {
  claim counted_in(parts).sum(measure) == parts.sum(own => measured(own.counted, measure))
  decreases parts.size

  if parts.size > 0 { counted_sum(parts[..parts.size - 1], measure) }
}

pub proof fn parts_make_the_length(parts: Parts) {
  claim measured(parts.repeated, part => part.length())
      + measured(parts.counted, part => part.length())
    == parts.segment.length()

  reversing_keeps_measures(parts.segment)
  if parts.repeated is some(first) and parts.counted is not none {
    splitting_keeps_measures(parts.segment.northward(), first.to)
  }
}

pub proof fn parts_keep_the_bearing(parts: Parts) {
  claim if parts.counted is some(part) { part.bearing() == parts.segment.bearing() }

  if parts.repeated is some(first) and parts.counted is not none {
    splitting_keeps_measures(parts.segment.northward(), first.to)
  }
}

// Nothing is lost from a street that's beside the others, or only crosses or meets them.
pub proof fn only_an_overlap_is_repeated(map: [Segment], parts: [Parts], at: Int) {
  require parts_of(map) returns _ and parts == parts_of(map) and 0 <= at < map.size
  claim if parts[at].repeated is not none {
    any other in 0..map.size { other != at and overlap(map[at], map[other]) }
  }

  if parts[at].repeated is not none {
    spot = first_spot(map[at])
    prove any other in 0..map.size { parts[other].counts(spot) }
    prove every other in 0..map.size {
      if parts[other].counts(spot) { other != at and overlap(map[at], map[other]) }
    } by {
      parts_cover_their_segment(parts[other], spot)
      only_overlaps_share_a_spot(map[at], map[other], spot)
    }
  }
}

proof fn parts_cover_their_segment(parts: Parts, spot: Spot) {
  claim if parts.counts(spot) { spot.is_on(parts.segment) }
  claim if parts.repeated is not none { not parts.counts(first_spot(parts.segment)) }

  reversing_keeps_track(parts.segment)
  if parts.repeated is some(first) and parts.counted is not none {
    splitting_keeps_track(parts.segment.northward(), first.to)
  }
}
