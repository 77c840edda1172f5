// Two ways to redraw a whole map without changing its rose, for anyone who doubts the rule.
import ./coverage { cover_alike, reversing_keeps_spots, splitting_keeps_spots }
import ./segment { Segment }

pub fn all_reversed(segments: [Segment]) -> List<Segment> {
  claim cover_alike(result, segments)
  claim result.size == segments.size
  claim every i, segment in result {
    (segment.from, segment.to) == (segments[i].to, segments[i].from)
  }

  var reversed = List<Segment>()
  for segment in segments {
    proof reversing_keeps_spots(segment)
    reversed.push(segment.reversed())
  }

  reversed
}

// A segment that has no lattice point inside it can't be cut exactly, so it's left whole.
pub fn all_halved(segments: [Segment]) -> List<Segment> {
  claim cover_alike(result, segments)
  claim result == segments.flat_map(halves)

  var pieces = List<Segment>()
  for at, segment in segments {
    invariant cover_alike(pieces, segments[..at])

    if segment.middle() is some(cut) {
      proof splitting_keeps_spots(segment, cut)
      pieces.push(Segment { from: segment.from, to: cut })
      pieces.push(Segment { from: cut, to: segment.to })
    } else {
      pieces.push(segment)
    }
  }

  pieces
}

spec fn halves(segment: Segment) -> [Segment] {
  cut = segment.middle() else return [segment]
  [Segment { from: segment.from, to: cut }, Segment { from: cut, to: segment.to }]
}
